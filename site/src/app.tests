import test_tabs { becomes_true, css, wait }
import ./helpers { bag, hero_position, hold, start, take_up, thump }
import ./rules/game { Journey }

with test_tabs

test "he starts out in plush all over" {
  tab = start()
  expect tab.count(css("#hero [data-part]")) == 6
  expect tab.count(css("#hero [data-part][fill='url(#plush)']")) == 6
}

test "he rolls while a key is held, and settles when it's let go" {
  key = each("right", "d")
  tab = start()
  hold(tab, key, 700ms)
  wait(1s)
  rest = hero_position(tab)
  expect 350.0 < rest.x < 560.0
  wait(1s)
  expect (hero_position(tab) - rest).length() < 1.0
}

test "with both ways held, the later key wins until it's let go" {
  tab = start()
  tab.key_down("right")
  hold(tab, "left", 400ms)
  expect hero_position(tab).x < 180.0
  wait(1500ms)
  expect hero_position(tab).x > 250.0
}

test "holding the hop key hops once" {
  key = each("up", "space")
  tab = start()
  tab.key_down(key)
  wait(370ms)
  expect hero_position(tab).y < 420.0
  for _ in 0..20 {
    wait(50ms)
    tab.key_repeat(key)
  }

  expect hero_position(tab).y > 505.0
}

test "a scrap disappears when he rolls through it" {
  tab = start()
  expect tab.count(css(".scrap[data-fabric=felt]")) == 2
  hold(tab, "right", 2200ms)
  expect tab.count(css(".scrap[data-fabric=felt]")) == 1
}

test "at a workbasket, the hints lead from no satin to sliding on it" {
  tab = take_up(Journey { room: :stairs, stop: 1 })
  wait(1s)
  expect bag(tab) == ["1", "0", "0", "0"]
  expect tab.has_text(css(".hint"), "press ↓ to thump it until it tears")
  thump(tab)
  tab.click("Sew on the satin")
  wait(1s)
  expect bag(tab) == ["0", "0", "0", "0"]
  expect tab.has_text(css(".hint"), "tap until the satin is underneath")
}

test "falling short says so, and puts him back at the reel" {
  tab = take_up(Journey { room: :stairs, stop: 1 })
  tab.key_down("right")
  expect becomes_true(10s, () => tab.is_visible("Oof! He fell short."))
  tab.key_up("right")
  wait(2s)
  expect hero_position(tab).x == 2000.0 and not tab.is_visible("Oof! He fell short.")
}

test "the door leads to the next room, which is where a reload finds him" {
  tab = take_up(Journey { stop: 3 })
  tab.key_down("right")
  for _ in 0..12 {
    if tab.is_visible("The Stairs") { break }
    tab.press("up")
    wait(800ms)
  }

  expect tab.is_visible("The Stairs")
  tab.reload()
  expect tab.is_visible("Continue on the stairs")
}
