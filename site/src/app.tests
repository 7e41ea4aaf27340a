import test_tabs { css, wait }
import ./helpers { hero_position, hold, start }

with test_tabs

test "he starts out in plush all over" {
  tab = start()
  expect tab.count(css("#hero [data-part]")) == 6
  expect tab.count(css("#hero [data-part][fill='url(#plush)']")) == 6
}

test "he rolls while a key is held, and settles when it's let go" {
  key = each("right", "d")
  tab = start()
  hold(tab, key, 700ms)
  wait(1s)
  rest = hero_position(tab)
  expect 350.0 < rest.x < 560.0
  wait(1s)
  expect (hero_position(tab) - rest).length() < 1.0
}

test "with both ways held, the later key wins until it's let go" {
  tab = start()
  tab.key_down("right")
  hold(tab, "left", 400ms)
  expect hero_position(tab).x < 180.0
  wait(1500ms)
  expect hero_position(tab).x > 250.0
}

test "holding the hop key hops once" {
  key = each("up", "space")
  tab = start()
  tab.key_down(key)
  wait(370ms)
  expect hero_position(tab).y < 420.0
  for _ in 0..20 {
    wait(50ms)
    tab.key_repeat(key)
  }

  expect hero_position(tab).y > 505.0
}

test "a scrap disappears when he rolls through it" {
  tab = start()
  expect tab.count(css(".scrap[data-fabric=felt]")) == 2
  hold(tab, "right", 2200ms)
  expect tab.count(css(".scrap[data-fabric=felt]")) == 1
}
