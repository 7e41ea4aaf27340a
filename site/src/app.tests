import test_tabs { BrowserTab, becomes_true, css, open_tab, wait }
import ./helpers {
  bag, fall_on, hero_position, highlighted_part, hold, roll_off_the_ledge, roll_until, sew, start,
  take_up, thump,
}
import ./rules/bear { bear_with }
import ./rules/game { journey_with }

with test_tabs

test "he starts out in plush all over" {
  tab = start()
  expect tab.count(css("#hero [data-part]")) == 6
  expect tab.count(css("#hero [data-part][fill='url(#plush)']")) == 6
}

test "he rolls while a key is held, and settles when it's let go" {
  key = each("right", "d")
  tab = start()
  hold(tab, key, 700ms)
  wait(1s)
  rest = hero_position(tab)
  expect 350.0 < rest.x < 560.0
  wait(1s)
  expect (hero_position(tab) - rest).length() < 1.0
}

test "he settles when a key is let go, whichever modifier has gone down meanwhile" {
  tab = start()
  tab.key_down("d")
  wait(300ms)
  modifier = each("alt", "ctrl", "meta", "shift")
  tab.key_down(modifier)
  tab.key_up("d")
  tab.key_up(modifier)
  wait(1500ms)
  rest = hero_position(tab)
  wait(1s)
  expect rest.x > 250.0 and hero_position(tab) == rest
}

test "with both ways held, the later key wins until it's let go" {
  tab = start()
  tab.key_down("right")
  hold(tab, "left", 400ms)
  expect hero_position(tab).x < 180.0
  wait(1500ms)
  expect hero_position(tab).x > 250.0
}

test "holding the hop key hops once" {
  key = each("up", "space")
  tab = start()
  tab.key_down(key)
  wait(370ms)
  expect hero_position(tab).y < 420.0
  for _ in 0..20 {
    wait(50ms)
    tab.key_repeat(key)
  }

  expect hero_position(tab).y > 505.0
}

test "he doesn't move on while the tab is hidden" {
  tab = start()
  tab.press("up")
  wait(300ms)
  tab.hide()
  wait(10s)
  tab.show()
  wait(50ms)
  expect hero_position(tab).y < 420.0
}

test "a key that's held when the window loses the focus is let go" {
  tab = start()
  tab.key_down("right")
  wait(300ms)
  tab.hide()
  tab.show()
  wait(3s)
  expect 210.0 < hero_position(tab).x < 450.0
}

test "a scrap disappears when he rolls through it" {
  tab = start()
  expect tab.count(css(".scrap[data-fabric=felt]")) == 2
  hold(tab, "right", 2200ms)
  expect tab.count(css(".scrap[data-fabric=felt]")) == 1
}

test "at a workbasket, the hints lead from no satin to sliding on it" {
  tab = take_up(journey_with(room: :stairs, stop: 1))
  wait(1s)
  expect bag(tab) == ["1", "0", "0", "0"]
  expect tab.has_text(css(".hint"), "press ↓ to thump it until it tears")
  thump(tab)
  sew(tab, "satin")
  wait(1s)
  expect bag(tab) == ["0", "0", "0", "0"]
  expect tab.has_text(css(".hint"), "tap until the satin is underneath")
}

test "falling short says so, and puts him back at the reel" {
  set_time_limit(120s)
  tab = take_up(journey_with(room: :stairs, stop: 1))
  tab.set_frame_rate(20)
  roll_until(tab, () => tab.is_visible("Oof! He fell short."), within: 10s)
  tab.key_up("right")
  wait(2s)
  expect hero_position(tab).x == 2000.0 and not tab.is_visible("Oof! He fell short.")
}

test "the door leads to the next room, which is where a reload finds him" {
  set_time_limit(120s)
  tab = take_up(journey_with(stop: 3))
  tab.set_frame_rate(20)
  tab.key_down("right")
  for _ in 0..12 {
    if tab.is_visible("The Stairs") { break }
    tab.press("up")
    wait(800ms)
  }

  expect tab.is_visible("The Stairs")
  tab.reload()
  expect tab.is_visible("Continue on the stairs")
}

// Rolls him off the last shelf in the library, and taps until this fabric is leading.
fn drop_by_the_cat(fabric: Str) -> BrowserTab {
  tab = take_up(journey_with(room: :library, stop: 3, bear: bear_with(wearing: [(:head, :felt)])))
  tab.set_frame_rate(20)
  fall_on(tab, fabric)
  expect tab.attribute(css(".aim path"), "fill") == "url(#{fabric.lower_ascii()})"
  expect becomes_true(5s, () => tab.count(css(".aim")) == 0)
  wait(200ms)
  tab
}

test "the fabric that the fall's marker shows is the one that lands by the cat" {
  set_time_limit(120s)
  quiet = drop_by_the_cat("Felt")
  expect quiet.texts(css(".burst text")) == ["hush"]
  expect quiet.count(css(".cat.awake")) == 0 and hero_position(quiet).y > 1700.0

  // He falls 620 and lands at 1,364, which is 152 points for plush and so 7 for felt.
  expect quiet.attribute(css("progress[aria-label='Head strength']"), "value") == "93"
  quiet.close()

  loud = drop_by_the_cat("Plush")
  expect loud.texts(css(".burst text")) == ["rrrip!"]
  expect loud.count(css(".cat.awake")) == 1 and loud.has_text(css(".hint"), "woke the cat")
  wait(2s)
  expect hero_position(loud).x == 1880.0 and loud.count(css(".cat.awake")) == 0
}

test "the hint by the cat says why he needs felt, and no more than that once he's falling" {
  set_time_limit(120s)
  tab = take_up(journey_with(room: :library, stop: 3))
  tab.set_frame_rate(20)
  wait(500ms)
  expect tab.texts(css(".hint")) == [
    "He needs felt here, to land quietly. Turn a part you can spare to the floor, and press ↓ to thump it until it tears.",
  ]

  roll_off_the_ledge(tab)
  while tab.count(css(".aim")) == 1 {
    expect tab.texts(css(".hint")) == ["He needs felt here, to land quietly."]
    wait(100ms)
  }
}

test "the sound is on at first, plays without a fault, and stays off once it's turned off" {
  set_time_limit(120s)
  tab = open_tab("/")
  tab.set_frame_rate(20)
  tab.click("Start rolling")
  expect tab.attribute("Sound", "aria-pressed") == "true"
  thump(tab)
  hold(tab, "right", 3s)
  sew(tab, "felt")
  tab.click("Sound")
  tab.reload()
  tab.click("Continue in the attic")
  expect tab.attribute("Sound", "aria-pressed") == "false"
}

test "no run of clicks, keys and reloads breaks the page" {
  set_time_limit(120s)
  tab = start()
  tab.set_frame_rate(20)
  tab.run_random_steps(60)
}

test "he gets a scrap from the workbasket as he comes back onto it, and only one" {
  set_time_limit(120s)
  bear = bear_with(wearing: [(:tummy, :rubber)], strengths: [(:tummy, 5)], bag: [:felt])
  tab = take_up(journey_with(room: :bathroom, stop: 1, bear: bear))
  tab.set_frame_rate(20)
  hold(tab, "right", 2s)
  while highlighted_part(tab) != "Tummy" { tab.press("right") }
  wait(1s)
  thump(tab)
  tab.press("enter")

  // The rubber bounced him as it tore.
  wait(4s)
  expect tab.has_text(css(".hint"), "There's a scrap of it in the workbasket.")

  // The basket is drawn from 748 to 860.
  while hero_position(tab).x > 860.0 {
    tab.press("left")
    wait(600ms)
  }

  expect hero_position(tab).x > 790.0 and bag(tab) == ["0", "0", "1", "0"]
  expect tab.has_text(css(".hint"), "press ↓ to thump it until it tears")

  tab.key_down("left")
  expect becomes_true(3s, () => hero_position(tab).x < 700.0)
  tab.key_up("left")
  hold(tab, "right", 3s)
  expect hero_position(tab).x > 900.0 and bag(tab) == ["0", "0", "1", "0"]
}
