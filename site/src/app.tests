import test_tabs { becomes_true, css, wait }
import ./helpers {
  bag, hero_position, highlighted_part, hold, roll_off_the_ledge, sew, start, take_up, thump,
}
import ./rules/bear { bear_with }
import ./rules/game { journey_with }

with test_tabs

test "at a workbasket, the hints lead from no satin to sliding on it" {
  tab = take_up(journey_with(room: :stairs, stop: 1))
  wait(1s)
  expect bag(tab) == ["1", "0", "0", "0"]
  expect tab.has_text(css(".hint"), "press ↓ to thump it until it tears")
  thump(tab)
  sew(tab, "satin")
  wait(1s)
  expect bag(tab) == ["0", "0", "0", "0"]
  expect tab.has_text(css(".hint"), "tap until the satin is underneath")
}

test "the hint by the cat says why he needs felt, and no more than that once he's falling" {
  set_time_limit(120s)
  tab = take_up(journey_with(room: :library, stop: 3))
  tab.set_frame_rate(20)
  wait(500ms)
  expect tab.texts(css(".hint")) == [
    "He needs felt here, to land quietly. Turn a part you can spare to the floor, and press ↓ to thump it until it tears.",
  ]

  roll_off_the_ledge(tab)
  while tab.count(css(".aim")) == 1 {
    expect tab.texts(css(".hint")) == ["He needs felt here, to land quietly."]
    wait(100ms)
  }
}

test "no run of clicks, keys and reloads breaks the page" {
  set_time_limit(120s)
  tab = start()
  tab.set_frame_rate(20)
  tab.run_random_steps(60)
}

test "he gets a scrap from the workbasket as he comes back onto it, and only one" {
  set_time_limit(120s)
  bear = bear_with(wearing: [(:tummy, :rubber)], strengths: [(:tummy, 5)], bag: [:felt])
  tab = take_up(journey_with(room: :bathroom, stop: 1, bear: bear))
  tab.set_frame_rate(20)
  hold(tab, "right", 2s)
  while highlighted_part(tab) != "Tummy" { tab.press("right") }
  wait(1s)
  thump(tab)
  tab.press("enter")

  // The rubber bounced him as it tore.
  wait(4s)
  expect tab.has_text(css(".hint"), "There's a scrap of it in the workbasket.")

  // The basket is drawn from 748 to 860.
  while hero_position(tab).x > 860.0 {
    tab.press("left")
    wait(600ms)
  }

  expect hero_position(tab).x > 790.0 and bag(tab) == ["0", "0", "1", "0"]
  expect tab.has_text(css(".hint"), "press ↓ to thump it until it tears")

  tab.key_down("left")
  expect becomes_true(3s, () => hero_position(tab).x < 700.0)
  tab.key_up("left")
  hold(tab, "right", 3s)
  expect hero_position(tab).x > 900.0 and bag(tab) == ["0", "0", "1", "0"]
}
