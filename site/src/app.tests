import test_tabs { css, wait }
import ./helpers { roll_off_the_ledge, start, take_up }
import ./rules/game { journey_with }

with test_tabs

test "the hint by the cat says why he needs felt, and no more than that once he's falling" {
  set_time_limit(120s)
  tab = take_up(journey_with(room: :library, reel: 3))
  tab.set_frame_rate(20)
  wait(500ms)
  expect tab.texts(css(".hint")) == [
    "He needs felt here, to land quietly. Turn a part you can spare to the floor, and press ↓ to thump it until it tears.",
  ]

  roll_off_the_ledge(tab)
  while tab.count(css(".aim")) == 1 {
    expect tab.texts(css(".hint")) == ["He needs felt here, to land quietly."]
    wait(100ms)
  }
}

test "no run of clicks, keys and reloads breaks the page" {
  set_time_limit(120s)
  tab = start()
  tab.set_frame_rate(20)
  tab.run_random_steps(60)
}
