import test_tabs { css, wait }
import ../helpers { hero_position, take_up_on_touch_screen }
import ../rules/game { Journey }

with test_tabs

test "one thumb rolls him while the other hops, and a canceled touch lets go" {
  set_time_limit(120s)
  tab = take_up_on_touch_screen(Journey(), 390, 800)
  tab.finger_down("Spin right", 30.0, 30.0)
  wait(300ms)
  tab.finger_down("Hop", 30.0, 30.0, finger: 2)
  tab.finger_up(finger: 2)
  wait(350ms)
  expect hero_position(tab).x > 260.0 and hero_position(tab).y < 440.0
  tab.cancel_touch()
  wait(2s)
  rest = hero_position(tab)
  wait(500ms)
  expect (hero_position(tab) - rest).length() < 1.0 and rest.x < 900.0
}

test "the left and thump buttons do as their keys do" {
  set_time_limit(120s)
  tab = take_up_on_touch_screen(Journey(), 390, 800)
  tab.tap("Spin left")
  wait(1s)
  tab.tap("Thump")
  wait(2s)
  expect tab.texts(css(".parts .torn small")) == ["Left leg"]
}
