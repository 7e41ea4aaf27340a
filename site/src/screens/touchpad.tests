import test_tabs { BrowserTab, css, wait }
import ../helpers { hero_position, is_inside, take_up_on_touch_screen, window_box, windows }
import ../rules/bear { bear_with }
import ../rules/fabric { patches }
import ../rules/game { Journey, journey_with }
import ../rules/room { RoomName }

with test_tabs

test "one thumb rolls him while the other hops, and a canceled touch lets go" {
  set_time_limit(120s)
  tab = take_up_on_touch_screen(Journey(), 390, 800)
  tab.finger_down("Spin right", 30.0, 30.0)
  wait(300ms)
  tab.finger_down("Hop", 30.0, 30.0, finger: 2)
  tab.finger_up(finger: 2)
  wait(350ms)
  expect hero_position(tab).x > 260.0 and hero_position(tab).y < 440.0
  tab.cancel_touch()
  wait(2s)
  rest = hero_position(tab)
  wait(500ms)
  expect (hero_position(tab) - rest).length() < 1.0 and rest.x < 900.0
}

test "the left and thump buttons do as their keys do" {
  set_time_limit(120s)
  tab = take_up_on_touch_screen(Journey(), 390, 800)
  tab.tap("Spin left")
  wait(1s)
  tab.tap("Thump")
  wait(2s)
  expect tab.texts(css(".parts .torn small")) == ["Left leg"]
}

test "on a phone, either way up, nothing over the room overlaps or runs off the screen" {
  set_time_limit(120s)

  // The bathroom has the longest name, and the library has the longest hint.
  journey = each(journey_with(room: :bathroom, stop: 1), journey_with(room: :library, stop: 3))
  tab = take_up_on_touch_screen(journey, 360, 700)
  wait(1s)
  for (short, long) in [
    (320, 568), (360, 640), (360, 700), (360, 740), (375, 667), (390, 844), (430, 932),
  ] {
    for (width, height) in [(short, long), (long, short)] {
      tab.resize(width, height)
      expect_all_in_plain_sight(tab, width, height)
    }
  }
}

// The four labels, one of which holds the boxes, and the six buttons.
fn expect_all_in_plain_sight(tab: BrowserTab, width: Int, height: Int) {
  window = window_box(width, height)
  boxes = tab.bounding_boxes(css(".hud .label, .hud button"))
  expect boxes.size == 10 and boxes.filter(box => not is_inside(box, window)) == []
  for i, box in boxes { expect not boxes[..i].any(other => other.overlaps(box)) }
}

test "on an upright tablet, everything over the room is on the screen, and Pause takes a tap" {
  set_time_limit(120s)
  tab = take_up_on_touch_screen(Journey(), 768, 1024)
  for width in [760, 761, 768, 790, 800] {
    tab.resize(width, 1024)
    expect_all_in_plain_sight(tab, width, 1024)
    tab.tap("Pause")
    tab.tap("Carry on")
  }
}

test "in every window, nothing over the room overlaps or runs off the screen, however full the bag" {
  set_time_limit(120s)
  (room, stop) = each<(RoomName, Size)>((:bathroom, 1), (:library, 3))
  bear = bear_with(bag: patches.flat_map(patch => List.filled(12, patch)))
  tab = take_up_on_touch_screen(journey_with(room, stop, bear), 360, 700)
  wait(1s)
  for (width, height) in windows() {
    tab.resize(width, height)
    expect_all_in_plain_sight(tab, width, height)
  }
}
