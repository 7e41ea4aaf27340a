// What the labels over the room show, and how they and the buttons are laid out.
import test_tabs { BoundingBox, BrowserTab, css, wait }
import ../helpers {
  bag, hold, is_inside, start, swatches, take_up, take_up_on_touch_screen, tally, window_box,
  windows,
}
import ../rules/bear { bear_with }
import ../rules/camera
import ../rules/game { Journey, journey_with }

with test_tabs

test "a room shows its number and all of its scraps, whatever he picked up elsewhere" {
  picked: List<(RoomName, Int)> = [(:attic, 0), (:attic, 1), (:stairs, 2)]
  tab = take_up(
    journey_with(room: :stairs, bear: bear_with(bag: [:felt, :corduroy, :felt]), picked: picked)
  )
  wait(100ms)
  expect tab.texts(css("header small")) == ["Room 2 of 6"]
  expect tab.count(css(".scrap")) == 4 and tab.count(css(".scrap[data-fabric=felt]")) == 0
}

test "the room's label counts its own loose scraps, and not the workbasket's or another room's" {
  picked: List<(RoomName, Int)> = [(:attic, 0), (:attic, 1), (:stairs, 2)]
  bear = bear_with(bag: [:felt, :corduroy, :felt])
  tab = take_up(journey_with(room: :stairs, reel: 1, bear: bear, picked: picked))
  wait(500ms)
  expect bag(tab) == ["1", "1", "0", "2"] and tally(tab) == "1 of 5"
}

test "the count goes up as he takes a scrap" {
  tab = start()
  expect tally(tab) == "0 of 5"
  hold(tab, "right", 2200ms)
  expect tally(tab) == "1 of 5"
}

test "the swatches in the row of parts and in the bag go with their words" {
  tab = take_up(journey_with(bear: bear_with(wearing: [(:left_leg, :rubber)])))
  expect tab.texts(css(".parts small"))[2] == "Left leg"
  expect swatches(tab, ".parts") == ["plush", "plush", "rubber", "plush", "plush", "plush"]
  expect swatches(tab, ".bag") == ["satin", "corduroy", "rubber", "felt"]
}

// The four labels, one of which holds the boxes, and the six buttons.
fn expect_all_in_plain_sight(tab: BrowserTab, width: Int, height: Int) {
  window = window_box(width, height)
  boxes = tab.bounding_boxes(css(".hud .label, .hud button"))
  expect boxes.size == 10 and boxes.filter(box => not is_inside(box, window)) == []
  for i, box in boxes { expect not boxes[..i].any(other => other.overlaps(box)) }
}

test "on a phone, either way up, nothing over the room overlaps or runs off the screen" {
  set_time_limit(120s)

  // The bathroom has the longest name, and the library has the longest hint.
  journey = each(journey_with(room: :bathroom, reel: 1), journey_with(room: :library, reel: 3))
  tab = take_up_on_touch_screen(journey, 360, 700)
  wait(1s)
  for (short, long) in [
    (320, 568), (360, 640), (360, 700), (360, 740), (375, 667), (390, 844), (430, 932),
  ] {
    for (width, height) in [(short, long), (long, short)] {
      tab.resize(width, height)
      expect_all_in_plain_sight(tab, width, height)
    }
  }
}

test "on an upright tablet, everything over the room is on the screen, and Pause takes a tap" {
  set_time_limit(120s)
  tab = take_up_on_touch_screen(Journey(), 768, 1024)
  for width in [760, 761, 768, 790, 800] {
    tab.resize(width, 1024)
    expect_all_in_plain_sight(tab, width, 1024)
    tab.tap("Pause")
    tab.tap("Carry on")
  }
}

test "in every window, nothing over the room overlaps or runs off the screen, however full the bag" {
  set_time_limit(120s)
  (room, reel) = each<(RoomName, Size)>((:bathroom, 1), (:library, 3))
  bear = bear_with(bag: patches.flat_map(patch => List.filled(12, patch)))
  tab = take_up_on_touch_screen(journey_with(room, reel, bear), 360, 700)
  wait(1s)
  for (width, height) in windows() {
    tab.resize(width, height)
    expect_all_in_plain_sight(tab, width, height)
  }
}

test "no label or button reaches into the open area, on either side of each change of layout" {
  set_time_limit(120s)

  // This is the longest hint that there is.
  tab = take_up_on_touch_screen(journey_with(room: :library, reel: 3), 1280, 800)
  wait(1s)
  expect tab.has_text(css(".hint"), "He needs felt here, to land quietly. Turn a part")
  for (width, height) in [
    (1241, 700), (1240, 700), (901, 481), (900, 481), (761, 481), (760, 481), (761, 480),
    (360, 640), (640, 360),
  ] {
    tab.resize(width, height)
    area = camera.open_area(width, height)
    scale = camera.view_size(width, height).x / F64(width)
    open = BoundingBox {
      x: area.left / scale,
      y: area.top / scale,
      width: (area.right - area.left) / scale,
      height: (area.bottom - area.top) / scale,
    }

    expect tab.bounding_boxes(css(".hud .label, .hud button")).filter(box => box.overlaps(open))
      == []
  }
}
