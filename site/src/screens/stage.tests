import test_tabs { BoundingBox, BrowserTab, becomes_true, css, wait }
import ../helpers { hero_position, hold, position_of, start, take_up, take_up_on_touch_screen }
import ../rules/bear { Bear, carrying }
import ../rules/game { journey_with }

with test_tabs

test "the camera keeps him on the screen and clear of the labels, even on the floor" {
  set_time_limit(120s)
  (width, height) = each((1280, 800), (390, 800))
  tab = take_up(journey_with(room: :bathroom, stop: 1))
  tab.set_frame_rate(20)
  tab.resize(width, height)
  hold(tab, "right", 1s)
  hero = tab.bounding_box(css("#hero"))
  expect hero.x > 0.0 and hero.x + hero.width < F64(width)
  expect hero.y > 0.0 and hero.y + hero.height < F64(height)
  expect not tab.bounding_boxes(css(".hud .label")).any(label => label.overlaps(hero))
}

test "a worn part is drawn threadbare, and its bar shows what's left" {
  var bear = Bear()
  bear.take_damage(:left_arm, 30, "a box in the attic")
  tab = take_up(journey_with(bear: bear))
  expect tab.count(css("#hero .threadbare")) == 1
  expect tab.count(css("#hero [data-part=left_arm] .threadbare")) == 1
  expect tab.attribute(css("progress[aria-label='Left arm strength']"), "value") == "70"
}

test "the flag flies only at the last reel that he passed" {
  tab = start()
  hold(tab, "right", 3s)
  expect tab.count(css(".flag")) == 1
  expect tab.count(css("[transform='translate(980.0 630.0)'] .flag")) == 1
}

test "a room shows its number and all of its scraps, whatever he picked up elsewhere" {
  picked: List<(RoomName, Int)> = [(:attic, 0), (:attic, 1), (:stairs, 2)]
  tab = take_up(
    journey_with(room: :stairs, bear: carrying([:felt, :corduroy, :felt]), picked: picked)
  )
  wait(100ms)
  expect tab.texts(css("header small")) == ["Room 2 of 6"]
  expect tab.count(css(".scrap")) == 4 and tab.count(css(".scrap[data-fabric=felt]")) == 0
}

fn is_in_plain_sight(tab: BrowserTab, box: BoundingBox, width: Int, height: Int) -> Bool {
  box.x > 0.0
    and box.x + box.width < F64(width)
    and box.y > 0.0
    and box.y + box.height < F64(height)
    and not tab.bounding_boxes(css(".hud .label, .hud button")).any(label => label.overlaps(box))
}

test "all through the drop by the cat, he and the marker can be seen, and it ends up where he lands" {
  set_time_limit(120s)
  (width, height) = each((1280, 800), (1024, 600), (360, 700), (740, 360))
  tab = take_up_on_touch_screen(journey_with(room: :library, stop: 3), width, height)
  tab.key_down("right")
  expect becomes_true(5s, () => tab.count(css(".aim")) == 1)
  tab.key_up("right")

  var spots = List<Vector>()
  while tab.count(css(".aim")) == 1 {
    expect is_in_plain_sight(tab, tab.bounding_box(css(".aim > g > circle")), width, height)
    expect is_in_plain_sight(tab, tab.bounding_box(css("#hero [data-part=head]")), width, height)
    spots.push(position_of(tab, ".aim > g"))
    wait(100ms)
  }

  // He lands with his center 48 above the rug, and for his last half second it's been right there.
  landed = hero_position(tab)
  expect spots.size > 10
  for spot in spots[spots.size - 5..] {
    expect spot.y == 1732.0 and (spot.x - landed.x).abs() < 40.0
  }
}

test "no label or button reaches into the open area, on either side of each change of layout" {
  set_time_limit(120s)

  // This is the longest hint that there is.
  tab = take_up_on_touch_screen(journey_with(room: :laundry, stop: 1), 1280, 800)
  wait(1s)
  expect tab.has_text(css(".hint"), "He needs corduroy here. Turn a part")
  for (width, height) in [
    (1241, 700), (1240, 700), (761, 481), (760, 481), (761, 480), (360, 640), (640, 360),
  ] {
    tab.resize(width, height)
    area = camera.open_area(width, height)
    scale = camera.view_size(width, height).x / F64(width)
    open = BoundingBox {
      x: area.left / scale,
      y: area.top / scale,
      width: (area.right - area.left) / scale,
      height: (area.bottom - area.top) / scale,
    }

    expect tab.bounding_boxes(css(".hud .label, .hud button")).filter(box => box.overlaps(open))
      == []
  }
}
