import test_tabs { css, wait }
import ../helpers { hold, start, take_up }
import ../rules/bear { Bear, carrying }
import ../rules/game { journey_with }

with test_tabs

test "the camera keeps him on the screen and clear of the labels, even on the floor" {
  set_time_limit(120s)
  (width, height) = each((1280, 800), (390, 800))
  tab = take_up(journey_with(room: :bathroom, stop: 1))
  tab.set_frame_rate(20)
  tab.resize(width, height)
  hold(tab, "right", 1s)
  hero = tab.bounding_box(css("#hero"))
  expect hero.x > 0.0 and hero.x + hero.width < F64(width)
  expect hero.y > 0.0 and hero.y + hero.height < F64(height)
  expect not tab.bounding_boxes(css(".hud .label")).any(label => label.overlaps(hero))
}

test "a worn part is drawn threadbare, and its bar shows what's left" {
  var bear = Bear()
  bear.take_damage(:left_arm, 30, "a box in the attic")
  tab = take_up(journey_with(bear: bear))
  expect tab.count(css("#hero .threadbare")) == 1
  expect tab.count(css("#hero [data-part=left_arm] .threadbare")) == 1
  expect tab.attribute(css("progress[aria-label='Left arm strength']"), "value") == "70"
}

test "the flag flies only at the last reel that he passed" {
  tab = start()
  hold(tab, "right", 3s)
  expect tab.count(css(".flag")) == 1
  expect tab.count(css("[transform='translate(980.0 630.0)'] .flag")) == 1
}

test "a room shows its number and all of its scraps, whatever he picked up elsewhere" {
  picked: List<(RoomName, Int)> = [(:attic, 0), (:attic, 1), (:stairs, 2)]
  tab = take_up(
    journey_with(room: :stairs, bear: carrying([:felt, :corduroy, :felt]), picked: picked)
  )
  wait(100ms)
  expect tab.texts(css("header small")) == ["Room 2 of 6"]
  expect tab.count(css(".scrap")) == 4 and tab.count(css(".scrap[data-fabric=felt]")) == 0
}
