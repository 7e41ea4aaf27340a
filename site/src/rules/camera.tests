// Where he and the marker are on the screen.
import test_tabs { BoundingBox, BrowserTab, css, wait }
import ../helpers {
  hero_position, hold, position_of, roll_off_the_ledge, roll_until, sew, take_up,
  take_up_on_touch_screen, take_up_saved,
}
import ../old_saves { torn_homecoming_save }
import ../rooms/house
import ./game { journey_with }
import ./room { RoomName }

with test_tabs

test "the camera keeps him on the screen and clear of the labels, even on the floor" {
  set_time_limit(120s)
  (width, height) = each((1280, 800), (390, 800))
  tab = take_up(journey_with(room: :bathroom, reel: 1))
  tab.set_frame_rate(20)
  tab.resize(width, height)
  hold(tab, "right", 1s)
  hero = tab.bounding_box(css("#hero"))
  expect hero.x > 0.0 and hero.x + hero.width < F64(width)
  expect hero.y > 0.0 and hero.y + hero.height < F64(height)
  expect not tab.bounding_boxes(css(".hud .label")).any(label => label.overlaps(hero))
}

// How far across the screen he is, as a share of its width.
fn way_across(tab: BrowserTab) -> F64 {
  view_box = tab.attribute(css(".stage"), "viewBox") else ""
  width = view_box.split(' ').list()[2].to_float() else panic("{view_box}")
  (hero_position(tab).x + position_of(tab, ".stage > g").x) / width
}

test "on an upright phone he rests a third of the way across at each workbasket, and only there" {
  set_time_limit(120s)
  (width, height, share) = each((320, 568, 1.0 / 3.0), (740, 700, 0.5))
  name = each(RoomName.all)
  tab = take_up(journey_with(room: :nursery, reel: 4))
  tab.set_frame_rate(20)
  tab.resize(width, height)
  for number, reel in house.room_named(name).reels {
    // Near a wall, it's the wall that places the view.
    if reel.spot.x < 430.0 { continue }
    tab.press("m")
    tab.click("{name.title}, reel {number + 1}")
    wait(300ms)
    expect (way_across(tab) - if reel.basket is none { 0.5 } else { share }).abs() < 0.01
  }
}

test "so he does if he rolls on to the basket itself, and the phone is then turned upright" {
  set_time_limit(120s)
  tab = take_up(journey_with(room: :bathroom))
  tab.set_frame_rate(20)
  tab.resize(800, 390)
  roll_until(tab, () => hero_position(tab).x > 700.0)
  tab.key_up("right")
  wait(2s)
  expect 750.0 < hero_position(tab).x < 900.0
  tab.resize(390, 800)
  wait(1500ms)
  expect (way_across(tab) - 1.0 / 3.0).abs() < 0.01
}

test "at 390 by 800, he rests between 100 and 160 pixels in at the bathroom's first workbasket" {
  set_time_limit(120s)
  tab = take_up_saved(torn_homecoming_save())
  tab.set_frame_rate(20)
  tab.resize(390, 800)
  for button in ["Map", "The Bathroom, reel 2"] { tab.click(button) }
  sew(tab, "felt")
  wait(1s)
  hero = tab.bounding_box(css("#hero"))
  expect 100.0 < hero.x and hero.x + hero.width < 160.0
}

fn is_in_plain_sight(tab: BrowserTab, box: BoundingBox, width: Int, height: Int) -> Bool {
  box.x > 0.0
    and box.x + box.width < F64(width)
    and box.y > 0.0
    and box.y + box.height < F64(height)
    and not tab.bounding_boxes(css(".hud .label, .hud button")).any(label => label.overlaps(box))
}

test "all through the drop by the cat, he and the marker can be seen, and it ends up where he lands" {
  set_time_limit(120s)
  (width, height) = each((1280, 800), (1024, 600), (360, 700), (740, 360))
  tab = take_up_on_touch_screen(journey_with(room: :library, reel: 3), width, height)
  roll_off_the_ledge(tab)
  tab.key_up("right")

  var spots = List<Vector>()
  while tab.count(css(".aim")) == 1 {
    expect is_in_plain_sight(tab, tab.bounding_box(css(".aim > g > circle")), width, height)
    expect is_in_plain_sight(tab, tab.bounding_box(css("#hero [data-part=head]")), width, height)
    spots.push(position_of(tab, ".aim > g"))
    wait(100ms)
  }

  // He lands with his center 48 above the rug, and for his last half second it's been right there.
  landed = hero_position(tab)
  expect spots.size > 10
  for spot in spots[spots.size - 5..] {
    expect spot.y == 1732.0 and (spot.x - landed.x).abs() < 40.0
  }
}
