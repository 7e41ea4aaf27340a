import test_tabs { BoundingBox, BrowserTab, css, wait }
import ../helpers {
  bag, fabric_of, hero_position, hold, middle_of, position_of, roll_off_the_ledge, roll_until, sew,
  start, swatches, take_up, take_up_on_touch_screen, take_up_saved, tally,
}
import ../old_saves { torn_homecoming_save }
import ../rooms/house
import ../rules/bear { Bear, bear_with }
import ../rules/game { Game, journey_with, play_for }
import ../rules/part { Part }
import ../rules/room { Stop }
import ../rules/tumble { Tumble }
import ../rules/vector { at }

with test_tabs

test "the camera keeps him on the screen and clear of the labels, even on the floor" {
  set_time_limit(120s)
  (width, height) = each((1280, 800), (390, 800))
  tab = take_up(journey_with(room: :bathroom, stop: 1))
  tab.set_frame_rate(20)
  tab.resize(width, height)
  hold(tab, "right", 1s)
  hero = tab.bounding_box(css("#hero"))
  expect hero.x > 0.0 and hero.x + hero.width < F64(width)
  expect hero.y > 0.0 and hero.y + hero.height < F64(height)
  expect not tab.bounding_boxes(css(".hud .label")).any(label => label.overlaps(hero))
}

// How far across the screen he is, as a share of its width.
fn way_across(tab: BrowserTab) -> F64 {
  view_box = tab.attribute(css(".stage"), "viewBox") else ""
  width = view_box.split(' ').list()[2].to_float() else panic("{view_box}")
  (hero_position(tab).x + position_of(tab, ".stage > g").x) / width
}

test "on an upright phone he rests a third of the way across at each workbasket, and only there" {
  set_time_limit(120s)
  (width, height, share) = each((320, 568, 1.0 / 3.0), (740, 700, 0.5))
  name = each(RoomName.all)
  tab = take_up(journey_with(room: :nursery, stop: 4))
  tab.set_frame_rate(20)
  tab.resize(width, height)
  for number, stop in house.room_named(name).stops {
    // Near a wall, it's the wall that places the view.
    if stop.spot.x < 430.0 { continue }
    tab.press("m")
    tab.click("{name.title}, reel {number + 1}")
    wait(300ms)
    expect (way_across(tab) - if stop.basket is none { 0.5 } else { share }).abs() < 0.01
  }
}

test "so he does if he rolls on to the basket itself, and the phone is then turned upright" {
  set_time_limit(120s)
  tab = take_up(journey_with(room: :bathroom))
  tab.set_frame_rate(20)
  tab.resize(800, 390)
  roll_until(tab, () => hero_position(tab).x > 700.0)
  tab.key_up("right")
  wait(2s)
  expect 750.0 < hero_position(tab).x < 900.0
  tab.resize(390, 800)
  wait(1500ms)
  expect (way_across(tab) - 1.0 / 3.0).abs() < 0.01
}

test "at 390 by 800, he rests between 100 and 160 pixels in at the bathroom's first workbasket" {
  set_time_limit(120s)
  tab = take_up_saved(torn_homecoming_save())
  tab.set_frame_rate(20)
  tab.resize(390, 800)
  for button in ["Map", "The Bathroom, reel 2"] { tab.click(button) }
  sew(tab, "felt")
  wait(1s)
  hero = tab.bounding_box(css("#hero"))
  expect 100.0 < hero.x and hero.x + hero.width < 160.0
}

test "a worn part is drawn threadbare, and its bar shows what's left" {
  tab = take_up(journey_with(bear: bear_with(strengths: [(:left_arm, 70)])))
  expect tab.count(css("#hero .threadbare")) == 1
  expect tab.count(css("#hero [data-part=left_arm] .threadbare")) == 1
  expect tab.attribute(css("progress[aria-label='Left arm strength']"), "value") == "70"
}

test "the flag flies only at the last reel that he passed" {
  tab = start()
  hold(tab, "right", 3s)
  expect tab.count(css(".flag")) == 1
  expect tab.count(css("[transform='translate(980.0 630.0)'] .flag")) == 1
}

test "a room shows its number and all of its scraps, whatever he picked up elsewhere" {
  picked: List<(RoomName, Int)> = [(:attic, 0), (:attic, 1), (:stairs, 2)]
  tab = take_up(
    journey_with(room: :stairs, bear: bear_with(bag: [:felt, :corduroy, :felt]), picked: picked)
  )
  wait(100ms)
  expect tab.texts(css("header small")) == ["Room 2 of 6"]
  expect tab.count(css(".scrap")) == 4 and tab.count(css(".scrap[data-fabric=felt]")) == 0
}

test "the room's label counts its own loose scraps, and not the workbasket's or another room's" {
  picked: List<(RoomName, Int)> = [(:attic, 0), (:attic, 1), (:stairs, 2)]
  bear = bear_with(bag: [:felt, :corduroy, :felt])
  tab = take_up(journey_with(room: :stairs, stop: 1, bear: bear, picked: picked))
  wait(500ms)
  expect bag(tab) == ["1", "1", "0", "2"] and tally(tab) == "1 of 5"
}

test "the count goes up as he takes a scrap" {
  tab = start()
  expect tally(tab) == "0 of 5"
  hold(tab, "right", 2200ms)
  expect tally(tab) == "1 of 5"
}

test "every loose scrap and workbasket is drawn where it is, in the fabric that it gives" {
  name = each(RoomName.all)
  room = house.room_named(name)
  tab = take_up(journey_with(room: name))
  for scrap in room.scraps {
    expect fabric_of(tab, "{placed_at(scrap.position)} .scrap path") == scrap.fabric.name
  }

  expect tab.count(css(".basket")) == room.stops.count(stop => stop.basket is not none)
  for stop in room.stops {
    fabric = stop.basket else continue
    basket = "{placed_at(stop.spot)} .basket"
    expect fabric_of(tab, "{basket} > g:first-of-type path") == fabric.name
    expect tab.texts(css("{basket} text")) == [fabric.label]
  }
}

// Where a workbasket's rim begins and ends across the room, as it's drawn.
fn rim_of(tab: BrowserTab, stop: Stop) -> (F64, F64) {
  basket = "{placed_at(stop.spot)} .basket"
  [x, width] = ["x", "width"].filter_map(name => {
    tab.attribute(css("{basket} > rect"), name)?.to_float()
  }) else panic("a rim has a place and a width")

  left = stop.spot.x + position_of(tab, basket).x + x
  (left, left + width)
}

test "resting at a reel or anywhere on its workbasket gives one scrap, if he lacks that fabric" {
  set_time_limit(120s)
  name = each(RoomName.all)
  tab = take_up(journey_with(room: name))
  for number, stop in house.room_named(name).stops {
    fabric = stop.basket else continue
    (left, right) = rim_of(tab, stop)
    for x in List.filled_by(9, i => left + (right - left) * F64(i) / 8.0) + [stop.spot.x] {
      for (bear, gain) in [
        (Bear(), 1),
        (bear_with(bag: [fabric]), 0),
        (bear_with(wearing: [(:head, fabric)]), 0),
      ] {
        var game = Game(journey_with(name, number, bear))
        game.tumble = Tumble(at(x, stop.spot.y))
        expect game.hint().ends_with("in the workbasket.") == (gain == 1)
        _ = play_for(edit game, 0.2)
        expect game.journey.bear.found == bear.found + List.filled(gain, fabric)
        expect not game.hint().contains("workbasket") and game.journey.stop == number
      }
    }

    // He gets nothing once he's clear of it.
    var game = Game(journey_with(name, number))
    game.tumble = Tumble(at(right + shape.reach, stop.spot.y))
    expect not game.advance(0.001, :still).has(:found(fabric))
  }
}

fn placed_at(spot: Vector) -> Text {
  "[transform='translate({spot.x.to_fixed(1)} {spot.y.to_fixed(1)})']"
}

test "the swatches in the row of parts and in the bag go with their words" {
  tab = take_up(journey_with(bear: bear_with(wearing: [(:left_leg, :rubber)])))
  expect tab.texts(css(".parts small"))[2] == "Left leg"
  expect swatches(tab, ".parts") == ["plush", "plush", "rubber", "plush", "plush", "plush"]
  expect swatches(tab, ".bag") == ["satin", "corduroy", "rubber", "felt"]
}

test "a roller towel is drawn at the slope that he rides" {
  tab = take_up(journey_with(room: :laundry))

  // It runs from (940, 1620) to (1860, 700).
  transform = tab.attribute(css(".inked[transform^='translate(940']"), "transform") else ""
  expect transform.replace(".0", "") == "translate(940 1620) rotate(-45)"
}

test "each part is drawn on the circles that it touches with, and so is its tear" {
  set_time_limit(120s)
  tab = take_up(journey_with(bear: bear_with(torn: Part.all)))

  // At this size, a pixel is one of the room's units. He's sitting upright.
  tab.resize(1280, 800)
  wait(500ms)
  center =
    middle_of(tab.bounding_box(css("#hero [data-part=tummy] > path:first-child"))) - at(0.0, 17.0)
  for part in Part.all {
    lobes = shape.lobes.filter(lobe => lobe.part == part)
    outlines = tab.bounding_boxes(css("#hero [data-part={part.name}] > path[stroke]"))
    expect outlines.size == lobes.size
    for i, lobe in lobes {
      // An arm runs in to his shoulder, so it's the edge that faces outward that has to match.
      (box, spot) = (outlines[i], center + lobe.center)
      edge = if lobe.center.x < 0.0 { box.x + lobe.radius } else { box.x + box.width - lobe.radius }
      expect (edge - spot.x).abs() < 2.0
      expect box.y - 2.0 < spot.y - lobe.radius and spot.y + lobe.radius < box.y + box.height + 2.0
    }

    tear = middle_of(tab.bounding_box(css("#hero [data-part={part.name}] .tear")))
    expect lobes.any(lobe => (center + lobe.center - tear).length() < lobe.radius)
  }
}

fn is_in_plain_sight(tab: BrowserTab, box: BoundingBox, width: Int, height: Int) -> Bool {
  box.x > 0.0
    and box.x + box.width < F64(width)
    and box.y > 0.0
    and box.y + box.height < F64(height)
    and not tab.bounding_boxes(css(".hud .label, .hud button")).any(label => label.overlaps(box))
}

test "all through the drop by the cat, he and the marker can be seen, and it ends up where he lands" {
  set_time_limit(120s)
  (width, height) = each((1280, 800), (1024, 600), (360, 700), (740, 360))
  tab = take_up_on_touch_screen(journey_with(room: :library, stop: 3), width, height)
  roll_off_the_ledge(tab)
  tab.key_up("right")

  var spots = List<Vector>()
  while tab.count(css(".aim")) == 1 {
    expect is_in_plain_sight(tab, tab.bounding_box(css(".aim > g > circle")), width, height)
    expect is_in_plain_sight(tab, tab.bounding_box(css("#hero [data-part=head]")), width, height)
    spots.push(position_of(tab, ".aim > g"))
    wait(100ms)
  }

  // He lands with his center 48 above the rug, and for his last half second it's been right there.
  landed = hero_position(tab)
  expect spots.size > 10
  for spot in spots[spots.size - 5..] {
    expect spot.y == 1732.0 and (spot.x - landed.x).abs() < 40.0
  }
}

test "no label or button reaches into the open area, on either side of each change of layout" {
  set_time_limit(120s)

  // This is the longest hint that there is.
  tab = take_up_on_touch_screen(journey_with(room: :library, stop: 3), 1280, 800)
  wait(1s)
  expect tab.has_text(css(".hint"), "He needs felt here, to land quietly. Turn a part")
  for (width, height) in [
    (1241, 700), (1240, 700), (901, 481), (900, 481), (761, 481), (760, 481), (761, 480),
    (360, 640), (640, 360),
  ] {
    tab.resize(width, height)
    area = camera.open_area(width, height)
    scale = camera.view_size(width, height).x / F64(width)
    open = BoundingBox {
      x: area.left / scale,
      y: area.top / scale,
      width: (area.right - area.left) / scale,
      height: (area.bottom - area.top) / scale,
    }

    expect tab.bounding_boxes(css(".hud .label, .hud button")).filter(box => box.overlaps(open))
      == []
  }
}
