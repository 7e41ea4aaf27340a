import test_tabs { BrowserTab, becomes_true, css, wait }
import ../helpers { fabric_of, fall_on, hero_position, hold, middle_of, placed_at, start, take_up }
import ../rooms/house
import ../rules/bear { bear_with }
import ../rules/game { journey_with }
import ../rules/part { Part }
import ../rules/vector { at }

with test_tabs

test "he starts out in plush all over" {
  tab = start()
  expect tab.count(css("#hero [data-part]")) == 6
  expect tab.count(css("#hero [data-part][fill='url(#plush)']")) == 6
}

test "a worn part is drawn threadbare, and its bar shows what's left" {
  tab = take_up(journey_with(bear: bear_with(strengths: [(:left_arm, 70)])))
  expect tab.count(css("#hero .threadbare")) == 1
  expect tab.count(css("#hero [data-part=left_arm] .threadbare")) == 1
  expect tab.attribute(css("progress[aria-label='Left arm strength']"), "value") == "70"
}

test "the flag flies only at the last reel that he passed" {
  tab = start()
  hold(tab, "right", 3s)
  expect tab.count(css(".flag")) == 1
  expect tab.count(css("[transform='translate(980.0 630.0)'] .flag")) == 1
}

test "a scrap disappears when he rolls through it" {
  tab = start()
  expect tab.count(css(".scrap[data-fabric=felt]")) == 2
  hold(tab, "right", 2200ms)
  expect tab.count(css(".scrap[data-fabric=felt]")) == 1
}

test "every loose scrap and workbasket is drawn where it is, in the fabric that it gives" {
  name = each(RoomName.all)
  room = house.room_named(name)
  tab = take_up(journey_with(room: name))
  for scrap in room.scraps {
    expect fabric_of(tab, "{placed_at(scrap.position)} .scrap path") == scrap.fabric.name
  }

  expect tab.count(css(".basket")) == room.reels.count(reel => reel.basket is not none)
  for reel in room.reels {
    fabric = reel.basket else continue
    basket = "{placed_at(reel.spot)} .basket"
    expect fabric_of(tab, "{basket} > g:first-of-type path") == fabric.name
    expect tab.texts(css("{basket} text")) == [fabric.label]
  }
}

test "a roller towel is drawn at the slope that he rides" {
  tab = take_up(journey_with(room: :laundry))

  // It runs from (940, 1620) to (1860, 700).
  transform = tab.attribute(css(".inked[transform^='translate(940']"), "transform") else ""
  expect transform.replace(".0", "") == "translate(940 1620) rotate(-45)"
}

test "each part is drawn on the circles that it touches with, and so is its tear" {
  set_time_limit(120s)
  tab = take_up(journey_with(bear: bear_with(torn: Part.all)))

  // At this size, a pixel is one of the room's units. He's sitting upright.
  tab.resize(1280, 800)
  wait(500ms)
  center =
    middle_of(tab.bounding_box(css("#hero [data-part=tummy] > path:first-child"))) - at(0.0, 17.0)
  for part in Part.all {
    lobes = shape.lobes.filter(lobe => lobe.part == part)
    outlines = tab.bounding_boxes(css("#hero [data-part={part.name}] > path[stroke]"))
    expect outlines.size == lobes.size
    for i, lobe in lobes {
      // An arm runs in to his shoulder, so it's the edge that faces outward that has to match.
      (box, spot) = (outlines[i], center + lobe.center)
      edge = if lobe.center.x < 0.0 { box.x + lobe.radius } else { box.x + box.width - lobe.radius }
      expect (edge - spot.x).abs() < 2.0
      expect box.y - 2.0 < spot.y - lobe.radius and spot.y + lobe.radius < box.y + box.height + 2.0
    }

    tear = middle_of(tab.bounding_box(css("#hero [data-part={part.name}] .tear")))
    expect lobes.any(lobe => (center + lobe.center - tear).length() < lobe.radius)
  }
}

// Rolls him off the last shelf in the library, and taps until this fabric is leading.
fn drop_by_the_cat(fabric: Str) -> BrowserTab {
  tab = take_up(journey_with(room: :library, reel: 3, bear: bear_with(wearing: [(:head, :felt)])))
  tab.set_frame_rate(20)
  fall_on(tab, fabric)
  expect tab.attribute(css(".aim path"), "fill") == "url(#{fabric.lower_ascii()})"
  expect becomes_true(5s, () => tab.count(css(".aim")) == 0)
  wait(200ms)
  tab
}

test "the fabric that the fall's marker shows is the one that lands by the cat" {
  set_time_limit(120s)
  quiet = drop_by_the_cat("Felt")
  expect quiet.texts(css(".burst text")) == ["hush"]
  expect quiet.count(css(".cat.awake")) == 0 and hero_position(quiet).y > 1700.0

  // He falls 620 and lands at 1,364, which is 152 points for plush and so 7 for felt.
  expect quiet.attribute(css("progress[aria-label='Head strength']"), "value") == "93"
  quiet.close()

  loud = drop_by_the_cat("Plush")
  expect loud.texts(css(".burst text")) == ["rrrip!"]
  expect loud.count(css(".cat.awake")) == 1 and loud.has_text(css(".hint"), "woke the cat")
  wait(2s)
  expect hero_position(loud).x == 1880.0 and loud.count(css(".cat.awake")) == 0
}
