import test_tabs { BrowserTab, becomes_true, css, wait }
import ../../helpers {
  bag, by_the_bath, hero_position, highlighted_part, hold, placed_at, position_of, sew, take_up,
  thump,
}
import ../../old_saves { bathroom_save }
import ../bear { bear_with }
import ../hint { hint_for }
import ../shape
import ../vector { at }

test "a workbasket gives one scrap, and the hint says where to get it" {
  var game = Game(journey_with(room: :laundry, reel: 1))
  expect hint_for(game)
    == "He needs corduroy here, to grip. There's a scrap of it in the workbasket."
  _ = play_for(edit game, 1.0)
  expect game.journey.bear.found == [Fabric.corduroy]
}

test "a workbasket makes up for the rubber that he darned with, once he no longer wears any" {
  var game = Game(json.decode<Journey>(bathroom_save))
  expect game.darn(:tummy) and play_for(edit game, 1.0).all(event => event is not :found(_))
  game.journey.bear.collect(:felt)
  game.journey.bear.take_damage(:tummy, 100, "the floor")
  expect not game.mend(:tummy, :rubber) and game.mend(:tummy, :felt)
  expect play_for(edit game, 1.0).has(:found(:rubber)) and game.journey.bear.scraps_of(:rubber) == 1
}

test "at a workbasket, the hints lead from no satin to sliding on it" with test_tabs {
  tab = take_up(journey_with(room: :stairs, reel: 1))
  wait(1s)
  expect bag(tab) == ["1", "0", "0", "0"]
  expect tab.has_text(css(".hint"), "press ↓ to thump it until it tears")
  thump(tab)
  sew(tab, "satin")
  wait(1s)
  expect bag(tab) == ["0", "0", "0", "0"]
  expect tab.has_text(css(".hint"), "tap until the satin is underneath")
}

// Where a workbasket's rim begins and ends across the room, as it's drawn.
fn rim_of(tab: BrowserTab, reel: Reel) -> (F64, F64) {
  basket = "{placed_at(reel.spot)} .basket"
  [x, width] = ["x", "width"].filter_map(name => {
    tab.attribute(css("{basket} > rect"), name)?.to_float()
  }) else panic("a rim has a place and a width")

  left = reel.spot.x + position_of(tab, basket).x + x
  (left, left + width)
}

test "resting at a reel or anywhere on its workbasket gives one scrap, if he lacks that fabric"
    with test_tabs {
  set_time_limit(120s)
  name = each(RoomName.all)
  tab = take_up(journey_with(room: name))
  for number, reel in house.room_named(name).reels {
    fabric = reel.basket else continue
    (left, right) = rim_of(tab, reel)
    for x in List.filled_by(9, i => left + (right - left) * F64(i) / 8.0) + [reel.spot.x] {
      for (bear, gain) in [
        (Bear(), 1),
        (bear_with(bag: [fabric]), 0),
        (bear_with(wearing: [(:head, fabric)]), 0),
      ] {
        var game = Game(journey_with(name, number, bear))
        game.tumble = Tumble(at(x, reel.spot.y))
        expect hint_for(game).ends_with("in the workbasket.") == (gain == 1)
        _ = play_for(edit game, 0.2)
        expect game.journey.bear.found == bear.found + List.filled(gain, fabric)
        expect not hint_for(game).contains("workbasket") and game.reel_number() == number
      }
    }

    // He gets nothing once he's clear of it.
    var game = Game(journey_with(name, number))
    game.tumble = Tumble(at(right + shape.reach, reel.spot.y))
    expect not game.advance(0.001, :still).has(:found(fabric))
  }
}

// Turns him a part at a time, until he rests to the left of `x`.
fn tap_left_past(tab: BrowserTab, x: F64) {
  while hero_position(tab).x > x {
    tab.press("left")
    wait(600ms)
  }
}

test "he gets a scrap from the workbasket as he comes back onto it, and only one" with test_tabs {
  set_time_limit(120s)
  bear = bear_with(wearing: [(:tummy, :rubber)], strengths: [(:tummy, 5)], bag: [:felt])
  tab = take_up(journey_with(room: :bathroom, reel: 1, bear: bear))
  tab.set_frame_rate(20)
  hold(tab, "right", 2s)
  while highlighted_part(tab) != "Tummy" { tab.press("right") }
  wait(1s)
  thump(tab)
  tab.press("enter")

  // The rubber bounced him as it tore.
  wait(4s)
  expect tab.has_text(css(".hint"), "There's a scrap of it in the workbasket.")

  // The basket is drawn from 748 to 860.
  tap_left_past(tab, 860.0)
  expect hero_position(tab).x > 790.0 and bag(tab) == ["0", "0", "1", "0"]
  expect tab.has_text(css(".hint"), "press ↓ to thump it until it tears")

  tab.key_down("left")
  expect becomes_true(3s, () => hero_position(tab).x < 700.0)
  tab.key_up("left")
  hold(tab, "right", 3s)
  expect hero_position(tab).x > 900.0 and bag(tab) == ["0", "0", "1", "0"]
}

test "a workbasket makes up for the only rubber that he wore, once it's mended with felt"
    with test_tabs {
  bear = bear_with(wearing: [(:tummy, :rubber)], torn: [:tummy], bag: [:felt])
  tab = take_up(journey_with(room: :bathroom, reel: 1, bear: bear))
  expect bag(tab) == ["0", "0", "0", "1"]
  sew(tab, "felt")
  wait(1s)
  expect bag(tab) == ["0", "0", "1", "0"]
    and tab.has_text(css(".hint"), "He needs rubber here, to bounce.")
}

test "a workbasket gives nothing to a bear from a later reel, until he comes to its own"
    with test_tabs {
  set_time_limit(120s)
  tab = take_up(by_the_bath())

  // He's let go short of the washstand's edge, or he would roll right past the basket.
  tab.key_down("left")
  expect becomes_true(5s, () => hero_position(tab).x < 1110.0)
  tab.key_up("left")
  wait(3s)
  tap_left_past(tab, 850.0)
  expect hero_position(tab).x > 790.0 and bag(tab) == ["0", "0", "0", "0"]
  expect tab.texts(css(".hint")) == ["Hop from sponge to sponge. He'd rather not have a bath."]

  tap_left_past(tab, 770.0)
  expect bag(tab) == ["0", "0", "1", "0"]
  expect tab.texts(css(".hint"))[0].starts_with("He needs rubber here, to bounce.")
}
