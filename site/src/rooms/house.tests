import json
import ../rules/bear { Bear, bear_with }
import ../rules/body { Spin }
import ../rules/fabric { Fabric, Patch }
import ../rules/game { Journey }
import ../rules/part { Part }
import ./attic { play_attic }
import ./bathroom { play_bathroom }
import ./laundry { play_laundry }
import ./library { play_library }
import ./nursery { play_nursery }
import ./pilot { Pilot }
import ./stairs { play_stairs }

test "one bear can go through the whole house, on a slow screen or a fast one" {
  var pilot = Pilot(:attic, frame_rate: each(30.0, 60.0, 144.0))
  for room in RoomName.all {
    expect pilot.game.journey.place.room() == room and pilot.game.journey.place != :bed
    match room {
      :attic => play_attic(edit pilot)
      :stairs => play_stairs(edit pilot)
      :library => play_library(edit pilot)
      :bathroom => play_bathroom(edit pilot)
      :laundry => play_laundry(edit pilot)
      :nursery => play_nursery(edit pilot)
    }

    // He passes every reel, so the routes to the scraps start where a player can get to.
    for reel in 1..pilot.game.room.reels.size { expect pilot.reels_reached.has((room, reel)) }
    expect pilot.has_left
    pilot.game.go_through_door()
    pilot.has_left = false

    // Whatever play makes can be read back, for all that a forged save is refused.
    expect json.try_decode<Journey>(json.encode(pilot.game.journey)) == pilot.game.journey
  }

  expect pilot.game.journey.place == :bed
}

test "he can sit safely at every reel" {
  for room in RoomName.all {
    for reel in 0..room_named(room).reels.size {
      var pilot = Pilot(room, reel)
      start = pilot.game.position()
      pilot.hold(:still, 1.0)
      expect (pilot.game.position() - start).length() < 2.0 and not pilot.is_done()
    }
  }
}

test "whatever he wears and carries, he can get into the fabric of each workbasket" (
  outfit: [Patch?; 6],
  is_torn: [Bool; 6],
  bag: [Patch?; 3],
) {
  wearing: List<(Part, Fabric)> = Part.all.map(part => (part, outfit[Int(part)] else :plush))
  torn = Part.all.filter(part => is_torn[Int(part)])
  dress_at_every_workbasket(bear_with(wearing: wearing, torn: torn, bag: bag.filter_map(it => it)))
}

test "so can a bear who's in one fabric all over, with only that in his bag" {
  patch: Patch = each(:satin, :corduroy, :rubber, :felt)
  torn: List<Part> = each([], [:tummy], Part.all)
  dress_at_every_workbasket(
    bear_with(wearing: Part.all.map(part => (part, patch)), torn: torn, bag: [patch])
  )
}

fn dress_at_every_workbasket(bear: Bear) {
  for room in RoomName.all {
    for number, reel in room_named(room).reels {
      needed = reel.basket else continue
      var pilot = Pilot(room, number, bear)
      pilot.dress()
      expect pilot.game.journey.bear.wears(needed)
    }
  }
}

type Move = hold(Spin) | hop | thump

test "no play at any reel puts him inside the furniture, or out of the room" (
  room: RoomName,
  reel: u8,
  moves: List<Move>,
) {
  var pilot = Pilot(room, Int(reel) % room_named(room).reels.size)
  for move in moves {
    match move {
      :hold(spin) => pilot.hold(spin, 0.8)
      :hop => pilot.game.tumble.hop()
      :thump => pilot.game.tumble.thump_down()
    }

    (here, size) = (pilot.game.position(), pilot.game.room.size)
    expect 0.0 < here.x < size.x and here.y < size.y
    expect pilot.game.room.slabs.all(slab => slab.overlap(here, 10.0) is none)
  }
}
