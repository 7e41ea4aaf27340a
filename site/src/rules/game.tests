import ../old_saves { bathroom_save, save_before_the_map, without_darns }
import ./bear { bear_with }
import ./place { places }
import ./vector { at }

// A journey that's part of the way along.
pub fn journey_with(
  room: RoomName = :attic,
  reel: Size = 0,
  bear: Bear = Bear(),
  picked: List<(RoomName, Int)> = [],
  is_home: Bool = false,
) -> Journey {
  Journey { bear, room, reel, picked, is_home }
}

// Plays for a time, or until he leaves the room, and returns what happened.
pub fn play_for(edit game: Game, seconds: F64, spin: Spin = :still) -> List<Event> {
  var events = List<Event>()
  for _ in 0..(seconds * 60.0).to_int_clamped() {
    events.append(game.advance(1.0 / 60.0, spin))
    if events.last() == :left_room { break }
  }

  events
}

test "a scrap is picked up once, however often he passes it" {
  var game = Game(Journey {})
  _ = play_for(edit game, 2.2, :right)
  expect game.journey.bear.found == [Fabric.felt]
  game.return_to_reel()
  game.tumble = Tumble(at(210.0, 560.0))
  _ = play_for(edit game, 2.2, :right)
  expect game.journey.bear.found == [Fabric.felt]
}

test "the drop from the beam tears one part, and the tear is reported once" {
  var game = Game(Journey { reel: 2 })
  events = play_for(edit game, 3.0, :right)
  expect events.count(event => event is :tore(_)) == 1
  expect Part.all.count(part => game.journey.bear.is_torn(part)) == 1
}

test "he goes back to the last reel that he passed, as worn as he was" {
  var game = Game(Journey { reel: 2 })
  _ = play_for(edit game, 4.0, :right)
  bear = copy game.journey.bear
  game.return_to_reel()
  expect game.position() == at(2400.0, 1032.0) and game.journey.bear == bear
}

test "a saved reel that the room doesn't have becomes its first" {
  expect Game(Journey { reel: 99 }).position() == at(210.0, 512.0)
}

test "a scrap that he took in one room doesn't use up one in the next" {
  bear = bear_with(bag: [:felt, :felt])
  game = Game(Journey { bear, room: :stairs, picked: [(:attic, 0), (:stairs, 2)] })
  expect not game.has_picked(0) and game.has_picked(2)
}

test "a saved journey is refused if play couldn't have made it" {
  bear = bear_with(bag: [:felt, :satin, :rubber])
  journey = Journey { bear, room: :stairs, picked: [(:attic, 0), (:stairs, 4)] }
  saved = json.encode(journey)
  expect json.try_decode<Journey>(saved) == journey

  (honest, forged) = each(
    (`"satin"`, `"plush"`),
    (`["stairs",4]`, `["attic",0]`),
    (`["stairs",4]`, `["stairs",5]`),
    (`["stairs",4]`, `["stairs",-1]`),
    (`["stairs",4]`, `["library",4]`),
    (`["stairs",4]`, `["stairs",4],["stairs",3],["stairs",2]`),
    (`"is_home":false`, `"is_home":true`),
    (`"wear":0`, `"wear":101`),
  )
  expect saved.contains(honest)
  expect json.try_decode<Journey>(saved.replace(honest, forged)) is none
}

test "a scrap is picked up from 78 away, and no further" {
  // The attic's first scrap is at (730, 570), and he sits with his center 48 above a spot.
  for (x, is_taken) in [(650.0, false), (654.0, true), (806.0, true), (810.0, false)] {
    var game = Game(Journey {})
    game.tumble = Tumble(at(x, 618.0))
    expect game.advance(0.001, :still).has(:found(:felt)) == is_taken
  }
}

test "he has to come down before he leaves a room, so a door is no way out of a landing" {
  var game = Game(Journey {})
  game.tumble = Tumble(at(3340.0, 480.0))
  events = play_for(edit game, 5.0)
  expect events.any(event => event is :tore(_)) and events.last() == :left_room
}

test "time slows in a long fall, and a thump brings it straight back" {
  var game = Game(Journey {})
  game.tumble = Tumble(at(2300.0, 200.0))
  _ = play_for(edit game, 0.8)
  expect game.pace == 0.3
  game.tumble.thump_down()
  _ = game.advance(1.0 / 60.0, :still)
  expect game.pace == 1.0
}

test "of the scraps that will do, he's offered the one that he needs, or else the commonest" {
  bag: List<Patch> = [:satin, :satin, :satin, :corduroy, :rubber, :felt, :felt]
  bear = bear_with(wearing: [(:tummy, :satin)], torn: [:tummy], bag: bag)
  expect Game(Journey { bear }).suggested_scrap(:tummy) == :felt
  expect Game(Journey { bear, room: :bathroom, reel: 1 }).suggested_scrap(:tummy) == :rubber

  // This workbasket has satin, which he has to be mended out of.
  expect Game(Journey { bear, room: :stairs, reel: 1 }).suggested_scrap(:tummy) == :felt
}

test "rolling back to an earlier reel doesn't lose how far he got" {
  var game = Game(Journey {})
  _ = play_for(edit game, 3.0, :right)
  expect game.journey.furthest() == :reel(:attic, 1)

  game.tumble = Tumble(at(210.0, 560.0))
  _ = play_for(edit game, 0.1)
  expect game.journey.place() == :reel(:attic, 0) and game.journey.furthest() == :reel(:attic, 1)
}

test "a journey from before the map has got as far as its own reel, or home" {
  (saved, furthest): (Text, Place) = each(
    (save_before_the_map("attic", 0), :reel(:attic, 0)),
    (save_before_the_map("library", 2), :reel(:library, 2)),
    (save_before_the_map("library", 4), :reel(:library, 0)),
    (save_before_the_map("nursery", 4), :reel(:nursery, 4)),
    (save_before_the_map("nursery", 0, is_home: true), :bed),
  )
  journey = json.decode<Journey>(saved)
  expect journey.furthest() == furthest and Game(journey).journey.furthest() == furthest
  expect without_darns(json.encode(journey)) == saved
}

test "a journey from before there was darning is read with its whole bag" {
  journey = json.decode<Journey>(bathroom_save)
  expect journey.bear.scraps_of(:rubber) == 1 and journey.bear.can_darn(:tummy)
  expect without_darns(json.encode(journey)) == bathroom_save
}

test "a darn in the air leaves him to move just as he would have" {
  var plain = Game(Journey {
    reel: 2,
    bear: bear_with(wearing: [(:tummy, :felt)], strengths: [(:tummy, 50)], bag: [:felt]),
  })

  _ = play_for(edit plain, 1.0, :right)
  var darned = copy plain
  expect darned.tumble.is_in_air() and darned.darn(:tummy)
  for _ in 0..100 {
    expect play_for(edit darned, 0.02) == play_for(edit plain, 0.02)
    expect darned.tumble == plain.tumble
  }
}

test "a workbasket makes up for the rubber that he darned with, once he no longer wears any" {
  var game = Game(json.decode<Journey>(bathroom_save))
  expect game.darn(:tummy) and play_for(edit game, 1.0).all(event => event is not :found(_))
  game.journey.bear.collect(:felt)
  game.journey.bear.take_damage(:tummy, 100, "the floor")
  expect not game.mend(:tummy, :rubber) and game.mend(:tummy, :felt)
  expect play_for(edit game, 1.0).has(:found(:rubber)) and game.journey.bear.scraps_of(:rubber) == 1
}

test "a saved journey is refused if he, or a scrap that he took, is beyond where he has got" {
  journey = Journey {
    bear: bear_with(bag: [:satin]),
    room: :stairs,
    reel: 1,
    picked: [(:library, 0)],
    got_to: :reel(:library, 2),
  }

  saved = json.encode(journey)
  expect json.try_decode<Journey>(saved) == journey

  (honest, forged) = each(
    (`"room":"stairs","stop":1`, `"room":"library","stop":3`),
    (`"room":"stairs","stop":1`, `"room":"bathroom","stop":0`),
    (`["library",0]`, `["bathroom",0]`),
    (`["library",2]`, `["stairs",2]`),
    (`["library",2]`, `["library",4]`),
    (`,"got_to":{"reel":["library",2]}`, ""),
  )
  expect saved.contains(honest)
  expect json.try_decode<Journey>(saved.replace(honest, forged)) is none
}

test "a saved homecoming is refused if he hasn't got home, or isn't in the nursery" {
  saved = json.encode(Journey { room: :nursery, is_home: true, got_to: :bed })
  expect json.try_decode<Journey>(saved) is not none
  expect json.try_decode<Journey>(saved.replace(`"bed"`, `{"reel":["nursery",4]}`)) is none
  expect json.try_decode<Journey>(saved.replace("nursery", "attic")) is none
}

test "he can go back to the furthest reel and to all before it, and nowhere else" {
  start = Game(Journey { room: :library, reel: 2, bear: bear_with(torn: [:head], bag: [:felt]) })
  for i, place in places + [Place.reel(:attic, 4)] {
    var game = copy start
    expect game.go_back_to(place) == (i < 10)
    expect game.journey.place() == if i < 10 { place } else { :reel(:library, 2) }
    expect game.journey.bear == start.journey.bear
  }
}

test "going back in the middle of a fall puts him at rest, and time runs as usual" {
  var game = Game(Journey { room: :library, reel: 3 })
  game.tumble = Tumble(at(2500.0, 1100.0))
  _ = play_for(edit game, 0.8)
  expect game.pace < 1.0 and game.go_back_to(:reel(:stairs, 2))
  expect game.position() == at(5330.0, 2022.0) and game.tumble.body.velocity == at(0.0, 0.0)
  expect game.pace == 1.0
}

// A `visit` sets him down at one of the room's reels, and a `grab` on one of its scraps.
type Outing = choose(u8) | visit(u8) | grab(u8) | door | reload | darn

test "however he goes to and fro, the journey agrees with a plain model, and reads back" (
  outings: List<Outing>,
) {
  // The model numbers the places from 0 to 24.
  (bear, felt_patches) = each((Bear(), 0), (bear_with(wearing: [(:head, :felt)], bag: [:felt]), 1))
  var game = Game(Journey { bear }), here = 0, furthest = 0, taken = Set<(RoomName, Int)>()
  var felts_spent = felt_patches
  for outing in outings {
    room = game.journey.room
    first = places.find(:reel(room, 0)) else panic("every room has a reel")
    match outing {
      :choose(n) => {
        wanted = Int(n) % 25
        expect game.go_back_to(places[wanted]) == (wanted <= furthest)
        if wanted <= furthest { here = wanted }
      }
      :visit(n) if here < 24 => {
        reel = Int(n) % room.reel_count
        game.tumble = Tumble(game.room.reels[reel].spot)
        _ = game.advance(0.001, :still)
        here = first + reel
      }
      :grab(n) if here < 24 => {
        number = Int(n) % room.scrap_count
        game.tumble = Tumble(game.room.scraps[number].position + at(0.0, 48.0))
        found = game.journey.bear.found.size
        _ = game.advance(0.001, :still)
        expect game.journey.bear.found.size - found == if taken.has((room, number)) { 0 } else { 1 }
        taken.add((room, number))
      }
      :door if here < 24 => {
        game.go_through_door()
        here = first + room.reel_count
      }
      :reload => game = Game(json.decode<Journey>(json.encode(game.journey)))
      :darn => {
        game.journey.bear.take_damage(:head, 1, "the floor")
        if game.darn(:head) { felts_spent += 1 }
      }
      else => continue
    }

    felts_found = game.journey.bear.found.count(scrap => scrap == :felt)
    expect game.journey.bear.scraps_of(:felt) == felts_found - felts_spent

    furthest = max(furthest, here)
    expect game.journey.place() == places[here] and game.journey.is_home == (here == 24)
    expect places.filter(place => game.journey.has_reached(place)) == places[..furthest + 1]
    expect game.journey.picked.size == taken.size
    expect json.try_decode<Journey>(json.encode(game.journey)) == game.journey
  }
}
