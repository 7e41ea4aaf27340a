import ./bear { bear_with }
import ./place { places }
import ./vector { at }

// A journey that's part of the way along.
pub fn journey_with(
  room: RoomName = :attic,
  reel: Size = 0,
  bear: Bear = Bear(),
  picked: List<(RoomName, Int)> = [],
  is_home: Bool = false,
) -> Journey {
  save = Save { bear, room, stop: reel, picked, is_home }
  json.decode<Journey>(json.encode(save))
}

// Plays for a time, or until he leaves the room, and returns what happened.
pub fn play_for(edit game: Game, seconds: F64, spin: Spin = :still) -> List<Event> {
  var events = List<Event>()
  for _ in 0..(seconds * 60.0).to_int_clamped() {
    events.append(game.advance(1.0 / 60.0, spin))
    if events.last() == :left_room { break }
  }

  events
}

test "he goes back to the last reel that he passed, as worn as he was" {
  var game = Game(journey_with(reel: 2))
  _ = play_for(edit game, 4.0, :right)
  bear = copy game.journey.bear
  game.return_to_reel()
  expect game.position() == at(2400.0, 1032.0) and game.journey.bear == bear
}

test "of the scraps that will do, he's offered the one that he needs, or else the commonest" {
  bag: List<Patch> = [:satin, :satin, :satin, :corduroy, :rubber, :felt, :felt]
  bear = bear_with(wearing: [(:tummy, :satin)], torn: [:tummy], bag: bag)
  expect Game(journey_with(bear: bear)).suggested_scrap(:tummy) == :felt
  expect Game(journey_with(room: :bathroom, reel: 1, bear: bear)).suggested_scrap(:tummy) == :rubber

  // This workbasket has satin, which he has to be mended out of.
  expect Game(journey_with(room: :stairs, reel: 1, bear: bear)).suggested_scrap(:tummy) == :felt
}

test "a darn in the air leaves him to move just as he would have" {
  var plain = Game(
    journey_with(
      reel: 2,
      bear: bear_with(wearing: [(:tummy, :felt)], strengths: [(:tummy, 50)], bag: [:felt]),
    )
  )

  _ = play_for(edit plain, 1.0, :right)
  var darned = copy plain
  expect darned.tumble.is_in_air() and darned.darn(:tummy)
  for _ in 0..100 {
    expect play_for(edit darned, 0.02) == play_for(edit plain, 0.02)
    expect darned.tumble == plain.tumble
  }
}

test "he can go back to the furthest reel and to all before it, and nowhere else" {
  start = Game(journey_with(room: :library, reel: 2, bear: bear_with(torn: [:head], bag: [:felt])))
  for i, place in places + [Place.reel(:attic, 4)] {
    var game = copy start
    expect game.go_back_to(place) == (i < 10)
    expect game.journey.place == if i < 10 { place } else { :reel(:library, 2) }
    expect game.journey.bear == start.journey.bear
  }
}

test "going back in the middle of a fall puts him at rest, and time runs as usual" {
  var game = Game(journey_with(room: :library, reel: 3))
  game.tumble = Tumble(at(2500.0, 1100.0))
  _ = play_for(edit game, 0.8)
  expect game.pace < 1.0 and game.go_back_to(:reel(:stairs, 2))
  expect game.position() == at(5330.0, 2022.0) and game.tumble.body.velocity == at(0.0, 0.0)
  expect game.pace == 1.0
}

// A `visit` sets him down at one of the room's reels, and a `grab` on one of its scraps.
type Outing = choose(u8) | visit(u8) | grab(u8) | door | reload | darn

test "however he goes to and fro, the journey agrees with a plain model, and reads back" (
  outings: List<Outing>,
) {
  // The model numbers the places from 0 to 24.
  (bear, felt_patches) = each((Bear(), 0), (bear_with(wearing: [(:head, :felt)], bag: [:felt]), 1))
  var game = Game(journey_with(bear: bear)), here = 0, furthest = 0, taken = Set<(RoomName, Int)>()
  var felts_spent = felt_patches
  for outing in outings {
    room = game.journey.place.room()
    first = places.find(:reel(room, 0)) else panic("every room has a reel")
    match outing {
      :choose(n) => {
        wanted = Int(n) % 25
        expect game.go_back_to(places[wanted]) == (wanted <= furthest)
        if wanted <= furthest { here = wanted }
      }
      :visit(n) if here < 24 => {
        reel = Int(n) % room.reel_count
        game.tumble = Tumble(game.room.reels[reel].spot)
        _ = game.advance(0.001, :still)
        here = first + reel
      }
      :grab(n) if here < 24 => {
        number = Int(n) % room.scrap_count
        game.tumble = Tumble(game.room.scraps[number].position + at(0.0, 48.0))
        found = game.journey.bear.found.size
        _ = game.advance(0.001, :still)
        expect game.journey.bear.found.size - found == if taken.has((room, number)) { 0 } else { 1 }
        taken.add((room, number))
      }
      :door if here < 24 => {
        game.go_through_door()
        here = first + room.reel_count
      }
      :reload => game = Game(json.decode<Journey>(json.encode(game.journey)))
      :darn => {
        game.journey.bear.take_damage(:head, 1, "the floor")
        if game.darn(:head) { felts_spent += 1 }
      }
      else => continue
    }

    felts_found = game.journey.bear.found.count(scrap => scrap == :felt)
    expect game.journey.bear.scraps_of(:felt) == felts_found - felts_spent

    furthest = max(furthest, here)
    expect game.journey.place == places[here]
    expect places.filter(place => game.journey.has_reached(place)) == places[..furthest + 1]
    expect game.journey.picked.size == taken.size
    expect json.try_decode<Journey>(json.encode(game.journey)) == game.journey
  }
}
