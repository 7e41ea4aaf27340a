import ../bear { bear_with }
import ../vector { at }

test "a scrap is picked up once, however often he passes it" {
  var game = Game(Journey())
  _ = play_for(edit game, 2.2, :right)
  expect game.journey.bear.found == [Fabric.felt]
  game.return_to_reel()
  game.tumble = Tumble(at(210.0, 560.0))
  _ = play_for(edit game, 2.2, :right)
  expect game.journey.bear.found == [Fabric.felt]
}

test "a scrap is picked up from 78 away, and no further" {
  // The attic's first scrap is at (730, 570), and he sits with his center 48 above a spot.
  for (x, is_taken) in [(650.0, false), (654.0, true), (806.0, true), (810.0, false)] {
    var game = Game(Journey())
    game.tumble = Tumble(at(x, 618.0))
    expect game.advance(0.001, :still).has(:found(:felt)) == is_taken
  }
}

test "a scrap that he took in one room doesn't use up one in the next" {
  bear = bear_with(bag: [:felt, :felt])
  game = Game(journey_with(room: :stairs, bear: bear, picked: [(:attic, 0), (:stairs, 2)]))
  expect not game.has_picked(0) and game.has_picked(2)
}

test "the drop from the beam tears one part, and the tear is reported once" {
  var game = Game(journey_with(reel: 2))
  events = play_for(edit game, 3.0, :right)
  expect events.count(event => event is :tore(_)) == 1
  expect Part.all.count(part => game.journey.bear.is_torn(part)) == 1
}

test "he has to come down before he leaves a room, so a door is no way out of a landing" {
  var game = Game(Journey())
  game.tumble = Tumble(at(3340.0, 480.0))
  events = play_for(edit game, 5.0)
  expect events.any(event => event is :tore(_)) and events.last() == :left_room
}

test "time slows in a long fall, and a thump brings it straight back" {
  var game = Game(Journey())
  game.tumble = Tumble(at(2300.0, 200.0))
  _ = play_for(edit game, 0.8)
  expect game.pace == 0.3
  game.tumble.thump_down()
  _ = game.advance(1.0 / 60.0, :still)
  expect game.pace == 1.0
}

test "rolling back to an earlier reel doesn't lose how far he got" {
  var game = Game(Journey())
  _ = play_for(edit game, 3.0, :right)
  expect game.journey.furthest == :reel(:attic, 1)

  game.tumble = Tumble(at(210.0, 560.0))
  _ = play_for(edit game, 0.1)
  expect game.journey.place == :reel(:attic, 0) and game.journey.furthest == :reel(:attic, 1)
}
