import ./vector { at }

// Plays for a time, or until he leaves the room, and returns what happened.
pub fn play_for(edit game: Game, seconds: F64, spin: Spin = :still) -> List<Event> {
  var events = List<Event>()
  for _ in 0..(seconds * 60.0).to_int_clamped() {
    events.append(game.advance(1.0 / 60.0, spin))
    if events.last() == :left_room { break }
  }

  events
}

test "a scrap is picked up once, however often he passes it" {
  var game = Game(Journey {})
  _ = play_for(edit game, 2.2, :right)
  expect game.journey.bear.found == [Fabric.felt]
  game.return_to_stop()
  game.tumble = Tumble(at(210.0, 560.0))
  _ = play_for(edit game, 2.2, :right)
  expect game.journey.bear.found == [Fabric.felt]
}

test "the drop from the beam tears one part, and the tear is reported once" {
  var game = Game(Journey { stop: 2 })
  events = play_for(edit game, 3.0, :right)
  expect events.count(event => event is :tore(_)) == 1
  expect Part.all.count(part => game.journey.bear.is_torn(part)) == 1
}

test "he goes back to the last stop that he passed, as worn as he was" {
  var game = Game(Journey { stop: 2 })
  _ = play_for(edit game, 4.0, :right)
  bear = copy game.journey.bear
  game.return_to_stop()
  expect game.position() == at(2400.0, 1032.0) and game.journey.bear == bear
}

test "a saved stop that the room doesn't have becomes its first" {
  expect Game(Journey { stop: 99 }).position() == at(210.0, 512.0)
}

test "a scrap that he took in one room doesn't use up one in the next" {
  game = Game(Journey { room: :stairs, picked: [(:attic, 0), (:stairs, 2)] })
  expect not game.has_picked(0) and game.has_picked(2)
}

test "a workbasket gives one scrap, and the hint says where to get it" {
  var game = Game(Journey { room: :laundry, stop: 1 })
  expect game.hint() == "He needs corduroy here. There's a scrap of it in the workbasket."
  _ = play_for(edit game, 1.0)
  expect game.journey.bear.found == [Fabric.corduroy]
}
