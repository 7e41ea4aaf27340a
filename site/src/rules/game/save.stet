// How a journey is written in a save, which has to stay as earlier versions wrote it.
part of game

// A save gives his place by `room`, `stop` and `is_home`, and his furthest place by `got_to`.
data Save {
  bear: Bear = Bear(),
  room: RoomName = :attic,
  stop: Size = 0,
  picked: List<(RoomName, Int)> = [],
  is_home: Bool = false,
  name: Text = "",
  got_to: Place? = none,
}

pub Save is Json

// A save can spell the same places in several ways. It may have a `stop` that the room doesn't, or
// any `stop` once he's home. It has no `got_to` in a new journey, or one from before the map. So a
// journey keeps its spelling until he next moves, and is saved again as the same text.
data Spelling { stop: Size = 0, has_got_to: Bool = false }

fn Spelling.after_move_to(place: Place) -> Spelling {
  stop = if place is :reel(_, number) { number } else { RoomName.nursery.reel_count - 1 }
  Spelling { stop, has_got_to: true }
}

// A `stop` that the room doesn't have counts as its first reel.
fn Spelling.reel_in(self, room: RoomName) -> Size {
  if @stop < room.reel_count { @stop } else { 0 }
}

// Whether a save that's spelled this way gives these places.
fn Spelling.suits(self, place: Place, furthest: Place) -> Bool {
  (place == :bed or place == :reel(place.room(), @reel_in(place.room())))
    and (@has_got_to or furthest == place)
}

pub Journey is StandIn {
  fn stand_in(self) -> Save {
    Save {
      bear: @bear,
      room: @place.room(),
      stop: @spelling.stop,
      picked: @picked,
      is_home: @place == :bed,
      name: @name,
      got_to: if @spelling.has_got_to { @furthest } else { none },
    }
  }

  // A save that would break one of Journey's claims is refused, and the player gets a new bear.
  fn from_stand_in(take save: Save) -> Journey? {
    // Whatever is read is saved again as it was.
    claim if result is some(journey) { journey.stand_in() == save }

    Save { bear, room, stop, picked, is_home, name, got_to } = take save
    spelling = Spelling { stop, has_got_to: got_to is not none }
    place: Place = if is_home { :bed } else { :reel(room, spelling.reel_in(room)) }
    furthest = got_to else place
    if place.room() != room or not furthest.exists() or place.is_beyond(furthest) { return none }
    if picked.size > bear.found.size or not could_have_picked(picked, furthest) { return none }
    Journey { bear, place, furthest, picked, name, spelling }
  }
}

// The house has few scraps, so a long list soon repeats one, and is refused.
fn could_have_picked(picked: [(RoomName, Int)], furthest: Place) -> Bool {
  for i, (room, number) in picked {
    is_real = 0 <= number < room.scrap_count and not Place.reel(room, 0).is_beyond(furthest)
    if not is_real or picked[..i].has((room, number)) { return false }
  }

  true
}

// Wherever he has gone, what's saved is read back as it was.
pub proof fn reads_back(journey: Journey) {
  claim json.try_decode<Journey>(json.encode(journey)) == journey
}
