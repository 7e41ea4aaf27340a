// The places that he can be put: the reels of each room, and at last the bed.
import json { Json }
import ./room { RoomName }

// A room's stops are counted from 0.
pub type Place = reel(room: RoomName, stop: Size) | bed

pub Place is Json

// All of them, in the order of the house.
pub const places: List<Place> = RoomName.all.flat_map(
  room => List.filled_by(room.stop_count, stop => Place.reel(room, stop))
) + [Place.bed]

pub fn Place.exists(self) -> Bool {
  match self {
    :reel(room, stop) => stop < room.stop_count
    :bed => true
  }
}

// Whether this comes later in the house than the other.
pub fn Place.is_beyond(self, other: Place) -> Bool {
  claim if @exists() and other.exists() { result == (reels_before(self) > reels_before(other)) }

  match (self, other) {
    (_, :bed) => false
    (:bed, _) => true
    (:reel(room, stop), :reel(other_room, other_stop)) => {
      Int(room) > Int(other_room) or (room == other_room and stop > other_stop)
    }
  }
}

spec fn reels_before(place: Place) -> Int {
  match place {
    :reel(room, stop) => {
      RoomName.all.sum(other => if Int(other) < Int(room) { Int(other.stop_count) } else { 0 })
        + stop
    }
    :bed => RoomName.all.sum(room => Int(room.stop_count))
  }
}

pub fn further_of(a: Place, b: Place) -> Place {
  claim result == a or result == b
  claim not a.is_beyond(result) and not b.is_beyond(result)

  if a.is_beyond(b) { a } else { b }
}

test "the house has 24 reels and then the bed, each beyond all those before it" {
  expect places.size == 25 and places.first() == :reel(:attic, 0) and places.last() == :bed
  for i, place in places {
    for j, other in places { expect place.is_beyond(other) == (i > j) }
  }
}
