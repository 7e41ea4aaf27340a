// The places that he can be put: the reels of each room, and at last the bed.
import json { Json }
import ./room { RoomName }

// A room's reels are counted from 0.
pub type Place = reel(room: RoomName, number: Size) | bed

pub Place is Json

// All of them, in the order of the house.
pub const places: List<Place> = RoomName.all.flat_map(
  room => List.filled_by(room.reel_count, number => Place.reel(room, number))
) + [Place.bed]

pub fn Place.exists(self) -> Bool {
  match self {
    :reel(room, number) => number < room.reel_count
    :bed => true
  }
}

pub fn Place.room(self) -> RoomName {
  if self is :reel(room, _) { room } else { :nursery }
}

// Whether this comes later in the house than the other.
pub fn Place.is_beyond(self, other: Place) -> Bool {
  claim if @exists() and other.exists() { result == (reels_before(self) > reels_before(other)) }

  match (self, other) {
    (_, :bed) => false
    (:bed, _) => true
    (:reel(room, number), :reel(other_room, other_number)) => {
      Int(room) > Int(other_room) or (room == other_room and number > other_number)
    }
  }
}

spec fn reels_before(place: Place) -> Int {
  match place {
    :reel(room, number) => {
      RoomName.all.sum(other => if Int(other) < Int(room) { Int(other.reel_count) } else { 0 })
        + number
    }
    :bed => RoomName.all.sum(room => Int(room.reel_count))
  }
}

pub fn further_of(a: Place, b: Place) -> Place {
  claim result == a or result == b
  claim not a.is_beyond(result) and not b.is_beyond(result)

  if a.is_beyond(b) { a } else { b }
}

test "the house has 24 reels and then the bed, each beyond all those before it" {
  expect places.size == 25 and places.first() == :reel(:attic, 0) and places.last() == :bed
  for i, place in places {
    for j, other in places { expect place.is_beyond(other) == (i > j) }
  }
}
