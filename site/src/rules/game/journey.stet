// His journey: all that's kept between visits.
part of game

// All that's kept between visits. `picked` has the room and the number of each scrap he's taken.
// A saved one that breaks a claim isn't read, and the player gets a new bear.
pub type Journey {
  pub readonly bear: Bear = Bear(),
  pub readonly room: RoomName = :attic,
  pub readonly reel: Size = 0,
  pub readonly picked: List<(RoomName, Int)> = [],
  pub readonly is_home: Bool = false,
  pub readonly name: Text = "",
  // This is none until he next moves on or back, in a new journey or one from before the map.
  got_to: Place? = none,
}
  // He's never beyond the furthest place that he has got to.
  claim if @got_to is some(furthest) {
    furthest.exists() and not place_of(@room, @reel, @is_home).is_beyond(furthest)
  }
  // Each loose scrap that he has taken really lay in a room that he has been in.
  claim every (room, number) in @picked {
    0 <= number < room.scrap_count
      and not Place.reel(room, 0).is_beyond(@got_to else place_of(@room, @reel, @is_home))
  }
  // None was taken twice.
  // allow(slow-guard): the house has few scraps, so a long list soon repeats one, and is refused.
  claim every later in 0..@picked.size {
    every earlier in 0..later { @picked[earlier] != @picked[later] }
  }
  claim @picked.size <= @bear.found.size
  claim if @is_home { @room == :nursery }

pub Journey is Json { reel as "stop" }

// Wherever he has gone, what's saved is read back as it was.
pub proof fn reads_back(journey: Journey) {
  claim json.try_decode<Journey>(json.encode(journey)) == journey
}

pub fn Journey.new() -> Journey { Journey {} }

// A saved reel that the room doesn't have counts as its first.
fn place_of(room: RoomName, reel: Size, is_home: Bool) -> Place {
  if is_home {
    :bed
  } else {
    :reel(room, if reel < room.reel_count { reel } else { 0 })
  }
}

pub fn Journey.place(self) -> Place { place_of(@room, @reel, @is_home) }

pub fn Journey.furthest(self) -> Place { @got_to else @place() }

// Whether he has got as far as this. A reel that he jumped over counts too.
pub fn Journey.has_reached(self, place: Place) -> Bool {
  place.exists() and not place.is_beyond(@furthest())
}

fn Journey.move_to(edit self, place: Place) {
  require place.exists()

  @got_to = further_of(@furthest(), place)
  (@room, @reel, @is_home) = match place {
    :reel(room, number) => (room, number, false)
    :bed => (:nursery, RoomName.nursery.reel_count - 1, true)
  }
}
