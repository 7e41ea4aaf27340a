// His journey: all that's kept between visits.
part of game

pub type Journey {
  pub readonly bear: Bear = Bear(),
  pub readonly place: Place = :reel(:attic, 0),
  pub readonly furthest: Place = :reel(:attic, 0),
  // The room and the number of each loose scrap that he has taken.
  pub readonly picked: List<(RoomName, Int)> = [],
  pub readonly name: Text = "",
  spelling: Spelling = Spelling {},
}
  // He's never beyond the furthest place that he has got to.
  claim @place.exists() and @furthest.exists() and not @place.is_beyond(@furthest)
  // Each loose scrap that he has taken really lay in a room that he has been in.
  claim every (room, number) in @picked {
    0 <= number < room.scrap_count and not Place.reel(room, 0).is_beyond(@furthest)
  }
  // None was taken twice.
  claim every later in 0..@picked.size {
    every earlier in 0..later { @picked[earlier] != @picked[later] }
  }
  claim @picked.size <= @bear.found.size
  claim @spelling.suits(@place, @furthest)

pub fn Journey.new() -> Journey { Journey {} }

// Whether he has got as far as this. A reel that he jumped over counts too.
pub fn Journey.has_reached(self, place: Place) -> Bool {
  place.exists() and not place.is_beyond(@furthest)
}

// This is the one way to move him.
fn Journey.move_to(edit self, place: Place) {
  require place.exists()

  @place = place
  @furthest = further_of(@furthest, place)
  @spelling = Spelling.after_move_to(place)
}
