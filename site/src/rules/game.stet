// The game, and what the player can do to it between frames. Its parts are in game/, and no code
// but this module's can change his journey.
import json { Json }
import ../rooms/house
import ./bear { Bear }
import ./body { Spin }
import ./contact
import ./event {
  Event, finds_in, has_hit_hard, landings_use_his_fabrics, loud_landings_wake, tears_are_reported,
  wear_adds_up, wears_only_from_hard_landings,
}
import ./fabric { Fabric, Patch }
import ./part { Part }
import ./place { Place, further_of }
import ./room { Reel, Room, RoomName, is_over, sleeper_on }
import ./tumble { Tumble }
import ./vector { Vector }

part game/journey, game/save, game/frame, game/workbasket

// Other modules can steer him, but can only read the rest.
pub type Game {
  pub readonly journey: Journey,
  pub readonly room: Room,
  pub tumble: Tumble,
  // How fast time is running, where 1 is as usual.
  pub readonly pace: F64 = 1.0,
}
  claim @journey.spelling.stop < @room.reels.size
  claim @room.scraps.size == @journey.place.room().scrap_count
  claim @room.reels.size == @journey.place.room().reel_count

// Takes up a journey at the last reel that he passed.
pub fn Game.new(take journey: Journey) -> Game {
  claim result.journey == Journey { ..journey, spelling: result.journey.spelling }
  claim result.journey.spelling.has_got_to == journey.spelling.has_got_to

  // A reel that the room doesn't have was read as its first, and is saved as that from now on.
  journey.spelling.stop = journey.spelling.reel_in(journey.place.room())
  room = house.room_named(journey.place.room())
  tumble = Tumble(room.reels[journey.spelling.stop].spot)
  Game { journey, room, tumble }
}

// Which of the room's reels is his. Once he's home, it's the one that he was saved at.
pub fn Game.reel_number(self) -> Size {
  if @journey.place is :reel(_, number) { number } else { @journey.spelling.stop }
}

pub fn Game.reel(self) -> read Reel { @room.reels[@reel_number()] }

pub fn Game.position(self) -> Vector { @tumble.body.position }

pub fn Game.has_picked(self, scrap: Int) -> Bool {
  @journey.picked.has((@journey.place.room(), scrap))
}

pub fn Game.return_to_reel(edit self) {
  // He keeps his wear, his patches and his bag, and the scraps that he took stay taken.
  claim @journey == old @journey

  @tumble = Tumble(@reel().spot)
  @pace = 1.0
}

// Goes on to the next room, or ends the journey if this was the last.
pub fn Game.go_through_door(edit self) {
  claim @journey.bear == old @journey.bear and @journey.picked == old @journey.picked
  claim if old @journey.place.room() == :nursery {
    @journey.place == :bed
  } else {
    @journey.place is :reel(next, 0) and Int(next) == Int(old @journey.place.room()) + 1
  }

  // A door that he has been through before loses him nothing.
  claim @journey.furthest == further_of(old @journey.furthest, @journey.place)

  @arrive_at(if @journey.place.room().next() is some(next) { :reel(next, 0) } else { :bed })
}

// Puts him at rest in a place that's chosen on the map. Returns false if he hasn't got that far.
pub fn Game.go_back_to(edit self, place: Place) -> Bool {
  claim result == old @journey.has_reached(place)
  claim if result { @journey.place == place } else { identical(self, old self) }
  claim if result { identical(@tumble, Tumble(@reel().spot)) }

  // It never takes him further than he has got, and never loses how far that is.
  claim not @journey.place.is_beyond(old @journey.furthest)
  claim @journey.furthest == old @journey.furthest

  // He keeps his wear, his patches, his bag, his history and his name, and what he took stays
  // taken.
  claim @journey.bear == old @journey.bear and @journey.name == old @journey.name
  claim @journey.picked == old @journey.picked

  if not @journey.has_reached(place) { return false }
  @arrive_at(place)
  true
}

fn Game.arrive_at(edit self, place: Place) {
  require place.exists()

  // This is the one place where a game is made afresh around the same bear.
  claim @journey.bear == old @journey.bear and @journey.name == old @journey.name
  claim @journey.picked == old @journey.picked

  @journey.move_to(place)
  self = Game(@journey)
}

// Makes a repair, and returns whether it went through, as Bear.mend does.
pub fn Game.mend(edit self, part: Part, scrap: Fabric) -> Bool {
  claim result == old @journey.bear.allows_repair(part, scrap)
  claim @journey == Journey { ..old @journey, bear: (old @journey.bear).with_patch(part, scrap) }

  @journey.bear.mend(part, scrap)
}

// Darns a part, and returns whether it went through, as Bear.darn does.
pub fn Game.darn(edit self, part: Part) -> Bool {
  claim result == old @journey.bear.can_darn(part)
  claim @journey == Journey { ..old @journey, bear: (old @journey.bear).with_darn(part) }

  // He moves on just as he would have.
  claim identical(self, Game { ..old self, journey: @journey })

  @journey.bear.darn(part)
}

pub fn Game.rename(edit self, name: Str) {
  claim @journey == Journey { ..old @journey, name }

  @journey.name = name
}

// Of the scraps that will do for the part that's to be mended, it's the one that he needs, or else
// the one that he has most of.
pub fn Game.suggested_scrap(self, part: Part) -> Fabric {
  require @journey.bear.part_to_mend() == part

  // The mending dialog never opens on a patch that can't be sewn on.
  claim @journey.bear.allows_repair(part, result) and result != :plush

  bear = @journey.bear
  choices = Fabric.all.filter(scrap => bear.has_scrap_for(part, scrap))
  if @missing_fabric() is some(needed) and choices.has(needed) { return needed }
  choices.max_by(scrap => bear.scraps_of(scrap))
    else panic("a part to mend has a scrap that will do")
}
