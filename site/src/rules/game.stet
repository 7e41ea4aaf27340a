// His journey through the house: the scraps that he picks up, the reels that he passes, and the
// doors between the rooms.
import json { Json }
import ../rooms/house
import ./bear { Bear }
import ./body { Spin }
import ./contact
import ./event {
  Event, finds_in, has_hit_hard, landings_use_his_fabrics, loud_landings_wake, tears_are_reported,
  wear_adds_up, wears_only_from_hard_landings,
}
import ./fabric { Fabric, Patch }
import ./part { Part }
import ./place { Place, further_of }
import ./room { Reel, Room, RoomName, is_over, sleeper_on }
import ./tumble { Tumble }
import ./vector { Vector }

// He can't cross a thin shelf in a step this short, even at his top speed.
const longest_step = 1.0 / 240.0

const pickup_range = 78.0

// How fast time runs in a long fall, so that there's time to turn him.
const slow_pace = 0.3

// All that's kept between visits. `picked` has the room and the number of each scrap he's taken.
// A saved one that breaks a claim isn't read, and the player gets a new bear.
pub type Journey {
  pub readonly bear: Bear = Bear(),
  pub readonly room: RoomName = :attic,
  pub readonly reel: Size = 0,
  pub readonly picked: List<(RoomName, Int)> = [],
  pub readonly is_home: Bool = false,
  pub readonly name: Text = "",
  // This is none until he next moves on or back, in a new journey or one from before the map.
  got_to: Place? = none,
}
  // He's never beyond the furthest place that he has got to.
  claim if @got_to is some(furthest) {
    furthest.exists() and not place_of(@room, @reel, @is_home).is_beyond(furthest)
  }
  // Each loose scrap that he has taken really lay in a room that he has been in.
  claim every (room, number) in @picked {
    0 <= number < room.scrap_count
      and not Place.reel(room, 0).is_beyond(@got_to else place_of(@room, @reel, @is_home))
  }
  // None was taken twice.
  // allow(slow-guard): the house has few scraps, so a long list soon repeats one, and is refused.
  claim every later in 0..@picked.size {
    every earlier in 0..later { @picked[earlier] != @picked[later] }
  }
  claim @picked.size <= @bear.found.size
  claim if @is_home { @room == :nursery }

pub Journey is Json { reel as "stop" }

// Wherever he has gone, what's saved is read back as it was.
pub proof fn reads_back(journey: Journey) {
  claim json.try_decode<Journey>(json.encode(journey)) == journey
}

pub fn Journey.new() -> Journey { Journey {} }

// A saved reel that the room doesn't have counts as its first.
fn place_of(room: RoomName, reel: Size, is_home: Bool) -> Place {
  if is_home {
    :bed
  } else {
    :reel(room, if reel < room.reel_count { reel } else { 0 })
  }
}

pub fn Journey.place(self) -> Place { place_of(@room, @reel, @is_home) }

pub fn Journey.furthest(self) -> Place { @got_to else @place() }

// Whether he has got as far as this. A reel that he jumped over counts too.
pub fn Journey.has_reached(self, place: Place) -> Bool {
  place.exists() and not place.is_beyond(@furthest())
}

fn Journey.move_to(edit self, place: Place) {
  require place.exists()

  @got_to = further_of(@furthest(), place)
  (@room, @reel, @is_home) = match place {
    :reel(room, number) => (room, number, false)
    :bed => (:nursery, RoomName.nursery.reel_count - 1, true)
  }
}

// Other files can steer him, but only the functions here can change his journey.
pub type Game {
  pub readonly journey: Journey,
  pub readonly room: Room,
  pub tumble: Tumble,
  // How fast time is running, where 1 is as usual.
  pub readonly pace: F64 = 1.0,
}
  claim @journey.reel < @room.reels.size
  claim @room.scraps.size == @journey.room.scrap_count
  claim @room.reels.size == @journey.room.reel_count

// Takes up a journey at the last reel that he passed.
pub fn Game.new(take journey: Journey) -> Game {
  claim result.journey == Journey { ..journey, reel: result.journey.reel }
  claim result.journey.place() == journey.place()
    and result.journey.furthest() == journey.furthest()

  room = house.room_named(journey.room)
  if journey.reel >= room.reels.size { journey.reel = 0 }
  tumble = Tumble(room.reels[journey.reel].spot)
  Game { journey, room, tumble }
}

pub fn Game.reel(self) -> read Reel { @room.reels[@journey.reel] }

pub fn Game.position(self) -> Vector { @tumble.body.position }

pub fn Game.has_picked(self, scrap: Int) -> Bool { @journey.picked.has((@journey.room, scrap)) }

pub fn Game.return_to_reel(edit self) {
  // He keeps his wear, his patches and his bag, and the scraps that he took stay taken.
  claim @journey == old @journey

  @tumble = Tumble(@reel().spot)
  @pace = 1.0
}

// Goes on to the next room, or ends the journey if this was the last.
pub fn Game.go_through_door(edit self) {
  claim @journey.bear == old @journey.bear and @journey.picked == old @journey.picked
  claim if old @journey.room == :nursery {
    @journey.is_home
  } else {
    Int(@journey.room) == Int(old @journey.room) + 1 and @journey.reel == 0
  }

  // A door that he has been through before loses him nothing.
  claim @journey.furthest() == further_of(old @journey.furthest(), @journey.place())

  @arrive_at(if @journey.room.next() is some(next) { :reel(next, 0) } else { :bed })
}

// Puts him at rest in a place that's chosen on the map. Returns false if he hasn't got that far.
pub fn Game.go_back_to(edit self, place: Place) -> Bool {
  claim result == old @journey.has_reached(place)
  claim if result { @journey.place() == place } else { identical(self, old self) }
  claim if result { identical(@tumble, Tumble(@reel().spot)) }

  // It never takes him further than he has got, and never loses how far that is.
  claim not @journey.place().is_beyond(old @journey.furthest())
  claim @journey.furthest() == old @journey.furthest()

  // He keeps his wear, his patches, his bag, his history and his name, and what he took stays
  // taken.
  claim @journey.bear == old @journey.bear and @journey.name == old @journey.name
  claim @journey.picked == old @journey.picked

  if not @journey.has_reached(place) { return false }
  @arrive_at(place)
  true
}

fn Game.arrive_at(edit self, place: Place) {
  require place.exists()

  // This is the one place where a game is made afresh around the same bear.
  claim @journey.bear == old @journey.bear and @journey.name == old @journey.name
  claim @journey.picked == old @journey.picked

  @journey.move_to(place)
  self = Game(@journey)
}

// Makes a repair, and returns whether it went through, as Bear.mend does.
pub fn Game.mend(edit self, part: Part, scrap: Fabric) -> Bool {
  claim result == old @journey.bear.allows_repair(part, scrap)
  claim @journey == Journey { ..old @journey, bear: (old @journey.bear).with_patch(part, scrap) }

  @journey.bear.mend(part, scrap)
}

// Darns a part, and returns whether it went through, as Bear.darn does.
pub fn Game.darn(edit self, part: Part) -> Bool {
  claim result == old @journey.bear.can_darn(part)
  claim @journey == Journey { ..old @journey, bear: (old @journey.bear).with_darn(part) }

  // He moves on just as he would have.
  claim identical(self, Game { ..old self, journey: @journey })

  @journey.bear.darn(part)
}

pub fn Game.rename(edit self, name: Str) {
  claim @journey == Journey { ..old @journey, name }

  @journey.name = name
}

// Moves everything on by one frame. It ends early at anything that interrupts the play.
pub fn Game.advance(edit self, seconds: F64, spin: Spin) -> List<Event> {
  // Tumbling never mends him, so his fabrics change only by the player's choice.
  claim @journey.bear.repairs == old @journey.bear.repairs

  // Nor does it spend a scrap on a darn, or give back one that was.
  claim @journey.bear.darns == old @journey.bear.darns

  claim landings_use_his_fabrics(result, old @journey.bear)
  claim wear_adds_up(old @journey.bear, result, @journey.bear)
  claim wears_only_from_hard_landings(old @journey.bear, result, @journey.bear)
  claim tears_are_reported(old @journey.bear, result, @journey.bear)
  claim loud_landings_wake(result, old @journey.bear)

  // The play stops for a tear, so that he can be mended before another part goes.
  claim result.count(event => event is :tore(_)) <= 1

  // He gains just the scraps that are reported, and a loose scrap that he has taken stays taken.
  claim @journey.bear.found == old @journey.bear.found + finds_in(result)
  claim @journey.picked.starts_with(old @journey.picked)
  claim @journey.room == old @journey.room and @journey.is_home == old @journey.is_home

  // He has got further just when he has come to a later reel, and rolling back loses him nothing.
  claim @journey.furthest() == further_of(old @journey.furthest(), @journey.place())

  // There's one for each loose scrap that he has just taken, and at most one more, from a
  // workbasket.
  claim 0 <= finds_in(result).size - (@journey.picked.size - old @journey.picked.size) <= 1

  @tumble.look_ahead(@room.slabs)
  wanted_pace = if @tumble.is_in_long_fall() { slow_pace } else { 1.0 }
  @pace = if @tumble.is_diving() { 1.0 } else { vector.approach(@pace, wanted_pace, 6.0 * seconds) }

  var events = List<Event>()
  steps = (seconds * @pace / longest_step).ceil().to_int_clamped(1, 100)
  for _ in 0..steps {
    invariant wear_adds_up(old @journey.bear, events, @journey.bear)
    invariant tears_are_reported(old @journey.bear, events, @journey.bear)
    invariant wears_only_from_hard_landings(old @journey.bear, events, @journey.bear)
    invariant loud_landings_wake(events, old @journey.bear)
    invariant events.count(event => event is :tore(_)) == 0
    invariant @journey.got_to == old @journey.got_to and @journey.reel == old @journey.reel
    invariant finds_in(events).is_empty() and @journey.bear.found == old @journey.bear.found

    events.append(@step(seconds * @pace / F64(steps), spin))
    if events.any(event => event is :tore(_) | :mishap(_)) { return events }
  }

  events + @look_around()
}

fn Game.step(edit self, seconds: F64, spin: Spin) -> List<Event> {
  claim landings_use_his_fabrics(result, old @journey.bear)
  claim wear_adds_up(old @journey.bear, result, @journey.bear)
  claim wears_only_from_hard_landings(old @journey.bear, result, @journey.bear)
  claim tears_are_reported(old @journey.bear, result, @journey.bear)
  claim loud_landings_wake(result, old @journey.bear)
  claim result.count(event => event is :tore(_)) <= 1
  claim finds_in(result).is_empty()

  // Felt never wakes anyone, and nor does a soft landing.
  claim if result.any(event => event is :mishap(_)) {
    any part: Part {
      has_hit_hard(part, result) and @journey.bear.fabric_on(part) != :felt
    }
  }

  // He's moved among this room's furniture, and whatever he touches there acts on him.
  claim Tumble.fly.calls.size == 1 and Tumble.land.calls.size == 1
  claim before Tumble.fly(_, _, slabs, _) { identical(slabs, old @room.slabs) }
  claim before Tumble.land(_, _, contacts, _) {
    any Tumble.fly returned touching { identical(contacts, touching) }
  }

  contacts = @tumble.fly(spin, @room.slabs, seconds)
  was_torn = Part.all.filter(part => @journey.bear.is_torn(part))
  landing = @tumble.land(edit @journey.bear, contacts, @journey.room) else return []
  var events: List<Event> = [:landed(landing)]
  if @journey.bear.is_torn(landing.part) and not was_torn.has(landing.part) {
    events.push(:tore(landing))
  }

  is_loud = landing.speed > contact.hard_speed and landing.fabric != :felt
  if is_loud and sleeper_on(landing.surface) is some(sleeper) { events.push(:mishap(sleeper)) }
  events
}

fn Game.look_around(edit self) -> List<Event> {
  claim every event in result { event is not :landed(_) | :tore(_) }
  claim every part: Part {
    @journey.bear.wear_on(part) == old @journey.bear.wear_on(part)
  }

  claim @journey.bear.found == old @journey.bear.found + finds_in(result)
  claim 0 <= finds_in(result).size - (@journey.picked.size - old @journey.picked.size) <= 1
  claim @journey.furthest() == further_of(old @journey.furthest(), @journey.place())

  var events = @pick_up_scraps()
  events.append(@visit_reels())
  here = @position()
  if @room.hazards.first_where(hazard => hazard.has(here)) is some(hazard) {
    events.push(:mishap(hazard.mishap))
  } else if is_over(here, @room.exit) and not @tumble.is_in_air() {
    events.push(:left_room)
  }

  events
}

fn Game.can_pick(self, number: Int) -> Bool {
  scrap = @room.scraps.get(number) else return false
  (scrap.position - @position()).length() <= pickup_range and not @has_picked(number)
}

fn Game.pick_up_scraps(edit self) -> List<Event> {
  // He takes the loose scraps that are near and still there, and gets each one's own fabric.
  spec taken = range_list(0, old @room.scraps.size).filter(number => old @can_pick(number))
  claim @journey.picked == old @journey.picked + taken.map(number => (old @journey.room, number))
  claim finds_in(result) == taken.map(number => (old @room.scraps)[number].fabric)
  claim @journey.bear.found == old @journey.bear.found + finds_in(result)

  var events = List<Event>()
  for number, scrap in @room.scraps {
    invariant @journey.picked
      == old @journey.picked
        + range_list(0, number).filter(n => old @can_pick(n)).map(n => (old @journey.room, n))
    invariant finds_in(events)
      == range_list(0, number).filter(n => old @can_pick(n)).map(n => (old @room.scraps)[n].fabric)
    invariant every n in number..@room.scraps.size { @has_picked(n) == old @has_picked(n) }

    if not @can_pick(number) { continue }
    @journey.bear.collect(scrap.fabric)
    @journey.picked.push((@journey.room, number))
    events.push(:found(scrap.fabric))
  }

  events
}

fn Game.visit_reels(edit self) -> List<Event> {
  // The only other scrap that he can get is one from the workbasket at his reel, if he lacks it.
  claim @journey.bear.found == old @journey.bear.found + finds_in(result)
  claim finds_in(result).size <= 1
  claim every fabric in finds_in(result) {
    @reel().basket == fabric
      and not old @journey.bear.wears(fabric)
      and old @journey.bear.scraps_of(fabric) == 0
  }

  // At that reel or on its basket, he's never left without the fabric.
  claim if @reel().basket is some(fabric) and @reel().is_in_reach(@position()) {
    @journey.bear.wears(fabric) or @journey.bear.scraps_of(fabric) > 0
  }

  claim @journey.picked == old @journey.picked
  claim @journey.furthest() == further_of(old @journey.furthest(), @journey.place())

  var events = List<Event>()
  here = @position()
  if @room.reels.find_where(reel => is_over(here, reel.spot)) is some(number)
      and number != @journey.reel {
    @journey.got_to = further_of(@journey.furthest(), :reel(@journey.room, number))
    @journey.reel = number
    events.push(:reached_reel)
  }

  if not @reel().is_in_reach(here) { return events }
  if @reel().basket is some(fabric) and offer_scrap(edit @journey.bear, fabric) {
    events.push(:found(fabric))
  }

  events
}

// A workbasket gives a scrap only to a bear who has none of its fabric.
fn offer_scrap(edit bear: Bear, fabric: Patch) -> Bool {
  // However he has spent his scraps, he never leaves without the fabric that he needs.
  claim bear.wears(fabric) or bear.scraps_of(fabric) > 0
  claim result == not (old bear.wears(fabric) or old bear.scraps_of(fabric) > 0)

  // Nor is he left with a scrap of it that a torn part won't take.
  claim bear.wears(fabric)
    or (every part: Part {
      if bear.is_torn(part) { bear.allows_repair(part, fabric) }
    })

  if bear.wears(fabric) or bear.scraps_of(fabric) > 0 { return false }
  bear.collect(fabric)
  true
}

// The fabric that the way on calls for, if he isn't wearing it yet.
pub fn Game.missing_fabric(self) -> Patch? {
  needed = try @reel().basket
  if @journey.bear.wears(needed) { none } else { needed }
}

// Of the scraps that will do for the part that's to be mended, it's the one that he needs, or else
// the one that he has most of.
pub fn Game.suggested_scrap(self, part: Part) -> Fabric {
  require @journey.bear.part_to_mend() == part

  // The mending dialog never opens on a patch that can't be sewn on.
  claim @journey.bear.allows_repair(part, result) and result != :plush

  bear = @journey.bear
  choices = Fabric.all.filter(scrap => bear.has_scrap_for(part, scrap))
  if @missing_fabric() is some(needed) and choices.has(needed) { return needed }
  choices.max_by(scrap => bear.scraps_of(scrap))
    else panic("a part to mend has a scrap that will do")
}
