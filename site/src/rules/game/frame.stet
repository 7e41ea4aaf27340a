// A frame of play: how he moves and lands, and what he then finds or comes to.
part of game

// He can't cross a thin shelf in a step this short, even at his top speed.
const longest_step = 1.0 / 240.0

const pickup_range = 78.0

// How fast time runs in a long fall, so that there's time to turn him.
const slow_pace = 0.3

// Moves everything on by one frame. It ends early at anything that interrupts the play.
pub fn Game.advance(edit self, seconds: F64, spin: Spin) -> List<Event> {
  // Tumbling never mends him, so his fabrics change only by the player's choice.
  claim @journey.bear.repairs == old @journey.bear.repairs

  // Nor does it spend a scrap on a darn, or give back one that was.
  claim @journey.bear.darns == old @journey.bear.darns

  claim landings_use_his_fabrics(result, old @journey.bear)
  claim wear_adds_up(old @journey.bear, result, @journey.bear)
  claim wears_only_from_hard_landings(old @journey.bear, result, @journey.bear)
  claim tears_are_reported(old @journey.bear, result, @journey.bear)
  claim loud_landings_wake(result, old @journey.bear)

  // The play stops for a tear, so that he can be mended before another part goes.
  claim result.count(event => event is :tore(_)) <= 1

  // He gains just the scraps that are reported, and a loose scrap that he has taken stays taken.
  claim @journey.bear.found == old @journey.bear.found + finds_in(result)
  claim @journey.picked.starts_with(old @journey.picked)

  // Only a door takes him out of the room, or to bed.
  claim @journey.place.room() == old @journey.place.room()
  claim (@journey.place == :bed) == (old @journey.place == :bed)

  // He has got further just when he has come to a later reel, and rolling back loses him nothing.
  claim @journey.furthest == further_of(old @journey.furthest, @journey.place)

  // There's one for each loose scrap that he has just taken, and at most one more, from a
  // workbasket.
  claim 0 <= finds_in(result).size - (@journey.picked.size - old @journey.picked.size) <= 1

  @tumble.look_ahead(@room.slabs)
  wanted_pace = if @tumble.is_in_long_fall() { slow_pace } else { 1.0 }
  @pace = if @tumble.is_diving() { 1.0 } else { vector.approach(@pace, wanted_pace, 6.0 * seconds) }

  var events = List<Event>()
  steps = (seconds * @pace / longest_step).ceil().to_int_clamped(1, 100)
  for _ in 0..steps {
    invariant wear_adds_up(old @journey.bear, events, @journey.bear)
    invariant tears_are_reported(old @journey.bear, events, @journey.bear)
    invariant wears_only_from_hard_landings(old @journey.bear, events, @journey.bear)
    invariant loud_landings_wake(events, old @journey.bear)
    invariant events.count(event => event is :tore(_)) == 0
    invariant @journey.place == old @journey.place and @journey.furthest == old @journey.furthest
    invariant finds_in(events).is_empty() and @journey.bear.found == old @journey.bear.found

    events.append(@step(seconds * @pace / F64(steps), spin))
    if events.any(event => event is :tore(_) | :mishap(_)) { return events }
  }

  events + @look_around()
}

fn Game.step(edit self, seconds: F64, spin: Spin) -> List<Event> {
  claim landings_use_his_fabrics(result, old @journey.bear)
  claim wear_adds_up(old @journey.bear, result, @journey.bear)
  claim wears_only_from_hard_landings(old @journey.bear, result, @journey.bear)
  claim tears_are_reported(old @journey.bear, result, @journey.bear)
  claim loud_landings_wake(result, old @journey.bear)
  claim result.count(event => event is :tore(_)) <= 1
  claim finds_in(result).is_empty()

  // Felt never wakes anyone, and nor does a soft landing.
  claim if result.any(event => event is :mishap(_)) {
    any part: Part {
      has_hit_hard(part, result) and @journey.bear.fabric_on(part) != :felt
    }
  }

  // He's moved among this room's furniture, and whatever he touches there acts on him.
  claim Tumble.fly.calls.size == 1 and Tumble.land.calls.size == 1
  claim before Tumble.fly(_, _, slabs, _) { identical(slabs, old @room.slabs) }
  claim before Tumble.land(_, _, contacts, _) {
    any Tumble.fly returned touching { identical(contacts, touching) }
  }

  contacts = @tumble.fly(spin, @room.slabs, seconds)
  was_torn = Part.all.filter(part => @journey.bear.is_torn(part))
  landing = @tumble.land(edit @journey.bear, contacts, @journey.place.room()) else return []
  var events: List<Event> = [:landed(landing)]
  if @journey.bear.is_torn(landing.part) and not was_torn.has(landing.part) {
    events.push(:tore(landing))
  }

  is_loud = landing.speed > contact.hard_speed and landing.fabric != :felt
  if is_loud and sleeper_on(landing.surface) is some(sleeper) { events.push(:mishap(sleeper)) }
  events
}

fn Game.look_around(edit self) -> List<Event> {
  claim every event in result { event is not :landed(_) | :tore(_) }
  claim every part: Part {
    @journey.bear.wear_on(part) == old @journey.bear.wear_on(part)
  }

  claim @journey.bear.found == old @journey.bear.found + finds_in(result)
  claim 0 <= finds_in(result).size - (@journey.picked.size - old @journey.picked.size) <= 1
  claim @journey.furthest == further_of(old @journey.furthest, @journey.place)
  claim @journey.place.room() == old @journey.place.room()
  claim (@journey.place == :bed) == (old @journey.place == :bed)

  // The workbasket that he's offered is that of the reel that he has just come to.
  claim if @reel().basket is some(fabric) and @reel().is_in_reach(@position()) {
    @journey.bear.wears(fabric) or @journey.bear.scraps_of(fabric) > 0
  }

  var events = @pick_up_scraps()
  events.append(@visit_reels())
  events.append(@visit_workbasket())
  here = @position()
  if @room.hazards.first_where(hazard => hazard.has(here)) is some(hazard) {
    events.push(:mishap(hazard.mishap))
  } else if is_over(here, @room.exit) and not @tumble.is_in_air() {
    events.push(:left_room)
  }

  events
}

fn Game.can_pick(self, number: Int) -> Bool {
  scrap = @room.scraps.get(number) else return false
  (scrap.position - @position()).length() <= pickup_range and not @has_picked(number)
}

fn Game.pick_up_scraps(edit self) -> List<Event> {
  // He takes the loose scraps that are near and still there, and gets each one's own fabric.
  spec taken = range_list(0, old @room.scraps.size).filter(number => old @can_pick(number))
  claim @journey.picked
    == old @journey.picked + taken.map(number => (old @journey.place.room(), number))
  claim finds_in(result) == taken.map(number => (old @room.scraps)[number].fabric)
  claim @journey.bear.found == old @journey.bear.found + finds_in(result)
  claim every event in result { event is :found(_) }

  var events = List<Event>()
  for number, scrap in @room.scraps {
    invariant every event in events { event is :found(_) }
    invariant @journey.picked
      == old @journey.picked + range_list(0, number)
        .filter(n => old @can_pick(n))
        .map(n => (old @journey.place.room(), n))
    invariant finds_in(events)
      == range_list(0, number).filter(n => old @can_pick(n)).map(n => (old @room.scraps)[n].fabric)
    invariant every n in number..@room.scraps.size { @has_picked(n) == old @has_picked(n) }

    if not @can_pick(number) { continue }
    @journey.bear.collect(scrap.fabric)
    @journey.picked.push((@journey.place.room(), number))
    events.push(:found(scrap.fabric))
  }

  events
}

// The reel that he's over becomes his, even if it's an earlier one. Once in bed, he stays there.
fn Game.visit_reels(edit self) -> List<Event> {
  claim @journey.bear == old @journey.bear and @journey.picked == old @journey.picked
  claim @journey.furthest == further_of(old @journey.furthest, @journey.place)

  here = @position()
  number = @room.reels.find_where(reel => is_over(here, reel.spot)) else return []
  place = Place.reel(@journey.place.room(), number)
  if @journey.place == place or @journey.place == :bed { return [] }
  @journey.move_to(place)
  [:reached_reel]
}
