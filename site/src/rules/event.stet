// What a frame of play reports, and what it means for that report to be true. Game.advance is
// proved against these.
import ./bear { Bear, worn_through }
import ./contact
import ./fabric { Fabric }
import ./part { Part }
import ./room { Mishap, sleeper_on }
import ./tumble { Landing }

pub type Event =
  | landed(Landing)
  | tore(Landing)
  | found(Fabric)
  | reached_reel
  | mishap(Mishap)
  | left_room

// Each landing is on the fabric that its part wears, and does that fabric's damage for its speed.
pub spec fn landings_use_his_fabrics(events: [Event], bear: Bear) -> Bool {
  every event in events {
    if event is :landed(landing) {
      landing.fabric == bear.fabric_on(landing.part)
        and landing.damage == contact.damage(landing.fabric, landing.speed)
    }
  }
}

// A part's wear grows by just the damage of its own landings, until it's worn through.
pub spec fn wear_adds_up(before: Bear, events: [Event], after: Bear) -> Bool {
  every part: Part {
    taken = events.sum(event => damage_to(part, event))
    after.wear_on(part) == min(before.wear_on(part) + taken, worn_through)
  }
}

spec fn damage_to(part: Part, event: Event) -> Int {
  if event is :landed(landing) and landing.part == part { landing.damage } else { 0 }
}

// A part that has just torn is named by one tear, and every other part by none.
pub spec fn tears_are_reported(before: Bear, events: [Event], after: Bear) -> Bool {
  every part: Part {
    tears = events.count(event => event is :tore(landing) and landing.part == part)
    tears == if after.is_torn(part) and not before.is_torn(part) { 1 } else { 0 }
  }
}

pub spec fn finds_in(events: [Event]) -> [Fabric] {
  events.flat_map(event => if event is :found(fabric) { [fabric] } else { [] })
}

// Whatever the sums are, no wear is ever undone, and no part is worn, and so none tears, without a
// hard landing on that very part.
pub spec fn wears_only_from_hard_landings(before: Bear, events: [Event], after: Bear) -> Bool {
  every part: Part {
    after.wear_on(part) == before.wear_on(part)
      or (after.wear_on(part) > before.wear_on(part) and has_hit_hard(part, events))
  }
}

pub spec fn has_hit_hard(part: Part, events: [Event]) -> Bool {
  any event in events {
    event is :landed(landing) and landing.part == part and landing.speed > contact.hard_speed
  }
}

// A hard landing beside a sleeper is a mishap, unless the part that lands is in felt.
pub spec fn loud_landings_wake(events: [Event], bear: Bear) -> Bool {
  every event in events {
    if event is :landed(landing) and sleeper_on(landing.surface) is some(sleeper) {
      is_loud = landing.speed > contact.hard_speed and bear.fabric_on(landing.part) != :felt
      if is_loud {
        any other in events { other is :mishap(what) and what == sleeper }
      }
    }
  }
}
