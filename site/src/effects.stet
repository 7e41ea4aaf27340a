// The passing flourishes: a word for each landing, a burst of stuffing, and a squash.
import ./rules/event { Event }
import ./rules/fabric { Fabric }
import ./rules/tumble { Landing }
import ./rules/vector { Vector, at }

// They fade by themselves, so it's enough to keep the latest few.
const most_bursts = 6

// Softer landings than this are too common to remark on.
const notable_speed = 500.0

pub data Burst { key id: Int, position: Vector, word: Text, fabric: Fabric, is_tear: Bool }

pub var bursts: List<Burst> = []

// The share of his height that he's flattened by.
pub var squash = 0.0

table sound_word(fabric: Fabric) -> Str {
  :plush    => "thud"
  :satin    => "swish"
  :corduroy => "scrunch"
  :rubber   => "boing!"
  :felt     => "hush"
}

pub fn show(events: [Event], bear_position: Vector) {
  is_tear = events.any(event => event is :tore(_))
  for event in events {
    match event {
      :landed(landing) => if landing.speed > notable_speed { land(landing, bear_position, is_tear) }
      :found(fabric) => add(bear_position - at(0.0, 10.0), "+1 {fabric.name}", fabric, false)
      else => continue
    }
  }
}

fn land(landing: Landing, bear_position: Vector, is_tear: Bool) {
  add(
    landing.point,
    if is_tear { "rrrip!" } else { sound_word(landing.fabric) },
    landing.fabric,
    is_tear,
  )
  is_underneath = landing.point.y > bear_position.y + 30.0
  if is_underneath { @squash = landing.speed / 7000.0 }
}

fn add(position: Vector, word: Str, fabric: Fabric, is_tear: Bool) {
  id = (@bursts.last()?.id else 0) + 1
  @bursts.push(Burst { id, position, word, fabric, is_tear })
  if @bursts.size > most_bursts { _ = @bursts.remove(0) }
}

pub fn relax(seconds: F64) { @squash = vector.approach(@squash, 0.0, seconds * 1.5) }

pub fn clear() {
  @bursts = []
  @squash = 0.0
}
