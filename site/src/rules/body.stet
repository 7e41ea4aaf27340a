// How the bear moves between contacts, and how he answers the controls. Distances are in the
// picture's units, angles are in radians, and time is in seconds.
import math { pi, tau }
import ./part { Part }
import ./shape
import ./vector { Vector, approach }

pub const gravity = 1500.0
pub const top_fall_speed = 1400.0

const top_spin = 8.0
const spin_acceleration = 95.0
const settling_rate = 16.0
const drift_acceleration = 400.0
const top_drift_speed = 280.0
const hop_speed = 560.0
const dive_speed = 1060.0

// His moment of inertia, with his mass as 1.
const inertia = 1300.0

// Which way the player is spinning him. Right is clockwise.
pub table Spin | sign: F64 {
  left         | -1.0
  still        | 0.0
  right        | 1.0
}

// `leading` is the part that he turns toward the ground when he isn't being spun.
pub data Body {
  position: Vector,
  velocity: Vector = Vector {},
  angle: F64 = 0.0,
  spin: F64 = 0.0,
  leading: Part = :tummy,
}

// How far he has to turn clockwise for `part` to face ground that has this tilt.
pub fn Body.turn_needed(self, part: Part, tilt: F64) -> F64 {
  turn = pi / 2.0 + tilt - shape.middle_of(part).angle() - @angle
  (turn + pi).floor_mod(tau) - pi
}

// Leads with the next part that spinning this way brings round.
pub fn Body.lead_with_next(edit self, spin: Spin) {
  step = match spin {
    :left => 1
    :still => 0
    :right => -1
  }

  @leading = Part.all[(Int(@leading) + step).floor_mod(Part.all.size)]
}

// Spins him, or else settles him with his leading part square to the ground.
pub fn Body.steer(edit self, spin: Spin, tilt: F64, seconds: F64, is_in_air: Bool = false) {
  turn = @turn_needed(@leading, tilt)
  has_gone_past = -pi / 2.0 < turn * spin.sign < 0.0
  if has_gone_past { @lead_with_next(spin) }

  // He settles twice as smartly in the air, so that he keeps up with quick taps in a slowed fall.
  agility = if is_in_air and spin == :still { 2.0 } else { 1.0 }
  wanted = if spin == :still { turn * settling_rate } else { spin.sign * top_spin }
  @spin = approach(
    @spin,
    wanted.clamp(-top_spin, top_spin) * agility,
    spin_acceleration * agility * agility * seconds,
  )
}

// Spinning in the air carries him a little that way.
pub fn Body.drift(edit self, spin: Spin, seconds: F64) {
  if @velocity.x * spin.sign < top_drift_speed {
    @velocity.x += spin.sign * drift_acceleration * seconds
  }
}

pub fn Body.fall(edit self, seconds: F64) {
  @velocity.y = min(@velocity.y + gravity * seconds, top_fall_speed)
  @position += @velocity * seconds
  @angle = (@angle + @spin * seconds).floor_mod(tau)
}

// He pushes off square to the ground, so hopping is no way up a slope that he can't grip.
pub fn Body.hop(edit self, normal: Vector) {
  @velocity += normal * max(hop_speed - @velocity.dot(normal), 0.0)
}

pub fn Body.dive(edit self) { @velocity.y = max(@velocity.y, dive_speed) }

// The velocity of the point that's at `lever` from his center.
pub fn Body.velocity_at(self, lever: Vector) -> Vector { @velocity + lever.quarter_turn() * @spin }

// The impulse at `lever` that would change that point's speed along `direction` by 1.
pub fn effective_mass(lever: Vector, direction: Vector) -> F64 {
  1.0 / (1.0 + lever.cross(direction).powi(2) / inertia)
}

pub fn Body.push(edit self, lever: Vector, impulse: Vector) {
  @velocity += impulse
  @spin += lever.cross(impulse) / inertia
}
