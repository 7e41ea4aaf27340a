// The bear's outline, as circles around his center. The physics and the drawing both read it, so
// the part that you see touch is the part that does.
import ./part { Part }
import ./vector { Vector, at }

// No part reaches further than this from his center.
pub const reach = 52.0

// About how far his center is above whatever he's resting on.
pub const radius = 48.0

pub data Lobe { part: Part, center: Vector, radius: F64 }

// These are in the order that they're drawn, from back to front.
pub const lobes: List<Lobe> = [
  Lobe { part: :left_arm, center: at(-34.0, -9.0), radius: 14.5 },
  Lobe { part: :right_arm, center: at(34.0, -9.0), radius: 14.5 },
  Lobe { part: :tummy, center: at(0.0, 17.0), radius: 31.0 },
  Lobe { part: :left_leg, center: at(-28.0, 22.0), radius: 15.5 },
  Lobe { part: :right_leg, center: at(28.0, 22.0), radius: 15.5 },
  Lobe { part: :head, center: at(-17.5, -38.0), radius: 9.5 },
  Lobe { part: :head, center: at(17.5, -38.0), radius: 9.5 },
  Lobe { part: :head, center: at(0.0, -23.0), radius: 23.5 },
]

// The middle of a part, leaving out the ears.
pub fn middle_of(part: Part) -> Vector {
  lobe = lobes.last_where(lobe => lobe.part == part) else panic("every part has a lobe")
  lobe.center
}

expect lobes.all(lobe => lobe.center.length() + lobe.radius <= reach)
