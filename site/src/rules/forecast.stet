// A rough look ahead at where he'll come down. It treats him as a ball, and only serves for aiming.
import ./body { Body, gravity, top_fall_speed }
import ./shape
import ./slab { Slab }
import ./vector { Vector }

const step_seconds = 0.02
const most_steps = 110

// `speed` is how fast he'll be coming into the ground, and `tilt` is the ground's.
pub data Forecast { path: List<Vector>, speed: F64, tilt: F64 }

pub fn forecast(body: Body, slabs: [Slab]) -> Forecast? {
  var position = body.position, velocity = body.velocity, path = List<Vector>()
  for _ in 0..most_steps {
    velocity.y = min(velocity.y + gravity * step_seconds, top_fall_speed)
    position += velocity * step_seconds
    for slab in slabs {
      touch = slab.overlap(position, shape.radius) else continue
      overlap = touch.across_joins(slabs, position, shape.radius)
      speed = -velocity.dot(overlap.normal)
      if speed <= 0.0 { continue }
      position += overlap.normal * overlap.depth
      if overlap.is_underfoot() {
        path.push(position)
        return Forecast { path, speed, tilt: slab.tilt() }
      }

      velocity += overlap.normal * speed
    }

    path.push(position)
  }

  none
}
