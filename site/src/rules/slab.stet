// Everything that the bear can land on is a rectangle, which may be tilted.
import ./vector { Vector, at, toward }

// Slabs that are nearer than this are joined.
const hairline = 0.001

// What a slab is. `belt_speed` is how fast its surface runs to the right.
pub table Kind  | noun: Str           | belt_speed: F64 {
  floor         | "the floor"         | 0.0
  wall          | "the wall"          | 0.0
  beam          | "a beam"            | 0.0
  trunk         | "a trunk"           | 0.0
  box           | "a box"             | 0.0
  books         | "some books"        | 0.0
  shelf         | "a shelf"           | 0.0
  stair         | "a step"            | 0.0
  banister      | "the banister"      | 0.0
  drawers       | "the drawers"       | 0.0
  cupboard      | "a cupboard"        | 0.0
  rug           | "the cat's rug"     | 0.0
  sponge        | "a sponge"          | 0.0
  towels        | "the towels"        | 0.0
  roller_towel  | "the roller towel"  | 300.0
  ironing_board | "the ironing board" | 0.0
  blocks        | "the toy blocks"    | 0.0
  scarf         | "the scarf"         | 300.0
  slide         | "the toy slide"     | 0.0
  bed           | "the bed"           | 0.0
}

// `corner` is the top left, and `along` is the direction of the top edge.
pub data Slab { kind: Kind, corner: Vector, along: Vector, length: F64, depth: F64 }

pub fn block(kind: Kind, x: F64, y: F64, width: F64, height: F64) -> Slab {
  Slab { kind, corner: at(x, y), along: at(1.0, 0.0), length: width, depth: height }
}

// A slab whose top edge runs from `from` to `to`.
pub fn plank(kind: Kind, from: Vector, to: Vector, depth: F64 = 30.0) -> Slab {
  length = (to - from).length()
  Slab { kind, corner: from, along: (to - from) / length, length, depth }
}

// A slope of this length that curls up at the bottom, like a ski jump. It isn't steep enough for
// plush to slide on.
pub fn chute(kind: Kind, top: Vector, length: F64) -> List<Slab> {
  var slabs = List<Slab>(), from = top
  for degrees in [10.0, 23.0, 15.0, 7.0, -1.0, -9.0, -17.0, -25.0] {
    to = from + toward(degrees.to_radians()) * (if degrees == 23.0 { length } else { 70.0 })
    slabs.push(plank(kind, from, to))
    from = to
  }

  slabs
}

pub fn Slab.end(self) -> Vector { @corner + @along * @length }
pub fn Slab.tilt(self) -> F64 { @along.angle() }
pub fn Slab.surface_velocity(self) -> Vector { @along * @kind.belt_speed }

// `normal` points out of the slab, and `depth` is how far the circle has sunk in.
pub data Overlap { normal: Vector, depth: F64 }

// Whether the surface is level enough to stand on.
pub fn Overlap.is_underfoot(self) -> Bool { @normal.y < -0.5 }

pub fn Slab.overlap(self, center: Vector, radius: F64) -> Overlap? {
  offset = center - @corner
  (x, y) = (@along.dot(offset), @along.cross(offset))
  if x < -radius or x > @length + radius or y < -radius or y > @depth + radius { return none }

  outside = at(x - x.clamp(0.0, @length), y - y.clamp(0.0, @depth))
  distance = outside.length()
  if distance >= radius { return none }

  // Nothing moves far enough in one step to bury its center, but if it did, it would go on top.
  if distance == 0.0 {
    return Overlap { normal: at(0.0, -1.0).turned(@along), depth: y + radius }
  }

  Overlap { normal: (outside / distance).turned(@along), depth: radius - distance }
}

// A circle that has sunk into one slab may reach the corner of another that's joined to it. That
// corner doesn't stick out, so what the circle meets there is the first slab's surface.
pub fn Overlap.across_joins(self, slabs: [Slab], center: Vector, radius: F64) -> Overlap {
  point = center - @normal * (radius - @depth)
  for slab in slabs {
    if slab.overlap(point, hairline) is none { continue }
    if slab.overlap(center, radius) is some(other) and other.depth > @depth { return other }
  }

  self
}
