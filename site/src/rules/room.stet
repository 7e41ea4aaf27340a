// What a room is made of. The rooms themselves are in ../rooms.
import json { Json }
import ./fabric { Patch }
import ./slab { Kind, Slab, block }
import ./vector { Vector, at }

// The rooms, in the order that he goes through them. A saved journey is checked against the counts
// of their loose scraps and reels, which are here so that it doesn't depend on their layouts.
pub table RoomName | title: Str     | phrase: Str       | scrap_count: Int | reel_count: Size {
  attic            | "The Attic"    | "in the attic"    | 5                | 4
  stairs           | "The Stairs"   | "on the stairs"   | 5                | 3
  library          | "The Library"  | "in the library"  | 6                | 4
  bathroom         | "The Bathroom" | "in the bathroom" | 4                | 4
  laundry          | "The Laundry"  | "in the laundry"  | 4                | 4
  nursery          | "The Nursery"  | "in the nursery"  | 3                | 5
}

pub RoomName is Json

pub fn RoomName.next(self) -> RoomName? { RoomName.all.get(Int(self) + 1) }

pub data Scrap { fabric: Patch, position: Vector }

// A cotton reel, which he goes back to after a mishap. `spot` is on the ground. If the way on calls
// for a fabric, there's a workbasket of it here.
pub data Reel { spot: Vector, hint: Text, basket: Patch? = none }

// A workbasket stands this far to the right of its reel's spot.
pub const basket_offset = 104.0

// Whether a point is at this reel, or over the place for its workbasket.
pub fn Reel.is_in_reach(self, point: Vector) -> Bool {
  is_over(point, @spot) or is_over(point, @spot + at(basket_offset, 0.0))
}

pub table Mishap | message: Str {
  short          | "Oof! He fell short."
  splash         | "Splash! Out he comes to dry."
  cat            | "The thump woke the cat! Only felt lands quietly."
  child          | "Shh! She nearly woke. Only felt lands quietly."
}

// Who is woken by a hard landing on this, unless it's on felt.
pub table sleeper_on(surface: Kind) -> Mishap? {
  :rug => :cat
  :bed => :child
  else => none
}

pub data Hazard { mishap: Mishap, left: F64, right: F64, top: F64 }

// `exit` is the spot on the ground where the room ends.
pub data Room {
  size: Vector,
  slabs: List<Slab>,
  reels: List<Reel>,
  scraps: List<Scrap>,
  hazards: List<Hazard> = [],
  exit: Vector,
}

// The same room with a wall at each end, and a foundation under it.
pub fn Room.walled(take self) -> Room {
  for x in [-200.0, @size.x] {
    @slabs.push(block(:wall, x, -2000.0, 200.0, @size.y + 2400.0))
  }

  @slabs.push(block(:wall, -200.0, @size.y + 240.0, @size.x + 400.0, 2000.0))
  self
}

pub fn Hazard.has(self, point: Vector) -> Bool { @left < point.x < @right and point.y > @top }

// Whether a point is within `range` of a spot on the ground to either side, and not far above it.
pub fn is_over(point: Vector, spot: Vector, range: F64 = 70.0) -> Bool {
  (point.x - spot.x).abs() < range and 0.0 < spot.y - point.y < 280.0
}
