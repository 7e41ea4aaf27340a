// A slow, plain account of which part touches first. It shares no geometry with the game: it works
// out each slab's four edges, and replays a step in thin slices.
import ./body { Body }
import ./part { Part }
import ./shape { Lobe }
import ./slab { Slab }

const slices = 200

fn distance_to_edge(x: F64, y: F64, from: (F64, F64), to: (F64, F64)) -> F64 {
  (dx, dy) = (to.0 - from.0, to.1 - from.1)
  share = (((x - from.0) * dx + (y - from.1) * dy) / (dx * dx + dy * dy)).clamp(0.0, 1.0)
  (x - from.0 - share * dx).hypot(y - from.1 - share * dy)
}

// How far a lobe was from a slab's outline, this long before he got to where he is.
fn gap(body: Body, lobe: Lobe, slab: Slab, seconds_ago: F64) -> F64 {
  angle = body.angle - body.spin * seconds_ago
  x = body.position.x
    - body.velocity.x * seconds_ago
    + lobe.center.x * angle.cos()
    - lobe.center.y * angle.sin()
  y = body.position.y
    - body.velocity.y * seconds_ago
    + lobe.center.x * angle.sin()
    + lobe.center.y * angle.cos()
  corners = [(0.0, 0.0), (slab.length, 0.0), (slab.length, slab.depth), (0.0, slab.depth)].map(
    ((along, down)) => {
      (
        slab.corner.x + along * slab.along.x - down * slab.along.y,
        slab.corner.y + along * slab.along.y + down * slab.along.x,
      )
    }
  )

  edges = [0, 1, 2, 3].map(i => distance_to_edge(x, y, corners[i], corners[(i + 1) % 4]))
  (edges.min() else panic("it has edges")) - lobe.radius
}

pub fn parts_touching(body: Body, slabs: [Slab], seconds_ago: F64 = 0.0) -> List<Part> {
  Part.all.filter(part => {
    shape.lobes.any(lobe => {
      lobe.part == part and slabs.any(slab => gap(body, lobe, slab, seconds_ago) < 0.0)
    })
  })
}

// Of the parts that are touching after a step, the one that began to first. There's more than one
// only if they began within a slice of each other.
pub fn first_to_touch(body: Body, slabs: [Slab], step: F64) -> List<Part> {
  touching = parts_touching(body, slabs)
  if touching.size < 2 { return touching }
  at_slice = List.filled_by(slices + 1, slice => {
    parts_touching(body, slabs, step * F64(slices - slice) / F64(slices))
      .filter(part => touching.has(part))
  })

  first = at_slice.find_where(parts => not parts.is_empty()) else panic("they touch at the end")
  at_slice[first] + at_slice[min(first + 1, slices)]
}
