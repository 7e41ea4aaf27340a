// What happens where the bear touches the house.
import ./bear { Bear, Wear, worn_through }
import ./body { Body, effective_mass }
import ./fabric { Fabric }
import ./part { Part }
import ./shape { Lobe }
import ./slab { Overlap, Slab }
import ./vector { Vector, toward }

// A landing is hard above this speed, which is a little more than a hop's.
pub const hard_speed = 600.0

// Each time that this much is added to that speed, plush takes one more point of wear.
const speed_per_wear = 5.0

// Nothing bounces below this speed, so that even rubber comes to rest.
const least_bouncing_speed = 260.0

// A touch is timed to the nearest one of this many slices of a step.
const slices = 256

// `lever` runs from his center to the touching point, `speed` is how fast he's coming in, and `age`
// is how many slices of the step ago it began.
pub data Contact { part: Part, slab: Slab, overlap: Overlap, lever: Vector, speed: F64, age: Int }

fn contact_of(body: Body, lobe: Lobe, slab: Slab, slabs: [Slab], seconds: F64) -> Contact? {
  offset = lobe.center.turned(toward(body.angle))
  center = body.position + offset
  overlap = (try slab.overlap(center, lobe.radius)).across_joins(slabs, center, lobe.radius)
  lever = offset - overlap.normal * lobe.radius
  speed = -body.velocity.dot(overlap.normal)
  Contact { part: lobe.part, slab, overlap, lever, speed, age: age_of(body, lobe, slab, seconds) }
}

// Two parts can land within one step, and this tells which was first. It winds him back, since the
// depth of a touch says little about its age when he's spinning, or has clipped a corner.
fn age_of(body: Body, lobe: Lobe, slab: Slab, seconds: F64) -> Int {
  var touching = 0, clear = slices
  while clear - touching > 1 {
    middle = (touching + clear) / 2
    ago = seconds * F64(middle) / F64(slices)
    offset = lobe.center.turned(toward(body.angle - body.spin * ago))
    center = body.position - body.velocity * ago + offset
    if slab.overlap(center, lobe.radius) is none { clear = middle } else { touching = middle }
  }

  touching
}

spec fn overlaps(body: Body, lobe: Lobe, slab: Slab) -> Bool {
  slab.overlap(body.position + lobe.center.turned(toward(body.angle)), lobe.radius) is not none
}

// Every place where he touches after a step of this length, starting with the one that touched
// first.
pub fn find_contacts(body: Body, slabs: [Slab], seconds: F64) -> List<Contact> {
  // A contact only ever names a part that really overlaps its slab.
  claim every contact in result {
    any lobe in shape.lobes {
      lobe.part == contact.part and overlaps(body, lobe, contact.slab)
    }
  }

  // Of the slabs that are within his reach, none that a part overlaps is missed.
  claim every slab in slabs {
    every lobe in shape.lobes {
      if slab.overlap(body.position, shape.reach) is not none and overlaps(body, lobe, slab) {
        any contact in result { contact.part == lobe.part and identical(contact.slab, slab) }
      }
    }
  }

  claim every i in 1..result.size { result[i - 1].age >= result[i].age }

  var contacts = List<Contact>()
  for slab in slabs {
    if slab.overlap(body.position, shape.reach) is none { continue }
    contacts.append(shape.lobes.filter_map(lobe => contact_of(body, lobe, slab, slabs, seconds)))
  }

  contacts.sort_with((a, b) => a.age > b.age)
  contacts
}

pub fn Contact.is_hard(self) -> Bool { @speed > hard_speed }

// Moves him out of whatever he has sunk into, and lets each touching fabric act on him.
pub fn resolve(edit body: Body, bear: Bear, contacts: [Contact]) {
  // Each contact uses the fabric on the part that touches.
  claim before rebound(_, contact, fabric) { fabric == bear.fabric_on(contact.part) }
  claim rebound.calls.size == contacts.size
  claim every contact in contacts {
    any rebound(_, acting, _) returned _ { identical(acting, contact) }
  }

  start = body.position
  for contact in contacts {
    normal = contact.overlap.normal
    body.position += normal * max(contact.overlap.depth - (body.position - start).dot(normal), 0.0)
    rebound(edit body, contact, bear.fabric_on(contact.part))
  }
}

fn rebound(edit body: Body, contact: Contact, fabric: Fabric) {
  (lever, normal) = (contact.lever, contact.overlap.normal)

  // His stuffing spreads a blow through his center, so a bounce goes straight even off one ear. A
  // gentler touch pushes where it is, and tips him over.
  is_blow = contact.speed > least_bouncing_speed
  (bounce, push_at) = if is_blow { (fabric.bounce, Vector {}) } else { (0.0, lever) }
  closing = -body.velocity_at(push_at).dot(normal)
  if closing <= 0.0 { return }
  pressure = (1.0 + bounce) * closing * effective_mass(push_at, normal)
  body.push(push_at, normal * pressure)

  tangent = normal.quarter_turn()
  slip = (body.velocity_at(lever) - contact.slab.surface_velocity()).dot(tangent)
  most = fabric.grip * pressure
  body.push(lever, tangent * (-slip * effective_mass(lever, tangent)).clamp(-most, most))
}

// How much a landing at this speed wears a fabric.
pub fn damage(fabric: Fabric, speed: F64) -> Wear {
  claim if speed <= hard_speed { result == 0 }

  force = ((speed - hard_speed) / speed_per_wear).to_int_clamped(0, 1000)
  min(force * fabric.wear_percent / 100, worn_through)
}

// Felt is never a worse choice for a landing than another fabric, and plush is never a better one.
pub proof fn felt_wears_least(fabric: Fabric, speed: F64) {
  claim damage(:felt, speed) <= damage(fabric, speed) <= damage(:plush, speed)
}
