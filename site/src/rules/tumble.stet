// The bear in motion among a room's slabs: his controls, his landings, and the wear that they
// cause.
import ./bear { Bear, Wear }
import ./body { Body, Spin }
import ./contact { Contact }
import ./fabric { Fabric }
import ./forecast { Forecast }
import ./part { Part }
import ./room { RoomName }
import ./shape
import ./slab { Kind, Slab }
import ./vector { Vector, at }

// A hop still counts if it's asked for this long before he lands, or after he leaves the ground.
const hop_grace = 0.13

// Time slows down before a landing that will be faster than this.
const alarming_speed = 850.0

// Any landing that's faster than this can be heard.
const audible_speed = 170.0

// A thump from the ground starts with a hop, and he dives from the top of it.
type Thump = idle | rising | diving

pub data Landing {
  part: Part,
  fabric: Fabric,
  surface: Kind,
  point: Vector,
  speed: F64,
  damage: Wear,
}

spec fn Landing.is_from(self, touch: Contact) -> Bool {
  @part == touch.part and @surface == touch.slab.kind and identical(@speed, touch.speed)
}

pub type Tumble {
  pub readonly body: Body,
  pub readonly ahead: Forecast? = none,
  ground_normal: Vector = at(0.0, -1.0),
  ground_tilt: F64 = 0.0,
  seconds_in_air: F64 = 0.0,
  seconds_to_hop: F64 = 0.0,
  thump: Thump = :idle,
}

// He starts out sitting upright on this spot.
pub fn Tumble.new(spot: Vector) -> Tumble {
  Tumble { body: Body { position: spot - at(0.0, shape.radius) } }
}

pub fn Tumble.is_in_air(self) -> Bool { @seconds_in_air > hop_grace }

pub fn Tumble.is_diving(self) -> Bool { @thump == :diving }

pub fn Tumble.is_in_long_fall(self) -> Bool {
  ahead = @ahead else return false
  ahead.speed > alarming_speed and @body.velocity.y > 150.0 and not @is_diving()
}

// Turns him on by one part, however short the press.
pub fn Tumble.nudge(edit self, spin: Spin) { @body.lead_with_next(spin) }

pub fn Tumble.hop(edit self) { @seconds_to_hop = hop_grace }

pub fn Tumble.thump_down(edit self) {
  if @is_in_air() {
    @dive()
  } else {
    @hop()
    @thump = :rising
  }
}

fn Tumble.dive(edit self) {
  @body.dive()
  @thump = :diving
}

pub fn Tumble.look_ahead(edit self, slabs: [Slab]) {
  @ahead = if @is_in_air() { forecast.forecast(@body, slabs) } else { none }
}

// Moves him through a moment, and returns what he's then touching, with the earliest touch first.
pub fn Tumble.fly(edit self, spin: Spin, slabs: [Slab], seconds: F64) -> List<Contact> {
  claim identical(result, contact.find_contacts(@body, slabs, seconds))

  if @seconds_to_hop > 0.0 and not @is_in_air() {
    @body.hop(@ground_normal)
    @seconds_in_air = hop_grace
    @seconds_to_hop = 0.0
  }

  @seconds_to_hop -= seconds
  @seconds_in_air += seconds
  if @thump == :rising and @body.velocity.y >= 0.0 { @dive() }
  if @is_in_air() { @body.drift(spin, seconds) }
  @body.steer(spin, @ahead?.tilt else @ground_tilt, seconds, is_in_air: @is_in_air())
  @body.fall(seconds)
  contact.find_contacts(@body, slabs, seconds)
}

// Lets the contacts act on him. The part that came in first takes the wear, and no other does.
pub fn Tumble.land(edit self, edit bear: Bear, contacts: [Contact], room: RoomName) -> Landing? {
  claim bear.repairs == old bear.repairs and bear.found == old bear.found
  claim if result is none { identical(bear, old bear) }
  claim if result is some(landing) {
    landing.fabric == old bear.fabric_on(landing.part)
      and landing.damage == contact.damage(landing.fabric, landing.speed)
      and (any touch in contacts { landing.is_from(touch) })
  }

  claim if not contacts.any(touch => touch.is_hard()) { identical(bear, old bear) }

  claim every part: Part {
    taken = if result is some(landing) and landing.part == part { landing.damage } else { 0 }
    bear.wear_on(part) == min(old bear.wear_on(part) + taken, 100)
  }

  // A hard landing belongs to the first part that comes in hard.
  claim if contacts.first_where(touch => touch.is_hard()) is some(first) {
    result is some(landing) and landing.is_from(first)
  }

  // It's this bear's fabrics that act, at these contacts.
  claim contact.resolve.calls.size == 1
  claim before contact.resolve(_, dressed, touches) {
    dressed == old bear and identical(touches, contacts)
  }

  position = @body.position
  contact.resolve(edit @body, bear, contacts)
  @find_footing(contacts)

  first = try (contacts.first_where(touch => touch.is_hard())
    else contacts.first_where(touch => touch.speed > audible_speed))

  fabric = bear.fabric_on(first.part)
  damage = contact.damage(fabric, first.speed)
  bear.take_damage(first.part, damage, "{first.slab.kind.noun} {room.phrase}")
  point = position + first.lever
  Landing { part: first.part, fabric, surface: first.slab.kind, point, speed: first.speed, damage }
}

// Where he's wedged between a belt and something else, it's the belt that he turns to face.
fn Tumble.find_footing(edit self, contacts: [Contact]) {
  underfoot = contacts.filter(touch => touch.overlap.is_underfoot())
  ground = underfoot.max_by(touch => touch.slab.kind.belt_speed > 0.0) else return
  @ground_normal = ground.overlap.normal
  @ground_tilt = ground.slab.tilt()
  @seconds_in_air = 0.0
  @ahead = none

  // If a thump meets the ground on its way up, he dives from there.
  if @thump == :rising { @dive() } else { @thump = :idle }
}
