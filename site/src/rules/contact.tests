import random
import ./bear { bear_with }
import ./slab { block, plank }
import ./touch_model
import ./vector { at }

const step = 1.0 / 240.0
const floor = block(:floor, -5000.0, 0.0, 10000.0, 200.0)

// He's `height` above the origin, with this part turned toward ground of this tilt.
pub fn leading_with(part: Part, height: F64, tilt: F64 = 0.0) -> Body {
  upright = Body { position: at(0.0, -shape.reach - height).turned(toward(tilt)), leading: part }
  Body { ..upright, angle: upright.turn_needed(part, tilt) }
}

fn after_seconds(seconds: F64, take body: Body, bear: Bear, ground: Slab) -> Body {
  for _ in 0..(seconds * 240.0).to_int_clamped() {
    body.steer(:still, ground.tilt(), step)
    body.fall(step)
    contacts = find_contacts(body, [ground], step)
    resolve(edit body, bear, contacts)
  }

  body
}

// How far down a slope he has gone a second after he's put on it.
fn slide(bear: Bear, part: Part, degrees: F64) -> F64 {
  along = toward(degrees.to_radians())
  slope = plank(:banister, along * -500.0, along * 3000.0)
  placed = leading_with(part, shape.radius - shape.reach, slope.tilt())
  after_seconds(1.0, placed, bear, slope).position.dot(along)
}

// How high he is at the top of the first bounce, after falling 300.
fn bounce_height(bear: Bear, part: Part) -> F64 {
  -after_seconds(1.17, leading_with(part, 300.0), bear, floor).position.y - shape.radius
}

test "the part that's turned to the ground is the only one that touches it" {
  for part in Part.all {
    var body = after_seconds(1.0, leading_with(part, 20.0), Bear(), floor)
    body.position.y += 0.5
    contacts = find_contacts(body, [floor], step)
    expect not contacts.is_empty() and contacts.all(contact => contact.part == part)
  }
}

test "satin slides only when it's the part that touches" {
  for patch in Part.all {
    for down in Part.all {
      distance = slide(bear_with(wearing: [(patch, :satin)]), down, 22.0)

      // Half of 1500 × (sin 22° - 0.02 cos 22°) is 267.
      expect if down == patch { 255.0 < distance < 280.0 } else { distance < 15.0 }
    }
  }
}

test "corduroy grips a steep slope only when it's the part that touches" {
  for patch in Part.all {
    for down in Part.all {
      distance = slide(bear_with(wearing: [(patch, :corduroy)]), down, 45.0)
      expect if down == patch { distance < 20.0 } else { distance > 200.0 }
    }
  }
}

test "rubber bounces only when it's the part that touches" {
  for patch in Part.all {
    for down in Part.all {
      height = bounce_height(bear_with(wearing: [(patch, :rubber)]), down)

      // 300 × 0.85² is 217.
      expect if down == patch { 195.0 < height < 230.0 } else { height < 10.0 }
    }
  }
}

test "when two parts land within a step, the one that was nearer is first" {
  // Between his left leg and his left arm, a small turn decides which is lower.
  for (degrees, first) in [(-76.0, Part.left_leg), (-86.0, Part.left_arm)] {
    body = Body { position: at(0.0, -41.0), velocity: at(0.0, 1400.0), angle: degrees.to_radians() }
    contacts = find_contacts(body, [floor], step)
    expect contacts.size == 2 and contacts[0].part == first
  }
}

test "a spin can bring a part down first, though another has sunk deeper" {
  // His left leg has sunk 3.2 and his left arm 2.7. Spinning clockwise at 16 brings the leg down at
  // 1,400 + 16 × 16.8 and the arm at 1,400 - 16 × 14.8, so they've touched for 1.9 ms and 2.3 ms.
  falling = Body {
    position: at(0.0, -43.7),
    velocity: at(0.0, 1400.0),
    angle: (-80.0).to_radians(),
  }

  expect find_contacts(falling, [floor], step)[0].part == :left_leg
  expect find_contacts(Body { ..falling, spin: 16.0 }, [floor], step)[0].part == :left_arm
}

type Ground = level | slope | belt | ledge | nook | kink

table slabs_of(ground: Ground) -> List<Slab> {
  :level => [floor]
  :slope => [plank(:banister, at(-500.0, -250.0), at(500.0, 250.0))]
  :belt  => [plank(:scarf, at(-500.0, 550.0), at(500.0, -450.0), depth: 56.0)]
  :ledge => [block(:box, 0.0, 0.0, 300.0, 300.0)]
  :nook  => [floor, block(:wall, 60.0, -900.0, 300.0, 900.0)]
  :kink  => [plank(:slide, at(-500.0, -200.0), at(0.0, 0.0)), plank(:slide, at(0.0, 0.0), at(500.0, -80.0))]
}

test "the parts that touch, and the first of them, are those of a slow replay" {
  slabs = slabs_of(each(Ground.all))
  spin = each(-16.0, -8.0, 0.0, 8.0, 16.0)
  var rng = random.new(1), close_calls = 0
  for _ in 0..400 {
    var body = Body {
      position: at(rng.float() * -60.0, -100.0 - rng.float() * 6.0),
      velocity: at(rng.float() * 900.0 - 200.0, 650.0 + rng.float() * 750.0),
      angle: rng.float() * 6.28,
      spin,
    }

    for _ in 0..40 {
      body.fall(step)
      parts = find_contacts(body, slabs, step).map(contact => contact.part)
      touching = touch_model.parts_touching(body, slabs)
      expect Part.all.filter(part => parts.has(part)) == touching
      first = parts.first() else continue
      expect touch_model.first_to_touch(body, slabs, step).has(first)
      if touching.size > 1 { close_calls += 1 }
      break
    }
  }

  expect close_calls >= 10
}

expect damage(:plush, 600.0) == 0
expect Fabric.all.map(fabric => damage(fabric, 1000.0)) == [80, 56, 40, 6, 4]
expect damage(:plush, 1400.0) == 100
expect [604.0, 605.0, 1099.0, 1100.0].map(speed => damage(:plush, speed)) == [0, 1, 99, 100]

test "a faster landing never does less damage" (fabric: Fabric, speed: u16, more: u8) {
  expect damage(fabric, F64(speed)) <= damage(fabric, F64(speed) + F64(more))
}
