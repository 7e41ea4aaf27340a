import random
import ../rooms/house
import ./bear { bear_with }
import ./slab { block, plank }
import ./touch_model
import ./vector { toward }

const floor: List<Slab> = [block(:floor, -5000.0, 0.0, 10000.0, 200.0)]

// Runs for a time, and returns the landings that could be heard.
fn run(edit tumble: Tumble, edit bear: Bear, spin: Spin, seconds: F64) -> List<Landing> {
  var landings = List<Landing>()
  for _ in 0..(seconds * 240.0).to_int_clamped() {
    tumble.look_ahead(floor)
    contacts = tumble.fly(spin, floor, 1.0 / 240.0)
    if tumble.land(edit bear, contacts, :attic) is some(landing) { landings.push(landing) }
  }

  landings
}

fn wear(bear: Bear) -> List<Int> { Part.all.map(part => bear.wear_on(part)) }

test "rolling and hopping carry him along, and wear nothing" {
  var tumble = Tumble(at(0.0, 0.0)), bear = Bear()
  _ = run(edit tumble, edit bear, :right, 3.0)
  expect 850.0 < tumble.body.position.x < 1200.0
  _ = run(edit tumble, edit bear, :still, 1.5)
  expect tumble.body.velocity.length() < 10.0

  tumble.hop()
  _ = run(edit tumble, edit bear, :still, 0.37)
  expect -160.0 < tumble.body.position.y < -145.0
  _ = run(edit tumble, edit bear, :still, 1.0)
  expect wear(bear) == [0, 0, 0, 0, 0, 0]
}

test "he can't hop again in the air" {
  var tumble = Tumble(at(0.0, 0.0)), bear = Bear()
  tumble.hop()
  _ = run(edit tumble, edit bear, :still, 0.05)
  tumble.hop()
  _ = run(edit tumble, edit bear, :still, 0.75)
  expect not tumble.is_in_air()
}

test "each nudge in a fall brings the next part round, and that part alone tears" {
  for nudges, part in [Part.tummy, :right_leg, :right_arm, :head, :left_arm, :left_leg] {
    var tumble = Tumble(at(0.0, -500.0)), bear = Bear()
    for _ in 0..nudges { tumble.nudge(:right) }
    landings = run(edit tumble, edit bear, :still, 2.0)
    expect landings[0].part == part
    expect wear(bear) == Part.all.map(other => if other == part { 100 } else { 0 })
    expect bear.last_knock(part) == "the floor in the attic"
  }
}

test "felt takes the same fall almost unmarked" {
  var tumble = Tumble(at(0.0, -500.0)), bear = bear_with(wearing: [(:tummy, :felt)])
  _ = run(edit tumble, edit bear, :still, 2.0)

  // He lands at 1,225, which is 125 points for plush, and felt takes a twentieth of that.
  expect wear(bear) == [0, 0, 0, 6, 0, 0]
}

test "one thump from the ground wears plush through" {
  var tumble = Tumble(at(0.0, 0.0)), bear = Bear()
  tumble.thump_down()
  _ = run(edit tumble, edit bear, :still, 1.5)
  expect wear(bear) == [0, 0, 0, 100, 0, 0]
}

test "a long fall is seen coming, and a hop isn't taken for one" {
  var falling = Tumble(at(0.0, -500.0)), hopping = Tumble(at(0.0, 0.0)), bear = Bear()
  hopping.hop()
  _ = run(edit falling, edit bear, :still, 0.6)
  _ = run(edit hopping, edit bear, :still, 0.6)
  expect falling.is_in_long_fall() and not hopping.is_in_long_fall()
  expect falling.ahead?.path.last() == at(0.0, -48.0)
}

// Throws him at one end of a slab, or somewhere along it, with the controls held or tapped at
// random.
fn thrown_at(slab: Slab, edit rng: random.Rng) -> Tumble {
  share = (rng.float() * 3.0 - 1.0).clamp(0.0, 1.0)
  target = slab.corner + slab.along * slab.length * share
  Tumble {
    body: Body {
      position: target + at(rng.float() * 80.0 - 40.0, -110.0),
      velocity: at(rng.float() * 800.0 - 400.0, 900.0 + rng.float() * 500.0),
      angle: rng.float() * 6.28,
      spin: rng.float() * 32.0 - 16.0,
      leading: Part.all[rng.below(6)],
    },
    seconds_in_air: 1.0,
  }
}

test "on every room's furniture, a hard landing wears just the part that a slow replay has hit first" {
  name = each(RoomName.all)
  slabs = house.room_named(name).slabs
  var rng = random.new(1), close_calls = 0
  for _ in 0..1000 {
    var tumble = thrown_at(slabs[rng.below(slabs.size)], edit rng), bear = Bear()
    nearby = slabs.filter(slab => slab.overlap(tumble.body.position, 200.0) is not none)
    if nearby.any(slab => slab.overlap(tumble.body.position, shape.reach) is not none) { continue }
    spin = Spin.all[rng.below(3)]
    for _ in 0..20 {
      contacts = tumble.fly(spin, slabs, 1.0 / 240.0)
      if contacts.is_empty() { continue }

      // A part that only glances off something does no damage, so the replay can't say who's worn.
      if contacts.any(touch => touch.speed < 610.0) { break }
      first = touch_model.first_to_touch(tumble.body, nearby, 1.0 / 240.0)
      if contacts.any(touch => not first.has(touch.part)) { close_calls += 1 }
      _ = tumble.land(edit bear, contacts, name)
      worn = Part.all.filter(part => bear.wear_on(part) > 0)
      expect worn.size == 1 and first.has(worn[0])
      break
    }
  }

  expect close_calls >= 20
}

test "a sideways blow on a wall wears the arm that faces it, and is placed where they meet" {
  wall: List<Slab> = [block(:wall, 100.0, -1000.0, 200.0, 2000.0)]
  var tumble = Tumble { body: Body { position: at(0.0, 0.0), velocity: at(900.0, 0.0) } }
  var bear = Bear(), landings = List<Landing>()
  for _ in 0..24 {
    contacts = tumble.fly(:still, wall, 1.0 / 240.0)
    if tumble.land(edit bear, contacts, :attic) is some(landing) { landings.push(landing) }
  }

  // 900 is 300 more than a hard landing, and every 5 of that is a point.
  expect wear(bear) == [0, 60, 0, 0, 0, 0]
  expect landings.size == 1 and 100.0 <= landings[0].point.x < 104.0
}

test "the forecast is near to where and how hard he really lands, and he turns to meet a slope" {
  degrees = each(-30.0, 0.0, 23.0)
  along = toward(degrees.to_radians())
  ground: List<Slab> = [plank(:banister, along * -3000.0, along * 3000.0)]
  velocity = each(at(0.0, 0.0), at(500.0, -500.0), at(-350.0, 300.0))
  var tumble = Tumble { body: Body { position: at(0.0, -600.0), velocity }, seconds_in_air: 1.0 }
  tumble.look_ahead(ground)
  ahead = copy tumble.ahead else panic("he's falling toward the ground")

  var contacts = List<Contact>()
  while contacts.is_empty() { contacts = tumble.fly(:still, ground, 1.0 / 240.0) }
  expect (ahead.path[ahead.path.size - 1] - tumble.body.position).length() < 20.0
  expect (ahead.speed - contacts[0].speed).abs() < 30.0
  expect tumble.body.turn_needed(:tummy, degrees.to_radians()).abs() < 0.01
}

// Throws him, and returns how he is just after his first touch.
fn after_first_touch(body: Body, take bear: Bear, slabs: [Slab]) -> (Body, Bear) {
  var tumble = Tumble { body, seconds_in_air: 1.0 }, contacts = List<Contact>()
  while contacts.is_empty() { contacts = tumble.fly(:still, slabs, 1.0 / 240.0) }
  _ = tumble.land(edit bear, contacts, :attic)
  (tumble.body, bear)
}

test "a surface that's made of two slabs wears him, turns him back and is forecast as if it were one" {
  // These are a floor, two slopes and a wall.
  along = toward(each(0.0, 23.0, -45.0, 90.0).to_radians())
  fabric = each(Fabric.all)
  (start, join, end) = (along * -3000.0, at(0.0, 0.0), along * 3000.0)
  whole: List<Slab> = [plank(:floor, start, end)]
  var halves: List<Slab> = [plank(:floor, start, join), plank(:floor, join, end)]
  var rng = random.new(1)
  for _ in 0..200 {
    halves.reverse()
    body = Body {
      position: at(rng.float() * 80.0 - 40.0, -53.0 - rng.float() * 6.0).turned(along),
      velocity: at(rng.float() * 2000.0 - 1000.0, 300.0 + rng.float() * 800.0).turned(along),
      angle: rng.float() * 6.28,
      spin: rng.float() * 16.0 - 8.0,
    }

    bear = bear_with(wearing: [(Part.all[rng.below(6)], fabric)])
    (right_body, right_bear) = after_first_touch(body, bear, whole)
    (his_body, his_bear) = after_first_touch(body, bear, halves)
    expect wear(his_bear) == wear(right_bear)
    expect (his_body.position - right_body.position).length() < 0.001
    expect (his_body.velocity - right_body.velocity).length() < 0.001
    expect (his_body.spin - right_body.spin).abs() < 0.001

    right_speed = forecast.forecast(body, whole)?.speed else 0.0
    his_speed = forecast.forecast(body, halves)?.speed else 0.0
    expect (his_speed - right_speed).abs() < 0.001
  }
}

test "on every room's furniture, a thump drives him down, whatever he touches on the way up" {
  name = each(RoomName.all)
  slabs = house.room_named(name).slabs
  var rng = random.new(1), from_ground = 0
  for _ in 0..300 {
    var tumble = thrown_at(slabs[rng.below(slabs.size)], edit rng)
    if slabs.any(slab => slab.overlap(tumble.body.position, shape.reach) is not none) { continue }
    var bear = bear_with(wearing: [(Part.all[rng.below(6)], Fabric.all[rng.below(5)])])
    var has_dived = false
    (spin, pressed_at) = (Spin.all[rng.below(3)], rng.below(240))
    for step in 0..pressed_at + 360 {
      if step == pressed_at {
        if not tumble.is_in_air() { from_ground += 1 }
        tumble.thump_down()
      }

      contacts = tumble.fly(spin, slabs, 1.0 / 240.0)
      has_dived = step >= pressed_at and tumble.body.velocity.y > 1000.0
      if has_dived { break }
      _ = tumble.land(edit bear, contacts, name)
    }

    expect has_dived
  }

  expect from_ground > 50
}
