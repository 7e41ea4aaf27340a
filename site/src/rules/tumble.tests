import ./contact { patched }
import ./slab { block }

const floor: List<Slab> = [block(:floor, -5000.0, 0.0, 10000.0, 200.0)]

// Runs for a time, and returns the landings that could be heard.
fn run(edit tumble: Tumble, edit bear: Bear, spin: Spin, seconds: F64) -> List<Landing> {
  var landings = List<Landing>()
  for _ in 0..(seconds * 240.0).to_int_clamped() {
    tumble.look_ahead(floor)
    contacts = tumble.fly(spin, floor, 1.0 / 240.0)
    if tumble.land(edit bear, contacts, :attic) is some(landing) { landings.push(landing) }
  }

  landings
}

fn wear(bear: Bear) -> List<Int> { Part.all.map(part => bear.wear_on(part)) }

test "rolling and hopping carry him along, and wear nothing" {
  var tumble = Tumble(at(0.0, 0.0)), bear = Bear()
  _ = run(edit tumble, edit bear, :right, 3.0)
  expect 850.0 < tumble.body.position.x < 1200.0
  _ = run(edit tumble, edit bear, :still, 1.5)
  expect tumble.body.velocity.length() < 10.0

  tumble.hop()
  _ = run(edit tumble, edit bear, :still, 0.37)
  expect -160.0 < tumble.body.position.y < -145.0
  _ = run(edit tumble, edit bear, :still, 1.0)
  expect wear(bear) == [0, 0, 0, 0, 0, 0]
}

test "he can't hop again in the air" {
  var tumble = Tumble(at(0.0, 0.0)), bear = Bear()
  tumble.hop()
  _ = run(edit tumble, edit bear, :still, 0.05)
  tumble.hop()
  _ = run(edit tumble, edit bear, :still, 0.75)
  expect not tumble.is_in_air()
}

test "each nudge in a fall brings the next part round, and that part alone tears" {
  for nudges, part in [Part.tummy, :right_leg, :right_arm, :head, :left_arm, :left_leg] {
    var tumble = Tumble(at(0.0, -500.0)), bear = Bear()
    for _ in 0..nudges { tumble.nudge(:right) }
    landings = run(edit tumble, edit bear, :still, 2.0)
    expect landings[0].part == part
    expect wear(bear) == Part.all.map(other => if other == part { 100 } else { 0 })
    expect bear.last_knock(part) == "the floor in the attic"
  }
}

test "felt takes the same fall almost unmarked" {
  var tumble = Tumble(at(0.0, -500.0)), bear = patched(:tummy, :felt)
  _ = run(edit tumble, edit bear, :still, 2.0)

  // He lands at 1,225, which is 125 points for plush, and felt takes a twentieth of that.
  expect wear(bear) == [0, 0, 0, 6, 0, 0]
}

test "one thump from the ground wears plush through" {
  var tumble = Tumble(at(0.0, 0.0)), bear = Bear()
  tumble.thump_down()
  _ = run(edit tumble, edit bear, :still, 1.5)
  expect wear(bear) == [0, 0, 0, 100, 0, 0]
}

test "a long fall is seen coming, and a hop isn't taken for one" {
  var falling = Tumble(at(0.0, -500.0)), hopping = Tumble(at(0.0, 0.0)), bear = Bear()
  hopping.hop()
  _ = run(edit falling, edit bear, :still, 0.6)
  _ = run(edit hopping, edit bear, :still, 0.6)
  expect falling.is_in_long_fall() and not hopping.is_in_long_fall()
  expect falling.ahead?.path.last() == at(0.0, -48.0)
}
