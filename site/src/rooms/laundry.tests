import ../rules/bear { bear_with }
import ../rules/fabric { Fabric }
import ../rules/part { Part }
import ./pilot { Pilot }

pub fn play_laundry(edit pilot: Pilot) {
  pilot.roll_to(620.0)
  pilot.dress()
  pilot.ride_belt(1000.0, 1900.0, :corduroy)
  pilot.roll_to(2380.0)
  pilot.dress()
  pilot.slide_from(2850.0, :satin)
  pilot.dress()
  pilot.ride_belt(5960.0, 6500.0, :corduroy)
  pilot.leave()
}

test "only corduroy rides the towel to the top, whichever part it's on" {
  fabric = each(Fabric.all)
  var pilot = Pilot(:laundry, reel: 1, bear: bear_with(wearing: [(each(Part.all), fabric)]))
  pilot.ride_belt(1000.0, 1900.0, fabric)
  expect (pilot.x() > 1900.0) == (fabric == :corduroy)
}

test "plush can't roll or hop up the towel" {
  var pilot = Pilot(:laundry, reel: 1)
  pause = each(0.1, 0.5, 1.0)
  for _ in 0..(12.0 / pause).to_int_clamped() {
    pilot.hold(:right, pause)
    pilot.game.tumble.hop()
    expect pilot.y() > 1100.0
  }
}

test "the laundry can be finished by a bear who arrives with nothing" {
  var pilot = Pilot(:laundry)
  play_laundry(edit pilot)
  expect pilot.has_left
}

test "a thump as he rolls against the towel wears him, whenever it's pressed" {
  for frames in 80..100 {
    var pilot = Pilot(:laundry, reel: 1)
    pilot.hold(:right, (F64(frames) + 0.5) / 60.0)
    before = copy pilot.game.journey.bear
    pilot.thump()
    expect pilot.game.journey.bear != before
  }
}
