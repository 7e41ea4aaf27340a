import ../rules/bear { bear_with }
import ../rules/part { Part }
import ./pilot { Pilot }

pub fn play_stairs(edit pilot: Pilot) {
  pilot.roll_to(2000.0)
  pilot.dress()
  pilot.slide_from(2450.0, :satin)
  pilot.leave()
}

test "satin carries him over the stairwell, whichever part it's on" {
  var pilot = Pilot(:stairs, reel: 1, bear: bear_with(wearing: [(each(Part.all), :satin)]))
  pilot.slide_from(2450.0, :satin)
  expect pilot.mishap is none and pilot.x() > 4860.0
}

test "in plush he falls short, wherever he hops" {
  var pilot = Pilot(:stairs, reel: 1)
  pilot.hop_at(4060.0 + F64(each(0..9)) * 50.0)
  pilot.hold(:right, 4.0)
  expect pilot.mishap == :short
}

test "the stairs can be finished by a bear who arrives with nothing" {
  var pilot = Pilot(:stairs)
  play_stairs(edit pilot)
  expect pilot.has_left
}

test "there's banister enough to roll a good way down it before he starts turning" {
  var pilot = Pilot(:stairs, reel: 1, bear: bear_with(wearing: [(each(Part.all), :satin)]))
  pilot.slide_from(2800.0, :satin)
  expect pilot.mishap is none and pilot.x() > 4860.0
}
