import ../rules/part { Part }
import ../rules/tumble { Tumble }
import ./pilot { Pilot }

pub fn play_attic(edit pilot: Pilot) {
  pilot.roll_to(2400.0)
  pilot.leave()
}

test "he leaves the attic with a patch on" {
  var pilot = Pilot(:attic)
  play_attic(edit pilot)
  expect pilot.has_left and not pilot.game.journey.bear.repairs.is_empty()
}

test "a hop from the trunk to the beam wears nothing, even where the two meet" {
  for x in 630..660 {
    var pilot = Pilot(:attic)
    pilot.game.tumble = Tumble(at(F64(x), 630.0))
    pilot.hold(:right, 0.3)
    pilot.game.tumble.hop()
    pilot.hold(:right, 0.9)
    expect Part.all.sum(part => pilot.game.journey.bear.wear_on(part)) == 0
  }
}
