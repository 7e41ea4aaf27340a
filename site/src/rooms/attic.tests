import ./pilot { Pilot }

pub fn play_attic(edit pilot: Pilot) {
  pilot.roll_to(2400.0)
  pilot.leave()
}

test "he leaves the attic with a patch on" {
  var pilot = Pilot(:attic)
  play_attic(edit pilot)
  expect pilot.has_left and not pilot.game.journey.bear.repairs.is_empty()
}
