import ../rules/bear { bear_with }
import ../rules/fabric { Fabric }
import ../rules/part { Part }
import ./pilot { Pilot }

pub fn play_bathroom(edit pilot: Pilot) {
  pilot.roll_to(700.0)
  pilot.dress()
  pilot.bounce_up(1050.0, :rubber, thumps: 1)
  pilot.roll_to(1380.0)
  cross_bath(edit pilot)
  pilot.dress()
  pilot.bounce_up(3700.0, :rubber, thumps: 2)
  pilot.leave()
}

// Landing on rubber can spoil a hop, so after a splash he tries again from another part.
fn cross_bath(edit pilot: Pilot) {
  for turns in 0..6 {
    pilot.mishap = none
    pilot.game.return_to_reel()
    for _ in 0..turns { pilot.tap(:left) }
    for edge in [1640.0, 2010.0, 2410.0, 2810.0] { pilot.hop_at(edge) }
    pilot.roll_to(3300.0)
    if pilot.mishap is none { return }
  }
}

test "only rubber bounces him onto the washstand, whichever part it's on" {
  fabric = each(Fabric.all)
  var pilot = Pilot(:bathroom, reel: 1, bear: bear_with(wearing: [(each(Part.all), fabric)]))
  pilot.bounce_up(1050.0, fabric, thumps: 1)
  expect (pilot.x() > 1050.0) == (fabric == :rubber)
}

test "a second thump gets him onto the tall cupboard, even from right against it" {
  var pilot = Pilot(:bathroom, reel: 3, bear: bear_with(wearing: [(each(Part.all), :rubber)]))
  pilot.hold(:right, each(0.0, 2.0))
  pilot.bounce_up(3700.0, :rubber, thumps: 2)
  expect pilot.x() > 3700.0
}

test "rolling on without a hop ends in the bath" {
  var pilot = Pilot(:bathroom, reel: 2)
  pilot.hold(:right, 8.0)
  expect pilot.mishap == :splash
}

test "the bathroom can be finished by a bear who arrives with nothing" {
  var pilot = Pilot(:bathroom)
  play_bathroom(edit pilot)
  expect pilot.has_left
}
