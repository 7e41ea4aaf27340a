import ../rules/fabric { Fabric }
import ./pilot { Pilot }

pub fn play_nursery(edit pilot: Pilot) {
  pilot.roll_to(660.0)
  pilot.dress()
  pilot.bounce_up(1000.0, :rubber, thumps: 1)
  pilot.bounce_up(1420.0, :rubber, thumps: 2)
  pilot.roll_to(1760.0)
  pilot.dress()
  pilot.ride_belt(2150.0, 2910.0, :corduroy)
  pilot.roll_to(3160.0)
  pilot.dress()
  pilot.slide_from(3550.0, :satin)
  pilot.dress()
  pilot.drop_on(:felt)
  pilot.leave()
}

test "a bear who arrives with nothing is patched with all four fabrics on his way to the bed" {
  var pilot = Pilot(:nursery)
  play_nursery(edit pilot)
  expect pilot.has_left
  for fabric in [Fabric.rubber, :corduroy, :satin, :felt] {
    expect pilot.game.journey.bear.repairs.any(repair => repair.fabric == fabric)
  }
}

test "a hard landing on the bed doesn't get him home" {
  var pilot = Pilot(:nursery, reel: 4)
  pilot.hold(:right, 8.0)
  expect pilot.mishap == :child and not pilot.has_left
}
