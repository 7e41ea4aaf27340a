import ../rules/bear { bear_with }
import ../rules/fabric { Fabric }
import ../rules/part { Part }
import ./pilot { Pilot }

pub fn play_library(edit pilot: Pilot) {
  pilot.hop_at(680.0)
  pilot.hop_at(1380.0)
  pilot.roll_to(2100.0)
  pilot.hold(:still, 1.5)
  pilot.roll_to(200.0)
  pilot.hold(:still, 1.5)
  pilot.roll_to(1900.0)
  pilot.dress()
  pilot.drop_on(:felt)
  pilot.leave()
}

test "there's time to turn felt to the rug from any part, and no other fabric lets the cat sleep" {
  fabric = each(Fabric.all)
  var pilot = Pilot(:library, reel: 3, bear: bear_with(wearing: [(each(Part.all), fabric)]))
  pilot.drop_on(fabric)
  expect pilot.y() > 1650.0
  expect pilot.mishap == (if fabric == :felt { none } else { some(:cat) })
}

test "wearing felt isn't enough, if another part lands" {
  var pilot = Pilot(:library, reel: 3, bear: bear_with(wearing: [(each(Part.all), :felt)]))
  pilot.drop_on(:plush)
  expect pilot.mishap == :cat
}

test "the library can be finished by a bear who arrives with nothing" {
  var pilot = Pilot(:library)
  play_library(edit pilot)
  expect pilot.has_left
}
