import json

// A bear in plush, with these scraps in his bag.
pub fn carrying(scraps: [Patch]) -> Bear {
  var bear = Bear()
  for scrap in scraps { bear.collect(scrap) }
  bear
}

// A bear who wears these patches and is otherwise in plush, with these parts torn.
pub fn torn_bear(worn: [(Part, Patch)], torn: [Part], bag: [Patch]) -> Bear {
  var bear = carrying(bag)
  for (part, patch) in worn {
    bear.collect(patch)
    bear.take_damage(part, 100, "the floor")
    expect bear.mend(part, patch)
  }

  for part in torn { bear.take_damage(part, 100, "the floor") }
  bear
}

// A bear with these fabrics at these strengths, who is otherwise in unworn plush.
pub fn worn_bear(parts: [(Part, Fabric, Wear)], bag: [Patch]) -> Bear {
  var bear = carrying(bag)
  for (part, fabric, strength) in parts {
    if fabric != :plush {
      bear.collect(fabric)
      bear.take_damage(part, 100, "the floor")
      expect bear.mend(part, fabric)
    }

    bear.take_damage(part, 100 - strength, "the floor")
  }

  bear
}

test "knocks add up until the part tears, and the tear remembers where it happened" {
  var bear = Bear()
  bear.take_damage(:head, 60, "the stairs")
  expect not bear.is_torn(:head)
  bear.take_damage(:head, 60, "a shelf")
  bear.take_damage(:head, 10, "the floor")
  expect Part.all.filter(part => bear.is_torn(part)) == [Part.head]
  expect bear.last_knock(:head) == "a shelf"
}

test "a tear waits for a scrap" {
  var bear = Bear()
  bear.take_damage(:tummy, 100, "the stairs")
  expect bear.part_to_mend() is none
  expect not bear.mend(:tummy, :felt)
  bear.collect(:felt)
  expect bear.part_to_mend() == Part.tummy
}

test "a saved bear who wears a patch that he never found can't be read" {
  var bear = Bear()
  bear.collect(:felt)
  bear.take_damage(:head, 100, "a shelf")
  expect bear.mend(:head, :felt)
  saved = json.encode(bear)
  expect json.try_decode<Bear>(saved) == bear
  expect json.try_decode<Bear>(saved.replace(`["felt"]`, `["satin"]`)) is none
}

test "a darn fills the bar for one scrap, however much was missing, unless the part has torn" {
  (strength, is_darned): (Wear, Bool) = each((0, false), (1, true), (99, true), (100, false))
  var bear = worn_bear([(:head, :satin, strength), (:tummy, :satin, 50)], [:satin, :felt, :satin])
  expect bear.darn(:head) == is_darned
  expect 100 - bear.wear_on(:head) == if is_darned { 100 } else { strength }
  expect bear.scraps_of(:satin) == if is_darned { 1 } else { 2 }
  expect bear.scraps_of(:felt) == 1 and bear.wear_on(:tummy) == 50 and bear.repairs.size == 2
}

test "a saved bear who has spent a scrap twice, or one that he never found, can't be read" {
  bear = worn_bear([(:head, :felt, 50)], [:felt]).with_darn(:head)
  saved = json.encode(bear)
  expect json.try_decode<Bear>(saved) == bear
  forged = each(`["felt","felt"]`, `["satin"]`, `["plush"]`)
  expect json.try_decode<Bear>(saved.replace(`"darns":["felt"]`, `"darns":` + forged)) is none
}

type Happening = find(Patch) | tear(Part) | knock(Part, Wear) | mend(Part, Fabric) | darn(Part)

test "he matches a plain model that keeps a bag and a fabric for each part" (
  happenings: List<Happening>,
) {
  // He starts either in plush, or with worn patches and spares, so that darns are common.
  var bear = Bear(), bag = List<Fabric>(), outer = Map<Part, Fabric>(), strengths = [100; 6]
  if each(false, true) {
    bear = worn_bear([(:head, :felt, 40), (:tummy, :felt, 1)], [:felt, :felt])
    bag = [:felt, :felt]
    for (part, strength) in [(Part.head, 40), (:tummy, 1)] {
      outer[part] = :felt
      strengths[Int(part)] = strength
    }
  }

  for happening in happenings {
    match happening {
      :find(scrap) => {
        bear.collect(scrap)
        bag.push(scrap)
      }
      :tear(part) => {
        bear.take_damage(part, 100, "the floor")
        strengths[Int(part)] = 0
      }
      :knock(part, damage) => {
        bear.take_damage(part, damage, "the floor")
        strengths[Int(part)] = max(strengths[Int(part)] - damage, 0)
      }
      :mend(part, scrap) => {
        is_due = strengths[Int(part)] == 0 and outer.get(part) != scrap
        expect bear.mend(part, scrap) == (is_due and bag.has(scrap))
        if is_due and bag.find(scrap) is some(at) {
          _ = bag.remove(at)
          strengths[Int(part)] = 100
          outer[part] = scrap
        }
      }
      :darn(part) => {
        spare = bag.find(outer.get(part) else :plush)
        is_worn = strengths[Int(part)] is 1..=99
        expect bear.darn(part) == (is_worn and spare is not none)
        if is_worn and spare is some(at) {
          _ = bag.remove(at)
          strengths[Int(part)] = 100
        }
      }
    }

    for part in Part.all { expect bear.fabric_on(part) == (outer.get(part) else :plush) }
    for part in Part.all { expect 100 - bear.wear_on(part) == strengths[Int(part)] }
    for fabric in Fabric.all {
      expect bear.scraps_of(fabric) == bag.count(it => it == fabric)
    }

    expect bear.part_to_mend() == Part.all.first_where(part => {
      strengths[Int(part)] == 0 and bag.any(it => outer.get(part) != it)
    })
  }
}
