import json

// A bear in unworn plush with an empty bag, apart from what's given. His patches are sewn on in
// order, so a part can be listed twice. Then he's worn down to `strengths`, and `torn` is torn.
pub fn bear_with(
  wearing: [(Part, Fabric)] = [],
  strengths: [(Part, Wear)] = [],
  torn: [Part] = [],
  bag: [Patch] = [],
  knocked_on: Str = "the floor",
) -> Bear {
  var bear = Bear()
  for scrap in bag { bear.collect(scrap) }
  for (part, fabric) in wearing {
    if fabric != :plush { tear_and_mend(edit bear, part, fabric, knocked_on) }
  }

  for (part, strength) in strengths { bear.take_damage(part, 100 - strength, knocked_on) }
  for part in torn { bear.take_damage(part, 100, knocked_on) }
  bear
}

// Adds a repair to his history, with a scrap that's found for it.
pub fn tear_and_mend(edit bear: Bear, part: Part, patch: Patch, torn_on: Str) {
  bear.collect(patch)
  bear.take_damage(part, 100, torn_on)
  expect bear.mend(part, patch)
}

// Every part wears this fabric, with its bar half full.
pub fn half_worn_in(fabric: Patch, bag: [Patch], torn: [Part] = []) -> Bear {
  wearing: List<(Part, Fabric)> = Part.all.map(part => (part, fabric))
  bear_with(wearing: wearing, strengths: Part.all.map(part => (part, 50)), torn: torn, bag: bag)
}

test "knocks add up until the part tears, and the tear remembers where it happened" {
  var bear = Bear()
  bear.take_damage(:head, 60, "the stairs")
  expect not bear.is_torn(:head)
  bear.take_damage(:head, 60, "a shelf")
  bear.take_damage(:head, 10, "the floor")
  expect Part.all.filter(part => bear.is_torn(part)) == [Part.head]
  expect bear.last_knock(:head) == "a shelf"
}

test "a tear waits for a scrap" {
  var bear = bear_with(torn: [:tummy])
  expect bear.part_to_mend() is none
  expect not bear.mend(:tummy, :felt)
  bear.collect(:felt)
  expect bear.part_to_mend() == Part.tummy
}

test "a saved bear who wears a patch that he never found can't be read" {
  bear = bear_with(wearing: [(:head, :felt)])
  saved = json.encode(bear)
  expect json.try_decode<Bear>(saved) == bear
  expect json.try_decode<Bear>(saved.replace(`["felt"]`, `["satin"]`)) is none
}

test "a darn fills the bar for one scrap, however much was missing, unless the part has torn" {
  (strength, is_darned): (Wear, Bool) = each((0, false), (1, true), (99, true), (100, false))
  var bear = bear_with(
    wearing: [(:head, :satin), (:tummy, :satin)],
    strengths: [(:head, strength), (:tummy, 50)],
    bag: [:satin, :felt, :satin],
  )
  expect bear.darn(:head) == is_darned
  expect 100 - bear.wear_on(:head) == if is_darned { 100 } else { strength }
  expect bear.scraps_of(:satin) == if is_darned { 1 } else { 2 }
  expect bear.scraps_of(:felt) == 1 and bear.wear_on(:tummy) == 50 and bear.repairs.size == 2
}

test "a saved bear who has spent a scrap twice, or one that he never found, can't be read" {
  bear =
    bear_with(wearing: [(:head, :felt)], strengths: [(:head, 50)], bag: [:felt]).with_darn(:head)
  saved = json.encode(bear)
  expect json.try_decode<Bear>(saved) == bear
  forged = each(`["felt","felt"]`, `["satin"]`, `["plush"]`)
  expect json.try_decode<Bear>(saved.replace(`"darns":["felt"]`, `"darns":` + forged)) is none
}

type Happening = find(Patch) | tear(Part) | knock(Part, Wear) | mend(Part, Fabric) | darn(Part)

test "he matches a plain model that keeps a bag and a fabric for each part" (
  happenings: List<Happening>,
) {
  // He starts either in plush, or with worn patches and spares, so that darns are common.
  var bear = Bear(), bag = List<Fabric>(), outer = Map<Part, Fabric>(), strengths = [100; 6]
  if each(false, true) {
    bear = bear_with(
      wearing: [(:head, :felt), (:tummy, :felt)],
      strengths: [(:head, 40), (:tummy, 1)],
      bag: [:felt, :felt],
    )
    bag = [:felt, :felt]
    for (part, strength) in [(Part.head, 40), (:tummy, 1)] {
      outer[part] = :felt
      strengths[Int(part)] = strength
    }
  }

  for happening in happenings {
    match happening {
      :find(scrap) => {
        bear.collect(scrap)
        bag.push(scrap)
      }
      :tear(part) => {
        bear.take_damage(part, 100, "the floor")
        strengths[Int(part)] = 0
      }
      :knock(part, damage) => {
        bear.take_damage(part, damage, "the floor")
        strengths[Int(part)] = max(strengths[Int(part)] - damage, 0)
      }
      :mend(part, scrap) => {
        is_due = strengths[Int(part)] == 0 and outer.get(part) != scrap
        expect bear.mend(part, scrap) == (is_due and bag.has(scrap))
        if is_due and bag.find(scrap) is some(at) {
          _ = bag.remove(at)
          strengths[Int(part)] = 100
          outer[part] = scrap
        }
      }
      :darn(part) => {
        spare = bag.find(outer.get(part) else :plush)
        is_worn = strengths[Int(part)] is 1..=99
        expect bear.darn(part) == (is_worn and spare is not none)
        if is_worn and spare is some(at) {
          _ = bag.remove(at)
          strengths[Int(part)] = 100
        }
      }
    }

    for part in Part.all { expect bear.fabric_on(part) == (outer.get(part) else :plush) }
    for part in Part.all { expect 100 - bear.wear_on(part) == strengths[Int(part)] }
    for fabric in Fabric.all {
      expect bear.scraps_of(fabric) == bag.count(it => it == fabric)
    }

    expect bear.part_to_mend() == Part.all.first_where(part => {
      strengths[Int(part)] == 0 and bag.any(it => outer.get(part) != it)
    })
  }
}
