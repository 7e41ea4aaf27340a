import json

// A bear in plush, with these scraps in his bag.
pub fn carrying(scraps: [Patch]) -> Bear {
  var bear = Bear()
  for scrap in scraps { bear.collect(scrap) }
  bear
}

// A bear who wears these patches and is otherwise in plush, with these parts torn.
pub fn torn_bear(worn: [(Part, Patch)], torn: [Part], bag: [Patch]) -> Bear {
  var bear = carrying(bag)
  for (part, patch) in worn {
    bear.collect(patch)
    bear.take_damage(part, 100, "the floor")
    expect bear.mend(part, patch)
  }

  for part in torn { bear.take_damage(part, 100, "the floor") }
  bear
}

test "knocks add up until the part tears, and the tear remembers where it happened" {
  var bear = Bear()
  bear.take_damage(:head, 60, "the stairs")
  expect not bear.is_torn(:head)
  bear.take_damage(:head, 60, "a shelf")
  bear.take_damage(:head, 10, "the floor")
  expect Part.all.filter(part => bear.is_torn(part)) == [Part.head]
  expect bear.last_knock(:head) == "a shelf"
}

test "a tear waits for a scrap" {
  var bear = Bear()
  bear.take_damage(:tummy, 100, "the stairs")
  expect bear.part_to_mend() is none
  expect not bear.mend(:tummy, :felt)
  bear.collect(:felt)
  expect bear.part_to_mend() == Part.tummy
}

test "a saved bear who wears a patch that he never found can't be read" {
  var bear = Bear()
  bear.collect(:felt)
  bear.take_damage(:head, 100, "a shelf")
  expect bear.mend(:head, :felt)
  saved = json.encode(bear)
  expect json.try_decode<Bear>(saved) == bear
  expect json.try_decode<Bear>(saved.replace(`["felt"]`, `["satin"]`)) is none
}

type Happening = find(Patch) | tear(Part) | mend(Part, Fabric)

test "he matches a plain model that keeps a bag and a fabric for each part" (
  happenings: List<Happening>,
) {
  var bear = Bear(), bag = List<Fabric>(), torn = Set<Part>(), outer = Map<Part, Fabric>()
  for happening in happenings {
    match happening {
      :find(scrap) => {
        bear.collect(scrap)
        bag.push(scrap)
      }
      :tear(part) => {
        bear.take_damage(part, 100, "the floor")
        torn.add(part)
      }
      :mend(part, scrap) => {
        is_due = torn.has(part) and outer.get(part) != scrap
        expect bear.mend(part, scrap) == (is_due and bag.has(scrap))
        if is_due and bag.find(scrap) is some(at) {
          _ = bag.remove(at)
          torn.swap_remove(part)
          outer[part] = scrap
        }
      }
    }

    for part in Part.all { expect bear.fabric_on(part) == (outer.get(part) else :plush) }
    for fabric in Fabric.all {
      expect bear.scraps_of(fabric) == bag.count(it => it == fabric)
    }

    expect bear.part_to_mend()
      == Part.all.first_where(part => torn.has(part) and bag.any(it => outer.get(part) != it))
  }
}
