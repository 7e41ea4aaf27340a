// What the bear is wearing, how worn it is, and the scraps that he carries.
//
// Neither his fabrics nor his bag are stored. Both are worked out from what he has found and how he
// has been mended and darned, so they can't disagree with the history under his portrait.
import json { Json }
import ./fabric { Fabric, Patch }
import ./part { Part }

pub const worn_through = 100

pub type Wear = Int where 0 <= it <= worn_through

// `place` is where the part last took a knock, such as "a shelf in the library".
pub data Condition { wear: Wear = 0, place: Text = "" }
pub Condition is Json

pub data Repair { part: Part, fabric: Fabric, torn_on: Text }
pub Repair is Json

pub type Bear {
  conditions: [Condition; 6],
  pub readonly found: List<Fabric>,
  pub readonly repairs: List<Repair>,
  // The scraps that were spent on darns, which are no part of his history.
  pub readonly darns: List<Fabric> = [],
}
  // Every patch and darn was cut from a scrap of its own fabric, and no scrap was used twice.
  claim every fabric in Fabric.all {
    @repairs.count(repair => repair.fabric == fabric) + @darns.count(scrap => scrap == fabric)
      <= @found.count(scrap => scrap == fabric)
  }
  claim not @found.has(:plush)

pub Bear is Json

pub fn Bear.new() -> Bear {
  claim every part: Part {
    result.fabric_on(part) == :plush and result.wear_on(part) == 0
  }

  claim every fabric: Fabric { result.scraps_of(fabric) == 0 }

  Bear { conditions: [Condition {}; 6], found: [], repairs: [] }
}

// A part's one outer fabric is its latest patch, or the plush that he was made in.
pub fn Bear.fabric_on(self, part: Part) -> Fabric {
  claim if @repairs.all(repair => repair.part != part) { result == :plush }
  claim every i in 0..@repairs.size {
    if @repairs[i].part == part and @repairs[i + 1..].all(later => later.part != part) {
      result == @repairs[i].fabric
    }
  }

  @repairs.last_where(repair => repair.part == part)?.fabric else :plush
}

pub fn Bear.wear_on(self, part: Part) -> Wear { @conditions[Int(part)].wear }

pub fn Bear.is_torn(self, part: Part) -> Bool { @wear_on(part) == worn_through }

pub fn Bear.last_knock(self, part: Part) -> Str { @conditions[Int(part)].place }

pub fn Bear.scraps_of(self, fabric: Fabric) -> Int {
  claim result >= 0

  @found.count(scrap => scrap == fabric)
    - @repairs.count(repair => repair.fabric == fabric)
    - @darns.count(scrap => scrap == fabric)
}

pub fn Bear.wears(self, fabric: Fabric) -> Bool { Part.all.any(part => @fabric_on(part) == fabric) }

// Where this part comes in his history, counting from 1.
pub fn Bear.repair_numbers(self, part: Part) -> List<Int> {
  var numbers = List<Int>()
  for i, repair in @repairs {
    if repair.part == part { numbers.push(i + 1) }
  }

  numbers
}

// How he was dressed after this many repairs, leaving out any wear.
pub fn Bear.after_repairs(self, count: Size) -> Bear {
  require count <= @repairs.size
  claim result.repairs == @repairs[..count]

  Bear { ..self, conditions: [Condition {}; 6], repairs: @repairs[..count] }
}

// A torn part is mended with a scrap from the bag, in another fabric than the one that tore.
pub spec fn Bear.allows_repair(self, part: Part, scrap: Fabric) -> Bool {
  @is_torn(part) and @scraps_of(scrap) > 0 and scrap != @fabric_on(part)
}

// Whether he has a scrap of this fabric that will do for this part.
pub fn Bear.has_scrap_for(self, part: Part, scrap: Fabric) -> Bool {
  @scraps_of(scrap) > 0 and scrap != @fabric_on(part)
}

// The part that's to be mended now. A tear has to wait until he has a scrap that will do.
pub fn Bear.part_to_mend(self) -> Part? {
  claim if result is some(part) {
    any scrap: Fabric { @allows_repair(part, scrap) }
  }

  claim if result is none {
    every part: Part {
      every scrap: Fabric { not @allows_repair(part, scrap) }
    }
  }

  Part.all.first_where(
    part => @is_torn(part) and Fabric.all.any(scrap => @has_scrap_for(part, scrap))
  )
}

pub fn Bear.collect(edit self, scrap: Patch) {
  claim @found == old @found + [scrap]
  claim @scraps_of(scrap) == old @scraps_of(scrap) + 1
  claim every other: Fabric { other == scrap or @scraps_of(other) == old @scraps_of(other) }
  claim identical(self, Bear { ..old self, found: @found })

  @found.push(scrap)
}

// Wears one part down. A part that's already torn stays as it is.
pub fn Bear.take_damage(edit self, part: Part, damage: Wear, place: Str) {
  claim @wear_on(part) == min(old @wear_on(part) + damage, worn_through)
  claim every other: Part { other == part or @wear_on(other) == old @wear_on(other) }
  claim identical(self, Bear { ..old self, conditions: @conditions })

  if damage == 0 or @is_torn(part) { return }
  @conditions[Int(part)] = Condition { wear: min(@wear_on(part) + damage, worn_through), place }
}

// Sews a scrap over a torn part. Returns false if the part isn't torn, or the scrap won't do.
pub fn Bear.mend(edit self, part: Part, scrap: Fabric) -> Bool {
  claim result == old @allows_repair(part, scrap)
  claim if not result { identical(self, old self) }
  claim if result { @fabric_on(part) == scrap and @wear_on(part) == 0 }
  claim if result { @scraps_of(scrap) == old @scraps_of(scrap) - 1 }
  claim if result {
    @repairs == old @repairs + [Repair { part, fabric: scrap, torn_on: old @last_knock(part) }]
  }

  claim every other: Fabric { other == scrap or @scraps_of(other) == old @scraps_of(other) }
  claim every other: Part {
    other == part
      or (@fabric_on(other) == old @fabric_on(other) and @wear_on(other) == old @wear_on(other))
  }

  // No tear goes away and leaves him landing just as he did. Bear itself can't claim this of his
  // history, since a journey that was saved with satin over satin still has to be read.
  claim every other: Part {
    if old @is_torn(other) and not @is_torn(other) { @fabric_on(other) != old @fabric_on(other) }
  }

  if not @is_torn(part) or not @has_scrap_for(part, scrap) { return false }
  @repairs.push(Repair { part, fabric: scrap, torn_on: @last_knock(part) })
  @conditions[Int(part)] = Condition {}
  true
}

// How he would be after that repair.
pub fn Bear.with_patch(take self, part: Part, scrap: Fabric) -> Bear {
  _ = @mend(part, scrap)
  self
}

// A worn part is darned with a scrap of the fabric that it wears. A torn one can't be, since a tear
// is always mended with a different fabric.
pub fn Bear.can_darn(self, part: Part) -> Bool {
  claim result == (0 < @wear_on(part) < worn_through and @scraps_of(@fabric_on(part)) > 0)
  claim if result { @fabric_on(part) != :plush }

  @wear_on(part) > 0 and not @is_torn(part) and @scraps_of(@fabric_on(part)) > 0
}

// Makes a worn part as good as new. Returns false if it can't be darned.
pub fn Bear.darn(edit self, part: Part) -> Bool {
  spec worn = old @fabric_on(part)
  claim result == old @can_darn(part)
  claim if not result { identical(self, old self) }
  claim if result {
    @wear_on(part) == 0 and @scraps_of(worn) == old @scraps_of(worn) - 1
  }

  claim every other: Fabric { other == worn or @scraps_of(other) == old @scraps_of(other) }
  claim every other: Part {
    other == part or @conditions[Int(other)] == old @conditions[Int(other)]
  }

  // He lands as he did, and his history is as it was.
  claim every other: Part { @fabric_on(other) == old @fabric_on(other) }
  claim @repairs == old @repairs and @found == old @found

  // A darn is no way out of a tear, and never leaves one to be mended in the middle of the play.
  claim every other: Part { @is_torn(other) == old @is_torn(other) }
  claim if old @part_to_mend() is none { @part_to_mend() is none }

  if not @can_darn(part) { return false }
  @darns.push(@fabric_on(part))
  @conditions[Int(part)] = Condition {}
  true
}

// How he would be after that darn.
pub fn Bear.with_darn(take self, part: Part) -> Bear {
  _ = @darn(part)
  self
}
