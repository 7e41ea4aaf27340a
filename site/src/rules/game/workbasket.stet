// The workbaskets, which see to it that he can get the fabric that the way on calls for.
part of game

// The fabric that the way on calls for, if he isn't wearing it yet.
pub fn Game.missing_fabric(self) -> Patch? {
  needed = try @reel().basket
  if @journey.bear.wears(needed) { none } else { needed }
}

fn Game.visit_workbasket(edit self) -> List<Event> {
  // The only scrap that isn't a loose one comes from the workbasket at his reel, if he lacks it.
  claim @journey.bear.found == old @journey.bear.found + finds_in(result)
  claim finds_in(result).size <= 1
  claim every fabric in finds_in(result) {
    @reel().basket == fabric
      and not old @journey.bear.wears(fabric)
      and old @journey.bear.scraps_of(fabric) == 0
  }

  // At that reel or on its basket, he's never left without the fabric.
  claim if @reel().basket is some(fabric) and @reel().is_in_reach(@position()) {
    @journey.bear.wears(fabric) or @journey.bear.scraps_of(fabric) > 0
  }

  claim @journey == Journey { ..old @journey, bear: @journey.bear }

  fabric = @reel().basket else return []
  if not @reel().is_in_reach(@position()) { return [] }
  if offer_scrap(edit @journey.bear, fabric) { [:found(fabric)] } else { [] }
}

// A workbasket gives a scrap only to a bear who has none of its fabric.
fn offer_scrap(edit bear: Bear, fabric: Patch) -> Bool {
  // However he has spent his scraps, he never leaves without the fabric that he needs.
  claim bear.wears(fabric) or bear.scraps_of(fabric) > 0
  claim result == not (old bear.wears(fabric) or old bear.scraps_of(fabric) > 0)

  // Nor is he left with a scrap of it that a torn part won't take.
  claim bear.wears(fabric)
    or (every part: Part {
      if bear.is_torn(part) { bear.allows_repair(part, fabric) }
    })

  if bear.wears(fabric) or bear.scraps_of(fabric) > 0 { return false }
  bear.collect(fabric)
  true
}
