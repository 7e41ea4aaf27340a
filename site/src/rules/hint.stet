// The words over the room that tell the player what to do next.
import ./fabric { purpose }
import ./game { Game }

// It's his reel's own hint, unless he has yet to put on the fabric that the way on calls for.
pub fn hint_for(game: Game) -> Text {
  needed = game.missing_fabric() else return game.reel().hint
  need = "He needs {needed.name} here, {purpose(needed)}."

  // In a long fall, there's no floor to thump and no workbasket at hand.
  if game.tumble.is_in_long_fall() or game.pace < 1.0 { return need }
  if game.journey.bear.scraps_of(needed) == 0 {
    return "{need} There's a scrap of it in the workbasket."
  }

  "{need} Turn a part you can spare to the floor, and press ↓ to thump it until it tears."
}
