// The first room teaches rolling and hopping, and ends with a drop that tears plush.
import ../rules/room { Reel, Room, Scrap }
import ../rules/slab { block }
import ../rules/vector { at }

pub const layout = Room {
  size: at(3500.0, 1200.0),
  slabs: [
    block(:floor, 0.0, 1080.0, 3500.0, 400.0),
    block(:drawers, 0.0, 560.0, 560.0, 520.0),
    block(:trunk, 560.0, 630.0, 340.0, 200.0),
    block(:box, 560.0, 830.0, 340.0, 250.0),
    block(:beam, 900.0, 630.0, 1000.0, 46.0),
    block(:books, 1130.0, 566.0, 150.0, 64.0),
    block(:box, 1560.0, 560.0, 130.0, 70.0),
    block(:books, 2620.0, 1016.0, 140.0, 64.0),
    block(:trunk, 2760.0, 950.0, 260.0, 130.0),
  ],
  reels: [
    Reel { spot: at(210.0, 560.0), hint: "Hold → to roll him out of the attic." },
    Reel { spot: at(980.0, 630.0), hint: "Press ↑ to hop. Gather the scraps: he'll need them." },
    Reel {
      spot: at(1790.0, 630.0),
      hint: "It's a long way down. Whichever part lands first takes the knock.",
    },
    Reel {
      spot: at(2400.0, 1080.0),
      hint: "Tap ← or → to turn the next part to the floor. The dark label below shows which it is.",
    },
  ],
  scraps: [
    Scrap { fabric: :felt, position: at(730.0, 570.0) },
    Scrap { fabric: :corduroy, position: at(1205.0, 440.0) },
    Scrap { fabric: :rubber, position: at(1625.0, 400.0) },
    Scrap { fabric: :felt, position: at(1080.0, 1020.0) },
    Scrap { fabric: :satin, position: at(2900.0, 790.0) },
  ],
  exit: at(3340.0, 1080.0),
}
