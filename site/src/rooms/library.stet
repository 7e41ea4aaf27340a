// Three shelves to zigzag along, and then a long drop that only felt takes without waking the cat.
import ../rules/room { Reel, Room, Scrap }
import ../rules/slab { block }
import ../rules/vector { at }

pub const layout = Room {
  size: at(3900.0, 1900.0),
  slabs: [
    block(:shelf, 0.0, 400.0, 700.0, 36.0),
    block(:shelf, 860.0, 400.0, 540.0, 36.0),
    block(:shelf, 1580.0, 400.0, 400.0, 36.0),
    block(:shelf, 340.0, 780.0, 1910.0, 36.0),
    block(:shelf, 2250.0, -400.0, 36.0, 1216.0),
    block(:books, 1500.0, 716.0, 170.0, 64.0),
    block(:books, 880.0, 716.0, 280.0, 64.0),
    block(:books, 880.0, 654.0, 150.0, 62.0),
    block(:books, 620.0, 1096.0, 160.0, 64.0),
    block(:books, 1150.0, 1096.0, 200.0, 64.0),
    block(:cupboard, 0.0, 1160.0, 2286.0, 620.0),
    block(:floor, 0.0, 1780.0, 2286.0, 400.0),
    block(:rug, 2286.0, 1780.0, 1164.0, 400.0),
    block(:floor, 3450.0, 1780.0, 450.0, 400.0),
  ],
  reels: [
    Reel { spot: at(220.0, 400.0), hint: "Take a run at each gap, and hop." },
    Reel {
      spot: at(1850.0, 780.0),
      hint: "Back to the left. In a long fall, time slows so that you can turn him.",
    },
    Reel { spot: at(200.0, 1160.0), hint: "And along to the right. Is that snoring?" },
    Reel {
      spot: at(1880.0, 1160.0),
      basket: :felt,
      hint: "The cat's asleep below. Roll off, and tap ← or → as he falls, so that he lands on felt.",
    },
  ],
  scraps: [
    Scrap { fabric: :satin, position: at(780.0, 250.0) },
    Scrap { fabric: :rubber, position: at(1490.0, 250.0) },
    Scrap { fabric: :corduroy, position: at(2140.0, 560.0) },
    Scrap { fabric: :felt, position: at(950.0, 590.0) },
    Scrap { fabric: :corduroy, position: at(1250.0, 940.0) },
    Scrap { fabric: :rubber, position: at(3300.0, 1620.0) },
  ],
  exit: at(3740.0, 1780.0),
}
