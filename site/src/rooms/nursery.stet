// The last room calls for rubber, corduroy, satin and felt, one after another.
import ../rules/room { Hazard, Reel, Room, Scrap }
import ../rules/slab { block, chute, plank }
import ../rules/vector { at }

pub const layout = Room {
  size: at(8100.0, 2100.0),
  slabs: chute(:slide, at(3500.0, 620.0), 1650.0) + [
    plank(:scarf, at(2090.0, 1360.0), at(2870.0, 580.0), depth: 56.0),
    block(:floor, 0.0, 1900.0, 2150.0, 800.0),
    block(:blocks, 1000.0, 1620.0, 420.0, 280.0),
    block(:drawers, 1420.0, 1240.0, 730.0, 660.0),
    block(:shelf, 2890.0, 620.0, 610.0, 36.0),
    block(:cupboard, 5960.0, 1390.0, 940.0, 1300.0),
    block(:bed, 6900.0, 2010.0, 1200.0, 600.0),
  ],
  reels: [
    Reel {
      spot: at(200.0, 1900.0),
      hint: "Her room at last. It will take all four fabrics to reach the bed.",
    },
    Reel {
      spot: at(660.0, 1900.0),
      basket: :rubber,
      hint: "Bounce on the rubber, up the blocks and onto the drawers.",
    },
    Reel {
      spot: at(1760.0, 1240.0),
      basket: :corduroy,
      hint: "Turn the corduroy to the scarf, and ride it up.",
    },
    Reel {
      spot: at(3160.0, 620.0),
      basket: :satin,
      hint: "Satin for the slide, and then get ready with the felt.",
    },
    Reel {
      spot: at(6500.0, 1390.0),
      basket: :felt,
      hint: "She's fast asleep. Land on felt, and roll up beside her.",
    },
  ],
  scraps: [
    Scrap { fabric: :satin, position: at(1200.0, 1240.0) },
    Scrap { fabric: :felt, position: at(2520.0, 860.0) },
    Scrap { fabric: :rubber, position: at(5780.0, 1130.0) },
  ],
  hazards: [Hazard { mishap: :short, left: 2150.0, right: 5960.0, top: 1900.0 }],
  exit: at(7640.0, 2010.0),
}
