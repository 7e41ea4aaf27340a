// Two roller towels that only corduroy can ride, with a satin leap from one to the other.
import ../rules/room { Hazard, Reel, Room, Scrap }
import ../rules/slab { block, chute, plank }
import ../rules/vector { at }

pub const layout = Room {
  size: at(7000.0, 1900.0),
  slabs: chute(:ironing_board, at(2800.0, 740.0), 1650.0) + [
    plank(:roller_towel, at(940.0, 1620.0), at(1860.0, 700.0), depth: 56.0),
    plank(:roller_towel, at(5900.0, 1630.0), at(6460.0, 1070.0), depth: 56.0),
    block(:drawers, 0.0, 1500.0, 1000.0, 700.0),
    block(:shelf, 1880.0, 740.0, 920.0, 36.0),
    block(:towels, 5260.0, 1510.0, 700.0, 700.0),
    block(:cupboard, 6480.0, 1110.0, 520.0, 1100.0),
  ],
  reels: [
    Reel { spot: at(200.0, 1500.0), hint: "The only way on is up that roller towel." },
    Reel {
      spot: at(620.0, 1500.0),
      basket: :corduroy,
      hint: "Roll against the towel, and tap until the corduroy touches it. Then let it carry him.",
    },
    Reel {
      spot: at(2380.0, 740.0),
      basket: :satin,
      hint: "Turn the satin to the ironing board, and fly over the suds.",
    },
    Reel {
      spot: at(5700.0, 1510.0),
      basket: :corduroy,
      hint: "One more towel. Turn the corduroy to it, and hold still.",
    },
  ],
  scraps: [
    Scrap { fabric: :felt, position: at(1300.0, 1180.0) },
    Scrap { fabric: :rubber, position: at(1640.0, 840.0) },
    Scrap { fabric: :satin, position: at(2130.0, 580.0) },
    Scrap { fabric: :felt, position: at(5080.0, 1250.0) },
  ],
  hazards: [Hazard { mishap: :splash, left: 1000.0, right: 6480.0, top: 1800.0 }],
  exit: at(6840.0, 1110.0),
}
