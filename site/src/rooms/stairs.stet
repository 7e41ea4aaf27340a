// A flight of stairs to tumble down, and then a banister to slide down on satin and leap from.
import ../rules/room { Hazard, Reel, Room, Scrap }
import ../rules/slab { Slab, block, chute }
import ../rules/vector { at }

pub const step_count = 8

pub const banister = chute(:banister, at(2400.0, 1300.0), 1650.0)

fn flight() -> List<Slab> {
  List.filled_by(step_count, i => {
    block(:stair, 560.0 + F64(i) * 130.0, 500.0 + F64(i) * 100.0, 130.0, 2400.0)
  })
}

pub const layout = Room {
  size: at(6000.0, 2440.0),
  slabs: flight() + banister + [
    block(:stair, 0.0, 400.0, 560.0, 2400.0),
    block(:stair, 1600.0, 1300.0, 800.0, 1500.0),
    block(:drawers, 4860.0, 2070.0, 560.0, 800.0),
    block(:cupboard, 5420.0, 2070.0, 580.0, 800.0),
  ],
  reels: [
    Reel {
      spot: at(220.0, 400.0),
      hint: "Take the stairs gently, or leap for the scraps and pay in plush.",
    },
    Reel {
      spot: at(2000.0, 1300.0),
      basket: :satin,
      hint: "Roll onto the banister, tap until the satin is underneath, and then let him slide.",
    },
    Reel { spot: at(5330.0, 2070.0), hint: "Wheee! On to the library." },
  ],
  scraps: [
    Scrap { fabric: :corduroy, position: at(760.0, 520.0) },
    Scrap { fabric: :rubber, position: at(800.0, 280.0) },
    Scrap { fabric: :felt, position: at(1280.0, 900.0) },
    Scrap { fabric: :satin, position: at(1500.0, 900.0) },
    Scrap { fabric: :corduroy, position: at(4680.0, 1810.0) },
  ],
  hazards: [Hazard { mishap: :short, left: 2400.0, right: 4860.0, top: 2400.0 }],
  exit: at(5840.0, 2070.0),
}
