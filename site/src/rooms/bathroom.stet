// Two cupboards that only rubber bounces high enough for, with a bath to cross between them.
import ../rules/room { Hazard, Reel, Room, Scrap }
import ../rules/slab { block }
import ../rules/vector { at }

pub const water_level = 1215.0

pub const layout = Room {
  size: at(4500.0, 1520.0),
  slabs: [
    block(:floor, 0.0, 1400.0, 4500.0, 400.0),
    block(:cupboard, 1050.0, 1130.0, 600.0, 270.0),
    block(:sponge, 1770.0, 1180.0, 260.0, 70.0),
    block(:sponge, 2170.0, 1180.0, 260.0, 70.0),
    block(:sponge, 2570.0, 1180.0, 260.0, 70.0),
    block(:towels, 2950.0, 1160.0, 750.0, 240.0),
    block(:cupboard, 3700.0, 770.0, 800.0, 630.0),
  ],
  reels: [
    Reel { spot: at(220.0, 1400.0), hint: "That washstand is far too high to hop." },
    Reel {
      spot: at(700.0, 1400.0),
      basket: :rubber,
      hint: "Beside the washstand, turn the rubber down and press ↓ to bounce. Hold → on the way up.",
    },
    Reel {
      spot: at(1380.0, 1130.0),
      hint: "Hop from sponge to sponge. He'd rather not have a bath.",
    },
    Reel {
      spot: at(3300.0, 1160.0),
      basket: :rubber,
      hint: "This one's higher still. Bounce on the rubber, and press ↓ again in the air.",
    },
  ],
  scraps: [
    Scrap { fabric: :felt, position: at(480.0, 960.0) },
    Scrap { fabric: :satin, position: at(2100.0, 1030.0) },
    Scrap { fabric: :corduroy, position: at(2500.0, 1030.0) },
    Scrap { fabric: :felt, position: at(3600.0, 640.0) },
  ],
  hazards: [Hazard { mishap: :splash, left: 1650.0, right: 2950.0, top: water_level + 20.0 }],
  exit: at(4340.0, 770.0),
}
