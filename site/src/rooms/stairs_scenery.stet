import ../art/decor { Lamp, NightWindow, Picture, Wallpaper }
import ../rules/vector { at }
import ./stairs

const woodwork = "#22403f"

pub view Scenery() {
  <Wallpaper size={stairs.layout.size} color="#2f5450" tile={at(120.0, 160.0)}>
    <rect width="60" height="160" fill="#2c4e4b"/>
    <path d="M30 22q14 18 0 36q-14-18 0-36M90 102q14 18 0 36q-14-18 0-36" fill="#3f6a61"/>
  </Wallpaper>
  <Lamp x={420} y={60}/>
  <Picture x={1150} y={430} subject={:hills}/>
  <Picture x={1370} y={600} subject={:flower} tilt={3}/>
  <Picture x={1620} y={780} subject={:boat} tilt={-2}/>
  <Lamp x={1880} y={940} shade="#c9703f"/>
  <NightWindow x={2350} y={1020} curtains="#8c3f46"/>
  <Picture x={2950} y={1220} subject={:flower}/>
  <Picture x={3300} y={1370} subject={:hills} tilt={-3}/>
  <Lamp x={4050} y={1540}/>
  <Picture x={3650} y={1520} subject={:boat}/>
  <Clock/>
  <NightWindow x={5200} y={1750} curtains="#8c3f46" has_moon={false}/>
  <Balusters/>
}

// The lower flight runs on down behind the banister.
view Balusters() {
  for i in 0..16 {
    (x, top) = (2400 + i * 120, 1320 + i * 50)
    <rect x={x} y={top + 270} width="121" height="1400" fill={woodwork}/>
    <rect x={x} y={top + 270} width="128" height="14" rx="4" fill="#3f6a61"/>
    for side, offset in [30, 90] key side {
      y = min(top + side * 25 + 10, 1996)
      <path d="M{x + offset} {y}V{top + 270}" stroke="#6f8b80" stroke-width="10"/>
      <ellipse cx={x + offset} cy={top + 200} rx="10" ry="26" fill="#6f8b80"/>
    }
  }
}

view Clock() {
  <g transform="translate(4630 2150)">
    <path d="M-90-60a90 90 0 0 1 180 0v90h-20v800h-140v-800h-20z" fill={woodwork}/>
    <circle cy="-56" r="62" fill="#a9b5a2"/>
    <path
      d="M0-104v48l-28 18"
      fill="none"
      stroke={woodwork}
      stroke-width="7"
      stroke-linecap="round"
    />
    <rect x="-44" y="50" width="88" height="300" rx="44" fill="#1a3030"/>
    <path d="M0 50v210" stroke="#a8844c" stroke-width="5"/>
    <circle cy="270" r="26" fill="#a8844c"/>
  </g>
}
