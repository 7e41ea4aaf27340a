import ../art/decor { Lamp, NightWindow, Picture, Wallpaper }
import ../art/furniture/pieces { spine_color }
import ../art/sleepers { Cat }
import ../rules/vector { at }
import ./library

// Where each row starts, and how many books it has.
const rows_of_books: List<(Int, Int, Int)> = [
  (100, 5, 24), (1300, 5, 20),
  (30, 400, 17), (900, 400, 12), (1620, 400, 8),
  (380, 780, 12), (1200, 780, 7), (1720, 780, 13),
  (60, 1160, 14), (820, 1160, 8), (1400, 1160, 9),
]

pub view Scenery(is_cat_awake: Bool) {
  <Wallpaper size={library.layout.size} color="#5a2f38" tile={at(110.0, 110.0)}>
    <path d="M0 55L55 0l55 55l-55 55z" fill="none" stroke="#653842" stroke-width="4"/>
    <circle cx="55" cy="55" r="7" fill="#6e4148"/>
  </Wallpaper>
  <rect y="-400" width="2286" height="1560" fill="#33211f"/>
  <path d="M0 20h2250M0 418h2250M0 798h340" stroke="#291a19" stroke-width="30"/>
  <g opacity=".36">
    for i, (x, y, count) in rows_of_books key i { <Spines x={x} y={y} count={count}/> }
  </g>
  <Lamp x={780} y={110} shade="#4f8a66"/>
  <Lamp x={1490} y={110} shade="#4f8a66"/>
  <NightWindow x={2620} y={1020} curtains="#2f5450"/>
  <Picture x={3150} y={1230} subject={:boat}/>
  <Fireplace/>
  <g transform="translate(2900 1780)"><Cat is_awake={is_cat_awake}/></g>
}

// A row of upright books, whose heights and colors vary with where they stand.
view Spines(x: Int, y: Int, count: Int) {
  for i in 0..count {
    jumble = (x + i * i * 7 + i * 3) % 11
    (left, height) = (x + i * 38, 150 + jumble * 8)
    <rect x={left} y={y - height} width="35" height={height} rx="4" fill={spine_color(jumble + i)}/>
    <path
      d="M{left + 4} {y - height + 22}h27m-27 10h27M{left + 4} {y - 20}h27"
      stroke="#f5dc9a"
      stroke-width="3"
    />
  }
}

view Fireplace() {
  <g transform="translate(3150 1780)">
    <path d="M-210 0v-370h420v370z" fill="#7a5a54"/>
    <rect x="-236" y="-396" width="472" height="32" rx="6" fill="#8e6d62"/>
    <path d="M-130 0v-190a130 100 0 0 1 260 0v190z" fill="#241618"/>
    <circle cy="-80" r="520" fill="url(#glow)"/>
    <g class="flickering">
      <path
        d="M-70-24q-26-54 12-96q4 26 20 30q-10-60 40-104q-6 50 30 76q14-10 14-30q52 64 22 124z"
        fill="#e8793a"
      />
      <path d="M-34-24q-16-36 14-60q4 14 12 14q0-30 18-46q0 34 22 50q12 20 0 42z" fill="#fbd06a"/>
    </g>
    <path
      d="M-84-12l168-14M-80-28l164 18"
      stroke="#4a2f26"
      stroke-width="20"
      stroke-linecap="round"
    />
  </g>
}
