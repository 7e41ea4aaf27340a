import ../art/decor { Lamp, NightWindow, Picture, Wallpaper }
import ../rules/vector { at }
import ./bathroom { water_level }

pub view Scenery() {
  <Wallpaper size={bathroom.layout.size} color="#2d4c66" tile={at(180.0, 180.0)}>
    <path d="M4 4h84v84h-84zM94 94h84v84h-84z" fill="#3a607d"/>
    <path d="M94 4h84v84h-84zM4 94h84v84h-84z" fill="#365976"/>
  </Wallpaper>
  <Picture x={250} y={1090} subject={:boat}/>
  <Lamp x={760} y={960} shade="#e9e2d0"/>
  <Mirror/>
  <NightWindow x={2300} y={880} curtains="#c98a8f"/>
  <Lamp x={3200} y={740} shade="#e9e2d0"/>
  <Picture x={3950} y={480} subject={:flower}/>
  <Bath/>
}

view Mirror() {
  <g transform="translate(1350 880)">
    <ellipse rx="110" ry="140" fill="#8fb0c2" stroke="#a8844c" stroke-width="14"/>
    <path
      d="M-60 10l70-90M-50 60l110-140"
      stroke="#c3d8e2"
      stroke-width="12"
      stroke-linecap="round"
    />
  </g>
}

view Bath() {
  <path d="M2905 1150v-120a50 50 0 0 0-100 0v14" fill="none" stroke="#9fb2bf" stroke-width="20"/>
  <rect x="1650" y="1150" width="1300" height="250" fill="#a9c1cd"/>
  <rect x="1650" y="1140" width="1300" height="22" fill="#cfdde3"/>
  for i in 0..14 {
    <circle
      cx={1700 + i * 91}
      cy={1120 - (i * i * 37) % 190}
      r={9 + (i * 7) % 16}
      fill="#dff4ff22"
      stroke="#dff4ff88"
      stroke-width="2"
    />
  }
  <g transform="translate(2890 {water_level})">
    <path d="M-22-34a22 22 0 1 1 30-4q22 4 40-12q6 56-44 56q-40 0-26-40z" fill="#f2cf4e"/>
    <path d="M-28-58l-20 5l20 7z" fill="#e8793a"/>
    <circle cx="-15" cy="-59" r="3" fill="#241a24"/>
  </g>
}

// The water is drawn in front of him, so that he sinks into it.
pub view Water() {
  <path
    d="M1650 1400V{water_level}{"q32.5 16 65 0".repeat(20)}V1400z"
    fill="#4aa6cf"
    opacity=".72"
  />
}
