import ../art/decor { Lamp, NightWindow, Wallpaper }
import ../rules/vector { at }
import ./laundry

pub view Scenery() {
  <Wallpaper size={laundry.layout.size} color="#45463a" tile={at(160.0, 120.0)}>
    <path d="M3 3h154v54h-154zM-77 63h154v54h-154zM83 63h154v54h-154z" fill="#525341"/>
  </Wallpaper>
  <WashingLine x={20} y={1120} count={5}/>
  <Lamp x={1020} y={1080} shade="#6aa39a"/>
  <NightWindow x={1330} y={700}/>
  <Lamp x={2250} y={380} shade="#6aa39a"/>
  <WashingLine x={2700} y={420} count={6}/>
  <NightWindow x={3900} y={820} has_moon={false}/>
  <WashingLine x={4250} y={960} count={6}/>
  <Lamp x={5600} y={1110} shade="#6aa39a"/>
  <NightWindow x={6200} y={860}/>
  <g fill="none" stroke="#7c8582" stroke-width="18">
    <path d="M3200 920L4300 1900M4300 1380L3300 1900M2060 770v130l130-130M2640 770v130l-130-130"/>
  </g>
  <rect x="1000" y="1720" width="5480" height="500" fill="#6d7a7c"/>
  <rect x="1000" y="1710" width="5480" height="22" fill="#8b9899"/>
}

view WashingLine(x: Int, y: Int, count: Int) {
  colors: List<Literal> = ["#b97f7f", "#b8b39c", "#6f9a96", "#b59f5e", "#8780ad"]

  <g transform="translate({x} {y})" opacity=".85">
    <path d="M0 0q{count * 80} 100 {count * 160} 0" fill="none" stroke="#d8cbb4" stroke-width="2"/>
    for i in 0..count {
      along = (F64(i) + 0.5) / F64(count)
      <g
        transform="translate({i * 160 + 80} {200.0 * along * (1.0 - along)})"
        fill={colors[(i + x) % colors.size]}
      >
        match i % 3 {
          0 => <path d="M-36 0h20q16 16 32 0h20l34 34l-20 20l-14-12v84h-72v-84l-14 12l-20-20z"/>
          1 => <path d="M-34 0h26v70q0 12-12 16l-26 8q-18-8-6-22l18-10zM14 0h26v70q0 12-12 16l-26 8q-18-8-6-22l18-10z"/>
          else => <path d="M-38 0h76l10 140h-38l-10-96l-10 96h-38z"/>
        }
        <path d="M-24-10v20M26-10v20" stroke="#d6a868" stroke-width="6" stroke-linecap="round"/>
      </g>
    }
  </g>
}

// The water in the wash trough is drawn in front of him, so that he sinks into it.
pub view Water() {
  <path d="M1000 2140V1780{"q20-34 40 0".repeat(137)}V2140z" fill="#8fc6dd" opacity=".8"/>
}
