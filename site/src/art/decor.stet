// Furnishings on the back wall, which he passes in front of. They have no dark outline, and that
// tells them from the furniture that he can land on.
import ../rules/vector { Vector }

pub view Lights() {
  <defs>
    <radialGradient id="glow">
      <stop offset="0" stop-color="#ffe2a0" stop-opacity=".5"/>
      <stop offset=".45" stop-color="#ffd27f" stop-opacity=".16"/>
      <stop offset="1" stop-color="#ffd27f" stop-opacity="0"/>
    </radialGradient>
    <linearGradient id="moonbeam" x2="0" y2="1">
      <stop offset="0" stop-color="#cfe0ff" stop-opacity=".2"/>
      <stop offset="1" stop-color="#cfe0ff" stop-opacity="0"/>
    </linearGradient>
  </defs>
}

// Covers a room, and well beyond it, with a tile that repeats.
pub view Wallpaper(size: Vector, color: Literal, tile: Vector, children: view()) {
  <pattern id="wallpaper" width={tile.x} height={tile.y} patternUnits="userSpaceOnUse">
    <rect width={tile.x} height={tile.y} fill={color}/>
    children()
  </pattern>
  <rect y="-2000" width={size.x} height={size.y + 2400.0} fill="url(#wallpaper)"/>
}

pub view NightWindow(x: Int, y: Int, curtains: Literal? = none, has_moon: Bool = true) {
  <g transform="translate({x} {y})">
    <path d="M-100 140h200l260 520h-340z" fill="url(#moonbeam)"/>
    <path d="M-100 140v-190a100 100 0 0 1 200 0v190z" fill="#1c2752"/>
    if has_moon {
      <path d="M52-96a34 34 0 1 0 24 52a30 30 0 0 1-24-52z" fill="#fbf0c4"/>
    }
    <path
      d="M-60-70h0M-30-20h0M-70 30h0M60 40h0M25 75h0M-22-112h0M-40 84h0"
      stroke="#fbf0c4"
      stroke-width="5"
      stroke-linecap="round"
    />
    <path d="M-100 140v-34l30-22l30 22v14h40v-20l34-24l34 24v12h32v28z" fill="#121a3a"/>
    <path
      d="M-100 140v-190a100 100 0 0 1 200 0v190zM0-150v290M-100 0h200"
      fill="none"
      stroke="#a79c98"
      stroke-width="10"
    />
    if curtains is some(color) {
      <g fill={color}>
        <path d="M-150-170h110q-10 150-82 210q20 60 12 130h-40zM150-170h-110q10 150 82 210q-20 60-12 130h40z"/>
        <rect x="-166" y="-180" width="332" height="12" rx="6" fill="#a8844c"/>
      </g>
    }
  </g>
}

// It hangs on a cord from far above.
pub view Lamp(x: Int, y: Int, shade: Literal = "#d9a441") {
  <g transform="translate({x} {y})">
    <circle cy="30" r="380" fill="url(#glow)"/>
    <path d="M0-50v-2400" stroke="#241a24" stroke-width="4"/>
    <circle cy="8" r="18" fill="#fff4cf"/>
    <path d="M-62 4q4-44 46-52v-12h32v12q42 8 46 52z" fill={shade}/>
  </g>
}

pub type Subject = hills | boat | flower

pub view Picture(x: Int, y: Int, subject: Subject, tilt: Int = 0) {
  <g transform="translate({x} {y}) rotate({tilt})" opacity=".8">
    <path d="M-40-56l40-34l40 34" fill="none" stroke="#241a24" stroke-width="2"/>
    <rect x="-76" y="-60" width="152" height="120" rx="4" fill="#a8844c"/>
    <rect x="-64" y="-48" width="128" height="96" fill="#b9c4bd"/>
    match subject {
      :hills => {
        <circle cx="32" cy="-20" r="13" fill="#e6c36a"/>
        <path d="M-64 48v-36q30-36 62-2q34-22 66 4v34z" fill="#66855c"/>
      }
      :boat => {
        <path d="M-64 48v-26q16-10 32 0t32 0t32 0t32 0v26z" fill="#4c7896"/>
        <path d="M-30 10h60l-12 16h-36z" fill="#9a4a3e"/>
        <path d="M2 6v-44l28 44zM-3 6v-32l-20 32z" fill="#f0e6d2"/>
      }
      :flower => {
        <path d="M0 44v-50m0 36q18-2 22-18" fill="none" stroke="#66855c" stroke-width="5"/>
        <path d="M-18-34l10 9l8-13l8 13l10-9q2 34-18 34t-18-34z" fill="#b85560"/>
      }
    }
  </g>
}

// A string of flags that sags between two nails.
pub view Bunting(x: Int, y: Int, flags: Int) {
  colors: List<Literal> = ["#c96a6a", "#d9b35e", "#6aa39a", "#8d80bd"]

  <g transform="translate({x} {y})" opacity=".8">
    <path d="M0 0q{flags * 30} 160 {flags * 60} 0" fill="none" stroke="#d8cbb4" stroke-width="2"/>
    for i in 0..flags {
      along = (F64(i) + 0.5) / F64(flags)
      slope = (320.0 * (1.0 - 2.0 * along)).atan2(F64(flags * 60)).to_degrees()
      <path
        d="M-22 0h44l-22 50z"
        transform="translate({i * 60 + 30} {320.0 * along * (1.0 - along)}) rotate({slope})"
        fill={colors[i % colors.size]}
      />
    }
  </g>
}
