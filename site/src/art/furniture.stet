// The things that he can land on. Each is drawn to fill its slab, `w` wide and `h` deep.
import ../rules/slab { Slab }

const spines: List<Literal> = ["#b8483e", "#3f7f86", "#d9a441", "#5b5ea6", "#6f8f4f", "#c9703f"]

pub fn spine_color(number: Int) -> Literal { spines[number.floor_mod(spines.size)] }

// How many pieces of about this size fill a length.
pub fn pieces(length: F64, size: F64) -> Int { (length / size).round().to_int_clamped(1, 200) }

pub view Furniture(slab: Slab) {
  (w, h) = (slab.length, slab.depth)

  <g
    class="inked"
    transform="translate({slab.corner.x} {slab.corner.y}) rotate({slab.tilt().to_degrees()})"
  >
    match slab.kind {
      :wall => <rect width={w} height={h} fill="#241a24"/>
      :floor => <Floor w={w} h={h}/>
      :trunk => <Trunk w={w} h={h}/>
      :box => <Carton w={w} h={h}/>
      :books => <BookPile w={w} h={h} seed={pieces(slab.corner.x, 30.0)}/>
      :drawers => <Drawers w={w} h={h}/>
      :cupboard => <Cupboard w={w} h={h}/>
      :rug => <Rug w={w} h={h}/>
      :sponge => <Sponge w={w} h={h}/>
      :towels => <Towels w={w} h={h}/>
      :roller_towel => <Belt w={w} h={h} color="#f0e6cf" stripe="#4c8fb8"/>
      :ironing_board => <Rail w={w} h={h} color="#a9d0d8"/>
      :stair => <Step w={w} h={h}/>
      :banister => <Rail w={w} h={h} color="#c4803f"/>
      :scarf => <Belt w={w} h={h} color="#d8433f" stripe="#f2c14e"/>
      :slide => <Rail w={w} h={h} color="#e8793a"/>
      :blocks => <ToyBlocks w={w} h={h}/>
      :bed => <Quilt w={w} h={h}/>
      :beam | :shelf => <Timber w={w} h={h}/>
    }
  </g>
}

view Floor(w: F64, h: F64) {
  <rect width={w} height={h} fill="#4a2f26"/>
  <rect width={w} height="34" fill="#a9713f"/>
  for i in 1..pieces(w, 230.0) { <path d="M{i * 230} 0v34m-115 0v70" opacity=".5"/> }
  <path d="M0 104h{w}" opacity=".4"/>
  <path class="shine" d="M3 5h{w - 6.0}"/>
}

view Timber(w: F64, h: F64) {
  <rect width={w} height={h} rx="4" fill="#b57c45"/>
  for i in 0..pieces(w, 170.0) - 1 {
    <path
      d="M{i * 170 + 40} {h * (0.45 + F64(i % 2) * 0.25)}q40 -5 70 0t60 0"
      fill="none"
      opacity=".22"
    />
  }
  <path class="shine" d="M6 5h{w - 12.0}"/>
}

view Trunk(w: F64, h: F64) {
  <rect width={w} height={h} rx="8" fill="#35787b"/>
  <path d="M0 {h * 0.32}h{w}"/>
  for i, x in [w * 0.16, w * 0.84 - 26.0] key i {
    <rect x={x} width="26" height={h} fill="#8a5532"/>
  }
  <rect x={w / 2.0 - 17.0} y={h * 0.32 - 14.0} width="34" height="38" rx="6" fill="#e8bb55"/>
  <path d="M{w / 2.0} {h * 0.32}v10" stroke-width="5"/>
  <path class="shine" d="M8 5h{w - 16.0}"/>
}

view Carton(w: F64, h: F64) {
  <rect width={w} height={h} rx="3" fill="#c99a5f"/>
  <path d="M{w / 2.0 - 15.0} 0v{h * 0.4}l7 -6l8 6l8 -6l7 6V0z" fill="#ecd3a2" stroke-width="1.5"/>
  if h > 120.0 {
    <path
      d="M30 {h - 24.0}v-40m-10 12l10 -12l10 12M64 {h - 24.0}v-40m-10 12l10 -12l10 12"
      fill="none"
      opacity=".5"
    />
  }
  <path class="shine" d="M6 5h{w - 12.0}"/>
}

view BookPile(w: F64, h: F64, seed: Int) {
  count = pieces(h, 30.0)
  thickness = h / F64(count)

  for i in 0..count {
    <g transform="translate(0 {F64(i) * thickness})">
      <rect width={w} height={thickness} rx="5" fill={spine_color(seed + i)}/>
      <path
        d="M16 4v{thickness - 8.0}M{w - 16.0} 4v{thickness - 8.0}M{w * 0.35} {thickness / 2.0}h{w * 0.3}"
        stroke="#f5dc9a"
      />
    </g>
  }
}

view Drawers(w: F64, h: F64) {
  count = pieces(h, 125.0)
  pitch = (h - 44.0) / F64(count)

  <rect width={w} height={h} fill="#8a5636"/>
  <rect width={w} height="24" rx="4" fill="#b57c45"/>
  for i in 0..count {
    y = 38.0 + F64(i) * pitch
    <rect x="22" y={y} width={w - 44.0} height={pitch - 14.0} rx="6" fill="#9d663e"/>
    for side, x in [w * 0.27, w * 0.73] key side {
      <circle cx={x} cy={y + pitch / 2.0 - 7.0} r="9" fill="#e8bb55"/>
    }
  }
  <path class="shine" d="M6 5h{w - 12.0}"/>
}

view Cupboard(w: F64, h: F64) {
  count = pieces(w, 230.0)
  pitch = (w - 24.0) / F64(count)

  <rect width={w} height={h} fill="#d9ccb0"/>
  <rect width={w} height="24" rx="4" fill="#f0e6cf"/>
  for i in 0..count {
    x = 20.0 + F64(i) * pitch
    <rect x={x} y="42" width={pitch - 16.0} height={h - 62.0} rx="6" fill="#e6dbc1"/>
    <rect
      x={x + 34.0}
      y="70"
      width={pitch - 84.0}
      height={h - 118.0}
      rx="4"
      fill="#d9ccb0"
      stroke-opacity=".3"
    />
    <circle
      cx={x + (if i % 2 == 0 { pitch - 33.0 } else { 17.0 })}
      cy={min(h / 2.0, 200.0)}
      r="7"
      fill="#e8bb55"
    />
  }
}

view Step(w: F64, h: F64) {
  <rect width={w + 1.0} height={h} fill="#5d3a2b" stroke="none"/>
  for i in 0..pieces(w, 130.0) {
    pitch = w / F64(pieces(w, 130.0))
    <rect
      x={F64(i) * pitch + 20.0}
      y="70"
      width={pitch - 40.0}
      height={h}
      rx="6"
      fill="#523226"
      stroke="none"
    />
  }
  <path d="M{w} 0v{h}" stroke-opacity=".5"/>
  <rect width={w} height="36" rx="4" fill="#b57c45"/>
  <rect width={w} height="15" rx="5" fill="#b8483e"/>
  <path d="M10 8h{w - 20.0}" stroke="#f2c14e" stroke-width="2" stroke-dasharray="6 8"/>
}

// One length of a rail, with no line across its ends, so that several run together.
view Rail(w: F64, h: F64, color: Literal) {
  <rect x="-3" width={w + 6.0} height={h} fill={color} stroke="none"/>
  <path d="M-2 0h{w + 4.0}M-3 {h}h{w + 6.0}"/>
  <path class="shine" d="M0 7h{w}" stroke-linecap="butt"/>
}

view Rug(w: F64, h: F64) {
  <Floor w={w} h={h}/>
  <rect width={w} height="24" rx="10" fill="#35787b"/>
  <path
    d="M18 17{"l12-10l12 10".repeat(pieces(w, 24.0) - 2)}"
    fill="none"
    stroke="#f2c14e"
    stroke-width="2.5"
  />
}

view Sponge(w: F64, h: F64) {
  <rect width={w} height={h} rx="10" fill="#f0cf62"/>
  for i in 0..pieces(w, 26.0) - 1 {
    <circle
      cx={i * 26 + 24}
      cy={16 + (i * 23) % 38}
      r={3 + i % 3 * 2}
      fill="#cfa63c"
      stroke="none"
    />
  }
}

view Towels(w: F64, h: F64) {
  colors: List<Literal> = ["#e9a7a9", "#f0e6cf", "#8cc4c0", "#e8c877"]
  count = pieces(h, 58.0)
  thickness = h / F64(count)

  for i in 0..count {
    <g transform="translate(0 {F64(i) * thickness})">
      <rect width={w} height={thickness} rx="12" fill={colors[i % colors.size]}/>
      <path
        d="M{w - 60.0} 3v{thickness - 6.0}m-18 0V3"
        stroke="#fff"
        stroke-opacity=".6"
        stroke-width="6"
        stroke-linecap="butt"
      />
      <path d="M0 {thickness / 2.0}h{w * 0.7}" opacity=".3"/>
    </g>
  }
}

// A loop of cloth on two rollers. Its stripes run round at the speed that it carries him.
view Belt(w: F64, h: F64, color: Literal, stripe: Literal) {
  r = h / 2.0
  loop_path = "M{r - 20.0} 9H{w - r + 20.0}a{r - 9.0} {r - 9.0} 0 0 1 0 {h - 18.0}H{r - 20.0}a{r - 9.0} {r - 9.0} 0 0 1 0 {18.0 - h}z"

  <g fill="none" stroke-linecap="butt">
    <path d={loop_path} stroke-width="23"/>
    <path d={loop_path} stroke={color} stroke-width="17"/>
    <path class="running" d={loop_path} stroke={stripe} stroke-width="17" stroke-dasharray="30 45"/>
  </g>
  for i, x in [r - 20.0, w - r + 20.0] key i { <circle cx={x} cy={r} r="11" fill="#b57c45"/> }
}

view ToyBlocks(w: F64, h: F64) {
  across = pieces(w, 140.0)

  for i, letter in ["B", "E", "D", "T", "E", "D"][..across * pieces(h, 140.0)] key i {
    <g transform="translate({i % across * 140} {i / across * 140})">
      <rect width="140" height="140" rx="8" fill={spine_color(i)}/>
      <rect x="18" y="18" width="104" height="104" rx="8" fill="#f0e2c8" stroke="none"/>
      <text
        x="70"
        y="100"
        text-anchor="middle"
        font-size="88"
        font-weight="bold"
        fill={spine_color(i)}
        stroke="none"
      >
        {letter}
      </text>
    </g>
  }
}

view Quilt(w: F64, h: F64) {
  colors: List<Literal> = ["#d98a94", "#f0e2c8", "#7fb5ad", "#e6c36a", "#9d8fd0"]

  <rect width={w} height={h} fill="#5d3a2b"/>
  for row in 0..3 {
    for column in 0..pieces(w, 100.0) {
      <g transform="translate({column * 100} {row * 80})">
        <rect width="100" height="80" rx="6" fill={colors[(column + row * 2) % colors.size]}/>
        <rect
          x="10"
          y="10"
          width="80"
          height="60"
          fill="none"
          stroke-width="1.5"
          stroke-dasharray="6 7"
          opacity=".5"
        />
      </g>
    }
  }
}
