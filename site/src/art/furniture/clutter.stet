// The things that have been left lying about.
import ./pieces { pieces, spine_color }

pub view Trunk(w: F64, h: F64) {
  <rect width={w} height={h} rx="8" fill="#35787b"/>
  <path d="M0 {h * 0.32}h{w}"/>
  for i, x in [w * 0.16, w * 0.84 - 26.0] key i {
    <rect x={x} width="26" height={h} fill="#8a5532"/>
  }
  <rect x={w / 2.0 - 17.0} y={h * 0.32 - 14.0} width="34" height="38" rx="6" fill="#e8bb55"/>
  <path d="M{w / 2.0} {h * 0.32}v10" stroke-width="5"/>
  <path class="shine" d="M8 5h{w - 16.0}"/>
}

pub view Carton(w: F64, h: F64) {
  <rect width={w} height={h} rx="3" fill="#c99a5f"/>
  <path d="M{w / 2.0 - 15.0} 0v{h * 0.4}l7 -6l8 6l8 -6l7 6V0z" fill="#ecd3a2" stroke-width="1.5"/>
  if h > 120.0 {
    <path
      d="M30 {h - 24.0}v-40m-10 12l10 -12l10 12M64 {h - 24.0}v-40m-10 12l10 -12l10 12"
      fill="none"
      opacity=".5"
    />
  }
  <path class="shine" d="M6 5h{w - 12.0}"/>
}

pub view BookPile(w: F64, h: F64, seed: Int) {
  count = pieces(h, 30.0)
  thickness = h / F64(count)

  for i in 0..count {
    <g transform="translate(0 {F64(i) * thickness})">
      <rect width={w} height={thickness} rx="5" fill={spine_color(seed + i)}/>
      <path
        d="M16 4v{thickness - 8.0}M{w - 16.0} 4v{thickness - 8.0}M{w * 0.35} {thickness / 2.0}h{w * 0.3}"
        stroke="#f5dc9a"
      />
    </g>
  }
}

pub view ToyBlocks(w: F64, h: F64) {
  across = pieces(w, 140.0)

  for i, letter in ["B", "E", "D", "T", "E", "D"][..across * pieces(h, 140.0)] key i {
    <g transform="translate({i % across * 140} {i / across * 140})">
      <rect width="140" height="140" rx="8" fill={spine_color(i)}/>
      <rect x="18" y="18" width="104" height="104" rx="8" fill="#f0e2c8" stroke="none"/>
      <text
        x="70"
        y="100"
        text-anchor="middle"
        font-size="88"
        font-weight="bold"
        fill={spine_color(i)}
        stroke="none"
      >
        {letter}
      </text>
    </g>
  }
}
