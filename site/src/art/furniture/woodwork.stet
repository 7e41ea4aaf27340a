// The floors, the stairs and the fitted furniture.
import ./pieces { pieces }

pub view Floor(w: F64, h: F64) {
  <rect width={w} height={h} fill="#4a2f26"/>
  <rect width={w} height="34" fill="#a9713f"/>
  for i in 1..pieces(w, 230.0) { <path d="M{i * 230} 0v34m-115 0v70" opacity=".5"/> }
  <path d="M0 104h{w}" opacity=".4"/>
  <path class="shine" d="M3 5h{w - 6.0}"/>
}

pub view Timber(w: F64, h: F64) {
  <rect width={w} height={h} rx="4" fill="#b57c45"/>
  for i in 0..pieces(w, 170.0) - 1 {
    <path
      d="M{i * 170 + 40} {h * (0.45 + F64(i % 2) * 0.25)}q40 -5 70 0t60 0"
      fill="none"
      opacity=".22"
    />
  }
  <path class="shine" d="M6 5h{w - 12.0}"/>
}

pub view Drawers(w: F64, h: F64) {
  count = pieces(h, 125.0)
  pitch = (h - 44.0) / F64(count)

  <rect width={w} height={h} fill="#8a5636"/>
  <rect width={w} height="24" rx="4" fill="#b57c45"/>
  for i in 0..count {
    y = 38.0 + F64(i) * pitch
    <rect x="22" y={y} width={w - 44.0} height={pitch - 14.0} rx="6" fill="#9d663e"/>
    for side, x in [w * 0.27, w * 0.73] key side {
      <circle cx={x} cy={y + pitch / 2.0 - 7.0} r="9" fill="#e8bb55"/>
    }
  }
  <path class="shine" d="M6 5h{w - 12.0}"/>
}

pub view Cupboard(w: F64, h: F64) {
  count = pieces(w, 230.0)
  pitch = (w - 24.0) / F64(count)

  <rect width={w} height={h} fill="#d9ccb0"/>
  <rect width={w} height="24" rx="4" fill="#f0e6cf"/>
  for i in 0..count {
    x = 20.0 + F64(i) * pitch
    <rect x={x} y="42" width={pitch - 16.0} height={h - 62.0} rx="6" fill="#e6dbc1"/>
    <rect
      x={x + 34.0}
      y="70"
      width={pitch - 84.0}
      height={h - 118.0}
      rx="4"
      fill="#d9ccb0"
      stroke-opacity=".3"
    />
    <circle
      cx={x + (if i % 2 == 0 { pitch - 33.0 } else { 17.0 })}
      cy={min(h / 2.0, 200.0)}
      r="7"
      fill="#e8bb55"
    />
  }
}

pub view Step(w: F64, h: F64) {
  <rect width={w + 1.0} height={h} fill="#5d3a2b" stroke="none"/>
  for i in 0..pieces(w, 130.0) {
    pitch = w / F64(pieces(w, 130.0))
    <rect
      x={F64(i) * pitch + 20.0}
      y="70"
      width={pitch - 40.0}
      height={h}
      rx="6"
      fill="#523226"
      stroke="none"
    />
  }
  <path d="M{w} 0v{h}" stroke-opacity=".5"/>
  <rect width={w} height="36" rx="4" fill="#b57c45"/>
  <rect width={w} height="15" rx="5" fill="#b8483e"/>
  <path d="M10 8h{w - 20.0}" stroke="#f2c14e" stroke-width="2" stroke-dasharray="6 8"/>
}

// One length of a rail, with no line across its ends, so that several run together.
pub view Rail(w: F64, h: F64, color: Literal) {
  <rect x="-3" width={w + 6.0} height={h} fill={color} stroke="none"/>
  <path d="M-2 0h{w + 4.0}M-3 {h}h{w + 6.0}"/>
  <path class="shine" d="M0 7h{w}" stroke-linecap="butt"/>
}
