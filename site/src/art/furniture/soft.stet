// The things that are made of cloth or sponge.
import ./pieces { pieces }
import ./woodwork { Floor }

pub view Rug(w: F64, h: F64) {
  <Floor w={w} h={h}/>
  <rect width={w} height="24" rx="10" fill="#35787b"/>
  <path
    d="M18 17{"l12-10l12 10".repeat(pieces(w, 24.0) - 2)}"
    fill="none"
    stroke="#f2c14e"
    stroke-width="2.5"
  />
}

pub view Sponge(w: F64, h: F64) {
  <rect width={w} height={h} rx="10" fill="#f0cf62"/>
  for i in 0..pieces(w, 26.0) - 1 {
    <circle
      cx={i * 26 + 24}
      cy={16 + (i * 23) % 38}
      r={3 + i % 3 * 2}
      fill="#cfa63c"
      stroke="none"
    />
  }
}

pub view Towels(w: F64, h: F64) {
  colors: List<Literal> = ["#e9a7a9", "#f0e6cf", "#8cc4c0", "#e8c877"]
  count = pieces(h, 58.0)
  thickness = h / F64(count)

  for i in 0..count {
    <g transform="translate(0 {F64(i) * thickness})">
      <rect width={w} height={thickness} rx="12" fill={colors[i % colors.size]}/>
      <path
        d="M{w - 60.0} 3v{thickness - 6.0}m-18 0V3"
        stroke="#fff"
        stroke-opacity=".6"
        stroke-width="6"
        stroke-linecap="butt"
      />
      <path d="M0 {thickness / 2.0}h{w * 0.7}" opacity=".3"/>
    </g>
  }
}

// A loop of cloth on two rollers. Its stripes run round at the speed that it carries him.
pub view Belt(w: F64, h: F64, color: Literal, stripe: Literal) {
  r = h / 2.0
  loop_path = "M{r - 20.0} 9H{w - r + 20.0}a{r - 9.0} {r - 9.0} 0 0 1 0 {h - 18.0}H{r - 20.0}a{r - 9.0} {r - 9.0} 0 0 1 0 {18.0 - h}z"

  <g fill="none" stroke-linecap="butt">
    <path d={loop_path} stroke-width="23"/>
    <path d={loop_path} stroke={color} stroke-width="17"/>
    <path class="running" d={loop_path} stroke={stripe} stroke-width="17" stroke-dasharray="30 45"/>
  </g>
  for i, x in [r - 20.0, w - r + 20.0] key i { <circle cx={x} cy={r} r="11" fill="#b57c45"/> }
}

pub view Quilt(w: F64, h: F64) {
  colors: List<Literal> = ["#d98a94", "#f0e2c8", "#7fb5ad", "#e6c36a", "#9d8fd0"]

  <rect width={w} height={h} fill="#5d3a2b"/>
  for row in 0..3 {
    for column in 0..pieces(w, 100.0) {
      <g transform="translate({column * 100} {row * 80})">
        <rect width="100" height="80" rx="6" fill={colors[(column + row * 2) % colors.size]}/>
        <rect
          x="10"
          y="10"
          width="80"
          height="60"
          fill="none"
          stroke-width="1.5"
          stroke-dasharray="6 7"
          opacity=".5"
        />
      </g>
    }
  }
}
