// The look of each fabric. Each has its own weave as well as its own color.
import ../rules/fabric { Fabric }

pub table color(fabric: Fabric) -> Literal {
  :plush    => "#cf9455"
  :satin    => "#f58fb4"
  :corduroy => "#58a862"
  :rubber   => "#35b3dc"
  :felt     => "#9a72dc"
}

pub table weave(fabric: Fabric) -> Literal {
  :plush    => "url(#plush)"
  :satin    => "url(#satin)"
  :corduroy => "url(#corduroy)"
  :rubber   => "url(#rubber)"
  :felt     => "url(#felt)"
}

// A page needs these drawn once, and any drawing on it can then be filled with a `weave`.
pub view Weaves() {
  <defs>
    <pattern id="plush" width="11" height="10" patternUnits="userSpaceOnUse">
      <rect width="11" height="10" fill={color(:plush)}/>
      <path
        d="M1 3q1-1.6 2.4-1.6M7 8q1-1.6 2.4-1.4"
        fill="none"
        stroke="#b57a3e"
        stroke-width=".7"
      />
      <path
        d="M6.5 3.5q1-1.2 2-1M1.5 8.5q.8-1.2 2-1.2"
        fill="none"
        stroke="#e2ae72"
        stroke-width=".7"
      />
    </pattern>
    <linearGradient id="satin" x1="0" y1="0" x2="1" y2="1">
      <stop offset=".05" stop-color="#e2679a"/>
      <stop offset=".3" stop-color="#ffdbe8"/>
      <stop offset=".45" stop-color={color(:satin)}/>
      <stop offset=".6" stop-color="#e2679a"/>
      <stop offset=".76" stop-color="#ffc4da"/>
      <stop offset=".95" stop-color="#e2679a"/>
    </linearGradient>
    <pattern id="corduroy" width="4.5" height="10" patternUnits="userSpaceOnUse">
      <rect width="4.5" height="10" fill={color(:corduroy)}/>
      <path d="M.7 0v10" stroke="#33773f" stroke-width="1.4"/>
      <path d="M2.8 0v10" stroke="#7cc583" stroke-width=".7"/>
    </pattern>
    <pattern id="rubber" width="9" height="9" patternUnits="userSpaceOnUse">
      <rect width="9" height="9" fill={color(:rubber)}/>
      <circle cx="2.2" cy="2.2" r="1.4" fill="#b5ecfb"/>
      <circle cx="6.7" cy="6.7" r="1.4" fill="#b5ecfb"/>
    </pattern>
    <pattern id="felt" width="9" height="9" patternUnits="userSpaceOnUse">
      <rect width="9" height="9" fill={color(:felt)}/>
      <path d="M1 1l1.5 .6M5 3l.6 1.4M7.5 7l-1.5 .8M2 6l.2 1.5" stroke="#b595ea" stroke-width=".5"/>
      <path d="M6.5 1l1.3 .3M3.2 4l-1.2 .5M4 7.5l.5 .8" stroke="#8259c6" stroke-width=".5"/>
    </pattern>
    <radialGradient id="roundness" cx=".4" cy=".35" r=".72">
      <stop offset="0" stop-color="#fff" stop-opacity=".16"/>
      <stop offset=".6" stop-color="#3a1c10" stop-opacity="0"/>
      <stop offset="1" stop-color="#3a1c10" stop-opacity=".34"/>
    </radialGradient>
  </defs>
}

// A square that's 40 across, and has been cut out with pinking shears.
const pinked_square = "M-20-20{"l4 3l4-3".repeat(5)}{"l-3 4l3 4".repeat(5)}{"l-4-3l-4 3".repeat(5)}{"l3-4l-3-4".repeat(5)}z"

pub view Cutting(fabric: Fabric) {
  <path
    d={pinked_square}
    fill={weave(fabric)}
    stroke="#3a2318"
    stroke-width="1.2"
    stroke-linejoin="round"
  />
}

// A cutting to put in a line of text.
pub view Swatch(fabric: Fabric) {
  <svg class="swatch" viewBox="-22 -22 44 44" aria-hidden="true"><Cutting fabric={fabric}/></svg>
}

// The place for a swatch that he hasn't found. It's too thin to show a weave, so it has an initial.
pub view Outline(fabric: Fabric) {
  <svg class="swatch" viewBox="-22 -22 44 44" aria-hidden="true">
    <path
      d={pinked_square}
      fill="none"
      stroke={color(fabric)}
      stroke-width="3.5"
      stroke-linejoin="round"
    />
    <text y="8" text-anchor="middle" font-size="23" font-weight="bold" fill={color(fabric)}>
      {fabric.label.first_bytes(1)}
    </text>
  </svg>
}
