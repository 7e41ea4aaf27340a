// His portrait. It needs no style sheet, so that it looks the same when it's saved as a file.
import ../rules/bear { Bear }
import ../rules/fabric { Patch }
import ../rules/part { Part }
import ../rules/shape
import ../rules/vector { Vector, at }
import ./cloth { Cutting, Weaves, weave }
import ./teddy { Teddy }

const bear_scale = 3.2

// There's room for this many cuttings beside a part, and they're its latest.
const most_cuttings = 3

const quilt_columns = 9
const square_size = 38

table tag_position(part: Part) -> Vector {
  :head      => at(0.0, -208.0)
  :right_arm => at(176.0, -128.0)
  :right_leg => at(176.0, 160.0)
  :tummy     => at(0.0, 204.0)
  :left_leg  => at(-176.0, 160.0)
  :left_arm  => at(-176.0, -128.0)
}

pub view Portrait(bear: Bear, name: Str, quilt: [Patch?]) {
  <svg
    id="portrait"
    viewBox="-300 -310 600 812"
    role="img"
    aria-label="A portrait of {name}"
    font-family="Iowan Old Style, Palatino, Georgia, serif"
    font-weight="bold"
    text-anchor="middle"
  >
    <Weaves/>
    <Frame/>
    for part in Part.all { <Tag bear={bear} part={part}/> }
    <g transform="scale({bear_scale})"><Teddy bear={bear}/></g>
    <path
      d="M-170 250h340l16 24l-16 24h-340l-16-24z"
      fill="#fbf1dc"
      stroke="#a8782e"
      stroke-width="3"
    />
    <text
      class="name"
      y="283"
      font-size={if name.char_count() > 12 { 19 } else { 28 }}
      fill="#3a2318"
    >
      {name}
    </text>
    <g transform="translate(0 319)"><Quilt squares={quilt}/></g>
  </svg>
}

// It hangs from the origin, and is read as a page is. A blank square is plain calico.
view Quilt(squares: [Patch?]) {
  (width, height) =
    (quilt_columns * square_size, squares.size.ceil_div(quilt_columns) * square_size)

  <g class="quilt" transform="translate({-width / 2} 0)">
    <rect x="-8" y="-8" width={width + 16} height={height + 16} rx="7" fill="#b8483e"/>
    for i, square in squares key i {
      (x, y) = (i % quilt_columns * square_size, i / quilt_columns * square_size)
      <g transform="translate({x} {y})">
        <rect
          class="square"
          width={square_size}
          height={square_size}
          fill={if square is some(fabric) { weave(fabric) } else { "#efe0c2" }}
          stroke="#7d5a2c"
        />
        <rect
          x="4"
          y="4"
          width={square_size - 8}
          height={square_size - 8}
          fill="none"
          stroke={if square is none { "#c9a574" } else { "#fff8e8" }}
          stroke-dasharray="3 3"
        />
      </g>
    }
  </g>
}

view Frame() {
  <radialGradient id="velvet" cy=".45" r=".65">
    <stop offset="0" stop-color="#4f7f78"/>
    <stop offset="1" stop-color="#1f3a3b"/>
  </radialGradient>
  <rect x="-300" y="-310" width="600" height="812" rx="14" fill="#a8782e"/>
  <rect
    x="-286"
    y="-296"
    width="572"
    height="784"
    rx="8"
    fill="none"
    stroke="#e3bb62"
    stroke-width="18"
  />
  <rect
    x="-286"
    y="-296"
    width="572"
    height="784"
    fill="none"
    stroke="#b88a38"
    stroke-width="9"
    stroke-dasharray="0 18"
    stroke-linecap="round"
  />
  <rect
    x="-268"
    y="-278"
    width="536"
    height="748"
    fill="url(#velvet)"
    stroke="#5c3f16"
    stroke-width="4"
  />
  <rect
    x="-252"
    y="-262"
    width="504"
    height="716"
    rx="6"
    fill="none"
    stroke="#e3bb62"
    stroke-dasharray="8 7"
    opacity=".6"
  />
  <ellipse cy="150" rx="130" ry="16" fill="#122526" opacity=".5"/>
}

// A thread runs from a mended part to a cutting of each of its patches, numbered as in his history.
view Tag(bear: Bear, part: Part) {
  numbers = bear.repair_numbers(part)
  shown = numbers[max(numbers.size - most_cuttings, 0)..]
  (from, to) = (shape.middle_of(part) * bear_scale, tag_position(part))

  if not shown.is_empty() {
    <g class="tag" data-tag={part.name}>
      <path
        d="M{from.x} {from.y}L{to.x} {to.y}"
        stroke="#fbf1dc"
        stroke-width="2"
        stroke-dasharray="5 5"
      />
      for i, number in shown key i {
        offset = F64(i) - F64(shown.size - 1) / 2.0
        <g transform="translate({to.x + offset * 40.0} {to.y}) rotate({offset * 8.0})">
          <g transform="scale(1.1)"><Cutting fabric={bear.repairs[number - 1].fabric}/></g>
          <circle r="12" fill="#fbf1dc"/>
          <text y="5" font-size="15" fill="#3a2318">"{number}"</text>
        </g>
      }
    </g>
  }
}
