// The bear, drawn around the origin from the same circles that he collides with.
import ../rules/bear { Bear, Wear, worn_through }
import ../rules/fabric { Fabric }
import ../rules/part { Part }
import ../rules/shape { Lobe }
import ./cloth

const seam = "#4a2a18"

pub type Mood = content | startled | wincing

pub view Teddy(bear: Bear, mood: Mood = :content) {
  <g class="teddy" stroke-linecap="round" stroke-linejoin="round">
    for part in [Part.left_arm, :right_arm, :tummy, :left_leg, :right_leg, :head] {
      <g data-part={part.name} fill={cloth.weave(bear.fabric_on(part))}>
        <Limb part={part} fabric={bear.fabric_on(part)}/>
        if part == :head {
          <Bow/>
          <Face mood={mood}/>
        }
        <Damage part={part} wear={bear.wear_on(part)}/>
      </g>
    }
  </g>
}

view Limb(part: Part, fabric: Fabric) {
  for i, lobe in shape.lobes.filter(lobe => lobe.part == part) key i {
    (x, y) = (lobe.center.x, lobe.center.y)
    <path d={outline(lobe)} stroke={seam} stroke-width="1.3"/>
    <path d={outline(lobe)} fill="url(#roundness)"/>
    if fabric != :plush {
      <circle
        class="stitches"
        cx={x}
        cy={y}
        r={lobe.radius - 2.8}
        fill="none"
        stroke="#fff8e8"
        stroke-width="1.1"
        stroke-dasharray="2.4 2.8"
      />
    }
    <g transform="translate({x} {y})" fill="#fff3dc" fill-opacity=".42"><Pads lobe={lobe}/></g>
  }
}

// An arm runs in to the shoulder, behind his tummy and his head. Every other lobe is just a circle.
fn outline(lobe: Lobe) -> Text {
  (x, y, r) = (lobe.center.x, lobe.center.y, lobe.radius)
  match lobe.part {
    :left_arm => "M{x} {y - r}a{r} {r} 0 0 0 -4 {2.0 * r - 0.6}L-10 14V-23z"
    :right_arm => "M{x} {y - r}a{r} {r} 0 0 1 4 {2.0 * r - 0.6}L10 14V-23z"
    else => "M{x - r} {y}a{r} {r} 0 0 0 {2.0 * r} 0a{r} {r} 0 0 0 {-2.0 * r} 0z"
  }
}

// The paler patches of his paws, belly and ears let his fabric show through.
view Pads(lobe: Lobe) {
  side = lobe.center.x.sign()

  match lobe.part {
    :left_arm | :right_arm => <ellipse cx={side * 3.0} rx="5.5" ry="6.5"/>
    :left_leg | :right_leg => {
      <g transform="rotate({side * 24.0})">
        <ellipse cy="3.5" rx="6.5" ry="5.5"/>
        for i, x in [-5.5, 0.0, 5.5] key i { <circle cx={x} cy={x.abs() * 0.4 - 7.0} r="2.2"/> }
      </g>
    }
    :tummy => <ellipse cy="4" rx="13" ry="17" fill-opacity=".25"/>
    :head => if side != 0.0 { <circle cx={side * 0.8} cy="-1" r="4.6"/> }
  }
}

view Bow() {
  <g fill="#d8433f" stroke={seam} stroke-width=".9">
    <path d="M0 2l-10-4.5q-2.5 5 0 10zM0 2l10-4.5q2.5 5 0 10z"/>
    <circle cy="2.2" r="2.7"/>
  </g>
}

view Face(mood: Mood) {
  <g fill="none" stroke="#2c160c" stroke-width="1.2">
    <ellipse cy="-14.5" rx="10.5" ry="8.5" fill="#fbe8c8" fill-opacity=".9" stroke="none"/>
    <path d="M-3.6-19q3.6-2 7.2 0q-.8 3.6-3.6 3.8q-2.8-.2-3.6-3.8z" fill="#2c160c"/>
    if mood == :content {
      <path d="M0-15v2.5m-4.8 .3q2.6 3 4.8-.3q2.2 3.3 4.8 .3"/>
    } else {
      <ellipse cy="-10.5" rx="2.2" ry="2.4" fill="#7a2a24"/>
    }
    if mood == :wincing {
      <path d="M-12-29l5 2.5l-5 2.5M12-29l-5 2.5l5 2.5" stroke-width="1.7"/>
    } else {
      for i, x in [-9.5, 9.5] key i {
        <circle cx={x} cy="-26.5" r="2.6" fill="#2c160c"/>
        <circle cx={x - 0.8} cy="-27.5" r=".9" fill="#fff" stroke="none"/>
      }
    }
  </g>
}

// A part goes threadbare on its outer side, and then the stuffing shows.
view Damage(part: Part, wear: Wear) {
  middle = shape.middle_of(part)
  outward = if part == :tummy { 19.0 } else if part == :head { 16.0 } else { 7.0 }

  <g transform="rotate({middle.angle().to_degrees() + 90.0}) translate(0 {-middle.length() - outward})">
    if wear == worn_through {
      <g class="tear" stroke={seam} stroke-width=".8">
        <path d="M-11 2l4-4l3 1l4-3l4 3l3-1l4 4l-5 3l-3-1l-3 3l-4-3l-3 1z" fill="#3a2014"/>
        <path
          d="M-6 2a3.5 3.5 0 0 1-1-6a4 4 0 0 1 6-3.5a4 4 0 0 1 7 2.5a3.6 3.6 0 0 1 0 7q-6 3-12 0z"
          fill="#fffaf0"
        />
      </g>
    } else if wear > 0 {
      <g class="threadbare" opacity={0.25 + F64(wear) / 135.0}>
        <ellipse rx="8.5" ry="4.8" fill="#f3e3c3" fill-opacity=".8"/>
        <path
          d="M-5-3.5v7m3.3-8v9m3.3-9v9m3.3-8v7M-7.5-1.5h15m-15 3h15"
          stroke="#8a6540"
          stroke-width=".5"
        />
      </g>
    }
  </g>
}
