// Those who mustn't be woken. Each is drawn lying on the origin.

pub view Cat(is_awake: Bool) {
  <g
    class="cat"
    class.awake={is_awake}
    fill="#9a9aa8"
    stroke-linecap="round"
    stroke-linejoin="round"
  >
    <path class="breathing" d="M-70 0q-8-116 104-116q108 0 104 116z"/>
    <path
      d="M10-112q12 20 2 44M48-112q12 20 0 44M86-100q8 20-6 40"
      fill="none"
      stroke="#70707f"
      stroke-width="11"
    />
    <path d="M128-24q4 14-110 12" fill="none" stroke="#70707f" stroke-width="24"/>
    <ellipse cx="-52" cy="-11" rx="40" ry="12" fill="#ecebee"/>
    <g transform={if is_awake { "translate(-62 -98)" } else { "translate(-70 -52) rotate(-8)" }}>
      <path d="M-50-14l-2-50l36 26h32l36-26l-2 50q10 52-50 52t-50-52z" fill="#adadba"/>
      <path d="M-43-30l-1-20l15 11zM43-30l1-20l-15 11zM-6 10h12l-6 8z" fill="#e79aa8"/>
      <path d="M-24 16l-44-4m44 11l-42 8M24 16l44-4m-44 11l42 8" stroke="#ecebee" stroke-width="2"/>
      if is_awake {
        for i, x in [-22, 22] key i {
          <circle cx={x} cy="-6" r="13" fill="#f2d65e"/>
          <ellipse cx={x} cy="-6" rx="3.5" ry="11" fill="#241a24"/>
        }
      } else {
        <path d="M-33-4q11 10 22 0M11-4q11 10 22 0" fill="none" stroke="#3b3a48" stroke-width="4"/>
      }
    </g>
    <g transform="translate(-110 -150)"><Snore is_awake={is_awake}/></g>
  </g>
}

view Snore(is_awake: Bool) {
  <g fill="#fbf1dc" font-weight="bold" font-style="italic">
    if is_awake {
      <text x="-40" font-size="80">"!"</text>
    } else {
      <text class="snoring" font-size="30">
        "z"<tspan dy="-18" font-size="40">"z"</tspan><tspan dy="-22" font-size="52">"z"</tspan>
      </text>
    }
  </g>
}
