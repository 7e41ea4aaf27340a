// Those who mustn't be woken. Each is drawn lying on the origin.

pub view Cat(is_awake: Bool) {
  <g
    class="cat"
    class.awake={is_awake}
    fill="#9a9aa8"
    stroke-linecap="round"
    stroke-linejoin="round"
  >
    <path class="breathing" d="M-70 0q-8-116 104-116q108 0 104 116z"/>
    <path
      d="M10-112q12 20 2 44M48-112q12 20 0 44M86-100q8 20-6 40"
      fill="none"
      stroke="#70707f"
      stroke-width="11"
    />
    <path d="M128-24q4 14-110 12" fill="none" stroke="#70707f" stroke-width="24"/>
    <ellipse cx="-52" cy="-11" rx="40" ry="12" fill="#ecebee"/>
    <g transform={if is_awake { "translate(-62 -98)" } else { "translate(-70 -52) rotate(-8)" }}>
      <path d="M-50-14l-2-50l36 26h32l36-26l-2 50q10 52-50 52t-50-52z" fill="#adadba"/>
      <path d="M-43-30l-1-20l15 11zM43-30l1-20l-15 11zM-6 10h12l-6 8z" fill="#e79aa8"/>
      <path d="M-24 16l-44-4m44 11l-42 8M24 16l44-4m-44 11l42 8" stroke="#ecebee" stroke-width="2"/>
      if is_awake {
        for i, x in [-22, 22] key i {
          <circle cx={x} cy="-6" r="13" fill="#f2d65e"/>
          <ellipse cx={x} cy="-6" rx="3.5" ry="11" fill="#241a24"/>
        }
      } else {
        <path d="M-33-4q11 10 22 0M11-4q11 10 22 0" fill="none" stroke="#3b3a48" stroke-width="4"/>
      }
    </g>
    <g transform="translate(-110 -150)"><Snore is_awake={is_awake}/></g>
  </g>
}

// She lies with her arm out, toward the place where he belongs.
pub view Child(is_stirring: Bool) {
  <g stroke-linecap="round" stroke-linejoin="round">
    <circle cx="-120" cy="-60" r="420" fill="url(#glow)"/>
    <path d="M190 0v-300a25 25 0 0 1 50 0V0z" fill="#b57c45"/>
    <path class="breathing" d="M-720 0q40-70 200-76q110 6 220-34q130-30 260-10V0z" fill="#8a7cc0"/>
    <path d="M-70 0q-22-50 4-96q130-26 250 0q24 48 0 96z" fill="#f5ecdc"/>
    <g transform="translate(34 -112) rotate(58)">
      <path d="M-76 10q-8-92 76-92t76 92q22 40-6 60h-140q-28-20-6-60z" fill="#54301f"/>
      <ellipse cy="6" rx="62" ry="64" fill="#e0a67c"/>
      <path d="M-66-6q-2-66 66-66t66 66q-30-8-48-36q-34 32-84 36z" fill="#54301f"/>
      <path d="M-38 34h0M38 34h0" stroke="#d9837a" stroke-width="20" opacity=".6"/>
      <g fill="none" stroke="#3a2318" stroke-width="4">
        if is_stirring {
          <path d="M-36 8l20 6l-20 6M36 8l-20 6l20 6M-9 48q9-7 18 0"/>
        } else {
          <path d="M-37 12q11 11 22 0M15 12q11 11 22 0M-10 42q10 9 20 0"/>
        }
      </g>
    </g>
    <path d="M-56-74q-40 50-100 54" fill="none" stroke="#d98a94" stroke-width="38"/>
    <circle cx="-180" cy="-19" r="18" fill="#e0a67c"/>
    <g transform="translate(-20 -220)"><Snore is_awake={is_stirring}/></g>
  </g>
}

view Snore(is_awake: Bool) {
  <g fill="#fbf1dc" font-weight="bold" font-style="italic">
    if is_awake {
      <text x="-40" font-size="80">"!"</text>
    } else {
      <text class="snoring" font-size="30">
        "z"<tspan dy="-18" font-size="40">"z"</tspan><tspan dy="-22" font-size="52">"z"</tspan>
      </text>
    }
  </g>
}
