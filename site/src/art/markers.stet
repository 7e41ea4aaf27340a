// The things that he can pick up or pass, each drawn with its foot at the origin.
import ../rules/fabric { Fabric }
import ../rules/room { basket_offset }
import ./cloth { Cutting }

pub view LooseScrap(fabric: Fabric) {
  <g class="scrap" data-fabric={fabric.name}>
    <circle r="58" fill="url(#glow)"/>
    <g class="bobbing"><Cutting fabric={fabric}/></g>
  </g>
}

// A cotton reel's needle flies a flag if it's the one that he would go back to.
pub view Reel(is_current: Bool) {
  <g class="inked" transform="translate(-84 0)">
    <path d="M0-48v-66" stroke="#dfe3ea" stroke-width="3"/>
    if is_current { <path class="flag" d="M2-112l44 13l-44 14z" fill="#f2c14e"/> }
    <rect
      x="-15"
      y="-43"
      width="30"
      height="36"
      fill={if is_current { "#d8433f" } else { "#9a8f96" }}
    />
    <path d="M-15-35l30 3m-30 5l30 3m-30 5l30 3" stroke-width="1" opacity=".5"/>
    <path d="M-21-50h42l-4 8h-34zM-21 0h42l-4-8h-34z" fill="#e3bd84"/>
  </g>
}

pub view Workbasket(fabric: Fabric) {
  <g class="basket" transform="translate({basket_offset} 0)">
    <circle cy="-60" r="130" fill="url(#glow)"/>
    <path d="M-42-50a42 62 0 0 1 84 0" fill="none" stroke="#8c3f46" stroke-width="7"/>
    <g transform="translate(-16 -62) rotate(-18)"><Cutting fabric={fabric}/></g>
    <g transform="translate(16 -66) rotate(14)"><Cutting fabric={fabric}/></g>
    <path d="M-52-52h104l-10 52h-84z" fill="#8c3f46"/>
    <path
      d="M-48-36h96M-45-24h90M-43-11h86"
      stroke="#b8676a"
      stroke-width="5"
      stroke-dasharray="11 7"
    />
    <rect x="-56" y="-57" width="112" height="11" rx="5" fill="#f0e2c8"/>
    <g transform="translate(0 -140)">
      <rect x="-56" y="-17" width="112" height="32" rx="6" fill="#fbf1dc"/>
      <text y="6" text-anchor="middle" font-size="20" font-weight="bold" fill="#3a2318">
        {fabric.label}
      </text>
    </g>
  </g>
}

pub view Door() {
  <circle cy="-130" r="260" fill="url(#glow)"/>
  <g class="inked">
    <path d="M-102 0v-250a102 84 0 0 1 204 0v250z" fill="#f0e2c8"/>
    <path d="M-84 0v-248a84 68 0 0 1 168 0v248z" fill="#ffd98a"/>
    <path d="M84 0v-248q-2-38-44-58v318z" fill="#b8483e"/>
    <circle cx="51" cy="-130" r="5" fill="#e8bb55" stroke-width="2"/>
    <path
      class="beckoning"
      d="M-48-150h48m-18-18l18 18l-18 18"
      fill="none"
      stroke="#c9703f"
      stroke-width="9"
    />
  </g>
}
