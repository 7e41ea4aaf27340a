import ../art/decor { Bunting, Lamp, NightWindow, Picture, Wallpaper }
import ../rules/vector { at }
import ./attic

pub view Scenery() {
  <Wallpaper size={attic.layout.size} color="#4b3947" tile={at(300.0, 150.0)}>
    <rect y="75" width="300" height="75" fill="#473543"/>
    <path d="M0 1h300M0 75h300M60 0v75M220 75v75" stroke="#3a2b38" stroke-width="3"/>
    <path
      d="M72 20h0m0 36h0M208 95h0m0 36h0"
      stroke="#35273a"
      stroke-width="5"
      stroke-linecap="round"
    />
  </Wallpaper>
  <g fill="none" stroke="#372833" stroke-width="44">
    <path d="M-100 420L900-180L1900 420L2900-180L3900 420M900-180V1080M1878 400V1080M2900-180V1080"/>
    <path d="M900 900l240-240M1878 900l-240-240" stroke-width="30"/>
  </g>
  <NightWindow x={560} y={340}/>
  <NightWindow x={2350} y={640} has_moon={false}/>
  <Bunting x={920} y={250} flags={8}/>
  <Lamp x={1480} y={280}/>
  <Lamp x={3050} y={620}/>
  <Picture x={1400} y={1018} subject={:boat} tilt={-4}/>
  <Picture x={1545} y={1022} subject={:flower} tilt={5}/>
  <Cobweb x={922} y={676}/>
  <Cobweb x={1900} y={430}/>
  <RockingHorse/>
}

view Cobweb(x: Int, y: Int) {
  <path
    transform="translate({x} {y})"
    d="M0 0l110 40M0 0l80 84M0 0l34 116M46 0q-8 8-4 15q-12 6-12 17q-12 0-17 13q-6-4-13 3M96 0q-14 16-8 32q-24 10-24 35q-24 2-37 26q-12-8-27 5"
    fill="none"
    stroke="#cfc6d6"
    stroke-width="1.5"
    opacity=".35"
  />
}

view RockingHorse() {
  <g transform="translate(2130 1080)" fill="#63495a" stroke="#63495a" stroke-linecap="round">
    <path
      d="M-130-44q130 76 260 0M-50-110l-30 84M50-110l30 84M-74-140q-34 6-34 54"
      fill="none"
      stroke-width="14"
    />
    <path d="M-76-130q0-28 30-28h66l30-70l10-16l8 16l50 40l-12 20l-36-12l6 56q0 26-26 26h-96q-30 0-30-32z"/>
  </g>
}
