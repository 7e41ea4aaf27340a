import ../art/decor { Bunting, Lamp, NightWindow, Picture, Wallpaper }
import ../art/sleepers { Child }
import ../rules/vector { at }
import ./nursery

const star = "M0-14l4 10l10 1l-8 7l3 11l-9-6l-9 6l3-11l-8-7l10-1z"

pub view Scenery(is_child_stirring: Bool) {
  <Wallpaper size={nursery.layout.size} color="#38386b" tile={at(220.0, 220.0)}>
    <g fill="#4b4b86">
      <path d={star} transform="translate(50 50)"/>
      <path d={star} transform="translate(160 160) rotate(20)"/>
      <circle cx="165" cy="55" r="4"/>
      <circle cx="55" cy="165" r="4"/>
    </g>
  </Wallpaper>
  <Bunting x={60} y={1480} flags={9}/>
  <Lamp x={840} y={1480} shade="#d98a94"/>
  <Picture x={1180} y={1100} subject={:flower} tilt={-4}/>
  <NightWindow x={1780} y={930} curtains="#c9a24a"/>
  <Mobile x={2380} y={520}/>
  <Lamp x={3300} y={260} shade="#d98a94"/>
  <Bunting x={3700} y={420} flags={12}/>
  <Mobile x={4750} y={700}/>
  <path d="M3900 800V2600M4600 1100V2600M5250 1300V2600" stroke="#2c2c58" stroke-width="34"/>
  <Bunting x={5200} y={880} flags={11}/>
  <Picture x={6200} y={1120} subject={:hills}/>
  <Lamp x={6700} y={1000} shade="#d98a94"/>
  <NightWindow x={7380} y={1620} curtains="#c9a24a"/>
  <g transform="translate(7860 2010)"><Child is_stirring={is_child_stirring}/></g>
}

view Mobile(x: Int, y: Int) {
  <g transform="translate({x} {y})" opacity=".85">
    <path
      d="M0-2000V0M-130 20q130-40 260 0M-130 20v80M0 0v170M130 20v110"
      fill="none"
      stroke="#a9a2c9"
      stroke-width="3"
    />
    <g fill="#e6c36a">
      <path d={star} transform="translate(-130 124) scale(2)"/>
      <path d={star} transform="translate(130 154) scale(2)"/>
      <path d="M8 166a40 40 0 1 0 28 62a36 36 0 0 1-28-62z"/>
    </g>
  </g>
}
