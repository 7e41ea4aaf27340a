// The Patchwork Tumble: roll a teddy bear through a house, and mend him as he tears.
import ./art/cloth
import ./keys
import ./play
import ./screens/hud { Hud }
import ./screens/mending { Mending }
import ./screens/stage { Stage }

view Page() {
  <main on.keydown={keys.press(event)} on.keyup={keys.release(event)}>
    <svg class="weaves" aria-hidden="true"><cloth.Weaves/></svg>
    <Stage/>
    <Hud/>
    if play.phase == :mending and play.bear.part_to_mend() is some(part) {
      <Mending key={part} part={part}/>
    }
  </main>
}
