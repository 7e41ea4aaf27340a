// The Patchwork Tumble: roll a teddy bear through a house, and mend him as he tears.
import ./art/cloth
import ./keys
import ./screens/stage { Stage }

view Page() {
  <main on.keydown={keys.press(event)} on.keyup={keys.release(event)}>
    <svg class="weaves" aria-hidden="true"><cloth.Weaves/></svg>
    <Stage/>
  </main>
}
