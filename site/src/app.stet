import ./art/cloth
import ./art/teddy { Teddy }
import ./rules/bear { Bear }

view Page() {
  <main>
    <svg class="weaves" aria-hidden="true"><cloth.Weaves/></svg>
    <svg viewBox="-60 -60 120 120" width="400" role="img" aria-label="The bear">
      <Teddy bear={Bear()}/>
    </svg>
  </main>
}
