// Buttons that stand in for the arrow keys on a touch screen.
import icons { Icon }
import ../controls
import ../play
import ../rules/body { Spin }
import ../taps

pub view Touchpad() {
  <div class="pad left" on.contextmenu.prevent={}>
    <SpinButton spin={:left}><Icon name={icons.arrow_left}/></SpinButton>
    <SpinButton spin={:right}><Icon name={icons.arrow_right}/></SpinButton>
  </div>
  <div class="pad right" on.contextmenu.prevent={}>
    <button aria-label="Thump" on.pointerdown={if taps.counts_over_room(event) { play.thump() }}>
      <Icon name={icons.arrow_down}/>
    </button>
    <button aria-label="Hop" on.pointerdown={play.hop()}><Icon name={icons.arrow_up}/></button>
  </div>
}

view SpinButton(spin: Spin, children: view()) {
  // With a handler for moves, it still hears a finger that slides off it before lifting.
  <button
    aria-label="Spin {spin.name}"
    on.pointerdown={play.start_spin("finger {event.id}", spin)}
    on.pointermove={}
    on.pointerup={controls.release("finger {event.id}")}
    on.pointercancel={controls.release("finger {event.id}")}
  >
    children()
  </button>
}
