// A tap that's meant for one screen can land on the next, and no page can know what it was meant
// for. So whatever can spend a scrap ignores the taps and clicks that begin just after a change.
// There are two such waits: one as the mending dialog opens, and one after any menu closes.
import browser
import widgets/dialog

// Times are in milliseconds, as an event's are.
const mending_wait = 1000.0
const menu_wait = 500.0

var menu_closed_at: F64? = none

// This is the clock that stamps the events. On a busy page a press is heard well after it began,
// so it's judged by its stamp.
fn now() -> F64 { window.performance.now() }

// The keys never wait. A click that has no count came from a key or a screen reader, with no press
// before it.
fn is_from_key(click: PointerEvent) -> Bool { click.click_count == 0 }

// A dialog that ignores a tap or click that begins too soon after it opens, however late it ends.
// Such a press doesn't even move the focus.
pub view GuardedDialog(children: view(), on.close, ...dialog.AlertDialog) {
  var opened_at = now()

  // This starts out false, for a finger that was already down when the dialog opened.
  var does_press_count = false

  fn ignore_if_early(event: PointerEvent) {
    if not is_from_key(event) and not @does_press_count { event.prevent_default() }
  }

  <dialog.AlertDialog
    on.close={on.close()}
    on.pointerdown={@does_press_count = event.time_stamp >= @opened_at + mending_wait}
    on.mousedown={ignore_if_early(event)}
    on.click={ignore_if_early(event)}
    ...
  >
    children()
  </dialog.AlertDialog>
}

pub fn note_menu_closed() { @menu_closed_at = now() }

// This is for a part's box and for Thump, which may lie behind any menu's button.
pub fn counts_over_room(press: PointerEvent) -> Bool {
  closed_at = @menu_closed_at else return true
  press.time_stamp >= closed_at + menu_wait
}

// A button over the room that ignores a tap or click just after a menu closes.
pub view GuardedButton(children: view(), on.press, ...button) {
  // A tap makes no click while another finger is rolling him, so this acts on the press. One that's
  // ignored doesn't take the focus, or the next Enter would work the button.
  <button
    on.pointerdown={if event.button == 0 and counts_over_room(event) { on.press() }}
    on.mousedown={if not counts_over_room(event) { event.prevent_default() }}
    on.click={if is_from_key(event) { on.press() }}
    ...
  >
    children()
  </button>
}
