// A tap that's meant for one screen can land on the next, and no page can know what it was meant
// for. So whatever can spend a scrap ignores the taps and clicks that begin just after a change.
import browser

// Times are in milliseconds, as an event's are.
const mending_wait = 1000.0
const menu_wait = 500.0

var menu_closed_at: F64? = none

// This is the clock that stamps the events. On a busy page a press is heard well after it began,
// so it's judged by its stamp.
pub fn now() -> F64 { window.performance.now() }

pub fn counts_in_mending(press: PointerEvent, opened_at: F64) -> Bool {
  press.time_stamp >= opened_at + mending_wait
}

pub fn note_menu_closed() { @menu_closed_at = now() }

// This is for a part's box and for Thump, which may lie behind any menu's button.
pub fn counts_over_room(press: PointerEvent) -> Bool {
  closed_at = @menu_closed_at else return true
  press.time_stamp >= closed_at + menu_wait
}
