// What each key does.
import ./controls
import ./play

type Command = left | right | hop | thump | darn | go_back | pause | map

table command_for(key: Str) -> Command? {
  "arrowleft" or "a"      => :left
  "arrowright" or "d"     => :right
  "arrowup" or "w" or " " => :hop
  "arrowdown" or "s"      => :thump
  "n"                     => :darn
  "r"                     => :go_back
  "escape" or "p"         => :pause
  "m"                     => :map
  else                    => none
}

pub fn is_for_browser(event: KeyEvent) -> Bool { event.ctrl or event.meta or event.alt }

fn command_of(event: KeyEvent) -> Command? {
  if is_for_browser(event) { none } else { command_for(event.key.lower_ascii()) }
}

// A held key is known by its place on the keyboard, since what it types can change while it's down.
fn source_of(event: KeyEvent) -> Text { event.code }

// A held key acts once. Its repeats would otherwise work whichever menu it has just opened.
pub fn ignore_repeat(event: KeyEvent) {
  if event.repeat { event.prevent_default() }
}

pub fn press(event: KeyEvent) {
  command = command_of(event) else return
  is_map_key_at_home = play.phase == :home and command == :map and not event.in_text_field
  if play.is_menu_open and not is_map_key_at_home { return }
  event.prevent_default()
  if event.repeat { return }
  match command {
    :left => play.start_spin(source_of(event), :left)
    :right => play.start_spin(source_of(event), :right)
    :hop => play.hop()
    :thump => play.thump()
    :darn => play.darn(play.highlighted)
    :go_back => if play.phase == :playing { play.return_to_reel() }
    :pause => play.pause()
    :map => play.open_map()
  }
}

// A dialog keeps its keys to itself, so the pause menu and the map each pass theirs on to this.
pub fn press_in_menu(event: KeyEvent) {
  ignore_repeat(event)
  if event.repeat or command_of(event) != :map { return }
  if play.phase == :map { play.close_map() } else { play.open_map() }
}

pub fn release(event: KeyEvent) {
  // A key that's let go stops steering him, whatever else is held and whatever the page is showing.
  claim controls.release.calls.size == 1
  claim before controls.release(source) { source == event.code }

  // A hop by Space mustn't also press whichever button has the focus.
  if event.key == " " and not play.is_menu_open { event.prevent_default() }
  controls.release(source_of(event))
}
