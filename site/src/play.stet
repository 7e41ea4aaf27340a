// The game that's being played, and the loop that moves it on.
import storage
import ./controls
import ./effects
import ./rules/body { Spin }
import ./rules/camera
import ./rules/event { Event }
import ./rules/fabric { Fabric }
import ./rules/game { Game, Journey }
import ./rules/part { Part }
import ./rules/place { Place }
import ./rules/room { Mishap }
import ./sound
import ./taps
import ./viewport

// In an interlude, the room stands still for a moment to show what has just happened.
pub type Phase = title | playing | paused | map | interlude | mending | home

live saved = storage.slot("journey", Journey(), on.outside_change: give_way())

pub var phase = Phase.title
pub var game = saved_game()
pub var focus = camera.focus_of(@game, viewport.is_upright_phone)
pub var mishap: Mishap? = none
pub var has_given_way = false

// The pause menu or the map, if one was asked for in this interlude.
var waiting: Phase? = none
var map_opened_from = Phase.playing

pub live bear = @game.journey.bear
pub live highlighted = @game.tumble.body.leading
pub live room_name = @game.journey.place.room()

// The first screen, the map, the mending dialog and the ending all count as menus.
pub live is_menu_open = @phase is not :playing | :interlude
pub live is_at_ending = @phase == :home or (@phase == :map and @map_opened_from == :home)
pub live saved_journey = @saved.value
pub live is_save_refused = @saved.is_unreadable

// The play never goes on while a tear can be mended, and the dialog never opens unless one can.
tested claim if @phase == :playing { @bear.part_to_mend() is none }
tested claim if @phase == :mending { @bear.part_to_mend() is not none }

// A pause or the map is neither passed over nor left for later.
tested claim if @waiting is not none { @phase == :interlude }

fn saved_game() -> Game { Game(@saved.value) }

// This reads what's saved afresh, since another tab may have played on.
pub fn take_up_journey() { begin(saved_game()) }

pub fn start_over() {
  begin(Game(Journey()))
  save()
}

fn begin(take next: Game) {
  @game = next
  cut_to_bear()
  carry_on()
}

fn cut_to_bear() {
  @focus = camera.focus_of(@game, viewport.is_upright_phone)
  effects.clear()
}

// This may give way to another tab, so call it after any change of phase.
fn save() {
  known = copy @saved.value
  if @game.journey == known { return }

  // A tab that was frozen hasn't heard of the saves that others made meanwhile.
  @saved.read_again()
  if @saved.value == known { @saved.set(@game.journey) } else { give_way() }
}

// Once another tab has saved, this one's game is out of date. It waits at the first screen, from
// where it can only take up what's saved.
fn give_way() {
  if @phase == :title { return }
  rescue.stop()
  leave_room.stop()
  show_tear.stop()
  @mishap = none
  @has_given_way = true
  open(:title)
}

pub fn start_spin(source: Str, spin: Spin) {
  controls.hold(source, spin)
  if @phase == :playing { @game.tumble.nudge(spin) }
}

pub fn hop() {
  if @phase == :playing { @game.tumble.hop() }
}

pub fn thump() {
  if @phase == :playing { @game.tumble.thump_down() }
}

pub fn pause() { interrupt_with(:paused) }

pub fn open_map() {
  @map_opened_from = @phase
  if @phase is :paused | :home { open(:map) } else { interrupt_with(:map) }
}

pub fn close_map() {
  if @map_opened_from == :paused { open(:paused) } else { carry_on() }
}

// A screen that's asked for in an interlude waits for its end, and the latest to be asked for wins.
fn interrupt_with(screen: Phase) {
  if @phase == :playing { open(screen) }
  if @phase == :interlude { @waiting = screen }
}

pub fn go_back_to(place: Place) {
  if not @game.go_back_to(place) { return }
  cut_to_bear()
  carry_on()
  save()
}

pub fn return_to_reel() {
  @game.return_to_reel()
  cut_to_bear()
  carry_on()
}

pub fn mend(part: Part, scrap: Fabric) {
  if not @game.mend(part, scrap) { return }
  sound.sew()

  // This patch and the next tear show in the room for a moment, before the dialog opens again.
  if @bear.part_to_mend() is none { carry_on() } else { show_tear() }
  save()
}

pub fn darn(part: Part) {
  if sew_darn(part) { save() }
}

// Returns whether the part was darned.
fn sew_darn(part: Part) -> Bool {
  claim result == (old @phase == :playing and old @game.journey.bear.can_darn(part))
  claim if not result { identical(@game, old @game) }
  claim sound.sew.calls.size == if result { 1 } else { 0 }

  if @phase != :playing or not @game.darn(part) { return false }
  sound.sew()
  true
}

pub fn rename(name: Str) {
  @game.rename(name)
  save()
}

// The play goes on only once every tear that can be mended has been.
pub fn carry_on() {
  if @game.journey.place == :bed {
    open(:home)
  } else if @bear.part_to_mend() is not none {
    open(:mending)
  } else if @waiting is some(screen) {
    open(screen)
  } else {
    if @is_menu_open { taps.note_menu_closed() }
    @phase = :playing
  }
}

fn open(screen: Phase) {
  // A dialog keeps its keys to itself, so the page might not hear the held ones being let go.
  controls.release_all()

  // Any screen is pause enough.
  @waiting = none
  @phase = screen
}

task run_frames {
  run while @phase == :playing

  var last_frame = await Window.next_frame()
  while @phase == :playing {
    now = await Window.next_frame()

    // A hidden tab gets no frames, so a long gap counts as a short one.
    seconds = min(now - last_frame, 50.0) / 1000.0
    last_frame = now
    events = @game.advance(seconds, controls.spin)
    @focus = camera.follow(@focus, @game, viewport.is_upright_phone, seconds)
    effects.relax(seconds)
    if events.is_empty() { continue }
    react_to(events)
    save()
  }
}

fn react_to(events: [Event]) {
  effects.show(events, @game.position())
  for event in events { sound.play(event) }
  for event in events {
    if event is :mishap(what) { return rescue(what) }
  }

  if @bear.part_to_mend() is not none {
    show_tear()
  } else if events.has(:left_room) {
    leave_room()
  }
}

action rescue(what: Mishap) {
  skip if running

  @phase = :interlude
  @mishap = what
  await sleep(1800ms)
  @mishap = none
  return_to_reel()
}

pub action leave_room() {
  skip if running

  @phase = :interlude
  await sleep(if @room_name.next() is none { 1800ms } else { 450ms })
  @game.go_through_door()
  cut_to_bear()
  carry_on()
  save()
}

action show_tear() {
  skip if running

  @phase = :interlude
  await sleep(700ms)
  carry_on()
}
