// The game that's being played, and the loop that moves it on.
import ./controls
import ./rules/body { Spin }
import ./rules/camera
import ./rules/fabric { Fabric }
import ./rules/game { Event, Game, Journey }
import ./rules/part { Part }

// In an interlude, the room stands still for a moment to show what has just happened.
pub type Phase = playing | interlude | mending

pub var phase = Phase.playing
pub var game = Game(Journey {})
pub var focus = camera.focus_of(@game)

pub live bear = @game.journey.bear
pub live room_name = @game.journey.room

pub fn start_spin(source: Str, spin: Spin) {
  controls.hold(source, spin)
  if @phase == :playing { @game.tumble.nudge(spin) }
}

pub fn hop() {
  if @phase == :playing { @game.tumble.hop() }
}

pub fn thump() {
  if @phase == :playing { @game.tumble.thump_down() }
}

task run_frames {
  run while @phase == :playing

  var last_frame = await Window.next_frame()
  loop {
    now = await Window.next_frame()

    // A hidden tab gets no frames, so a long gap counts as a short one.
    seconds = min(now - last_frame, 50.0) / 1000.0
    last_frame = now
    events = @game.advance(seconds, controls.spin)
    @focus = camera.follow(@focus, @game, seconds)
    react_to(events)
    if @phase != :playing { return }
  }
}

fn react_to(events: [Event]) {
  if @bear.part_to_mend() is not none { stop_to_mend() }
}

action stop_to_mend() {
  skip if running

  @phase = :interlude
  await sleep(700ms)
  carry_on()
}

// The play goes on only once every tear that can be mended has been.
fn carry_on() {
  if @bear.part_to_mend() is none {
    @phase = :playing
  } else {
    // A dialog keeps its keys to itself, so the page wouldn't hear these being let go.
    controls.release_all()
    @phase = :mending
  }
}

pub fn mend(part: Part, scrap: Fabric) {
  if @game.journey.bear.mend(part, scrap) { carry_on() }
}
