// The game that's being played, and the loop that moves it on.
import ./controls
import ./rules/body { Spin }
import ./rules/camera
import ./rules/game { Event, Game, Journey }

pub type Phase = playing

pub var phase = Phase.playing
pub var game = Game(Journey {})
pub var focus = camera.focus_of(@game)

pub live bear = @game.journey.bear
pub live room_name = @game.journey.room

pub fn start_spin(source: Str, spin: Spin) {
  controls.hold(source, spin)
  if @phase == :playing { @game.tumble.nudge(spin) }
}

pub fn hop() {
  if @phase == :playing { @game.tumble.hop() }
}

pub fn thump() {
  if @phase == :playing { @game.tumble.thump_down() }
}

task run_frames {
  run while @phase == :playing

  var last_frame = await Window.next_frame()
  loop {
    now = await Window.next_frame()

    // A hidden tab gets no frames, so a long gap counts as a short one.
    seconds = min(now - last_frame, 50.0) / 1000.0
    last_frame = now
    _ = @game.advance(seconds, controls.spin)
    @focus = camera.follow(@focus, @game, seconds)
  }
}
