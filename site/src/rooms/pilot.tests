// A stand-in for the player, which has only the player's controls and taps no faster than they do.
import ../rules/bear { Bear }
import ../rules/body { Spin }
import ../rules/fabric { Fabric }
import ../rules/game { Game, journey_with }
import ../rules/part { Part }
import ../rules/room { Mishap, RoomName }

// It stops at the first mishap, or at the door.
pub data Pilot {
  game: Game,
  frame_rate: F64 = 60.0,
  held: Spin = :still,
  mishap: Mishap? = none,
  has_left: Bool = false,
  reels_reached: List<(RoomName, Int)> = [],
}

pub fn Pilot.new(
  room: RoomName,
  reel: Size = 0,
  bear: Bear = Bear(),
  frame_rate: F64 = 60.0,
) -> Pilot {
  Pilot { game: Game(journey_with(room, reel, bear)), frame_rate }
}

pub fn Pilot.x(self) -> F64 { @game.position().x }
pub fn Pilot.y(self) -> F64 { @game.position().y }
pub fn Pilot.is_done(self) -> Bool { @has_left or @mishap is not none }

fn Pilot.frame(edit self, spin: Spin) {
  if spin != @held { @game.tumble.nudge(spin) }
  @held = spin
  for event in @game.advance(1.0 / @frame_rate, spin) {
    if event is :mishap(mishap) { @mishap = mishap }
    if event is :reached_reel {
      @reels_reached.push((@game.journey.place.room(), @game.reel_number()))
    }

    if event is :left_room { @has_left = true }
  }

  while @game.journey.bear.part_to_mend() is some(part) {
    expect @game.mend(part, @game.suggested_scrap(part))
  }
}

// Holds a way until something is so, or the time is up.
pub fn Pilot.hold_until(edit self, spin: Spin, seconds: F64, is_over: fn(Pilot) -> Bool) {
  for _ in 0..(seconds * @frame_rate).to_int_clamped() {
    if @is_done() or is_over(self) { return }
    @frame(spin)
  }
}

pub fn Pilot.hold(edit self, spin: Spin, seconds: F64) { @hold_until(spin, seconds, _ => false) }

pub fn Pilot.tap(edit self, spin: Spin) {
  @hold(spin, 0.07)
  @hold(:still, 0.2)
}

// Rolls until he has passed `x`, and hops whenever he's held up.
pub fn Pilot.roll_to(edit self, x: F64) {
  spin: Spin = if x > @x() { :right } else { :left }
  for _ in 0..40 {
    from = @x()
    @hold_until(spin, 0.6, it => (it.x() - x) * spin.sign >= 0.0)
    if @is_done() or (@x() - x) * spin.sign >= 0.0 { return }
    if (@x() - from).abs() < 20.0 { @game.tumble.hop() }
  }
}

pub fn Pilot.hop_at(edit self, x: F64) {
  @roll_to(x)
  @game.tumble.hop()
}

pub fn Pilot.leads_with(self, fabric: Fabric) -> Bool {
  @game.journey.bear.fabric_on(@game.tumble.body.leading) == fabric
}

pub fn Pilot.turn_to(edit self, fabric: Fabric, spin: Spin = :right) {
  for _ in 0..12 {
    if not @leads_with(fabric) { @tap(spin) }
  }
}

pub fn Pilot.thump(edit self) {
  @game.tumble.thump_down()
  @hold(:still, 1.0)
}

// Does as the hints say at a workbasket, until he wears its fabric. It leaves him at the reel.
pub fn Pilot.dress(edit self) {
  fabric = @game.reel().basket else panic("there's no workbasket at {@game.position()}")
  for _ in 0..30 {
    @game.return_to_reel()
    @hold(:still, 0.1)
    if @game.journey.bear.wears(fabric) { return }
    weakest = Part.all.max_by(part => @game.journey.bear.fabric_on(part).wear_percent)
    while @game.tumble.body.leading != weakest { @game.tumble.nudge(:right) }
    @thump()
  }

  panic("he never got his {fabric.name}")
}

// Rolls to the top of a slope, and goes down it on one fabric.
pub fn Pilot.slide_from(edit self, x: F64, fabric: Fabric) {
  @roll_to(x)
  @turn_to(fabric)
  reel = @game.reel_number()
  @hold_until(:still, 6.0, it => it.game.reel_number() != reel)
}

// Rolls off a ledge to the right, and turns a fabric down on the way.
pub fn Pilot.drop_on(edit self, fabric: Fabric) {
  @hold_until(:right, 5.0, it => it.game.tumble.is_in_long_fall())

  // It takes a person a moment to let go and look.
  @hold(:right, 0.2)
  @hold(:still, 0.3)
  @turn_to(fabric)
  @hold_until(:still, 3.0, it => not it.game.tumble.is_in_air())
}

// Thumps down on a fabric where he is, and again from the top of each bounce.
pub fn Pilot.bounce(edit self, fabric: Fabric, thumps: Int) {
  @hold(:still, 0.5)
  @turn_to(fabric)
  for _ in 0..thumps {
    @hold_until(:still, 1.0, it => it.game.tumble.body.velocity.y > -100.0)
    @game.tumble.thump_down()
    @hold_until(:still, 1.0, it => it.game.tumble.body.velocity.y < -700.0)
    @hold(:still, 0.15)
  }
}

// Bounces beside a wall on his right, and steers over it as he rises.
pub fn Pilot.bounce_up(edit self, wall: F64, fabric: Fabric, thumps: Int) {
  if @x() < wall - 140.0 { @roll_to(wall - 140.0) }
  @bounce(fabric, thumps)
  @hold(:right, 1.8)
}

// Rolls to the foot of a belt, turns a fabric to it, and waits to be carried past its top.
pub fn Pilot.ride_belt(edit self, foot: F64, top: F64, fabric: Fabric) {
  @roll_to(foot)
  @hold(:still, 1.0)
  @turn_to(fabric)
  @hold_until(:still, 8.0, it => it.x() > top)
}

pub fn Pilot.leave(edit self) {
  for _ in 0..5 {
    @roll_to(@game.room.exit.x)
    @hold(:still, 1.0)
  }
}
