// Which piece of the room is on the screen.
import ./game { Game }
import ./room { basket_offset, is_over }
import ./shape
import ./vector { Vector, at }

// At least this much of the room shows, whatever the window's shape. It's in the room's units.
const least_view = at(760.0, 800.0)

// A window is short or narrow if it's at most this many pixels. screens/hud.css has the layouts.
const short_height = 480
const narrow_width = 760

// He's by a workbasket within this distance of its reel, which reaches well past the basket's far
// edge.
const workbasket_range = basket_offset + 116.0

pub fn view_size(window_width: Int, window_height: Int) -> Vector {
  window = at(F64(max(window_width, 1)), F64(max(window_height, 1)))
  window * max(least_view.x / window.x, least_view.y / window.y)
}

pub fn is_upright_phone(window_width: Int, window_height: Int) -> Bool {
  window_width <= narrow_width and window_height > window_width
}

// It looks ahead of him, and down toward where he'll land.
pub fn focus_of(game: Game, is_upright_phone: Bool) -> Vector {
  here = game.position()
  drop = (game.tumble.ahead?.path.last()?.y else here.y) - here.y
  lead = (game.tumble.body.velocity.x * 0.45).clamp(-300.0, 400.0)

  // What a workbasket is for lies to its right, and would be off an upright phone's narrow screen.
  // So at rest he's a third of the way across, and the usual lead takes over as he gets going.
  extra = if is_upright_phone and is_by_workbasket(game) {
    max(least_view.x / 6.0 - lead.abs(), 0.0)
  } else {
    0.0
  }

  here + at(lead + extra, (drop * 0.6).clamp(0.0, 290.0) - 10.0)
}

fn is_by_workbasket(game: Game) -> Bool {
  game.room.reels.any(reel => {
    reel.basket is not none and is_over(game.position(), reel.spot, range: workbasket_range)
  })
}

pub fn follow(focus: Vector, game: Game, is_upright_phone: Bool, seconds: F64) -> Vector {
  focus + (focus_of(game, is_upright_phone) - focus) * min(seconds * 4.5, 1.0)
}

// The view's top left corner. It stays between the room's walls. Its middle stays a fixed way above
// the floor, so that on a tall screen he isn't hidden behind the controls.
pub fn corner(focus: Vector, view: Vector, room_size: Vector) -> Vector {
  spare = room_size.x - view.x
  x = if spare < 0.0 { spare / 2.0 } else { (focus.x - view.x / 2.0).clamp(0.0, spare) }
  at(x, min(focus.y, room_size.y - 300.0) - view.y / 2.0)
}

// A piece of the view, measured from its top left corner.
pub data Area { left: F64, top: F64, right: F64, bottom: F64 }

// The piece of the view that has no labels or buttons over it. These margins are in pixels. The
// two short layouts share the first, and the medium and wide ones share the last.
pub fn open_area(window_width: Int, window_height: Int) -> Area {
  (side, top, bottom) = if window_height <= short_height {
    (8.0, 105.0, 80.0)
  } else if window_width <= narrow_width {
    (8.0, 160.0, 225.0)
  } else {
    (165.0, 105.0, 105.0)
  }

  view = view_size(window_width, window_height)
  scale = view.x / F64(max(window_width, 1))
  Area {
    left: side * scale,
    top: top * scale,
    right: view.x - side * scale,
    bottom: view.y - bottom * scale,
  }
}

// The nearest place to `point` that's at least `margin` inside the area.
pub fn Area.nearest(self, point: Vector, margin: F64) -> Vector {
  at(
    max(min(point.x, @right - margin), @left + margin),
    max(min(point.y, @bottom - margin), @top + margin),
  )
}

// Moves the view's corner up or down, if that's needed to keep him out from behind the labels.
pub fn keep_in_sight(corner: Vector, bear: Vector, area: Area) -> Vector {
  at(corner.x, bear.y - area.nearest(bear - corner, shape.reach).y)
}

expect open_area(1280, 800).nearest(at(640.0, 400.0), 60.0) == at(640.0, 400.0)
expect open_area(1280, 800).nearest(at(2000.0, 900.0), 60.0) == at(1055.0, 635.0)
expect open_area(380, 800).nearest(at(-50.0, -50.0), 60.0) == at(76.0, 380.0)
expect view_size(1600, 800) == at(1600.0, 800.0)
expect view_size(380, 800) == at(760.0, 1600.0)
expect corner(at(100.0, 500.0), at(1000.0, 800.0), at(3000.0, 1200.0)) == at(0.0, 100.0)
expect corner(at(2900.0, 1190.0), at(1000.0, 800.0), at(3000.0, 1200.0)) == at(2000.0, 500.0)
expect corner(at(100.0, 500.0), at(4000.0, 800.0), at(3000.0, 1200.0)).x == -500.0
expect is_upright_phone(390, 800) and not is_upright_phone(568, 320)
expect not is_upright_phone(768, 1024)
