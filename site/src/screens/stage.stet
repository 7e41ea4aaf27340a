// The room and the bear in it, as the camera sees them.
import ../art/cloth
import ../art/decor
import ../art/furniture/furniture { Furniture }
import ../art/markers
import ../art/teddy { Mood, Teddy }
import ../effects
import ../play
import ../rooms/attic_scenery
import ../rooms/bathroom_scenery
import ../rooms/house
import ../rooms/laundry_scenery
import ../rooms/library_scenery
import ../rooms/nursery_scenery
import ../rooms/stairs_scenery
import ../rules/camera
import ../rules/contact
import ../rules/room { RoomName }
import ../rules/shape
import ../rules/vector { Vector }
import ../viewport

// The marker reaches this far from the spot that it marks.
const marker_reach = 60.0

live view_size = camera.view_size(viewport.size.0, viewport.size.1)
live open_area = camera.open_area(viewport.size.0, viewport.size.1)

live corner = camera.keep_in_sight(
  camera.corner(play.focus, @view_size, play.game.room.size),
  play.game.position(),
  @open_area,
)

fn translate(to: Vector) -> Text { "translate({to.x.to_fixed(1)} {to.y.to_fixed(1)})" }

pub view Stage() {
  <svg
    class="stage"
    class.lingering={play.room_name.next() is none}
    class.leaving={play.leave_room.running}
    viewBox="0 0 {@view_size.x} {@view_size.y}"
    role="img"
    aria-label="The bear {play.room_name.phrase}"
  >
    <decor.Lights/>
    <g transform={translate(@corner * -1.0)}>
      <Fittings key={play.room_name} name={play.room_name}/>
      <Pickups/>
      <Aim/>
      <Hero/>
      if play.room_name == :bathroom { <bathroom_scenery.Water/> }
      if play.room_name == :laundry { <laundry_scenery.Water/> }
      <Bursts/>
    </g>
  </svg>
}

// All that stays the same for as long as he's in a room.
view Fittings(name: RoomName) {
  room = house.room_named(name)

  match name {
    :attic => <attic_scenery.Scenery/>
    :stairs => <stairs_scenery.Scenery/>
    :library => <library_scenery.Scenery is_cat_awake={play.mishap == :cat}/>
    :bathroom => <bathroom_scenery.Scenery/>
    :laundry => <laundry_scenery.Scenery/>
    :nursery => <nursery_scenery.Scenery is_child_stirring={play.mishap == :child}/>
  }
  if name.next() is not none { <g transform={translate(room.exit)}><markers.Door/></g> }
  for i, slab in room.slabs key i { <Furniture slab={slab}/> }
}

view Pickups() {
  live room = house.room_named(play.room_name)
  live current_reel = play.game.reel_number()
  live picked = play.game.journey.picked

  for i, reel in @room.reels key i {
    <g transform={translate(reel.spot)}>
      <markers.Reel is_current={i == @current_reel}/>
      if reel.basket is some(fabric) { <markers.Workbasket fabric={fabric}/> }
    </g>
  }
  for i, scrap in @room.scraps key i {
    if @picked.has((play.room_name, i)) { continue }
    <g transform={translate(scrap.position)}><markers.LooseScrap fabric={scrap.fabric}/></g>
  }
}

// Before a hard landing, a line of stitches runs to where he'll come down, and ends in the fabric
// that he's leading with. While that spot is out of sight, the marker waits as near as it can be
// seen.
view Aim() {
  live fabric = play.bear.fabric_on(play.game.tumble.body.leading)

  ahead = play.game.tumble.ahead else return
  landing_spot = ahead.path.last() else return
  spot = @corner + @open_area.nearest(landing_spot - @corner, marker_reach)

  if ahead.speed > contact.hard_speed {
    <g class="aim">
      <polyline
        points={ahead.path.reversed().map(point => "{point.x.round()},{point.y.round()}").join(" ")}
      />
      <g transform="{translate(spot)} rotate({ahead.tilt.to_degrees()}) translate(0 26)">
        <circle r="34" fill="#fbf1dc"/>
        <cloth.Cutting fabric={@fabric}/>
      </g>
    </g>
  }
}

view Hero() {
  live body = play.game.tumble.body
  live squashing = "translate(0 {effects.squash * shape.radius}) scale({1.0 + effects.squash} {1.0 - effects.squash})"
  live is_flying = @body.velocity.length() > 650.0
  live mood: Mood = if play.phase == :interlude and not play.leave_room.running {
    :wincing
  } else if @is_flying {
    :startled
  } else {
    :content
  }

  <g
    id="hero"
    transform="{translate(@body.position)} {@squashing} rotate({@body.angle.to_degrees().to_fixed(1)})"
  >
    <Teddy bear={play.bear} mood={@mood}/>
  </g>
}

view Bursts() {
  for burst in effects.bursts {
    <g class="burst" transform={translate(burst.position)}>
      for i in 0..(if burst.is_tear { 9 } else { 0 }) {
        <g transform="rotate({i * 22 - 88})">
          <circle cy={-80 - i % 3 * 22} r={7 + i * 5 % 7} fill="#fffaf0"/>
        </g>
      }
      <text y={if burst.is_tear { -140 } else { -100 }} fill={cloth.color(burst.fabric)}>
        {burst.word}
      </text>
    </g>
  }
}
