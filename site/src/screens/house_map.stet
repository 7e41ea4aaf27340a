// The map: a doll's house that shows what he has found in each room, and takes him back there.
import widgets/dialog
import ../art/cloth { Outline, Swatch }
import ../art/miniatures { Furnishing, Spool }
import ../art/teddy { Teddy }
import ../keys
import ../play
import ../rules/place { Place }
import ../rules/room { RoomName }

pub view HouseMap() {
  <dialog.Dialog
    class="sampler map"
    aria-labelledby="map-title"
    on.close={play.close_map()}
    on.keydown={keys.press_in_menu(event)}
  >
    <hgroup>
      <h2 id="map-title">"The house"</h2>
      <p>"Choose a reel."</p>
    </hgroup>
    <div class="house">
      for room in RoomName.all { <DollsRoom room={room}/> }
    </div>
    <div class="row">
      <button on.click={play.close_map()}>"Close"</button>
    </div>
  </dialog.Dialog>
}

view DollsRoom(room: RoomName) {
  live is_lit = play.game.journey.has_reached(:reel(room, 0))

  <section class="room {room.name}" class.unlit={not @is_lit} aria-label={room.title}>
    <h3>{room.title}</h3>
    if @is_lit {
      <Furnishing room={room}/>
      <b class="tally">{play.game.journey.tally_in(room)}</b>
      <Scraps room={room}/>
      <div class="reels">
        for stop in 0..room.stop_count { <ReelButton room={room} stop={stop}/> }
      </div>
    }
  </section>
}

view Scraps(room: RoomName) {
  <ul class="scraps" aria-label="Loose scraps">
    for i, scrap in play.game.journey.loose_scraps_in(room) key i {
      label = "{scrap.fabric.label}, {if scrap.is_taken { "found" } else { "not found yet" }}"
      <li aria-label={label} title={label}>
        if scrap.is_taken {
          <Swatch fabric={scrap.fabric}/>
        } else {
          <Outline fabric={scrap.fabric}/>
        }
      </li>
    }
  </ul>
}

view ReelButton(room: RoomName, stop: Size) {
  live place = Place.reel(room, stop)
  live is_here = play.game.journey.place() == @place

  <button
    class="plain reel"
    aria-label="{room.title}, reel {stop + 1}"
    aria-current={if @is_here { "location" } else { "false" }}
    autofocus={@is_here}
    disabled={not play.game.journey.has_reached(@place)}
    on.click={play.go_back_to(@place)}
  >
    <Spool number={stop + 1}/>
    if @is_here { <Token/> }
  </button>
}

// He marks where he is himself.
view Token() {
  <svg class="token" viewBox="-54 -54 108 108" aria-hidden="true"><Teddy bear={play.bear}/></svg>
}
