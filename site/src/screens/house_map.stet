// The map: a doll's house that shows what he has found in each room, and takes him back there.
import widgets/dialog
import widgets/list_keys
import ../art/cloth { Outline, Swatch }
import ../art/miniatures { Furnishing, Spool }
import ../art/teddy { Teddy }
import ../keys
import ../play
import ../rules/loose_scraps
import ../rules/place { Place, places }
import ../rules/room { RoomName }

pub view HouseMap(on.choose) {
  fn choose(place: Place) {
    on.choose()
    play.go_back_to(place)
  }

  <dialog.Dialog
    class="sampler map"
    aria-labelledby="map-title"
    on.close={play.close_map()}
    on.keydown={keys.press_in_menu(event)}
  >
    <hgroup>
      <h2 id="map-title">"The house"</h2>
      <p>"Choose a reel."</p>
    </hgroup>
    <div class="house">
      for room in RoomName.all { <DollsRoom room={room} on.choose={choose(value)}/> }
    </div>
    <div class="row">
      <button on.click={play.close_map()}>"Close"</button>
    </div>
  </dialog.Dialog>
}

view DollsRoom(room: RoomName, on.choose: Place) {
  live is_lit = play.game.journey.has_reached(:reel(room, 0))

  <section class="room {room.name}" class.unlit={not @is_lit} aria-label={room.title}>
    <h3>{room.title}</h3>
    if @is_lit {
      <Furnishing room={room}/>
      <b class="tally">{loose_scraps.tally_in(play.game.journey, room)}</b>
      <Scraps room={room}/>
      <div class="reels">
        for number in 0..room.reel_count {
          <Choice
            place={:reel(room, number)}
            class="reel"
            aria-label="{room.title}, reel {number + 1}"
            on.choose={on.choose(value)}
          >
            <Spool number={number + 1}/>
          </Choice>
        }
        if room == :nursery and play.game.journey.has_reached(:bed) {
          <Choice place={:bed} class="bed" on.choose={on.choose(value)}>"Back to bed"</Choice>
        }
      </div>
    }
  </section>
}

view Scraps(room: RoomName) {
  <ul class="scraps" aria-label="Loose scraps">
    for i, scrap in loose_scraps.in_room(play.game.journey, room) key i {
      label = "{scrap.fabric.label}, {if scrap.is_taken { "found" } else { "not found yet" }}"
      <li aria-label={label} title={label}>
        if scrap.is_taken {
          <Swatch fabric={scrap.fabric}/>
        } else {
          <Outline fabric={scrap.fabric}/>
        }
      </li>
    }
  </ul>
}

view Choice(place: Place, children: view(), on.choose: Place, ...button) {
  live is_here = play.game.journey.place == place
  live number = places.find(place) else panic("the map shows only places that exist")

  <button
    id="place-{@number}"
    class="plain"
    aria-current={if @is_here { "location" } else { "false" }}
    autofocus={@is_here}
    disabled={not play.game.journey.has_reached(place)}
    on.click={on.choose(place)}
    on.keydown={move_focus(event, @number)}
    ...
  >
    children()
    if @is_here { <Token/> }
  </button>
}

// Left and right go from reel to reel, and up and down from the start of one room to the next.
fn move_focus(event: KeyEvent, from: Int) {
  if event.repeat or keys.is_for_browser(event) { return }
  along = list_keys.move_for(event.key, :row)
  move = (along else list_keys.move_for(event.key, :column)) else return
  event.prevent_default()
  to = list_keys.item_after(move, from, places.size, :leave, number => {
    place = places[number]
    play.game.journey.has_reached(place) and (along is not none or place is :reel(_, 0) | :bed)
  })

  if to is some(number) { Window.focus("place-{number}") }
}

// He marks where he is himself.
view Token() {
  <svg class="token" viewBox="-54 -54 108 108" aria-hidden="true"><Teddy bear={play.bear}/></svg>
}
