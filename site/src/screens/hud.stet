// What's shown over the room: where he is, what to do, what he's wearing and what's in his bag.
import icons { Icon }
import ../art/cloth { Swatch }
import ../art/needle { Needle }
import ../play
import ../rules/bear { worn_through }
import ../rules/fabric { patches }
import ../rules/hint { hint_for }
import ../rules/loose_scraps
import ../rules/part { Part }
import ../rules/room { RoomName }
import ../sound
import ../taps
import ./touchpad { Touchpad }

// Spinning right brings the parts round in this order.
const rolling_order: List<Part> = [:head, :left_arm, :left_leg, :tummy, :right_leg, :right_arm]

pub view Hud() {
  live hint = play.mishap?.message else hint_for(play.game)

  <div class="hud">
    <header class="label">
      <small>"Room {Int(play.room_name) + 1} of {RoomName.all.size}"</small>
      <h1>{play.room_name.title}</h1>
      <p class="tally" title="Loose scraps found here">
        <Icon name={icons.scissors}/>
        <span class="sr-only">"Loose scraps found here: "</span>
        <b>{loose_scraps.tally_in(play.game.journey, play.room_name)}</b>
      </p>
    </header>
    <div class="hint" role="status"><p class="label" key={@hint}>{@hint}</p></div>
    // Stet would drop a quick tap where a menu's button just was, but these two work at once.
    <div class="tools">
      <button
        aria-label="Sound"
        data-allow-double-press=""
        aria-pressed={not sound.is_muted}
        on.click={sound.toggle()}
      >
        <Icon name={if sound.is_muted { icons.volume_x } else { icons.volume_2 }}/>
      </button>
      <button aria-label="Pause" data-allow-double-press="" on.click={play.pause()}>
        <Icon name={icons.pause}/>
      </button>
    </div>
    <Bag/>
    <Parts/>
    <Touchpad/>
  </div>
}

view Bag() {
  <section class="bag label" aria-label="Scraps in his bag">
    <small>"Scrap bag"</small>
    <ul>
      for fabric in patches {
        count = play.bear.scraps_of(fabric)
        <li class.none={count == 0} title="{fabric.label} {fabric.knack}">
          <Swatch fabric={fabric}/>
          <span class="sr-only">"{fabric.label}: "</span>
          <b key={count}>"{count}"</b>
        </li>
      }
    </ul>
  </section>
}

view Parts() {
  <ul class="parts label" aria-label="What he's wearing">
    for part in rolling_order {
      fabric = play.bear.fabric_on(part)
      <li
        aria-current={if part == play.highlighted { "true" } else { "false" }}
        class.torn={play.bear.is_torn(part)}
      >
        <Swatch fabric={fabric}/>
        <small>{part.label}</small>
        <b>
          if play.bear.is_torn(part) { "Torn" } else { "{fabric.label}" }
        </b>
        <progress
          aria-label="{part.label} strength"
          max={worn_through}
          value={worn_through - play.bear.wear_on(part)}
        ></progress>
        if play.bear.can_darn(part) { <DarnButton part={part}/> }
      </li>
    }
  </ul>
}

// It covers the part's whole box, and shows only a needle.
view DarnButton(part: Part) {
  <taps.GuardedButton
    class="plain darn"
    aria-label="Darn his {part.label.lower_ascii()}"
    on.press={play.darn(part)}
  >
    <Needle/>
  </taps.GuardedButton>
}
