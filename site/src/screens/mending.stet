// Choosing a patch for a torn part.
import ../art/cloth { Swatch }
import ../art/teddy { Teddy }
import ../keys
import ../play
import ../rules/bear { Bear }
import ../rules/fabric { patches }
import ../rules/part { Part }
import ../rules/shape
import ../taps

pub view Mending(part: Part) {
  var suggestion = play.game.suggested_scrap(part)
  var choice = @suggestion

  // A tear has to be mended, so Escape does nothing.
  <taps.GuardedDialog class="sampler mending" aria-labelledby="mending-title" on.close={}>
    <Preview bear={play.bear.with_patch(part, @choice)} part={part}/>
    // A key that's still held from rolling him mustn't run through the choices.
    <form on.submit={play.mend(part, @choice)} on.keydown={keys.ignore_repeat(event)}>
      <h2 id="mending-title">"His {part.label.lower_ascii()} has torn!"</h2>
      <p>"The {play.bear.fabric_on(part).name} wore through on {play.bear.last_knock(part)}."</p>
      <fieldset aria-label="Scraps">
        for fabric in patches {
          count = play.bear.scraps_of(fabric)
          <label class="choice">
            <input
              type="radio"
              name="scrap"
              aria-label={fabric.label}
              checked={fabric == @choice}
              disabled={not play.bear.has_scrap_for(part, fabric)}
              autofocus={fabric == @suggestion}
              on.change={@choice = fabric}
            />
            <Swatch fabric={fabric}/>
            <span>
              <b>{fabric.label}</b>" "
              if fabric == play.bear.fabric_on(part) {
                <em>"just tore"</em>
              } else {
                "{fabric.knack}"
              }
            </span>
            <small>
              if count == 0 { "none" } else { "{count.with_noun("scrap", "scraps")}" }
            </small>
          </label>
        }
      </fieldset>
      <button class="primary">"Sew on the {@choice.name}"</button>
      <small class="key-help">"Choose with the arrow keys, and sew with Enter."</small>
    </form>
  </taps.GuardedDialog>
}

// He lies in an embroidery hoop, with a needle in the part that's being mended.
view Preview(bear: Bear, part: Part) {
  middle = shape.middle_of(part)

  <svg class="preview" viewBox="-82 -86 164 168" role="img" aria-label="How he would look">
    <rect x="-9" y="-85" width="18" height="12" rx="2" fill="#c9a24a" stroke="#7d5a2c"/>
    <circle r="73" fill="#efe0c2" stroke="#7d5a2c" stroke-width="9"/>
    <circle r="73" fill="none" stroke="#d6a868" stroke-width="7"/>
    <Teddy bear={bear}/>
    <g transform="rotate({middle.angle().to_degrees()})" fill="none" stroke-linecap="round">
      <g class="sewing">
        <path d="M72-13q10 14-4 22t-22-4" stroke="#d8433f" stroke-width="1"/>
        <path d="M43-3l30-10.5" stroke="#6b7280" stroke-width="2.2"/>
        <path d="M43-3l30-10.5" stroke="#eef1f6" stroke-width="1"/>
      </g>
    </g>
  </svg>
}
