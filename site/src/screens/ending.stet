// The last screen: his portrait, and the history of his repairs.
import browser
import ../art/cloth { Swatch }
import ../art/portrait { Portrait }
import ../play
import ../rooms/house
import ../rules/bear { Bear }
import ../rules/loose_scraps
import ../rules/part { Part }
import ./house_map { HouseMap }
import ./menus { StartOver }

pub view Ending() {
  // While a repair is chosen, the portrait shows him as he was just after it.
  var chosen: Size? = none
  live sitter = if @chosen is some(count) { play.bear.after_repairs(count) } else { play.bear }
  live name = shown_name(play.game.journey.name)

  <section class="ending">
    <figure>
      <Portrait bear={@sitter} name={@name} quilt={loose_scraps.quilt(play.game.journey)}/>
      <figcaption role="status">
        if @chosen is some(count) {
          "As he was after repair {count}"
        } else {
          "As he came home. Choose a repair to see him as he was."
        }
      </figcaption>
    </figure>
    <div class="sampler story">
      <h1 tabindex="-1" autofocus>"{@name} is home"</h1>
      <Tally/>
      <h2>"His history of repairs"</h2>
      <History bear={play.bear} chosen={edit @chosen}/>
      <div class="row">
        <input
          aria-label="His name"
          placeholder="Give him a name"
          maxlength="18"
          value={play.game.journey.name}
          on.input={play.rename(value)}
        />
        <button class="primary" on.click={save_picture()}>"Save the portrait"</button>
        <button on.click={play.open_map()}>"Map"</button>
        <StartOver/>
      </div>
    </div>
  </section>

  // "Back to bed" shows him as he is now, whichever repair was being shown.
  if play.phase == :map { <HouseMap on.choose={@chosen = none}/> }
}

// A name that's pasted may have characters that an SVG file can't hold. They become spaces.
fn shown_name(typed: Str) -> Text {
  var name = ""
  for char in typed.chars {
    name.push_char(if Int(char) is 0..=0x1f | 0xfffe | 0xffff { ' ' } else { char })
  }

  if name.is_blank() { "Teddy" } else { name.trim() }
}

view Tally() {
  <dl>
    <div><dt>"Repairs"</dt><dd>"{play.bear.repairs.size}"</dd></div>
    <div>
      <dt>"Loose scraps found"</dt>
      <dd>"{loose_scraps.count_found(play.game.journey)} of {house.scrap_count}"</dd>
    </div>
    <div>
      <dt>"Parts still in plush"</dt>
      <dd>"{Part.all.count(part => play.bear.fabric_on(part) == :plush)} of {Part.all.size}"</dd>
    </div>
  </dl>
}

view History(bear: Bear, edit chosen: Size?) {
  if bear.repairs.is_empty() { <p>"He never had a single stitch."</p> }
  <ol>
    for i, repair in bear.repairs key i {
      number = i + 1
      <li>
        <button
          class="plain"
          aria-pressed={@chosen == number}
          on.click={@chosen = if @chosen == number { none } else { number }}
        >
          <span class="count">"{number}"</span>
          <Swatch fabric={repair.fabric}/>
          <span>
            <b>"{repair.part.label}, patched with {repair.fabric.name}"</b>
            <small>
              "The {bear.after_repairs(i).fabric_on(repair.part).name} wore through on {repair.torn_on}."
            </small>
          </span>
        </button>
      </li>
    }
  </ol>
}

fn save_picture() {
  picture = document.get_element_by_id("portrait") else return
  Files.download(File([XMLSerializer().serialize_to_string(picture)], "patchwork-bear.svg"))
}
