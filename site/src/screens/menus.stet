// The first screen and the pause menu, which both explain the fabrics and the keys.
import widgets/dialog
import ../art/cloth { Swatch }
import ../art/needle { Needle }
import ../art/teddy { Teddy }
import ../keys
import ../play
import ../rules/bear { Bear }
import ../rules/fabric { Fabric, patches }
import ../rules/game { Journey }
import ../rules/part { Part }

const cover_star = well_mended_bear()

fn well_mended_bear() -> Bear {
  var bear = Bear()
  for i, part in [Part.left_arm, :tummy, :right_leg, :right_arm] {
    bear.collect(patches[i])
    bear.take_damage(part, 100, "the cover")
    _ = bear.mend(part, patches[i])
  }

  bear
}

fn invitation(journey: Journey) -> Text {
  if journey.place == :bed { return "See his portrait" }
  if journey == Journey() { "Start rolling" } else { "Continue {journey.place.room().phrase}" }
}

pub view Title() {
  live has_begun = play.saved_journey != Journey()

  <section class="title">
    <div class="sampler cover">
      <svg viewBox="-58 -56 116 112" role="img" aria-label="A patchwork teddy bear">
        <g class="rocking">
          <Teddy bear={if @has_begun { play.saved_journey.bear } else { cover_star }}/>
        </g>
      </svg>
      <div class="blurb">
        <h1><small>"The"</small>" Patchwork Tumble"</h1>
        <p>
          "He's been left in the attic, and it's nearly bedtime. Roll him home. Hard landings wear "
          "through whichever part hits first, and each patch that you sew on changes how that side lands."
        </p>
        if play.has_given_way {
          <p role="alert">
            <b>"His journey has gone on in another tab, so this one has stopped."</b>
          </p>
        }
        if play.is_save_refused {
          <p role="alert"><b>"The saved journey couldn't be read, so he'll start afresh."</b></p>
        }
        <div class="row">
          <button class="primary" autofocus on.click={play.take_up_journey()}>
            {invitation(play.saved_journey)}
          </button>
          if @has_begun { <StartOver/> }
        </div>
      </div>
      <Guide/>
    </div>
  </section>
}

pub view Paused() {
  <dialog.Dialog
    class="sampler paused"
    aria-label="Paused"
    on.close={play.carry_on()}
    on.keydown={keys.press_in_menu(event)}
  >
    <h2>"Paused"</h2>
    <Guide/>
    <div class="row">
      <button class="primary" autofocus on.click={play.carry_on()}>"Carry on"</button>
      <button on.click={play.open_map()}>"Map"</button>
      <button on.click={play.return_to_reel()}>"Back to the last reel"</button>
      <StartOver/>
    </div>
  </dialog.Dialog>
}

pub view StartOver() {
  action ask() {
    skip if running

    asked_about = copy play.saved_journey
    is_sure = await dialog.confirm(
      "Start again with a new bear?",
      detail: "This one's patches and history will be lost.",
      accept: "Start again",
      is_destructive: true,
    )

    // A yes doesn't cover a journey that another tab saved while the question was open.
    if is_sure and play.saved_journey == asked_about { play.start_over() }
  }

  <button on.click={ask()}>"New bear"</button>
}

view Guide() {
  <div class="guide">
    // This comes first, so that a small phone shows it before any scrolling.
    <p class="darning"><Needle/>"A tap on a box with a needle darns that part for one scrap."</p>
    <ul class="fabrics">
      for fabric in patches {
        <li><Swatch fabric={fabric}/><span><b>{fabric.label}</b>" {fabric.knack}"</span></li>
      }
    </ul>
    <ul class="keys">
      <li><kbd>"←"</kbd><kbd>"→"</kbd>"Hold to roll, tap to turn"</li>
      <li><kbd>"↑"</kbd>"Hop"</li>
      <li><kbd>"↓"</kbd>"Thump down hard"</li>
      <li class="keyboard-only"><kbd>"N"</kbd>"Darn"</li>
      <li class="keyboard-only"><kbd>"R"</kbd>"Back to the last reel"</li>
      <li class="keyboard-only"><kbd>"M"</kbd>"Map"</li>
    </ul>
  </div>
}
