// The Patchwork Tumble: roll a teddy bear through a house, and mend him as he tears.
import widgets/dialog
import ./art/cloth
import ./keys
import ./play
import ./rules/bear { Bear }
import ./rules/game { Game }
import ./screens/ending { Ending }
import ./screens/house_map { HouseMap }
import ./screens/hud { Hud }
import ./screens/mending { Mending }
import ./screens/menus
import ./screens/stage { Stage }

// A bear is only ever thrown away after the player has agreed to it.
claim before play.start_over() { dialog.confirm returned true }

// Nor can other code get round that, by swapping the whole game for another.
claim never uses Game.new except [play.start_over, play.saved_game, Game.arrive_at]

// Only the mending dialog makes a repair.
claim never uses Bear.mend except [Mending]

// A darn is made only by play.sew_darn, and only a key or a part's box asks for one.
claim never uses Bear.darn except [play.sew_darn]
claim never uses play.sew_darn except [keys.press, Hud]

// Only the map takes him back.
claim never uses Game.go_back_to except [HouseMap]

// He finds scraps and takes knocks only in a frame of play.
claim never uses Bear.collect except [Game.advance]
claim never uses Bear.take_damage except [Game.advance]

view Page() {
  <main on.keydown={keys.press(event)} on.keyup={keys.release(event)}>
    if play.is_at_ending { <Ending/> } else { <House/> }
    <dialog.ConfirmDialog/>
  </main>
}

view House() {
  <svg class="weaves" aria-hidden="true"><cloth.Weaves/></svg>
  <Stage/>
  if play.phase == :title { <menus.Title/> } else { <Hud/> }
  if play.phase == :paused { <menus.Paused/> }
  if play.phase == :map { <HouseMap/> }
  if play.phase == :mending and play.bear.part_to_mend() is some(part) {
    <Mending key={part} part={part}/>
  }
}
