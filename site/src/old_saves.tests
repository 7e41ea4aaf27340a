// The text that earlier versions saved, which players still have. Keep each in its old format.
import json
import ./rules/bear { Bear, bear_with }

// Takes out what darning added to a save.
pub fn without_darns(saved: Str) -> Text { saved.replace(`,"darns":[]`, "") }

// A save from before there was a map, or any darning.
pub fn save_before_the_map(
  room: Str,
  reel: Int,
  bear: Bear = Bear(),
  picked: List<(Text, Int)> = [],
  is_home: Bool = false,
  name: Str = "",
) -> Text {
  saved = json.fill(
    `{"bear":?,"room":?,"stop":?,"picked":?,"is_home":?,"name":?}`,
    bear,
    room,
    reel,
    picked,
    is_home,
    name,
  )
  without_darns(saved)
}

// He's at the library's third reel, with the attic's first felt and the library's satin.
pub fn library_save() -> Text {
  save_before_the_map("library", 2, bear_with(bag: [:felt, :satin]), [("attic", 0), ("library", 0)])
}

// Bruno is home, with two repairs and no loose scraps.
pub fn brunos_save() -> Text {
  bear = bear_with(wearing: [(:head, :satin), (:left_leg, :rubber)])
  save_before_the_map("nursery", 4, bear, is_home: true, name: "Bruno")
}

// He came home with a torn head, and one felt in the bag.
pub fn torn_homecoming_save() -> Text {
  save_before_the_map("nursery", 4, bear_with(torn: [:head], bag: [:felt]), is_home: true)
}

// This is from before the map too, when a patch could be of the fabric that tore. He's home, and
// his tummy has satin over satin.
pub const satin_over_satin_save = `{"bear":{"conditions":[{"wear":0,"place":""},{"wear":0,"place":""},{"wear":0,"place":""},{"wear":0,"place":""},{"wear":0,"place":""},{"wear":0,"place":""}],"found":["satin","satin"],"repairs":[{"part":"tummy","fabric":"satin","torn_on":"the floor in the attic"},{"part":"tummy","fabric":"satin","torn_on":"a step on the stairs"}]},"room":"nursery","stop":0,"picked":[],"is_home":true,"name":""}`

// This is from after the map, and before darning. He's at the bathroom's second reel, with a rubber
// tummy at 60 and one rubber in the bag.
pub const bathroom_save = `{"bear":{"conditions":[{"wear":0,"place":""},{"wear":0,"place":""},{"wear":0,"place":""},{"wear":40,"place":"the floor in the bathroom"},{"wear":0,"place":""},{"wear":0,"place":""}],"found":["rubber","rubber"],"repairs":[{"part":"tummy","fabric":"rubber","torn_on":"the floor"}]},"room":"bathroom","stop":1,"picked":[],"is_home":false,"name":"","got_to":{"reel":["bathroom",1]}}`
