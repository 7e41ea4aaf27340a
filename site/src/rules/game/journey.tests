import ../../old_saves { bathroom_save, save_before_the_map, without_darns }
import ../bear { bear_with }
import ../vector { at }

test "a saved reel that the room doesn't have becomes its first" {
  expect Game(Journey { reel: 99 }).position() == at(210.0, 512.0)
}

test "a saved journey is refused if play couldn't have made it" {
  bear = bear_with(bag: [:felt, :satin, :rubber])
  journey = Journey { bear, room: :stairs, picked: [(:attic, 0), (:stairs, 4)] }
  saved = json.encode(journey)
  expect json.try_decode<Journey>(saved) == journey

  (honest, forged) = each(
    (`"satin"`, `"plush"`),
    (`["stairs",4]`, `["attic",0]`),
    (`["stairs",4]`, `["stairs",5]`),
    (`["stairs",4]`, `["stairs",-1]`),
    (`["stairs",4]`, `["library",4]`),
    (`["stairs",4]`, `["stairs",4],["stairs",3],["stairs",2]`),
    (`"is_home":false`, `"is_home":true`),
    (`"wear":0`, `"wear":101`),
  )
  expect saved.contains(honest)
  expect json.try_decode<Journey>(saved.replace(honest, forged)) is none
}

test "a saved journey is refused if he, or a scrap that he took, is beyond where he has got" {
  journey = Journey {
    bear: bear_with(bag: [:satin]),
    room: :stairs,
    reel: 1,
    picked: [(:library, 0)],
    got_to: :reel(:library, 2),
  }

  saved = json.encode(journey)
  expect json.try_decode<Journey>(saved) == journey

  (honest, forged) = each(
    (`"room":"stairs","stop":1`, `"room":"library","stop":3`),
    (`"room":"stairs","stop":1`, `"room":"bathroom","stop":0`),
    (`["library",0]`, `["bathroom",0]`),
    (`["library",2]`, `["stairs",2]`),
    (`["library",2]`, `["library",4]`),
    (`,"got_to":{"reel":["library",2]}`, ""),
  )
  expect saved.contains(honest)
  expect json.try_decode<Journey>(saved.replace(honest, forged)) is none
}

test "a saved homecoming is refused if he hasn't got home, or isn't in the nursery" {
  saved = json.encode(Journey { room: :nursery, is_home: true, got_to: :bed })
  expect json.try_decode<Journey>(saved) is not none
  expect json.try_decode<Journey>(saved.replace(`"bed"`, `{"reel":["nursery",4]}`)) is none
  expect json.try_decode<Journey>(saved.replace("nursery", "attic")) is none
}

test "a journey from before the map has got as far as its own reel, or home" {
  (saved, furthest): (Text, Place) = each(
    (save_before_the_map("attic", 0), :reel(:attic, 0)),
    (save_before_the_map("library", 2), :reel(:library, 2)),
    (save_before_the_map("library", 4), :reel(:library, 0)),
    (save_before_the_map("nursery", 4), :reel(:nursery, 4)),
    (save_before_the_map("nursery", 0, is_home: true), :bed),
  )
  journey = json.decode<Journey>(saved)
  expect journey.furthest() == furthest and Game(journey).journey.furthest() == furthest
  expect without_darns(json.encode(journey)) == saved
}

test "a journey from before there was darning is read with its whole bag" {
  journey = json.decode<Journey>(bathroom_save)
  expect journey.bear.scraps_of(:rubber) == 1 and journey.bear.can_darn(:tummy)
  expect without_darns(json.encode(journey)) == bathroom_save
}
