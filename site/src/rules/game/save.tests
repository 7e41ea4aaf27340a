import ../../old_saves { bathroom_save, save_before_the_map, without_darns }
import ../bear { bear_with }
import ../place { places }
import ../vector { at }

test "a saved reel that the room doesn't have becomes its first" {
  expect Game(journey_with(reel: 99)).position() == at(210.0, 512.0)
}

test "a saved journey is refused if play couldn't have made it" {
  bear = bear_with(bag: [:felt, :satin, :rubber])
  journey = journey_with(room: :stairs, bear: bear, picked: [(:attic, 0), (:stairs, 4)])
  saved = json.encode(journey)
  expect json.try_decode<Journey>(saved) == journey

  (honest, forged) = each(
    (`"satin"`, `"plush"`),
    (`["stairs",4]`, `["attic",0]`),
    (`["stairs",4]`, `["stairs",5]`),
    (`["stairs",4]`, `["stairs",-1]`),
    (`["stairs",4]`, `["library",4]`),
    (`["stairs",4]`, `["stairs",4],["stairs",3],["stairs",2]`),
    (`"is_home":false`, `"is_home":true`),
    (`"wear":0`, `"wear":101`),
  )
  expect saved.contains(honest)
  expect json.try_decode<Journey>(saved.replace(honest, forged)) is none
}

test "a saved journey is refused if he, or a scrap that he took, is beyond where he has got" {
  var journey = journey_with(:library, 2, bear_with(bag: [:satin]), picked: [(:library, 0)])
  journey.move_to(:reel(:stairs, 1))
  saved = json.encode(journey)
  expect json.try_decode<Journey>(saved) == journey

  (honest, forged) = each(
    (`"room":"stairs","stop":1`, `"room":"library","stop":3`),
    (`"room":"stairs","stop":1`, `"room":"bathroom","stop":0`),
    (`["library",0]`, `["bathroom",0]`),
    (`["library",2]`, `["stairs",2]`),
    (`["library",2]`, `["library",4]`),
    (`,"got_to":{"reel":["library",2]}`, ""),
  )
  expect saved.contains(honest)
  expect json.try_decode<Journey>(saved.replace(honest, forged)) is none
}

test "a saved homecoming is refused if he hasn't got home, or isn't in the nursery" {
  saved = json.encode(Save { room: :nursery, is_home: true, got_to: :bed })
  expect json.try_decode<Journey>(saved) is not none
  expect json.try_decode<Journey>(saved.replace(`"bed"`, `{"reel":["nursery",4]}`)) is none
  expect json.try_decode<Journey>(saved.replace("nursery", "attic")) is none
}

test "a journey from before the map has got as far as its own reel, or home" {
  (saved, furthest): (Text, Place) = each(
    (save_before_the_map("attic", 0), :reel(:attic, 0)),
    (save_before_the_map("library", 2), :reel(:library, 2)),
    (save_before_the_map("library", 4), :reel(:library, 0)),
    (save_before_the_map("nursery", 4), :reel(:nursery, 4)),
    (save_before_the_map("nursery", 0, is_home: true), :bed),
  )
  journey = json.decode<Journey>(saved)
  expect journey.furthest == furthest and Game(journey).journey.furthest == furthest
  expect without_darns(json.encode(journey)) == saved
}

test "a journey from before there was darning is read with its whole bag" {
  journey = json.decode<Journey>(bathroom_save)
  expect journey.bear.scraps_of(:rubber) == 1 and journey.bear.can_darn(:tummy)
  expect without_darns(json.encode(journey)) == bathroom_save
}

// A plain model of which saves are read. It numbers the places from 0 to 24.
fn is_readable(save: Save) -> Bool {
  first = places.find(:reel(save.room, 0)) else panic("every room has a reel")
  here = if save.is_home {
    24
  } else if save.stop < save.room.reel_count {
    first + save.stop
  } else {
    first
  }

  furthest = if save.got_to is some(place) { places.find(place) else return false } else { here }
  here <= furthest
    and (save.room == :nursery or not save.is_home)
    and Set.of(save.picked).size == save.picked.size
    and save.picked.size <= save.bear.found.size
    and save.picked.all(((room, number)) => {
      0 <= number < room.scrap_count and places[..furthest + 1].has(:reel(room, 0))
    })
}

test "however a save spells its places, it's read just when a plain model says, as the same text" {
  bear = bear_with(bag: [:felt, :felt])
  picked: List<(RoomName, Int)> = each(
    [],
    [(:attic, 4)],
    [(:attic, 5)],
    [(:attic, -1)],
    [(:library, 0), (:attic, 0)],
    [(:attic, 0), (:nursery, 2)],
    [(:attic, 1), (:attic, 1)],
    [(:attic, 0), (:attic, 1), (:attic, 2)],
  )
  (room, is_home) = (each(RoomName.all), each(false, true))
  for stop in 0..7 {
    for got_to in [none, some(Place.reel(:library, 4))] + places.map(place => some(place)) {
      save = Save { bear, room, stop, picked, is_home, got_to }
      text = json.encode(save)
      journey = json.try_decode<Journey>(text)
      expect (journey is not none) == is_readable(save)
      if journey is some(it) { expect json.encode(it) == text }
    }
  }
}

test "once he's playing, a reel that the room doesn't have is saved as its first" {
  is_home = each(false, true)
  journey = json.decode<Journey>(save_before_the_map("nursery", 99, is_home: is_home))
  expect without_darns(json.encode(Game(journey).journey))
    == save_before_the_map("nursery", 0, is_home: is_home)
}
