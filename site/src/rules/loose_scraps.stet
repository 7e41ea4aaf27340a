// Which of the house's loose scraps he has taken, for the room's label, the map and the quilt.
import ../rooms/house
import ./fabric { Patch }
import ./game { Journey }
import ./room { RoomName }

// How many of the house's loose scraps he has found.
pub fn count_found(journey: Journey) -> Int {
  claim result == journey.picked.size and result <= house.scrap_count

  proof pigeonhole_in_range(
    journey.picked,
    ((room, number)) => scraps_before(room) + number,
    0,
    house.scrap_count,
  )
  journey.picked.size
}

pub data LooseScrap { fabric: Patch, is_taken: Bool }

// A room's loose scraps, in the order that the map shows them.
pub fn in_room(journey: Journey, room: RoomName) -> List<LooseScrap> {
  claim result.size == room.scrap_count
  claim every number in 0..result.size {
    result[number].is_taken == journey.picked.has((room, number))
  }

  scraps = house.room_named(room).scraps
  List.filled_by(scraps.size, number => {
    LooseScrap { fabric: scraps[number].fabric, is_taken: journey.picked.has((room, number)) }
  })
}

// A square for each of the house's loose scraps, which has its fabric once he has taken it.
pub fn quilt(journey: Journey) -> List<Patch?> {
  claim result.size == house.scrap_count
  claim every room: RoomName {
    every number in 0..room.scrap_count {
      (result[scraps_before(room) + number] is not none) == journey.picked.has((room, number))
    }
  }

  RoomName.all
    .flat_map(room => in_room(journey, room))
    .map(scrap => if scrap.is_taken { scrap.fabric } else { none })
}

// How many of a room's loose scraps he has taken, as in "3 of 5".
pub fn tally_in(journey: Journey, room: RoomName) -> Text {
  "{journey.picked.count(taken => taken.0 == room)} of {room.scrap_count}"
}

spec fn scraps_before(room: RoomName) -> Int {
  RoomName.all.sum(other => if Int(other) < Int(room) { other.scrap_count } else { 0 })
}
