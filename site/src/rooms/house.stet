import ../rules/room { Room, RoomName }
import ./attic
import ./bathroom
import ./laundry
import ./library
import ./nursery
import ./stairs

pub fn room_named(name: RoomName) -> Room {
  claim result.scraps.size == name.scrap_count and result.reels.size == name.reel_count

  layout = match name {
    :attic => attic.layout
    :stairs => stairs.layout
    :library => library.layout
    :bathroom => bathroom.layout
    :laundry => laundry.layout
    :nursery => nursery.layout
  }

  layout.walled()
}

pub const scrap_count = RoomName.all.sum(name => name.scrap_count)
