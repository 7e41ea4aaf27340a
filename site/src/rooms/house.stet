import ../rules/room { Room, RoomName }
import ./attic
import ./bathroom
import ./laundry
import ./library
import ./nursery
import ./stairs

pub fn room_named(name: RoomName) -> Room {
  layout = match name {
    :attic => attic.layout
    :stairs => stairs.layout
    :library => library.layout
    :bathroom => bathroom.layout
    :laundry => laundry.layout
    :nursery => nursery.layout
  }

  layout.walled()
}

pub fn scrap_count() -> Int { RoomName.all.sum(name => room_named(name).scraps.size) }
