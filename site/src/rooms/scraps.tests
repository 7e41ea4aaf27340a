// A way to each loose scrap, for a bear in plain plush who starts at a reel with an empty bag.
import ../rules/room { RoomName }
import ./house
import ./pilot { Pilot }

type Move =
  | roll_to(F64)
  | hop_at(F64)
  | hop_up
  | dress
  | bounce(thumps: Int)
  | ride(foot: F64, top: F64)
  | slide_from(F64)
  | drop_on_felt

data Route { stop: Size, moves: List<Move> }

fn from(stop: Size, moves: List<Move>) -> Route { Route { stop, moves } }

table route_to(room: RoomName, scrap: Int) -> Route? {
  :attic    | 0 => from(0, [:roll_to(800.0)])
  :attic    | 1 => from(1, [:roll_to(1170.0), :hop_up])
  :attic    | 2 => from(1, [:roll_to(1590.0), :hop_up])
  :attic    | 3 => from(3, [:roll_to(1050.0)])
  :attic    | 4 => from(3, [:roll_to(2850.0), :hop_up])
  :stairs   | 0 => from(0, [:roll_to(800.0)])
  :stairs   | 1 => from(0, [:hop_at(540.0), :roll_to(900.0)])
  :stairs   | 2 => from(0, [:roll_to(1400.0)])
  :stairs   | 3 => from(0, [:hop_at(1010.0), :roll_to(1700.0)])
  :stairs   | 4 => from(1, [:dress, :slide_from(2450.0)])
  :library  | 0 => from(0, [:hop_at(680.0), :roll_to(950.0)])
  :library  | 1 => from(0, [:hop_at(680.0), :hop_at(1380.0), :roll_to(1650.0)])
  :library  | 2 => from(0, [:hop_at(680.0), :hop_at(1380.0), :roll_to(2190.0)])
  :library  | 3 => from(1, [:roll_to(900.0)])
  :library  | 4 => from(2, [:roll_to(1200.0), :hop_up])
  :library  | 5 => from(3, [:dress, :drop_on_felt, :roll_to(3250.0), :hop_up])
  :bathroom | 0 => from(1, [:dress, :roll_to(320.0), :bounce(2)])
  :bathroom | 1 => from(2, [:hop_at(1640.0), :hop_at(2010.0), :roll_to(2250.0)])
  :bathroom | 2 => from(2, [:hop_at(1640.0), :hop_at(2010.0), :hop_at(2410.0), :roll_to(2650.0)])
  :bathroom | 3 => from(3, [:dress, :roll_to(3540.0), :bounce(2)])
  :laundry  | 0 => from(1, [:dress, :ride(1000.0, 1900.0)])
  :laundry  | 1 => from(1, [:dress, :ride(1000.0, 1900.0)])
  :laundry  | 2 => from(2, [:roll_to(2180.0), :hop_up])
  :laundry  | 3 => from(2, [:dress, :slide_from(2850.0)])
  :nursery  | 0 => from(2, [:hop_at(1440.0), :roll_to(1150.0)])
  :nursery  | 1 => from(2, [:dress, :ride(2150.0, 2910.0)])
  :nursery  | 2 => from(3, [:dress, :slide_from(3550.0)])
  _         | _ => none
}

fn make_move(edit pilot: Pilot, move: Move) {
  match move {
    :roll_to(x) => pilot.roll_to(x)
    :hop_at(x) => pilot.hop_at(x)
    :hop_up => {
      pilot.hold(:still, 0.6)
      pilot.game.tumble.hop()
      pilot.hold(:still, 1.0)
    }
    :dress => pilot.dress()
    :bounce(thumps) => {
      pilot.bounce(:rubber, thumps)
      pilot.hold(:still, 1.0)
    }
    :ride(foot, top) => pilot.ride_belt(foot, top, :corduroy)
    :slide_from(x) => pilot.slide_from(x, :satin)
    :drop_on_felt => pilot.drop_on(:felt)
  }
}

test "each of the 27 loose scraps can be reached without a mishap, on a slow screen or a fast one" {
  frame_rate = each(30.0, 60.0, 144.0)
  room = each(RoomName.all)
  for scrap in 0..house.room_named(room).scraps.size {
    route = route_to(room, scrap) else panic("scrap {scrap} {room.phrase} needs a route")
    var pilot = Pilot(room, route.stop, frame_rate: frame_rate)
    for move in route.moves { make_move(edit pilot, move) }
    expect pilot.game.journey.picked.has((room, scrap)) and pilot.mishap is none
  }
}

expect house.scrap_count == 27
