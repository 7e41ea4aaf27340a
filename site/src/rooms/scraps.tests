// A way to each loose scrap, for a bear in plain plush who starts at a reel with an empty bag.
import random
import ../rules/loose_scraps
import ../rules/room { RoomName }
import ./house
import ./pilot { Pilot }

type Move =
  | roll_to(F64)
  | hop_at(F64)
  | hop_up
  | dress
  | bounce(thumps: Int)
  | ride(foot: F64, top: F64)
  | slide_from(F64)
  | drop_on_felt
  | bounce_up(wall: F64, thumps: Int)
  | rest
  | go_back

data Route { reel: Size, moves: List<Move> }

fn from(reel: Size, moves: List<Move>) -> Route { Route { reel, moves } }

table route_to(room: RoomName, scrap: Int) -> Route? {
  :attic    | 0 => from(0, [:roll_to(800.0)])
  :attic    | 1 => from(1, [:roll_to(1170.0), :hop_up])
  :attic    | 2 => from(1, [:roll_to(1590.0), :hop_up])
  :attic    | 3 => from(3, [:roll_to(1050.0)])
  :attic    | 4 => from(3, [:roll_to(2850.0), :hop_up])
  :stairs   | 0 => from(0, [:roll_to(800.0)])
  :stairs   | 1 => from(0, [:hop_at(540.0), :roll_to(900.0)])
  :stairs   | 2 => from(0, [:roll_to(1400.0)])
  :stairs   | 3 => from(0, [:hop_at(1010.0), :roll_to(1700.0)])
  :stairs   | 4 => from(1, [:dress, :slide_from(2450.0)])
  :library  | 0 => from(0, [:hop_at(680.0), :roll_to(950.0)])
  :library  | 1 => from(0, [:hop_at(680.0), :hop_at(1380.0), :roll_to(1650.0)])
  :library  | 2 => from(0, [:hop_at(680.0), :hop_at(1380.0), :roll_to(2190.0)])
  :library  | 3 => from(1, [:roll_to(900.0)])
  :library  | 4 => from(2, [:roll_to(1200.0), :hop_up])
  :library  | 5 => from(3, [:dress, :drop_on_felt, :roll_to(3250.0), :hop_up])
  :bathroom | 0 => from(1, [:dress, :roll_to(320.0), :bounce(2)])
  :bathroom | 1 => from(2, [:hop_at(1640.0), :hop_at(2010.0), :roll_to(2250.0)])
  :bathroom | 2 => from(2, [:hop_at(1640.0), :hop_at(2010.0), :hop_at(2410.0), :roll_to(2650.0)])
  :bathroom | 3 => from(3, [:dress, :roll_to(3540.0), :bounce(2)])
  :laundry  | 0 => from(1, [:dress, :ride(1000.0, 1900.0)])
  :laundry  | 1 => from(1, [:dress, :ride(1000.0, 1900.0)])
  :laundry  | 2 => from(2, [:roll_to(2180.0), :hop_up])
  :laundry  | 3 => from(2, [:dress, :slide_from(2850.0)])
  :nursery  | 0 => from(2, [:hop_at(1440.0), :roll_to(1150.0)])
  :nursery  | 1 => from(2, [:dress, :ride(2150.0, 2910.0)])
  :nursery  | 2 => from(3, [:dress, :slide_from(3550.0)])
  _         | _ => none
}

fn make_move(edit pilot: Pilot, move: Move) {
  match move {
    :roll_to(x) => pilot.roll_to(x)
    :hop_at(x) => pilot.hop_at(x)
    :hop_up => {
      pilot.hold(:still, 0.6)
      pilot.game.tumble.hop()
      pilot.hold(:still, 1.0)
    }
    :dress => pilot.dress()
    :bounce(thumps) => {
      pilot.bounce(:rubber, thumps)
      pilot.hold(:still, 1.0)
    }
    :ride(foot, top) => pilot.ride_belt(foot, top, :corduroy)
    :slide_from(x) => pilot.slide_from(x, :satin)
    :drop_on_felt => pilot.drop_on(:felt)
    :bounce_up(wall, thumps) => pilot.bounce_up(wall, :rubber, thumps)
    :rest => pilot.hold(:still, 1.5)
    :go_back => pilot.game.return_to_reel()
  }
}

test "each of the 27 loose scraps can be reached without a mishap, on a slow screen or a fast one" {
  frame_rate = each(30.0, 60.0, 144.0)
  room = each(RoomName.all)
  for scrap in 0..house.room_named(room).scraps.size {
    route = route_to(room, scrap) else panic("scrap {scrap} {room.phrase} needs a route")
    var pilot = Pilot(room, route.reel, frame_rate: frame_rate)
    for move in route.moves { make_move(edit pilot, move) }
    expect pilot.game.journey.picked.has((room, scrap)) and pilot.mishap is none
  }
}

// A way from a room's first reel, past all of its scraps, to where he can roll to the door.
fn tour_of(room: RoomName) -> List<Move> {
  match room {
    :attic => [
      :roll_to(1000.0), :go_back, :roll_to(1170.0), :hop_up, :roll_to(1590.0), :hop_up,
      :roll_to(2400.0), :rest, :roll_to(1050.0), :go_back, :roll_to(2850.0), :hop_up,
    ]
    :stairs => [:hop_at(510.0), :roll_to(2000.0), :dress, :slide_from(2450.0)]
    :library => [
      :hop_at(680.0), :hop_at(1380.0), :roll_to(2190.0), :rest, :roll_to(1850.0), :go_back,
      :roll_to(200.0), :rest, :go_back, :roll_to(1200.0), :hop_up, :roll_to(1900.0), :dress,
      :drop_on_felt, :roll_to(3250.0), :hop_up,
    ]
    :bathroom => [
      :roll_to(700.0), :dress, :roll_to(320.0), :bounce(2), :roll_to(700.0), :rest, :dress,
      :bounce_up(1050.0, 1), :roll_to(1380.0), :go_back, :hop_at(1640.0), :hop_at(2010.0),
      :hop_at(2410.0), :hop_at(2810.0), :roll_to(3300.0), :dress, :roll_to(3540.0), :bounce(2),
      :dress, :bounce_up(3700.0, 2),
    ]
    :laundry => [
      :roll_to(620.0), :dress, :ride(1000.0, 1900.0), :roll_to(2380.0), :go_back, :roll_to(2180.0),
      :hop_up, :dress, :slide_from(2850.0), :dress, :ride(6000.0, 6500.0),
    ]
    :nursery => [
      :roll_to(660.0), :dress, :bounce_up(1000.0, 1), :bounce_up(1420.0, 2), :roll_to(1760.0),
      :go_back, :hop_at(1440.0), :roll_to(1150.0), :dress, :ride(2150.0, 2910.0), :roll_to(3160.0),
      :dress, :slide_from(3550.0), :dress, :drop_on_felt,
    ]
  }
}

// How a hop turns out depends on the patches that he has by then, so this varies each spot a little
// until a tour works.
fn tour(start: Pilot) -> Pilot? {
  room = start.game.journey.place.room()
  var rng = random.new(1)
  for _ in 0..100 {
    var pilot = copy start
    for move in tour_of(room) {
      if pilot.is_done() or (move == :dress and pilot.game.reel().basket is none) { break }
      shift = rng.float() * 40.0 - 20.0
      make_move(edit pilot, match move {
        :roll_to(x) => :roll_to(x + shift)
        :hop_at(x) => :hop_at(x + shift)
        else => move
      })
    }

    pilot.leave()
    found = pilot.game.journey.picked.size - start.game.journey.picked.size
    if pilot.has_left and found == room.scrap_count { return pilot }
  }

  none
}

test "there's a way for one bear to collect all 27 on his way home" {
  var pilot = Pilot(:attic)
  for room in RoomName.all {
    pilot = tour(pilot) else panic("no tour worked {room.phrase}")
    pilot.game.go_through_door()
    pilot.has_left = false
  }

  expect pilot.game.journey.place == :bed and loose_scraps.count_found(pilot.game.journey) == 27
}

expect house.scrap_count == 27
