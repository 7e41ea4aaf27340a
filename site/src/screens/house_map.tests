import test_tabs { BoundingBox, BrowserTab, becomes_true, css, open_tab, wait }
import ../helpers {
  bag, by_the_door, drawn_fabrics, expect_play_to_go_on, fetch_the_first_felt, hero_position, hold,
  is_inside, roll_into_the_library, roll_until, sew, start, take_up, take_up_on_touch_screen,
  take_up_saved, tally, use_control, window_box,
}
import ../old_saves { brunos_save, library_save, torn_homecoming_save }
import ../rooms/house
import ../rules/bear { bear_with }
import ../rules/game { journey_with }
import ../rules/vector { at }

with test_tabs

// How many reels can be chosen in each room.
fn offered(tab: BrowserTab) -> List<Int> {
  RoomName.all.map(room => tab.count(css(".{room.name} .reel:not([disabled])")))
}

// The swatches in a room, such as "felt" for one that's filled and "(felt)" for an outline.
fn scraps_shown(tab: BrowserTab, room: RoomName) -> Text {
  List
    .filled_by(tab.count(css(".{room.name} li")), i => {
      path = css(".{room.name} li:nth-child({i + 1}) path")
      (fill, stroke) = (tab.attribute(path, "fill") else "", tab.attribute(path, "stroke") else "")
      match (fill, stroke) {
        ("none", "#f58fb4") => "(satin)"
        ("none", "#58a862") => "(corduroy)"
        ("none", "#35b3dc") => "(rubber)"
        ("none", "#9a72dc") => "(felt)"
        else => fill.replace("url(#", "").replace(")", "")
      }
    })
    .join(" ")
}

fn marked(tab: BrowserTab) -> Text {
  expect tab.count(css(".token")) == 1 and tab.count(css("[aria-current=location] .token")) == 1
  tab.name_of(css(".map [aria-current=location]"))
}

fn is_map_open(tab: BrowserTab) -> Bool { tab.is_visible("The house") }

fn expect_a_new_bears_map(tab: BrowserTab) {
  expect tab.texts(css(".map .tally")) == ["0 of 5"]
  expect scraps_shown(tab, :attic) == "(felt) (corduroy) (rubber) (felt) (satin)"
  expect offered(tab) == [1, 0, 0, 0, 0, 0] and tab.count(css(".reel")) == 4
  expect marked(tab) == "The Attic, reel 1"
  expect tab.texts(css(".unlit"))
    == ["The Stairs", "The Library", "The Bathroom", "The Laundry", "The Nursery"]
  expect tab.count(css(".unlit svg")) == 0 and not tab.is_visible("Back to bed")
}

test "a new bear's map has only the attic lit, and the play goes on once it's closed" {
  tab = start()
  tab.press("m")
  expect_a_new_bears_map(tab)
  use_control(tab, each("escape", "m", "shift+m", "Close"))
  expect_play_to_go_on(tab)
}

test "the map holds him in the air, and forgets the keys that were down" {
  tab = start()
  tab.key_down("right")
  tab.press("up")
  wait(300ms)
  tab.press("m")
  held_at = hero_position(tab)
  wait(1s)
  expect is_map_open(tab) and hero_position(tab) == held_at
  tab.click("Close")
  expect hero_position(tab) == held_at
  wait(3s)
  expect hero_position(tab).y > 505.0 and hero_position(tab).x < 450.0
}

test "a map that's opened from the pause menu closes to it, and the next one doesn't" {
  tab = start()
  tab.click("Pause")
  (way_in, way_out) = each(("Map", "escape"), ("Map", "m"), ("m", "Close"))
  use_control(tab, way_in)
  expect is_map_open(tab) and not tab.is_visible("Paused")
  use_control(tab, way_out)
  expect tab.is_visible("Paused") and not is_map_open(tab)
  tab.click("Carry on")
  use_control(tab, "m")
  use_control(tab, way_out)
  expect_play_to_go_on(tab)
}

test "a reel that's chosen from the pause menu's map starts the play" {
  tab = start()
  for button in ["Pause", "Map", "The Attic, reel 1"] { tab.click(button) }
  expect_play_to_go_on(tab)
}

test "M does nothing at the first screen, with Ctrl, or in the mending dialog" {
  tab = take_up(journey_with(bear: bear_with(torn: [:head], bag: [:felt])))
  tab.press("m")
  expect tab.is_visible("His head has torn!") and not is_map_open(tab)
  sew(tab, "felt")
  tab.press("ctrl+m")
  expect_play_to_go_on(tab)
  tab.reload()
  tab.press("m")
  expect not is_map_open(tab)
}

// Goes back to the attic's first reel, and rolls over where the felt was to its second.
fn revisit_the_attic() -> BrowserTab {
  tab = take_up_saved(library_save())
  tab.set_frame_rate(20)
  tab.press("m")
  expect offered(tab) == [4, 3, 3, 0, 0, 0] and marked(tab) == "The Library, reel 3"
  tab.click("The Attic, reel 1")
  expect hero_position(tab).x == 210.0
  roll_until(tab, () => hero_position(tab).x > 950.0)
  tab.key_up("right")
  tab
}

test "going back keeps his bag, what he took and how far he got, through a reload too" {
  tab = revisit_the_attic()
  expect bag(tab) == ["1", "0", "0", "1"] and tally(tab) == "1 of 5"
  tab.reload()
  tab.click("Continue in the attic")
  tab.press("m")
  expect offered(tab) == [4, 3, 3, 0, 0, 0] and marked(tab) == "The Attic, reel 2"
  expect tab.texts(css(".map .tally")) == ["1 of 5", "0 of 5", "1 of 6"]
  expect scraps_shown(tab, :attic) == "felt (corduroy) (rubber) (felt) (satin)"
  expect scraps_shown(tab, :stairs) == "(corduroy) (rubber) (felt) (satin) (corduroy)"
  expect scraps_shown(tab, :library) == "satin (rubber) (corduroy) (felt) (corduroy) (rubber)"
  expect tab.name_of(css(".library li:first-child")) == "Satin, found"
  expect tab.name_of(css(".library li:last-child")) == "Rubber, not found yet"
}

test "he can fetch a scrap that he missed, and a door that he goes through again loses him nothing" {
  set_time_limit(120s)
  tab = revisit_the_attic()
  tab.press("m")
  tab.click("The Attic, reel 4")
  tab.key_down("left")
  expect becomes_true(10s, () => tally(tab) == "2 of 5")
  tab.key_up("left")
  expect bag(tab) == ["1", "0", "0", "2"]

  tab.press("m")
  tab.click("The Stairs, reel 3")
  roll_into_the_library(tab)
  tab.press("m")
  expect marked(tab) == "The Library, reel 1"
  expect tab.is_enabled("The Library, reel 3") and tab.is_disabled("The Library, reel 4")
}

test "a room is lit as soon as he's through its door, and not before" {
  set_time_limit(120s)
  tab = take_up(by_the_door())
  tab.set_frame_rate(20)
  tab.press("m")
  expect offered(tab) == [4, 3, 0, 0, 0, 0] and tab.count(css(".unlit")) == 4
  tab.press("m")
  roll_into_the_library(tab)
  tab.press("m")
  expect offered(tab) == [4, 3, 1, 0, 0, 0] and tab.count(css(".unlit")) == 3
}

test "each reel on the map puts him at that reel, and is saved at once" {
  set_time_limit(120s)
  tab = take_up(journey_with(room: :nursery, reel: 4))
  room = each(RoomName.all)
  for number, reel in house.room_named(room).reels {
    tab.press("m")
    expect not tab.is_visible("Back to bed")
    tab.click("{room.title}, reel {number + 1}")
    expect hero_position(tab) == reel.spot - at(0.0, 48.0)
    tab.reload()
    tab.click("Continue {room.phrase}")
    expect hero_position(tab) == reel.spot - at(0.0, 48.0)
  }
}

test "when one of two tabs chooses a reel, the other's map gives way to the first screen" {
  first = take_up_saved(library_save())
  second = open_tab("/")
  second.click("Continue in the library")
  wait(1s)
  for tab in [first, second] { tab.press("m") }
  expect is_map_open(first) and is_map_open(second)
  first.click("The Stairs, reel 1")
  expect not is_map_open(second) and first.texts(css("h1")) == ["The Stairs"]
  second.click("Continue on the stairs")
  expect_play_to_go_on(second)
}

test "a bear who has been home can go out for a scrap and back to bed, until there's a new bear" {
  tab = take_up_saved(brunos_save())
  history = tab.texts(css("ol li"))
  tab.click("Map")
  expect offered(tab) == [4, 3, 4, 4, 4, 5] and marked(tab) == "Back to bed"
  tab.click("Close")

  fetch_the_first_felt(tab)
  expect tab.is_visible("Bruno is home") and tab.texts(css("dd")) == ["2", "1 of 27", "4 of 6"]
  expect history.size == 2 and tab.texts(css("ol li")) == history
  tab.reload()
  tab.click("See his portrait")

  tab.click("New bear")
  tab.click("Start again")
  tab.press("m")
  expect_a_new_bears_map(tab)
  tab.reload()
  tab.click("Start rolling")
  tab.press("m")
  expect_a_new_bears_map(tab)
}

test "while he's out again, the first screen says where, and the bed still waits for him" {
  tab = take_up_saved(brunos_save())
  tab.press("m")
  tab.click("The Library, reel 2")
  tab.reload()
  tab.click("Continue in the library")
  for button in ["Pause", "Map"] { tab.click(button) }
  expect offered(tab) == [4, 3, 4, 4, 4, 5] and marked(tab) == "The Library, reel 2"
  tab.click("Back to bed")
  expect tab.is_visible("Bruno is home") and tab.count(css("dialog")) == 0
}

test "the map closes to the ending as it was, but going back to bed shows him as he is now" {
  tab = take_up_saved(brunos_save())
  tab.click(css("ol li:first-child button"))
  for way_out in ["Close", "escape", "m"] {
    tab.click("Map")
    expect is_map_open(tab)
    use_control(tab, way_out)
    expect not is_map_open(tab) and tab.is_visible("As he was after repair 1")
  }

  tab.click("Map")
  tab.click("Back to bed")
  expect not tab.is_visible("As he was after repair 1")
  expect drawn_fabrics(tab, "#portrait") == ["satin", "plush", "plush", "plush", "rubber", "plush"]
}

test "an M in his name is only a letter, and one under the question of a new bear does nothing" {
  tab = take_up(journey_with(room: :nursery, is_home: true))
  tab.press_in("His name", "m")
  expect not is_map_open(tab) and tab.value("His name") == "m"
  tab.click("New bear")
  tab.press("m")
  expect not is_map_open(tab)
}

test "a key that opens or closes the map at the ending does no more for being held" {
  key = each("m", "enter")
  tab = take_up_saved(brunos_save())
  for (focus, is_open) in [("Map", true), ("Close", false)] {
    tab.focus(focus)
    tab.key_down(key)
    for _ in 0..3 {
      expect is_map_open(tab) == is_open
      tab.key_repeat(key)
    }

    tab.key_up(key)
  }
}

test "a tear that he came home with is mended before he moves, and the workbasket works as ever" {
  tab = take_up_saved(torn_homecoming_save())
  tab.click("Map")
  tab.click("The Bathroom, reel 2")
  hold(tab, "right", 1s)
  expect tab.is_visible("His head has torn!") and hero_position(tab).x == 700.0
  sew(tab, "felt")
  wait(1s)
  expect bag(tab) == ["0", "0", "1", "0"] and tally(tab) == "0 of 4"
  expect tab.texts(css(".hint"))[0].starts_with("He needs rubber here, to bounce. ")
}

test "the arrow keys start from his reel, go only where he has been, and Enter chooses" {
  tab = take_up_saved(library_save())
  tab.press("m")
  expect tab.is_focused("The Library, reel 3")
  for (key, reel) in [
    ("right", "The Library, reel 3"),
    ("down", "The Library, reel 3"),
    ("left", "The Library, reel 2"),
    ("up", "The Library, reel 1"),
    ("up", "The Stairs, reel 1"),
    ("left", "The Attic, reel 4"),
    ("down", "The Stairs, reel 1"),
    ("right", "The Stairs, reel 2"),
  ] {
    tab.press(key)
    expect tab.is_focused(reel)
  }

  tab.press(each("enter", "space"))
  expect hero_position(tab).x == 2000.0 and tab.texts(css("h1")) == ["The Stairs"]
  expect_play_to_go_on(tab)
}

test "an arrow that's still held from rolling him doesn't run through the reels" {
  tab = take_up_saved(library_save())
  tab.key_down("left")
  tab.press("m")
  tab.key_repeat("left")
  expect tab.is_focused("The Library, reel 3")
}

test "the keys still close the map after a click on something that can't be chosen" {
  set_time_limit(120s)
  tab = start()
  tab.set_frame_rate(20)
  tab.press("m")

  // That's the attic's third reel, or a dark room.
  tab.point_at(css(each(".attic .reels", ".nursery")), 150.0, 30.0)
  tab.pointer_down()
  tab.pointer_up()
  expect marked(tab) == "The Attic, reel 1"
  tab.press(each("m", "escape"))
  expect_play_to_go_on(tab)
}

test "the keys reach the bed too" {
  tab = take_up_saved(brunos_save())
  for key in ["m", "left", "enter"] { tab.press(key) }
  expect hero_position(tab).x == 6500.0
  for key in ["m", "down", "enter"] { tab.press(key) }
  expect tab.is_visible("Bruno is home")
}

test "the whole map fits a screen of any size, either way up, with room for a finger on each button" {
  set_time_limit(120s)
  tab = take_up_on_touch_screen(journey_with(room: :nursery, is_home: true), 390, 800)
  tab.tap("Map")
  for (short, long) in [(320, 568), (360, 640), (390, 844), (559, 568), (560, 900), (800, 1280)] {
    for (width, height) in [(short, long), (long, short)] {
      tab.resize(width, height)
      map = tab.bounding_box(css(".map"))
      expect is_inside(map, window_box(width, height))

      buttons = tab.bounding_boxes(css(".map button"))
      expect buttons.size == 26 and buttons.all(box => box.width >= 36.0 and box.height >= 36.0)
      boxes = buttons + tab.bounding_boxes(css(".map h2, .map h3, .map .tally, .map .scraps"))
      for i, box in boxes {
        expect is_inside(box, map) and not boxes[..i].any(other => shrunk(other).overlaps(box))
      }

      for room in RoomName.all {
        walls = tab.bounding_box(css(".{room.name}"))
        contents = tab.bounding_boxes(css(".{room.name} :is(h3, .tally, .scraps, button)"))
        expect contents.all(box => is_inside(box, walls))
      }
    }
  }
}

// Neighbors touch, give or take some rounding.
fn shrunk(box: BoundingBox) -> BoundingBox {
  BoundingBox { x: box.x + 0.1, y: box.y + 0.1, width: box.width - 0.2, height: box.height - 0.2 }
}

test "on the smallest phone, a finger can get to the map, a reel and the bed" {
  set_time_limit(120s)
  (width, height) = each((320, 568), (568, 320))
  tab = take_up_on_touch_screen(journey_with(room: :nursery, is_home: true), width, height)
  for button in ["Map", "The Laundry, reel 3"] { tab.tap(button) }
  expect hero_position(tab).x == 2380.0
  tab.tap("Pause")
  menu = tab.bounding_box(css(".paused"))
  expect tab.bounding_boxes(css(".paused button")).all(button => is_inside(button, menu))
  for button in ["Map", "Close", "Map", "Back to bed"] { tab.tap(button) }
  expect tab.is_visible("Teddy is home")
}
