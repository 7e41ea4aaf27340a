// The two waits: the mending dialog's, and then the one after a menu.
import test_tabs { BrowserTab, becomes_true, css, wait }
import ./helpers {
  bag, box_of, by_the_door, drawn_fabrics, hero_position, highlighted_part, middle_of, needles,
  roll_into_the_library, strength, take_up, take_up_on_touch_screen,
}
import ./rules/bear { bear_with, half_worn_in }
import ./rules/fabric { Patch }
import ./rules/game { Journey, journey_with }
import ./rules/part { Part }
import ./rules/vector { Vector, at }

with test_tabs

// Taps a point over the room, whether or not a dialog has come to be there.
fn tap_at(tab: BrowserTab, point: Vector) {
  front = css(if tab.count(css("dialog")) == 0 { ".hud" } else { "dialog" })
  corner = tab.bounding_box(front)
  tab.finger_down(front, point.x - corner.x, point.y - corner.y)
  tab.finger_up()
}

test "taps on Thump that go on as the dialog opens choose no patch" {
  set_time_limit(120s)
  tab = take_up_on_touch_screen(journey_with(bear: bear_with(bag: [:satin, :felt])), 320, 568)
  wait(1s)
  for _ in 0..4 {
    tap_at(tab, at(202.0, 508.0))
    wait(600ms)
  }

  expect tab.is_visible("His tummy has torn!") and bag(tab) == ["1", "0", "0", "1"]
  wait(1s)
  for button in ["Felt", "Sew on the felt"] { tab.tap(button) }
  expect drawn_fabrics(tab, "#hero")[3] == "felt" and strength(tab, :tummy) == 100
  expect bag(tab) == ["1", "0", "0", "0"]
}

test "the dialog for a second tear has a wait of its own" {
  set_time_limit(120s)
  bear = bear_with(torn: [:head, :tummy], bag: [:felt, :felt])
  tab = take_up_on_touch_screen(journey_with(bear: bear), 375, 667)
  wait(1s)
  button = middle_of(tab.bounding_box("Sew on the felt"))
  tap_at(tab, button)
  wait(150ms)
  tap_at(tab, button)
  expect drawn_fabrics(tab, "#hero")[0] == "felt" and bag(tab) == ["0", "0", "0", "1"]

  expect becomes_true(1s, () => tab.is_visible("His tummy has torn!"))
  wait(500ms)
  tab.tap("Sew on the felt")
  expect tab.is_visible("His tummy has torn!") and bag(tab) == ["0", "0", "0", "1"]
  wait(1s)
  tab.tap("Sew on the felt")
  expect drawn_fabrics(tab, "#hero")[3] == "felt" and bag(tab) == ["0", "0", "0", "0"]
}

// Each way in which the dialog comes to open.
type Opening = first_screen | tear | second_tear | map

// Plays until the dialog has just opened for his tummy, with satin suggested and felt to spare.
fn open_dialog(opening: Opening) -> BrowserTab {
  scraps: List<Patch> = [:satin, :satin, :satin, :felt]
  tab = take_up(match opening {
    :first_screen => journey_with(bear: bear_with(torn: [:tummy], bag: scraps))
    :tear => journey_with(bear: bear_with(bag: scraps))
    :second_tear => journey_with(bear: bear_with(torn: [:head, :tummy], bag: scraps))
    :map =>
      journey_with(room: :nursery, bear: bear_with(torn: [:tummy], bag: scraps), is_home: true)
  })

  tab.set_frame_rate(20)
  if opening != :first_screen { wait(1s) }
  if opening == :tear { tab.press("down") }
  if opening == :second_tear { tab.press("enter") }
  if opening == :map {
    for button in ["Map", "The Attic, reel 1"] { tab.click(button) }
  }

  expect becomes_true(2s, () => tab.is_visible("His tummy has torn!"))
  tab
}

test "a click counts just if it begins once the dialog has been open for a second" {
  set_time_limit(120s)
  tab = open_dialog(each(Opening.all))
  control = each("Felt", "Sew on the satin")
  (begins, lasts) = each((0ms, 0ms), (990ms, 0ms), (990ms, 2s), (1s, 0ms), (1s, 2s))
  before = (tab.screen(), tab.stored(:local, "journey"))
  wait(begins)
  tab.hover(control)
  tab.pointer_down()
  wait(lasts)
  tab.pointer_up()
  if begins < 1s {
    expect (tab.screen(), tab.stored(:local, "journey")) == before and tab.is_focused("Satin")
    wait(1s)
    tab.click(control)
  }

  if control == "Felt" { tab.click("Sew on the felt") }
  expect drawn_fabrics(tab, "#hero")[3] == if control == "Felt" { "felt" } else { "satin" }
}

test "the keys work at once, even after a click that was ignored" {
  tab = open_dialog(each(Opening.all))
  if each(true, false) { tab.click("Sew on the satin") }
  for key in ["down", "enter"] { tab.press(key) }
  expect drawn_fabrics(tab, "#hero")[3] == "felt"
}

test "a finger that comes down too soon does nothing, wherever it is and however late it lifts" {
  set_time_limit(120s)
  tab = take_up_on_touch_screen(
    journey_with(bear: bear_with(torn: [:tummy], bag: [:satin, :felt])),
    320,
    568,
  )
  before = tab.screen()

  // A choice's edge belongs to its label, and its middle to its input.
  controls = [(css(".choice:last-child"), 1.0), ("Felt", 100.0), ("Sew on the satin", 100.0)]
  for (control, x) in controls {
    tab.finger_down(control, x, 20.0)
    tab.finger_up()
    expect tab.screen() == before
  }

  wait(900ms)
  (control, x) = each(controls)
  tab.finger_down(control, x, 20.0)
  wait(200ms)
  tab.finger_up()
  expect tab.screen() == before

  tab.finger_down(control, x, 20.0)
  tab.finger_up()
  expect tab.is_visible("Sew on the felt") or drawn_fabrics(tab, "#hero")[3] == "satin"
}

fn double_tap(tab: BrowserTab, button: Str) {
  point = middle_of(tab.bounding_box(button))
  tap_at(tab, point)
  wait(150ms)
  tap_at(tab, point)
}

test "a double tap on the mending dialog's button makes one repair, and no darn" {
  set_time_limit(120s)
  scraps: List<Patch> = [:satin, :felt]
  bear =
    bear_with(wearing: [(:tummy, :satin)], strengths: [(:tummy, 90)], torn: [:head], bag: scraps)
  tab = take_up_on_touch_screen(journey_with(bear: bear), 375, 667)
  wait(1s)
  tab.tap("Felt")
  double_tap(tab, "Sew on the felt")
  expect drawn_fabrics(tab, "#hero")[0] == "felt" and strength(tab, :tummy) == 90
  expect bag(tab) == ["1", "0", "0", "0"]
  wait(1s)
  tab.tap(css(box_of(:tummy)))
  expect strength(tab, :tummy) == 100 and bag(tab) == ["0", "0", "0", "0"]
}

test "a double tap on the way out of the pause menu or the map darns nothing" {
  set_time_limit(120s)
  (width, height, key, button) =
    each((375, 667, "p", "Back to the last reel"), (390, 844, "m", "Close"))
  tab = take_up_on_touch_screen(journey_with(bear: half_worn_in(:satin, [:satin])), width, height)
  wait(1s)
  tab.press(key)
  double_tap(tab, button)
  expect Part.all.all(part => strength(tab, part) == 50) and bag(tab) == ["1", "0", "0", "0"]
}

// Each way in which a menu, a dialog or the map gives way to the play.
type Closing =
  | first_screen
  | new_bear
  | carry_on
  | last_reel
  | escape
  | map_button
  | map_key
  | map_reel
  | map_from_home
  | sew_button
  | sew_key

// The journey in which to try it. Only the mending dialog needs a tear, and rubber to mend it with.
fn journey_for(closing: Closing) -> Journey {
  bear = if closing is :sew_button | :sew_key {
    half_worn_in(:satin, [:satin, :rubber], torn: [:head])
  } else {
    half_worn_in(:satin, [:satin])
  }

  is_home = closing == :map_from_home
  journey_with(room: if is_home { :nursery } else { :attic }, bear: bear, is_home: is_home)
}

// The page has just left its first screen. This leaves it with a menu just closed.
fn close_by(tab: BrowserTab, closing: Closing) {
  (keys, buttons): (List<Text>, List<Text>) = match closing {
    :first_screen => return
    :new_bear => (["p"], ["New bear", "Start again"])
    :carry_on => (["p"], ["Carry on"])
    :last_reel => (["p"], ["Back to the last reel"])
    :escape => (["p", "escape"], [])
    :map_button => (["m"], ["Close"])
    :map_key => (["m", "m"], [])
    :map_reel | :map_from_home => (["m"], ["The Attic, reel 1"])
    :sew_button => ([], ["Sew on the rubber"])
    :sew_key => (["enter"], [])
  }

  wait(1s)
  for key in keys { tab.press(key) }
  for button in buttons { tab.click(button) }
  expect tab.count(css("dialog")) == 0
}

test "however a menu closes, the boxes ignore a click for just half a second" {
  set_time_limit(120s)
  closing = each(Closing.all.filter(it => it != :new_bear))
  tab = take_up(journey_for(closing))
  tab.set_frame_rate(20)
  close_by(tab, closing)
  for delay in [0ms, 499ms] {
    wait(delay)
    for part in needles(tab) {
      button = css("{box_of(part)} button")
      tab.click(button)
      expect bag(tab) == ["1", "0", "0", "0"] and strength(tab, part) == 50
      expect not tab.is_focused(button)
    }
  }

  wait(1ms)
  tab.click("Darn his tummy")
  expect bag(tab) == ["0", "0", "0", "0"] and strength(tab, :tummy) == 100
}

test "however a menu closes, Thump ignores a tap for half a second" {
  set_time_limit(120s)
  closing = each(Closing.all)
  tab = take_up_on_touch_screen(journey_for(closing), 375, 667)
  close_by(tab, closing)
  wait(490ms)
  tab.tap("Thump")
  wait(150ms)
  expect hero_position(tab).y > 505.0
  tab.tap("Thump")
  wait(150ms)
  expect hero_position(tab).y < 480.0
}

test "N darns at once after a menu, and so does Enter on a box" {
  tab = take_up(journey_with(bear: half_worn_in(:satin, [:satin])))
  close_by(tab, :carry_on)
  wait(150ms)
  if each(true, false) { tab.press("n") } else { tab.press_in("Darn his tummy", "enter") }
  expect strength(tab, :tummy) == 100 and bag(tab) == ["0", "0", "0", "0"]
}

test "the other buttons over the room work at once after a menu" {
  set_time_limit(120s)
  tab = take_up_on_touch_screen(journey_with(), 375, 667)
  for button in ["Pause", "Carry on", "Spin right", "Hop"] { tab.tap(button) }
  wait(150ms)
  expect hero_position(tab).y < 480.0
  expect highlighted_part(tab) == "Right leg"
}

test "Sound and Pause work at once even where the map's Close button just was" {
  set_time_limit(120s)
  (button, point) = each(("Sound", at(489.0, 40.0)), ("Pause", at(526.0, 42.0)))
  tab = take_up_on_touch_screen(journey_with(), 568, 400)
  wait(1s)
  tab.press("m")
  tap_at(tab, point)
  expect tab.count(css("dialog")) == 0
  wait(150ms)
  tap_at(tab, point)
  expect tab.is_visible("Paused") == (button == "Pause")
  expect tab.attribute(css("[aria-label=Sound]"), "aria-pressed") == "{button == "Sound"}"
}

test "there's no wait after R or a door, where no menu has closed" {
  set_time_limit(120s)
  bear = bear_with(wearing: [(:head, :felt)], strengths: [(:head, 50)], bag: [:felt])
  tab = take_up(by_the_door(bear))
  tab.set_frame_rate(20)
  wait(1s)
  if each(true, false) { tab.press("r") } else { roll_into_the_library(tab) }

  tab.click("Darn his head")
  expect strength(tab, :head) == 100
}
