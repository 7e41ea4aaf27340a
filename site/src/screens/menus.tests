import test_tabs { css, open_tab, wait }
import ../helpers {
  bag, hero_position, hold, is_inside, open_muted, start, take_up_on_touch_screen, window_box,
  windows,
}
import ../rules/bear { bear_with }
import ../rules/game { journey_with }

with test_tabs

test "nothing moves behind the first screen" {
  tab = open_tab("/")
  before = hero_position(tab)
  hold(tab, "right", 1s)
  expect hero_position(tab) == before and not tab.is_visible("New bear")
}

test "the first screen and the pause menu list N among the keys" {
  for tab in [open_muted(), start()] {
    if tab.is_visible("Pause") { tab.click("Pause") }
    expect tab.texts(css(".keys kbd")) == ["←", "→", "↑", "↓", "N", "R", "M"]
    expect tab.texts(css(".keys li"))[3] == "N Darn"
  }
}

test "on a touch screen, the pause menu lists the arrows, and not N, R or M" {
  set_time_limit(120s)
  tab = take_up_on_touch_screen(Journey(), 390, 800)
  tab.tap("Pause")
  expect tab.texts(css(".keys li"))
    == ["← → Hold to roll, tap to turn", "↑ Hop", "↓ Thump down hard"]
}

const needle_advice = "A tap on a box with a needle darns that part for one scrap."

test "on the smallest phone, both menus explain the needle, and show it and their buttons at once" {
  set_time_limit(120s)
  (width, height) = each((320, 568), (568, 320))
  window = window_box(width, height)

  // This gives the first screen its longest label, and its second button.
  tab = take_up_on_touch_screen(journey_with(room: :bathroom), width, height)
  for menu in [".paused", ".title"] {
    if menu == ".paused" { tab.tap("Pause") } else { tab.reload() }
    expect tab.is_visible(needle_advice) and tab.is_visible(css("{menu} .needle"))
    frame = tab.bounding_box(css(menu))
    for box in tab.bounding_boxes(css("{menu} :is(.darning, button)")) {
      expect is_inside(box, frame) and is_inside(box, window)
    }
  }
}

test "in every window, a menu's first and last controls can each be brought wholly into sight" {
  set_time_limit(120s)
  (menu, torn, way_in, ends): (Str, List<Part>, List<Text>, List<Text>) = each(
    (".title", [], [], ["Continue in the bathroom", "New bear"]),
    (".paused", [], ["Pause"], ["Carry on", "New bear"]),
    (".confirm", [], ["Pause", "New bear"], ["Cancel", "Start again"]),
    (".mending", [:head], [], ["Satin", "Sew on the satin"]),
  )
  journey = journey_with(room: :bathroom, bear: bear_with(torn: torn, bag: [:satin]))
  tab = take_up_on_touch_screen(journey, 390, 800)
  if menu == ".title" { tab.reload() }
  for button in way_in { tab.tap(button) }
  for (width, height) in windows() {
    tab.resize(width, height)
    frame = tab.bounding_box(css(menu))
    expect is_inside(frame, window_box(width, height))
    for control in ends {
      // A menu scrolls to whatever has the focus.
      tab.focus(control)
      expect is_inside(tab.bounding_box(control), frame)
    }
  }
}

test "with no touch screen, the menus say nothing of tapping a box" {
  expect not open_muted().is_visible(needle_advice)
}

test "a pause holds him in the air, and forgets the keys that were down" {
  tab = start()
  tab.key_down("right")
  tab.press("up")
  wait(300ms)
  tab.press("escape")
  paused_at = hero_position(tab)
  wait(1s)
  expect tab.is_visible("Paused") and hero_position(tab) == paused_at
  tab.click("Carry on")
  wait(3s)
  expect hero_position(tab).y > 505.0 and hero_position(tab).x < 450.0
}

test "holding Escape leaves the game paused" {
  tab = start()
  tab.key_down("escape")
  tab.key_repeat("escape")
  tab.key_up("escape")
  expect tab.is_visible("Paused")
  tab.press("escape")
  expect not tab.is_visible("Paused")
}

test "a key that opens or closes a menu does no more for being held" {
  (key, clicks, focus): (Str, List<Text>, Str) = each(
    ("escape", [], "Pause"),
    ("p", [], "Pause"),
    ("m", [], "Pause"),
    ("enter", [], "Pause"),
    ("escape", ["Pause"], "Carry on"),
    ("enter", ["Pause"], "Carry on"),
    ("enter", ["Pause"], "Back to the last reel"),
    ("enter", ["Pause"], "New bear"),
    ("escape", ["Pause", "New bear"], "Cancel"),
    ("enter", ["Pause", "New bear"], "Cancel"),
    ("enter", ["Pause"], "Map"),
    ("m", ["Pause"], "Carry on"),
    ("m", ["Pause", "Map"], "Close"),
    ("escape", ["Pause", "Map"], "Close"),
    ("enter", ["Pause", "Map"], "Close"),
    ("enter", ["Pause", "Map"], "The Attic, reel 1"),
  )
  tab = start()
  for button in clicks { tab.click(button) }
  tab.focus(focus)
  before = tab.texts(css("dialog h2"))
  tab.key_down(key)
  after = tab.texts(css("dialog h2"))
  expect after != before
  for _ in 0..3 {
    tab.key_repeat(key)
    expect tab.texts(css("dialog h2")) == after
  }
}

test "R and the pause menu both take him back to the last reel" {
  tab = start()
  hold(tab, "right", 3s)
  tab.press("r")
  expect hero_position(tab).x == 980.0
  hold(tab, "left", 300ms)
  tab.click("Pause")
  tab.click("Back to the last reel")
  expect hero_position(tab).x == 980.0 and not tab.is_visible("Paused")
}

test "a new bear has to be confirmed" {
  tab = start()
  hold(tab, "right", 3s)
  tab.click("Pause")
  tab.click("New bear")
  tab.click("Cancel")
  expect bag(tab) == ["0", "0", "0", "1"]
  tab.click("New bear")
  tab.click("Start again")
  expect bag(tab) == ["0", "0", "0", "0"] and hero_position(tab).x == 210.0
  tab.reload()
  expect tab.is_visible("Start rolling")
}
