import test_tabs { becomes_true, css, wait }
import ../helpers {
  bag, drawn_fabrics, hero_position, hold, is_inside, roll_until, sew, start, take_up,
  take_up_on_touch_screen, thump, window_box,
}
import ../rules/bear { bear_with }
import ../rules/game { Journey, journey_with }

with test_tabs

test "a tear with an empty bag waits, and is mended with the first scrap that he finds" {
  tab = start()
  thump(tab)
  expect tab.count(css("dialog")) == 0
  expect tab.count(css("#hero .tear")) == 1 and tab.count(css("#hero [data-part=tummy] .tear")) == 1
  expect tab.texts(css(".parts b")) == ["Plush", "Plush", "Plush", "Torn", "Plush", "Plush"]

  hold(tab, "right", 3s)
  expect tab.is_visible("His tummy has torn!")
  expect tab.is_visible("The plush wore through on the drawers in the attic.")
  expect tab.texts(css(".choice small")) == ["none", "none", "none", "1 scrap"]
  expect tab.is_disabled("Satin") and tab.is_checked("Felt")
  sew(tab, "felt")

  expect bag(tab) == ["0", "0", "0", "0"]
  expect drawn_fabrics(tab, "#hero") == ["plush", "plush", "plush", "felt", "plush", "plush"]
  expect tab.texts(css(".parts b")) == ["Plush", "Plush", "Plush", "Felt", "Plush", "Plush"]
  expect tab.count(css("#hero .tear")) == 0
}

test "Escape doesn't get out of a repair, and he doesn't move until it's made" {
  tab = start()
  thump(tab)
  hold(tab, "right", 3s)
  waiting_at = hero_position(tab)
  tab.press("escape")
  tab.press("escape")
  hold(tab, "right", 1s)
  expect tab.is_visible("His tummy has torn!") and hero_position(tab) == waiting_at
  tab.press("enter")
  expect not tab.is_visible("His tummy has torn!")
}

fn torn_twice() -> Journey {
  journey_with(bear: bear_with(torn: [:head, :left_leg], bag: [:satin, :rubber, :satin]))
}

test "trying a patch on spends nothing, and sewing it spends one scrap" {
  tab = take_up(torn_twice())
  expect tab.texts(css(".choice small")) == ["2 scraps", "none", "1 scrap", "none"]
  wait(1s)
  tab.click("Rubber")
  expect drawn_fabrics(tab, ".preview") == ["rubber", "plush", "plush", "plush", "plush", "plush"]
  expect drawn_fabrics(tab, "#hero").all(fabric => fabric == "plush")
  expect bag(tab) == ["2", "0", "1", "0"]

  tab.click("Sew on the rubber")
  expect bag(tab) == ["2", "0", "0", "0"] and tab.count(css("dialog")) == 0
  wait(1s)
  expect tab.is_visible("His left leg has torn!") and tab.is_disabled("Rubber")
  sew(tab, "satin")
  expect bag(tab) == ["1", "0", "0", "0"]
  expect drawn_fabrics(tab, "#hero") == ["rubber", "plush", "plush", "plush", "satin", "plush"]
}

test "the down arrow goes round the scraps that will do, from the one that's suggested" {
  tab = take_up(journey_with(bear: bear_with(torn: [:tummy], bag: [:felt, :rubber, :corduroy])))
  expect tab.is_visible("Sew on the corduroy")
  for fabric in ["rubber", "felt", "corduroy"] {
    tab.press("down")
    expect tab.is_visible("Sew on the {fabric}")
  }
}

test "the dialog for a second tear opens 0.7 seconds after the first is mended" {
  tab = take_up(journey_with(bear: bear_with(torn: [:head, :tummy], bag: [:felt, :felt])))
  expect tab.is_visible("His head has torn!")
  tab.press("enter")
  wait(699ms)
  expect tab.count(css("dialog")) == 0
  wait(1ms)
  expect tab.is_visible("His tummy has torn!")
}

test "the dialog explains its keys, except on a touch screen" {
  set_time_limit(120s)
  help = "Choose with the arrow keys, and sew with Enter."
  journey = journey_with(bear: bear_with(torn: [:tummy], bag: [:felt]))
  has_keyboard = each(true, false)
  tab = if has_keyboard { take_up(journey) } else { take_up_on_touch_screen(journey, 390, 800) }
  expect tab.is_visible("His tummy has torn!") and tab.is_visible(help) == has_keyboard
}

test "a reload neither escapes a repair nor gives back its scrap" {
  tab = take_up(torn_twice())
  sew(tab, "satin")
  tab.reload()
  tab.click("Continue in the attic")
  expect tab.is_visible("His left leg has torn!") and bag(tab) == ["1", "0", "1", "0"]
}

test "a repair is saved the moment that it's made" {
  bear = bear_with(torn: [:head], bag: [:satin])
  tab = take_up(journey_with(bear: bear))
  sew(tab, "satin")
  tab.reload()
  expect drawn_fabrics(tab, ".cover") == ["satin", "plush", "plush", "plush", "plush", "plush"]
  tab.click("Continue in the attic")
  expect tab.count(css("dialog")) == 0 and bag(tab) == ["0", "0", "0", "0"]
}

test "a tear that wakes the cat is mended once he's back at the reel, before he can move" {
  set_time_limit(120s)
  tab = take_up(journey_with(room: :library, reel: 3))
  tab.set_frame_rate(20)
  roll_until(tab, () => tab.count(css(".cat.awake")) == 1, within: 10s)
  wait(2s)
  expect tab.is_visible("Sew on the felt") and hero_position(tab).x == 1880.0
}

test "the dialog names the fabric that wore through" {
  bear = bear_with(
    wearing: [(:left_arm, :corduroy)],
    torn: [:left_arm],
    bag: [:felt],
    knocked_on: "a box in the attic",
  )
  tab = take_up(journey_with(bear: bear))
  expect tab.is_visible("The corduroy wore through on a box in the attic.")
}

test "keys that are pressed between a tear and its dialog do nothing, then or afterward" {
  tab = take_up(journey_with(room: :library, reel: 2, bear: bear_with(bag: [:felt])))
  hold(tab, "right", 300ms)
  wait(1s)
  tab.press("down")
  expect becomes_true(2s, () => tab.count(css("#hero .tear")) == 1)
  torn_at = hero_position(tab)
  tab.press("up")
  tab.press("r")
  wait(1s)
  expect hero_position(tab) == torn_at
  expect tab.is_visible("The plush wore through on a cupboard in the library.")
  sew(tab, "felt")
  wait(370ms)
  expect hero_position(tab).y > torn_at.y - 20.0
}

test "the fabric that tore is listed, but can't be sewn on again" {
  bear = bear_with(wearing: [(:tummy, :satin)], torn: [:tummy], bag: [:satin, :satin, :felt])
  tab = take_up(journey_with(bear: bear))
  expect tab.is_disabled("Satin") and tab.is_checked("Felt") and tab.is_focused("Felt")
  expect tab.texts(css(".choice small")) == ["2 scraps", "none", "none", "1 scrap"]
  expect tab.texts(css(".choice em")) == ["just tore"]
  expect tab.has_text(css(".choice:first-child"), "just tore")
  sew(tab, "felt")
  expect drawn_fabrics(tab, "#hero") == ["plush", "plush", "plush", "felt", "plush", "plush"]
  expect bag(tab) == ["2", "0", "0", "0"]
}

test "a tear waits while the bag has only the fabric that tore" {
  bear = bear_with(wearing: [(:tummy, :satin)], torn: [:tummy], bag: [:satin])
  tab = take_up(journey_with(bear: bear))
  wait(1s)
  expect tab.count(css("dialog")) == 0 and tab.texts(css(".parts .torn small")) == ["Tummy"]
  hold(tab, "right", 3s)
  expect tab.is_checked("Felt")
  sew(tab, "felt")
  expect bag(tab) == ["1", "0", "0", "0"]
}

test "a tear that waits doesn't hold up another that can be mended" {
  bear = bear_with(wearing: [(:head, :felt), (:tummy, :satin)], torn: [:head, :tummy], bag: [:felt])
  tab = take_up(journey_with(bear: bear))
  expect tab.is_visible("His tummy has torn!") and tab.texts(css(".choice em")) == ["just tore"]
  sew(tab, "felt")
  expect drawn_fabrics(tab, "#hero") == ["felt", "plush", "plush", "felt", "plush", "plush"]
  expect tab.texts(css(".parts .torn small")) == ["Head"] and bag(tab) == ["0", "0", "0", "0"]
  hold(tab, "right", 1s)
  expect tab.count(css("dialog")) == 0 and hero_position(tab).x > 300.0
}

test "on a phone, either way up, each count is in its box and the whole dialog shows" {
  set_time_limit(120s)

  // These are the longest words that the dialog can have.
  bear = bear_with(
    wearing: [(:right_arm, each(:corduroy, :satin))],
    torn: [:right_arm],
    bag: patches.flat_map(patch => List.filled(12, patch)),
    knocked_on: "the ironing board in the laundry",
  )
  tab = if each(true, false) {
    take_up_on_touch_screen(journey_with(bear: bear), 568, 320)
  } else {
    take_up(journey_with(bear: bear))
  }

  for (width, height) in [
    (568, 320), (600, 320), (640, 360), (844, 390), (320, 568), (360, 640), (375, 667), (360, 740),
    (320, 780), (390, 844),
  ] {
    tab.resize(width, height)
    dialog = tab.bounding_box(css(".mending"))
    expect is_inside(dialog, window_box(width, height))
    expect tab.bounding_boxes(css(".mending > *, .mending button"))
      .all(box => is_inside(box, dialog))
    for i, box in tab.bounding_boxes(css(".choice")) {
      contents = tab.bounding_boxes(css(".choice:nth-child({i + 1}) :is(.swatch, b, em, small)"))
      expect contents.size >= 3 and contents.all(content => is_inside(content, box))
    }
  }
}
