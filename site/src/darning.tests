// Darning on the page, by N and by a part's box. The rule itself is tested in rules/bear.tests.
import test_tabs { BrowserTab, css, open_tab, wait }
import ./helpers {
  bag, box_of, by_the_bath, by_the_door, drawn_fabrics, fabric_of, hero_position, hold, is_inside,
  needles, roll_into_the_bath, roll_to_the_door, sew, strength, take_up, take_up_on_touch_screen,
  take_up_saved, tally, thump,
}
import ./old_saves { bathroom_save }
import ./rules/bear { bear_with, half_worn_in }
import ./rules/fabric { Patch }
import ./rules/game { Journey, journey_with }
import ./rules/part { Part }

with test_tabs

// Presses the mouse on the corner of a part's box that's furthest from its needle.
fn click_box(tab: BrowserTab, part: Part) {
  box = tab.bounding_box(css(box_of(part)))
  tab.point_at(css(box_of(part)), box.width - 5.0, box.height - 5.0)
  tab.pointer_down()
  tab.pointer_up()
}

fn expect_n_to_do_nothing(tab: BrowserTab) {
  state = (bag(tab), Part.all.map(part => strength(tab, part)), tab.stored(:local, "journey"))
  tab.press("n")
  expect (bag(tab), Part.all.map(part => strength(tab, part)), tab.stored(:local, "journey"))
    == state
}

test "N darns a satin tummy after each thump, until the satin runs out" {
  bear = bear_with(wearing: [(:tummy, :satin)], bag: [:satin, :satin, :felt])
  tab = take_up(journey_with(bear: bear))
  expect needles(tab).is_empty()
  expect_n_to_do_nothing(tab)
  for satins_left in ["1", "0"] {
    thump(tab)
    expect strength(tab, :tummy) == 17 and tab.count(css("dialog")) == 0
    expect tab.count(css("#hero .threadbare")) == 1 and needles(tab) == [Part.tummy]
    tab.press("n")
    expect needles(tab).is_empty()
    expect strength(tab, :tummy) == 100 and bag(tab) == [satins_left, "0", "0", "1"]
    expect tab.count(css("#hero .threadbare")) == 0 and drawn_fabrics(tab, "#hero")[3] == "satin"
  }

  thump(tab)
  expect needles(tab).is_empty()
  expect_n_to_do_nothing(tab)
  tab.reload()
  tab.click("Continue in the attic")
  expect strength(tab, :tummy) == 17 and bag(tab) == ["0", "0", "0", "1"]
  expect drawn_fabrics(tab, "#hero")[3] == "satin"
}

test "N darns whichever part is highlighted, and no other" {
  bear = bear_with(
    wearing: [(:tummy, :felt), (:right_leg, :felt)],
    strengths: [(:tummy, 50), (:right_leg, 50)],
    bag: [:felt, :felt],
  )
  tab = take_up(journey_with(bear: bear))
  tab.press("ctrl+n")
  tab.press("right")
  tab.press(each("n", "shift+n"))
  expect strength(tab, :right_leg) == 100 and strength(tab, :tummy) == 50
  expect bag(tab) == ["0", "0", "0", "1"]
}

test "a held N darns once" {
  bear = bear_with(wearing: [(:tummy, :satin)], strengths: [(:tummy, 50)], bag: [:satin, :satin])
  tab = take_up(journey_with(bear: bear))
  tab.key_down("n")
  thump(tab)
  tab.key_repeat("n")
  expect strength(tab, :tummy) == 17 and bag(tab) == ["1", "0", "0", "0"]
}

test "a tear can't be darned, and waits for another fabric" {
  bear = bear_with(wearing: [(:tummy, :satin)], strengths: [(:tummy, 17)], bag: [:satin])
  tab = take_up(journey_with(bear: bear))
  thump(tab)
  expect tab.texts(css(".parts .torn small")) == ["Tummy"] and needles(tab).is_empty()
  expect_n_to_do_nothing(tab)
  hold(tab, "right", 3s)
  expect_n_to_do_nothing(tab)
  sew(tab, "felt")
  expect bag(tab) == ["1", "0", "0", "0"]
}

test "an older journey's scrap stays spent, at the workbasket, by the map and through a reload" {
  tab = take_up_saved(bathroom_save)
  expect strength(tab, :tummy) == 60 and bag(tab) == ["0", "0", "1", "0"]
  tab.press("n")
  for reel in ["The Attic, reel 1", "The Bathroom, reel 2"] {
    wait(1s)
    expect strength(tab, :tummy) == 100 and bag(tab) == ["0", "0", "0", "0"]
    tab.press("m")
    tab.click(reel)
  }

  tab.reload()
  tab.click("Continue in the bathroom")
  wait(1s)
  expect strength(tab, :tummy) == 100 and bag(tab) == ["0", "0", "0", "0"]
}

test "a darn is saved at once, so a second tab gives way, and finds the scrap spent" {
  first = take_up_saved(bathroom_save)
  second = open_tab("/")
  second.click("Continue in the bathroom")
  wait(1s)
  expect bag(second) == ["0", "0", "1", "0"]
  first.press("n")
  second.press("n")
  second.click("Continue in the bathroom")
  for tab in [first, second] {
    expect strength(tab, :tummy) == 100 and bag(tab) == ["0", "0", "0", "0"]
  }
}

test "there's no darning in a menu, the map or a splash, but there is in the middle of a hop" {
  set_time_limit(120s)
  bear = bear_with(wearing: [(:tummy, :felt)], strengths: [(:tummy, 50)], bag: [:felt])
  tab = take_up(by_the_bath(bear))
  tab.set_frame_rate(20)
  for key in ["escape", "m"] {
    tab.press(key)
    expect tab.count(css("dialog")) == 1
    expect_n_to_do_nothing(tab)
    tab.press(key)
  }

  roll_into_the_bath(tab)
  tab.key_up("right")
  expect_n_to_do_nothing(tab)
  tab.click("Darn his tummy")
  wait(3s)
  expect strength(tab, :tummy) == 50 and bag(tab) == ["0", "0", "0", "1"]

  rest = hero_position(tab)
  tab.press("up")
  wait(300ms)
  top = hero_position(tab)
  tab.press("n")
  expect top.y < rest.y - 50.0 and hero_position(tab) == top
  wait(2s)
  expect (hero_position(tab) - rest).length() < 1.0
  expect strength(tab, :tummy) == 100 and bag(tab) == ["0", "0", "0", "0"]
}

test "N and the boxes do nothing at a door, then or afterward" {
  set_time_limit(120s)
  bear = half_worn_in(:felt, [:felt])
  tab = take_up(by_the_door(bear))
  tab.set_frame_rate(20)
  roll_to_the_door(tab)
  tab.key_up("right")
  expect_n_to_do_nothing(tab)
  tab.click("Darn his head")
  wait(1s)
  expect tab.is_visible("The Library") and Part.all.all(part => strength(tab, part) <= 50)
}

test "a click on a box darns that part if it has a needle, and Space then makes him hop" {
  set_time_limit(120s)
  bear = bear_with(
    wearing: [(:head, :corduroy), (:left_leg, :corduroy)],
    strengths: [(:head, 99), (:left_leg, 1), (:right_arm, 30)],
    bag: [:corduroy, :rubber],
  )
  tab = take_up(journey_with(bear: bear))
  tab.set_frame_rate(20)
  wait(500ms)
  expect_n_to_do_nothing(tab)
  click_box(tab, :right_arm)
  tab.right_click("Darn his left leg")
  expect needles(tab) == [Part.head, :left_leg] and bag(tab) == ["0", "1", "1", "0"]

  click_box(tab, :head)
  expect Part.all.map(part => strength(tab, part)) == [100, 30, 100, 100, 1, 100]
  expect needles(tab).is_empty() and bag(tab) == ["0", "0", "1", "0"]
  tab.press("space")
  wait(350ms)
  expect hero_position(tab).y < 430.0
}

fn worn_all_over(fabric: Patch) -> Journey {
  journey_with(bear: half_worn_in(fabric, [fabric, fabric]))
}

test "each box darns its own part, once, by the mouse or by Enter" {
  part = each(Part.all)
  tab = take_up(worn_all_over(:felt))
  wait(500ms)
  button = css("{box_of(part)} button")
  expect tab.name_of(button) == "Darn his {part.label.lower_ascii()}"
  if each(true, false) { tab.click(button) } else { tab.press_in(button, "enter") }
  tab.press("enter")
  expect Part.all.filter(it => strength(tab, it) == 100) == [part]
  expect bag(tab) == ["0", "0", "0", "1"] and tab.count(css("dialog")) == 0
}

test "a key that's held through a click on a box goes on rolling him, until it's let go" {
  set_time_limit(120s)
  tab = take_up(worn_all_over(:felt))
  tab.set_frame_rate(20)
  wait(500ms)
  tab.key_down("right")
  click_box(tab, :head)
  wait(700ms)
  tab.key_up("right")
  wait(1500ms)
  rest = hero_position(tab)
  wait(500ms)
  expect strength(tab, :head) == 100 and 330.0 < rest.x < 560.0 and hero_position(tab) == rest
}

test "Space hops, and doesn't darn, while a box has the focus" {
  tab = take_up(worn_all_over(:felt))
  tab.press_in("Darn his head", "space")
  wait(350ms)
  expect hero_position(tab).y < 430.0 and strength(tab, :head) == 50
}

test "one thumb darns while the other rolls him" {
  set_time_limit(120s)
  tab = take_up_on_touch_screen(worn_all_over(:felt), 390, 800)
  wait(500ms)
  tab.finger_down("Spin right", 30.0, 30.0)
  tab.finger_down(css(box_of(:head)), 30.0, 40.0, finger: 2)
  tab.finger_up(finger: 2)
  expect strength(tab, :head) == 100 and bag(tab) == ["0", "0", "0", "1"]
  wait(700ms)
  expect hero_position(tab).x > 330.0
}

test "a needle is inside its box, covers none of its words, and moves nothing" {
  set_time_limit(120s)

  // Corduroy is the longest word that a box can have.
  tab = take_up_on_touch_screen(worn_all_over(:corduroy), 320, 568)
  for (width, height) in [(1280, 800), (1024, 768), (844, 390), (568, 320), (320, 568)] {
    tab.resize(width, height)
    for part in Part.all {
      needle = tab.bounding_box(css("{box_of(part)} .needle"))
      expect needle.width >= 16.0 and is_inside(needle, tab.bounding_box(css(box_of(part))))
      words = tab.bounding_boxes(css("{box_of(part)} :is(small, b, progress)"))
      expect words.size >= 2 and not words.any(box => box.overlaps(needle))
    }
  }

  wait(500ms)
  boxes = tab.bounding_boxes(css(".parts li"))
  for part in [Part.head, :tummy] { tab.tap(css(box_of(part))) }
  expect needles(tab).is_empty() and tab.bounding_boxes(css(".parts li")) == boxes
}

test "a darn changes nothing at the ending, though its scrap was a loose one" {
  set_time_limit(120s)
  bear = bear_with(
    wearing: [(:head, :satin), (:left_leg, :rubber)],
    strengths: [(:head, 50)],
    bag: [:satin],
  )
  home = journey_with(room: :nursery, reel: 4, bear: bear, picked: [(:attic, 4)], is_home: true)
  tab = take_up_on_touch_screen(home, 390, 800)
  history = tab.texts(css("ol li"))
  for button in ["Map", "The Attic, reel 1"] { tab.tap(button) }
  wait(500ms)
  tab.tap(css(box_of(:head)))
  expect strength(tab, :head) == 100 and bag(tab) == ["0", "0", "0", "0"] and tally(tab) == "1 of 5"

  for button in ["Pause", "Map", "Back to bed"] { tab.tap(button) }
  expect history.size == 2 and tab.texts(css("ol li")) == history
  expect tab.texts(css("dd")) == ["2", "1 of 27", "4 of 6"]
  expect fabric_of(tab, ".quilt > g:nth-of-type(5) .square") == "satin"
  expect tab.count(css("#portrait .threadbare")) == 0
  tab.tap(css("ol li:first-child button"))
  expect drawn_fabrics(tab, "#portrait") == ["satin", "plush", "plush", "plush", "plush", "plush"]
}
