import test_tabs { BrowserTab, becomes_true, css, open_tab, wait }
import ../helpers {
  bag, drawn_fabrics, hero_position, hold, strength, take_up, take_up_saved, thump,
}
import ../rules/bear { worn_bear }
import ../rules/fabric { Fabric }
import ../rules/game { bathroom_save, journey_with }

with test_tabs

fn expect_n_to_do_nothing(tab: BrowserTab) {
  state = (bag(tab), Part.all.map(part => strength(tab, part)), tab.stored(:local, "journey"))
  tab.press("n")
  expect (bag(tab), Part.all.map(part => strength(tab, part)), tab.stored(:local, "journey"))
    == state
}

test "N darns a satin tummy after each thump, until the satin runs out" {
  tab = take_up(journey_with(bear: worn_bear([(:tummy, :satin, 100)], [:satin, :satin, :felt])))
  expect_n_to_do_nothing(tab)
  for satins_left in ["1", "0"] {
    thump(tab)
    expect strength(tab, :tummy) == 17 and tab.count(css("dialog")) == 0
    expect tab.count(css("#hero .threadbare")) == 1
    tab.press("n")
    expect strength(tab, :tummy) == 100 and bag(tab) == [satins_left, "0", "0", "1"]
    expect tab.count(css("#hero .threadbare")) == 0 and drawn_fabrics(tab, "#hero")[3] == "satin"
  }

  thump(tab)
  expect_n_to_do_nothing(tab)
  tab.reload()
  tab.click("Continue in the attic")
  expect strength(tab, :tummy) == 17 and bag(tab) == ["0", "0", "0", "1"]
  expect drawn_fabrics(tab, "#hero")[3] == "satin"
}

test "N darns whichever part is highlighted, and no other" {
  bear = worn_bear([(:tummy, :felt, 50), (:right_leg, :felt, 50)], [:felt, :felt])
  tab = take_up(journey_with(bear: bear))
  tab.press("ctrl+n")
  tab.press("right")
  tab.press(each("n", "shift+n"))
  expect strength(tab, :right_leg) == 100 and strength(tab, :tummy) == 50
  expect bag(tab) == ["0", "0", "0", "1"]
}

test "a held N darns once" {
  tab = take_up(journey_with(bear: worn_bear([(:tummy, :satin, 50)], [:satin, :satin])))
  tab.key_down("n")
  thump(tab)
  tab.key_repeat("n")
  expect strength(tab, :tummy) == 17 and bag(tab) == ["1", "0", "0", "0"]
}

test "a tear can't be darned, and waits for another fabric" {
  tab = take_up(journey_with(bear: worn_bear([(:tummy, :satin, 17)], [:satin])))
  thump(tab)
  expect tab.texts(css(".parts .torn small")) == ["Tummy"]
  expect_n_to_do_nothing(tab)
  hold(tab, "right", 3s)
  expect_n_to_do_nothing(tab)
  tab.click("Sew on the felt")
  expect bag(tab) == ["1", "0", "0", "0"]
}

test "an older journey's scrap stays spent, at the workbasket, by the map and through a reload" {
  tab = take_up_saved(bathroom_save)
  expect strength(tab, :tummy) == 60 and bag(tab) == ["0", "0", "1", "0"]
  tab.press("n")
  for reel in ["The Attic, reel 1", "The Bathroom, reel 2"] {
    wait(1s)
    expect strength(tab, :tummy) == 100 and bag(tab) == ["0", "0", "0", "0"]
    tab.press("m")
    tab.click(reel)
  }

  tab.reload()
  tab.click("Continue in the bathroom")
  wait(1s)
  expect strength(tab, :tummy) == 100 and bag(tab) == ["0", "0", "0", "0"]
}

test "a darn is saved at once, so a second tab gives way, and finds the scrap spent" {
  first = take_up_saved(bathroom_save)
  second = open_tab("/")
  second.click("Continue in the bathroom")
  wait(1s)
  expect bag(second) == ["0", "0", "1", "0"]
  first.press("n")
  second.press("n")
  second.click("Continue in the bathroom")
  for tab in [first, second] {
    expect strength(tab, :tummy) == 100 and bag(tab) == ["0", "0", "0", "0"]
  }
}

test "there's no darning in a menu, the map or a splash, but there is in the middle of a hop" {
  set_time_limit(120s)
  bear = worn_bear([(:tummy, :felt, 50)], [:felt])
  tab = take_up(journey_with(room: :bathroom, stop: 2, bear: bear))
  tab.set_frame_rate(20)
  for key in ["escape", "m"] {
    tab.press(key)
    expect tab.count(css("dialog")) == 1
    expect_n_to_do_nothing(tab)
    tab.press(key)
  }

  tab.key_down("right")
  expect becomes_true(5s, () => tab.has_text(css(".hint"), "Splash!"))
  tab.key_up("right")
  expect_n_to_do_nothing(tab)
  wait(3s)
  expect strength(tab, :tummy) == 50 and bag(tab) == ["0", "0", "0", "1"]

  rest = hero_position(tab)
  tab.press("up")
  wait(300ms)
  top = hero_position(tab)
  tab.press("n")
  expect top.y < rest.y - 50.0 and hero_position(tab) == top
  wait(2s)
  expect (hero_position(tab) - rest).length() < 1.0
  expect strength(tab, :tummy) == 100 and bag(tab) == ["0", "0", "0", "0"]
}

test "N does nothing at a door, then or afterward" {
  set_time_limit(120s)
  bear = worn_bear(Part.all.map(part => (part, Fabric.felt, 50)), [:felt])
  tab = take_up(journey_with(room: :stairs, stop: 2, bear: bear))
  tab.set_frame_rate(20)
  tab.key_down("right")
  expect becomes_true(5s, () => tab.count(css(".leaving")) == 1)
  tab.key_up("right")
  expect_n_to_do_nothing(tab)
  wait(1s)
  expect tab.is_visible("The Library") and Part.all.all(part => strength(tab, part) <= 50)
}
