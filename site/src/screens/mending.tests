import test_tabs { BrowserTab, css, open_tab, wait }
import ../helpers { bag, drawn_fabrics, hero_position, hold, thump }

with test_tabs

test "a tear with an empty bag waits, and is mended with the first scrap that he finds" {
  tab = open_tab("/")
  thump(tab)
  expect tab.count(css("dialog")) == 0
  expect tab.count(css("#hero .tear")) == 1 and tab.count(css("#hero [data-part=tummy] .tear")) == 1
  expect tab.texts(css(".parts b")) == ["Plush", "Plush", "Plush", "Torn", "Plush", "Plush"]

  hold(tab, "right", 3s)
  expect tab.is_visible("His tummy has torn!")
  expect tab.is_visible("The plush wore through on the drawers in the attic.")
  expect tab.texts(css(".choice small")) == ["none", "none", "none", "1 scrap"]
  expect tab.is_disabled("Satin") and tab.is_checked("Felt")
  tab.click("Sew on the felt")

  expect bag(tab) == ["0", "0", "0", "0"]
  expect drawn_fabrics(tab, "#hero") == ["plush", "plush", "plush", "felt", "plush", "plush"]
  expect tab.texts(css(".parts b")) == ["Plush", "Plush", "Plush", "Felt", "Plush", "Plush"]
  expect tab.count(css("#hero .tear")) == 0
}

test "Escape doesn't get out of a repair, and he doesn't move until it's made" {
  tab = open_tab("/")
  thump(tab)
  hold(tab, "right", 3s)
  waiting_at = hero_position(tab)
  tab.press("escape")
  tab.press("escape")
  hold(tab, "right", 1s)
  expect tab.is_visible("His tummy has torn!") and hero_position(tab) == waiting_at
  tab.press("enter")
  expect not tab.is_visible("His tummy has torn!")
}

test "a tap turns the next part to the floor, and that's the one that a thump tears" {
  tab = open_tab("/")
  tab.press("right")
  wait(1s)
  expect tab.texts(css(".parts [aria-current=true] small")) == ["Right leg"]
  thump(tab)
  expect tab.texts(css(".parts .torn small")) == ["Right leg"]
  expect tab.count(css("#hero [data-part=right_leg] .tear")) == 1
}
