import test_tabs { css }
import ./helpers { roll_until, start, thump }

with test_tabs

test "README.md's four steps lead to a first repair" {
  tab = start()
  thump(tab)
  expect tab.texts(css(".parts .torn small")) == ["Tummy"] and tab.count(css("dialog")) == 0
  roll_until(tab, () => tab.is_visible("His tummy has torn!"))
  tab.key_up("right")
  tab.press("enter")
  expect tab.texts(css(".parts b")) == ["Plush", "Plush", "Plush", "Felt", "Plush", "Plush"]
}

test "no run of clicks, keys and reloads breaks the page" {
  set_time_limit(120s)
  tab = start()
  tab.set_frame_rate(20)
  tab.run_random_steps(60)
}
