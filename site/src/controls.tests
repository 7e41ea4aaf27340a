import test_tabs { wait }
import ./helpers { hero_position, start }

with test_tabs

test "with both ways held, the later key wins until it's let go" {
  tab = start()
  tab.key_down("right")
  helpers.hold(tab, "left", 400ms)
  expect hero_position(tab).x < 180.0
  wait(1500ms)
  expect hero_position(tab).x > 250.0
}

test "a key that's held when the window loses the focus is let go" {
  tab = start()
  tab.key_down("right")
  wait(300ms)
  tab.hide()
  tab.show()
  wait(3s)
  expect 210.0 < hero_position(tab).x < 450.0
}
