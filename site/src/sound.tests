import test_tabs { open_tab }
import ./helpers { hold, thump }

with test_tabs

test "the sound is on at first, plays without a fault, and stays off once it's turned off" {
  set_time_limit(120s)
  tab = open_tab("/")
  tab.set_frame_rate(20)
  tab.click("Start rolling")
  expect tab.attribute("Sound", "aria-pressed") == "true"
  thump(tab)
  hold(tab, "right", 3s)
  helpers.sew(tab, "felt")
  tab.click("Sound")
  tab.reload()
  tab.click("Continue in the attic")
  expect tab.attribute("Sound", "aria-pressed") == "false"
}
