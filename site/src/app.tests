import test_tabs
import ./helpers { start }

with test_tabs

test "no run of clicks, keys and reloads breaks the page" {
  set_time_limit(120s)
  tab = start()
  tab.set_frame_rate(20)
  tab.run_random_steps(60)
}
