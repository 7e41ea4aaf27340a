import test_tabs { open_tab, wait }
import ./helpers { start, take_up }
import ./rules/contact { patched }
import ./rules/game { journey_with }

with test_tabs

test "a hop in a forgotten tab doesn't undo the journey that another has finished" {
  forgotten = start()
  finished = take_up(journey_with(room: :nursery, bear: patched(:head, :felt), is_home: true))
  finished.type("His name", "Rags")
  finished.close()

  forgotten.press("up")
  wait(2s)
  later = open_tab("/")
  later.click("See his portrait")
  expect later.is_visible("Rags is home") and later.is_visible("Head, patched with felt")
}
