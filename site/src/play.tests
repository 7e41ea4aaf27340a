import json
import test_tabs { BrowserTab, becomes_true, css, open_tab, wait }
import ./helpers { bag, hold, start, take_up }
import ./rules/bear { carrying }
import ./rules/contact { patched }
import ./rules/game { journey_with }

with test_tabs

test "a hop in a forgotten tab doesn't undo the journey that another has finished" {
  forgotten = start()
  finished = take_up(journey_with(room: :nursery, bear: patched(:head, :felt), is_home: true))
  finished.type("His name", "Rags")
  finished.close()

  forgotten.press("up")
  wait(2s)
  later = open_tab("/")
  later.click("See his portrait")
  expect later.is_visible("Rags is home") and later.is_visible("Head, patched with felt")
}

// Each way in which a tab comes to save.
type Deed = hop | tear | find | mishap | door | mend | rename | new_bear

fn get_ready_for(deed: Deed) -> BrowserTab {
  var torn = carrying([:felt])
  torn.take_damage(:head, 100, "a beam in the attic")
  tab = take_up(match deed {
    :hop | :tear | :find => journey_with(bear: carrying([:felt]))
    :mishap => journey_with(room: :bathroom, stop: 2)
    :door => journey_with(room: :stairs, stop: 2)
    :mend => journey_with(bear: torn)
    :rename | :new_bear => journey_with(room: :nursery, is_home: true)
  })

  tab.set_frame_rate(20)
  if deed == :new_bear { tab.click("New bear") }
  if deed is :mishap | :door {
    tab.key_down("right")
    expect becomes_true(5s, () => {
      tab.count(css(".leaving")) == 1 or tab.has_text(css(".hint"), "Splash!")
    })
  }

  tab
}

fn attempt(tab: BrowserTab, deed: Deed) {
  match deed {
    :hop => tab.press("up")
    :tear => tab.press("down")
    :find => hold(tab, "right", 2s)
    :mend => if tab.is_visible("Sew on the felt") { tab.click("Sew on the felt") }
    :rename => if tab.is_visible("His name") { tab.type("His name", "B") }
    :new_bear => if tab.is_visible("Start again") { tab.click("Start again") }
    :mishap | :door => tab.key_up("right")
  }

  wait(2s)
  tab.press("up")
  wait(1s)
}

test "whatever a tab does, it never saves over a journey that it hasn't taken up" {
  set_time_limit(120s)
  deed = each(Deed.all)
  tab = get_ready_for(deed)

  // A tab that's frozen doesn't hear of another's saves.
  newer = json.encode(journey_with(room: :laundry, bear: patched(:tummy, :satin)))
  is_heard = each(true, false)
  tab.store(:local, "journey", newer, is_heard: is_heard)
  attempt(tab, deed)
  expect tab.stored(:local, "journey") == newer

  // A hop or a mishap changes nothing that's saved, so a frozen tab has had no cause to look.
  if is_heard or deed is not :hop | :mishap { expect tab.is_visible("Continue in the laundry") }
}

test "with no room to save, he plays on, and is saved once there's room again" {
  tab = take_up(journey_with(bear: carrying([:satin])))
  tab.set_storage_full(true)
  hold(tab, "right", 3s)
  expect bag(tab) == ["1", "0", "0", "1"]
  expect tab.has_text(css("body"), "couldn't be saved")

  tab.set_storage_full(false)
  tab.press("down")
  wait(2s)
  tab.reload()
  tab.click("Continue in the attic")
  expect bag(tab) == ["1", "0", "0", "1"]
}
