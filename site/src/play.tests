import json
import test_tabs { BrowserTab, becomes_true, css, open_tab, wait }
import ./helpers {
  bag, by_the_bath, by_the_door, expect_play_to_go_on, fall_on, hero_position, hold, is_splashing,
  roll_into_the_bath, roll_to_the_door, sew, start, take_up, use_control,
}
import ./rules/bear { bear_with }
import ./rules/game { journey_with }

with test_tabs

test "a hop in a forgotten tab doesn't undo the journey that another has finished" {
  forgotten = start()
  mended = bear_with(wearing: [(:head, :felt)])
  finished = take_up(journey_with(room: :nursery, bear: mended, is_home: true))
  finished.type("His name", "Rags")
  finished.close()

  forgotten.press("up")
  wait(2s)
  later = open_tab("/")
  later.click("See his portrait")
  expect later.is_visible("Rags is home") and later.is_visible("Head, patched with felt")
}

// Each way in which a tab comes to save.
type Deed = hop | tear | find | mishap | door | mend | darn | rename | new_bear | go_back

fn get_ready_for(deed: Deed) -> BrowserTab {
  tab = take_up(match deed {
    :hop | :tear | :find => journey_with(bear: bear_with(bag: [:felt]))
    :mishap => by_the_bath()
    :door | :go_back => by_the_door()
    :mend => journey_with(bear: bear_with(torn: [:head], bag: [:felt]))
    :darn => journey_with(
      bear: bear_with(wearing: [(:tummy, :felt)], strengths: [(:tummy, 50)], bag: [:felt])
    )
    :rename | :new_bear => journey_with(room: :nursery, is_home: true)
  })

  tab.set_frame_rate(20)
  if deed == :new_bear { tab.click("New bear") }
  if deed == :go_back { tab.press("m") }
  if deed == :mishap { roll_into_the_bath(tab) }
  if deed == :door { roll_to_the_door(tab) }
  tab
}

fn attempt(tab: BrowserTab, deed: Deed) {
  match deed {
    :hop => tab.press("up")
    :tear => tab.press("down")
    :find => hold(tab, "right", 2s)
    :mend => if tab.is_visible("Sew on the felt") { sew(tab, "felt") }
    :darn => tab.press("n")
    :rename => if tab.is_visible("His name") { tab.type("His name", "B") }
    :new_bear => if tab.is_visible("Start again") { tab.click("Start again") }
    :go_back => if tab.is_visible("The house") { tab.click("The Attic, reel 1") }
    :mishap | :door => tab.key_up("right")
  }

  wait(2s)
  tab.press("up")
  wait(1s)
}

test "whatever a tab does, it never saves over a journey that it hasn't taken up" {
  set_time_limit(120s)
  deed = each(Deed.all)
  tab = get_ready_for(deed)

  // A tab that's frozen doesn't hear of another's saves.
  newer = json.encode(journey_with(room: :laundry, bear: bear_with(wearing: [(:tummy, :satin)])))
  is_heard = each(true, false)
  tab.store(:local, "journey", newer, is_heard: is_heard)
  attempt(tab, deed)
  expect tab.stored(:local, "journey") == newer

  // A hop or a mishap changes nothing that's saved, so a frozen tab has had no cause to look.
  if is_heard or deed is not :hop | :mishap { expect tab.is_visible("Continue in the laundry") }
}

test "with no room to save, he plays on, and is saved once there's room again" {
  tab = take_up(journey_with(bear: bear_with(bag: [:satin])))
  tab.set_storage_full(true)
  hold(tab, "right", 3s)
  expect bag(tab) == ["1", "0", "0", "1"]
  expect tab.has_text(css("body"), "couldn't be saved")

  tab.set_storage_full(false)
  tab.press("down")
  wait(2s)
  tab.reload()
  tab.click("Continue in the attic")
  expect bag(tab) == ["1", "0", "0", "1"]
}

// Each way in which the room comes to stand still.
type Standstill = mishap | door | tear | second_tear | tear_with_mishap | last_door

// Plays until the room has just stopped. Where he rolls there, → is still held.
fn play_until(standstill: Standstill) -> BrowserTab {
  tab = take_up(match standstill {
    :mishap => by_the_bath()
    :door => by_the_door()
    :tear => journey_with(bear: bear_with(bag: [:felt]))
    :second_tear => journey_with(bear: bear_with(torn: [:head, :tummy], bag: [:felt, :felt]))
    :tear_with_mishap => journey_with(room: :library, stop: 3)
    :last_door => journey_with(room: :nursery, stop: 4, bear: bear_with(wearing: [(:head, :felt)]))
  })

  tab.set_frame_rate(20)
  match standstill {
    :tear => tab.press("down")
    :second_tear => sew(tab, "felt")
    :last_door => {
      fall_on(tab, "Felt")
      wait(4s)
      tab.key_down("right")
    }
    else => tab.key_down("right")
  }

  expect becomes_true(10s, () => tab.count(css(".leaving, #hero .tear")) > 0 or is_splashing(tab))
  tab
}

test "a pause or an M while the room stands still stops the play once, before he has moved" {
  set_time_limit(120s)
  standstill = each(Standstill.all)
  tab = play_until(standstill)
  control = each("escape", "Pause", "m")
  use_control(tab, control)
  expect tab.count(css("dialog")) == 0
  wait(3s)
  expect tab.is_visible("Paused") == (standstill is :mishap | :door and control != "m")
  expect tab.is_visible("The house") == (standstill is :mishap | :door and control == "m")
  match standstill {
    :mishap | :door => {
      expect hero_position(tab).x == if standstill == :door { 220.0 } else { 1380.0 }
      tab.click(if control == "m" { "Close" } else { "Carry on" })
    }
    :tear | :second_tear | :tear_with_mishap => sew(tab, "felt")
    :last_door => {
      tab.click("New bear")
      tab.click("Start again")
    }
  }

  // No menu follows, and he can be played again.
  wait(1s)
  expect_play_to_go_on(tab)
}

test "a pause that's asked for twice, or at the last moment, is still a pause" {
  set_time_limit(120s)
  tab = play_until(:mishap)
  for delay in each<List<Duration>>([0s, 500ms], [1700ms]) {
    wait(delay)
    expect is_splashing(tab)
    tab.press("p")
  }

  wait(2s)
  expect tab.is_visible("Paused")
}

test "of a pause and an M during a splash, the later wins, and the other doesn't follow it" {
  set_time_limit(120s)
  (keys, screen, way_out): (List<Text>, Str, Str) = each(
    (["m", "escape"], "Paused", "Carry on"),
    (["escape", "m"], "The house", "Close"),
    (["m", "m"], "The house", "Close"),
  )
  tab = play_until(:mishap)
  for key in keys { tab.press(key) }
  wait(3s)
  expect tab.texts(css("dialog h2")) == [screen]
  if screen == "Paused" {
    tab.click("Map")
    expect tab.texts(css("dialog h2")) == ["The house"]
    tab.click("Close")
    expect tab.texts(css("dialog h2")) == ["Paused"]
  }

  tab.click(way_out)
  wait(1s)
  expect tab.count(css("dialog")) == 0 and hero_position(tab).x == 1380.0
}

test "a hop by Space while the room stands still doesn't press the Pause button" {
  set_time_limit(120s)
  tab = play_until(:door)
  tab.focus("Pause")
  tab.press("space")
  wait(1s)
  expect tab.is_visible("The Library") and not tab.is_visible("Paused")
}
