import test_tabs { BrowserTab, becomes_true, css, wait }
import ./helpers {
  bag, by_the_bath, by_the_door, expect_play_to_go_on, fall_on, hero_position, is_splashing,
  roll_into_the_bath, roll_to_the_door, roll_until, sew, start, take_up, use_control,
}
import ./rules/bear { bear_with }
import ./rules/game { journey_with }

with test_tabs

test "he doesn't move on while the tab is hidden" {
  tab = start()
  tab.press("up")
  wait(300ms)
  tab.hide()
  wait(10s)
  tab.show()
  wait(50ms)
  expect hero_position(tab).y < 420.0
}

test "falling short says so, and puts him back at the reel" {
  set_time_limit(120s)
  tab = take_up(journey_with(room: :stairs, reel: 1))
  tab.set_frame_rate(20)
  roll_until(tab, () => tab.is_visible("Oof! He fell short."), within: 10s)
  tab.key_up("right")
  wait(2s)
  expect hero_position(tab).x == 2000.0 and not tab.is_visible("Oof! He fell short.")
}

test "a hard landing on the bed puts him back at the reel, where the tear is mended" {
  set_time_limit(120s)
  tab = take_up(journey_with(room: :nursery, reel: 4))
  tab.set_frame_rate(20)
  roll_until(tab, () => tab.count(css("#hero .tear")) == 1, within: 10s)
  tab.key_up("right")
  expect tab.texts(css(".hint")) == ["Shh! She nearly woke. Only felt lands quietly."]
  wait(2s)
  expect hero_position(tab).x == 6500.0 and bag(tab) == ["0", "0", "0", "1"]
  expect tab.is_visible("Sew on the felt")
}

test "the door leads to the next room, which is where a reload finds him" {
  set_time_limit(120s)
  tab = take_up(journey_with(reel: 3))
  tab.set_frame_rate(20)
  tab.key_down("right")
  for _ in 0..12 {
    if tab.is_visible("The Stairs") { break }
    tab.press("up")
    wait(800ms)
  }

  expect tab.is_visible("The Stairs")
  tab.reload()
  expect tab.is_visible("Continue on the stairs")
}

test "Escape during a splash opens the pause menu, with him at his reel" {
  set_time_limit(120s)
  tab = take_up(by_the_bath())
  tab.set_frame_rate(20)
  roll_into_the_bath(tab)
  tab.press("escape")
  wait(3s)
  expect tab.is_visible("Paused")
  tab.click("Carry on")
  wait(1s)
  expect hero_position(tab).x == 1380.0 and not tab.is_visible("Paused")
}

test "the Pause button at a door opens the menu in the next room" {
  set_time_limit(120s)
  tab = take_up(by_the_door())
  tab.set_frame_rate(20)
  roll_to_the_door(tab)
  tab.click("Pause")
  wait(1s)
  expect tab.is_visible("Paused") and tab.texts(css("h1")) == ["The Library"]
  tab.reload()
  expect tab.is_visible("Continue in the library")
}

// Each way in which the room comes to stand still.
type Standstill = mishap | door | tear | second_tear | tear_with_mishap | last_door

// Plays until the room has just stopped. Where he rolls there, → is still held.
fn play_until(standstill: Standstill) -> BrowserTab {
  tab = take_up(match standstill {
    :mishap => by_the_bath()
    :door => by_the_door()
    :tear => journey_with(bear: bear_with(bag: [:felt]))
    :second_tear => journey_with(bear: bear_with(torn: [:head, :tummy], bag: [:felt, :felt]))
    :tear_with_mishap => journey_with(room: :library, reel: 3)
    :last_door => journey_with(room: :nursery, reel: 4, bear: bear_with(wearing: [(:head, :felt)]))
  })

  tab.set_frame_rate(20)
  match standstill {
    :tear => tab.press("down")
    :second_tear => sew(tab, "felt")
    :last_door => {
      fall_on(tab, "Felt")
      wait(4s)
      tab.key_down("right")
    }
    else => tab.key_down("right")
  }

  expect becomes_true(10s, () => tab.count(css(".leaving, #hero .tear")) > 0 or is_splashing(tab))
  tab
}

test "a pause or an M while the room stands still stops the play once, before he has moved" {
  set_time_limit(120s)
  standstill = each(Standstill.all)
  tab = play_until(standstill)
  control = each("escape", "Pause", "m")
  use_control(tab, control)
  expect tab.count(css("dialog")) == 0
  wait(3s)
  expect tab.is_visible("Paused") == (standstill is :mishap | :door and control != "m")
  expect tab.is_visible("The house") == (standstill is :mishap | :door and control == "m")
  match standstill {
    :mishap | :door => {
      expect hero_position(tab).x == if standstill == :door { 220.0 } else { 1380.0 }
      tab.click(if control == "m" { "Close" } else { "Carry on" })
    }
    :tear | :second_tear | :tear_with_mishap => sew(tab, "felt")
    :last_door => {
      tab.click("New bear")
      tab.click("Start again")
    }
  }

  // No menu follows, and he can be played again.
  wait(1s)
  expect_play_to_go_on(tab)
}

test "a pause that's asked for twice, or at the last moment, is still a pause" {
  set_time_limit(120s)
  tab = play_until(:mishap)
  for delay in each<List<Duration>>([0s, 500ms], [1700ms]) {
    wait(delay)
    expect is_splashing(tab)
    tab.press("p")
  }

  wait(2s)
  expect tab.is_visible("Paused")
}

test "of a pause and an M during a splash, the later wins, and the other doesn't follow it" {
  set_time_limit(120s)
  (keys, screen, way_out): (List<Text>, Str, Str) = each(
    (["m", "escape"], "Paused", "Carry on"),
    (["escape", "m"], "The house", "Close"),
    (["m", "m"], "The house", "Close"),
  )
  tab = play_until(:mishap)
  for key in keys { tab.press(key) }
  wait(3s)
  expect tab.texts(css("dialog h2")) == [screen]
  if screen == "Paused" {
    tab.click("Map")
    expect tab.texts(css("dialog h2")) == ["The house"]
    tab.click("Close")
    expect tab.texts(css("dialog h2")) == ["Paused"]
  }

  tab.click(way_out)
  wait(1s)
  expect tab.count(css("dialog")) == 0 and hero_position(tab).x == 1380.0
}

test "a hop by Space while the room stands still doesn't press the Pause button" {
  set_time_limit(120s)
  tab = play_until(:door)
  tab.focus("Pause")
  tab.press("space")
  wait(1s)
  expect tab.is_visible("The Library") and not tab.is_visible("Paused")
}
