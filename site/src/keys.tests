import test_tabs { css, wait }
import ./helpers { hero_position, highlighted_part, hold, start, thump }

with test_tabs

test "he rolls while a key is held, and settles when it's let go" {
  key = each("right", "d")
  tab = start()
  hold(tab, key, 700ms)
  wait(1s)
  rest = hero_position(tab)
  expect 350.0 < rest.x < 560.0
  wait(1s)
  expect (hero_position(tab) - rest).length() < 1.0
}

test "a tap turns the next part to the floor, and that's the one that a thump tears" {
  tab = start()
  tab.press("right")
  wait(1s)
  expect highlighted_part(tab) == "Right leg"

  // His right leg is at (28, 22), so it's straight down after a turn of 51.8 degrees.
  expect (tab.attribute(css("#hero"), "transform") else "").ends_with("rotate(51.8)")
  thump(tab)
  expect tab.texts(css(".parts .torn small")) == ["Right leg"]
  expect tab.count(css("#hero [data-part=right_leg] .tear")) == 1
}

test "A turns him, W hops and S thumps, as the arrows do" {
  tab = start()
  tab.press("a")
  wait(1s)
  expect highlighted_part(tab) == "Left leg"

  rest = hero_position(tab)
  tab.press("w")
  wait(370ms)
  expect 95.0 < rest.y - hero_position(tab).y < 110.0

  wait(1s)
  tab.press("s")
  wait(2s)
  expect tab.texts(css(".parts .torn small")) == ["Left leg"]
}

test "holding the hop key hops once" {
  key = each("up", "space")
  tab = start()
  tab.key_down(key)
  wait(370ms)
  expect hero_position(tab).y < 420.0
  for _ in 0..20 {
    wait(50ms)
    tab.key_repeat(key)
  }

  expect hero_position(tab).y > 505.0
}

test "he settles when a key is let go, whichever modifier has gone down meanwhile" {
  tab = start()
  tab.key_down("d")
  wait(300ms)
  modifier = each("alt", "ctrl", "meta", "shift")
  tab.key_down(modifier)
  tab.key_up("d")
  tab.key_up(modifier)
  wait(1500ms)
  rest = hero_position(tab)
  wait(1s)
  expect rest.x > 250.0 and hero_position(tab) == rest
}

test "D is let go, even if a Mac's Option key has gone down meanwhile" {
  pressed = KeyEvent { key: "d", code: "KeyD" }
  expect source_of(KeyEvent { key: "∂", code: "KeyD", alt: true }) == source_of(pressed)
}
