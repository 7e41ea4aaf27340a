// Ways for page tests to work the controls and to read the picture.
import test_tabs { BrowserTab, css, wait }
import ./rules/vector { Vector, at }

pub fn hold(tab: BrowserTab, key: Str, time: Duration) {
  tab.key_down(key)
  wait(time)
  tab.key_up(key)
}

// Where he's drawn in the room. His transform begins "translate(X Y)".
pub fn hero_position(tab: BrowserTab) -> Vector {
  transform = tab.attribute(css("#hero"), "transform") else panic("he has no transform")
  (pair, _) = transform.replace("translate(", "").cut(')')
  [x, y] = pair.split(' ').list().filter_map(word => word.to_float()) else panic("{transform}")
  at(x, y)
}
