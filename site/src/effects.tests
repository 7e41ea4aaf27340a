import test_tabs { becomes_true, css }
import ./helpers { bag, roll_until, start, strength, take_up }
import ./rules/bear { bear_with }
import ./rules/game { journey_with }

with test_tabs

test "a thump on each patch shows that fabric's word, and wears it by that fabric's share" {
  (fabric, word, left): (Fabric, Str, Int) = each(
    (:satin, "swish", 17),
    (:corduroy, "scrunch", 41),
    (:rubber, "boing!", 91),
    (:felt, "hush", 95),
  )
  tab = take_up(journey_with(bear: bear_with(wearing: [(:tummy, fabric)])))
  tab.press("down")
  expect becomes_true(2s, () => tab.count(css(".burst")) > 0)
  expect tab.texts(css(".burst text")) == [word] and strength(tab, :tummy) == left
}

test "a scrap is announced as he takes it" {
  tab = start()
  roll_until(tab, () => bag(tab) == ["0", "0", "0", "1"], within: 3s)
  expect tab.texts(css(".burst text")) == ["+1 felt"]
}
