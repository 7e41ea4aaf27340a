// Ways for page tests to work the controls and to read the picture.
import json
import test_tabs { BoundingBox, BrowserTab, becomes_true, css, open_blank_tab, open_tab, wait }
import ./rules/bear { Bear }
import ./rules/game { Journey, journey_with }
import ./rules/part { Part }
import ./rules/vector { Vector, at }

// The simulated browser has no sound, so a test that makes any has to run in Chromium, which is
// slower.
pub fn open_muted() -> BrowserTab {
  tab = open_tab("/")
  tab.store(:local, "muted", "true")
  tab
}

pub fn start() -> BrowserTab {
  tab = open_muted()
  tab.click("Start rolling")
  tab
}

// Opens the page on a journey that was saved earlier.
pub fn take_up(journey: Journey) -> BrowserTab { take_up_saved(json.encode(journey)) }

pub fn take_up_saved(saved: Str) -> BrowserTab {
  tab = open_muted()
  tab.store(:local, "journey", saved)
  tab.reload()
  tab.click(css(".title .primary"))
  tab
}

// The same on a touch screen of this size, which has buttons over the room as well as labels.
pub fn take_up_on_touch_screen(journey: Journey, width: Int, height: Int) -> BrowserTab {
  tab = open_blank_tab()
  tab.add_touch_screen()
  tab.resize(width, height)
  tab.visit("/")
  tab.store(:local, "muted", "true")
  tab.store(:local, "journey", json.encode(journey))
  tab.reload()
  tab.set_frame_rate(20)
  tab.tap(css(".title .primary"))
  tab
}

// Windows from 568 by 320 or 320 by 568 up, on each side of every change in the layout of the
// room's labels or the ending. screens/hud.css lists the labels' layouts.
pub fn windows() -> List<(Int, Int)> {
  // No layout changes at 700, 701 or 860. One used to after 700, where a full bag pushed Pause off
  // the screen, and 860 tries the medium layout away from its edges.
  widths = [320, 568, 700, 701, 760, 761, 860, 900, 901, 1240, 1241]

  // The ending changes after 560, and 1024 is an upright tablet's height.
  heights = [320, 480, 481, 560, 561, 568, 1024]
  widths
    .flat_map(width => heights.map(height => (width, height)))
    .filter(((width, height)) => max(width, height) >= 568)
}

// Clicks a button, whose label begins with a capital, or presses a key, whose name doesn't.
pub fn use_control(tab: BrowserTab, control: Str) {
  if control[0] is 'A'..='Z' { tab.click(control) } else { tab.press(control) }
}

pub fn hold(tab: BrowserTab, key: Str, time: Duration) {
  tab.key_down(key)
  wait(time)
  tab.key_up(key)
}

pub fn middle_of(box: BoundingBox) -> Vector {
  at(box.x + box.width / 2.0, box.y + box.height / 2.0)
}

pub fn hero_position(tab: BrowserTab) -> Vector { position_of(tab, "#hero") }

// Where something is drawn in the room. Its transform begins "translate(X Y)".
pub fn position_of(tab: BrowserTab, selector: Str) -> Vector {
  transform = tab.attribute(css(selector), "transform") else panic("{selector} has no transform")
  (pair, _) = transform.replace("translate(", "").cut(')')
  [x, y] = pair.split(' ').list().filter_map(word => word.to_float()) else panic("{transform}")
  at(x, y)
}

// The selector of whatever is drawn at this spot in the room.
pub fn placed_at(spot: Vector) -> Text {
  "[transform='translate({spot.x.to_fixed(1)} {spot.y.to_fixed(1)})']"
}

pub fn is_inside(box: BoundingBox, outer: BoundingBox) -> Bool {
  outer.x <= box.x
    and box.x + box.width <= outer.x + outer.width
    and outer.y <= box.y
    and box.y + box.height <= outer.y + outer.height
}

pub fn window_box(width: Int, height: Int) -> BoundingBox {
  BoundingBox { x: 0.0, y: 0.0, width: F64(width), height: F64(height) }
}

// The fabric that a shape is filled with.
pub fn fabric_of(tab: BrowserTab, selector: Str) -> Text {
  fill = tab.attribute(css(selector), "fill") else panic("{selector} has no fill")
  fill.replace("url(#", "").replace(")", "")
}

// The fabric that's drawn on each part, in the order head, arms, tummy and legs.
pub fn drawn_fabrics(tab: BrowserTab, drawing: Str) -> List<Text> {
  ["head", "left_arm", "right_arm", "tummy", "left_leg", "right_leg"].map(part => {
    fabric_of(tab, "{drawing} [data-part={part}]")
  })
}

// The fabric of the swatch in each item of a list.
pub fn swatches(tab: BrowserTab, list: Str) -> List<Text> {
  List.filled_by(tab.count(css("{list} li")), i => {
    fabric_of(tab, "{list} li:nth-child({i + 1}) .swatch path")
  })
}

// The counts of satin, corduroy, rubber and felt in his bag.
pub fn bag(tab: BrowserTab) -> List<Text> { tab.texts(css(".bag b")) }

// The label of the part that's turned to the ground.
pub fn highlighted_part(tab: BrowserTab) -> Text {
  tab.texts(css(".parts [aria-current=true] small")).join(", ")
}

// How full a part's bar is.
pub fn strength(tab: BrowserTab, part: Part) -> Int {
  value = tab.attribute(css("progress[aria-label='{part.label} strength']"), "value")
  value?.to_int() else panic("{part.label} has no strength")
}

// The selector of a part's box in the row of parts.
pub fn box_of(part: Part) -> Text { ".parts li:has([aria-label='{part.label} strength'])" }

// The parts whose boxes show a needle.
pub fn needles(tab: BrowserTab) -> List<Part> {
  Part.all.filter(part => tab.count(css("{box_of(part)} .needle")) == 1)
}

// The count of loose scraps on the room's label.
pub fn tally(tab: BrowserTab) -> Text { tab.texts(css(".hud .tally b")).join("") }

// Thumps him down, and waits for whatever comes of it.
pub fn thump(tab: BrowserTab) {
  tab.press("down")
  wait(2s)
}

// Waits until the mending dialog takes a click, and sews on the patch that it has chosen.
pub fn sew(tab: BrowserTab, fabric: Str) {
  wait(1s)
  tab.click("Sew on the {fabric}")
}

// He's at a reel from which he rolls into the bath.
pub fn by_the_bath(bear: Bear = Bear()) -> Journey { journey_with(:bathroom, 2, bear) }

// He's at the last reel on the stairs, from which he rolls to the library's door.
pub fn by_the_door(bear: Bear = Bear()) -> Journey { journey_with(:stairs, 2, bear) }

// Holds → until something is so, and leaves it held.
pub fn roll_until(tab: BrowserTab, is_there: fn() -> Bool, within: Duration = 5s) {
  tab.key_down("right")
  expect becomes_true(within, is_there)
}

pub fn is_splashing(tab: BrowserTab) -> Bool { tab.has_text(css(".hint"), "Splash!") }

// These two stop while the room stands still.
pub fn roll_into_the_bath(tab: BrowserTab) { roll_until(tab, () => is_splashing(tab)) }

pub fn roll_to_the_door(tab: BrowserTab) { roll_until(tab, () => tab.count(css(".leaving")) == 1) }

pub fn roll_into_the_library(tab: BrowserTab) {
  roll_until(tab, () => tab.is_visible("The Library"))
}

// It stops as soon as the fall's marker shows.
pub fn roll_off_the_ledge(tab: BrowserTab) { roll_until(tab, () => tab.count(css(".aim")) == 1) }

// Rolls him off a ledge to the right, and taps as he falls until this fabric is leading.
pub fn fall_on(tab: BrowserTab, fabric: Str) {
  roll_off_the_ledge(tab)
  tab.key_up("right")
  while tab.texts(css(".parts [aria-current=true] b")) != [fabric] { tab.press("right") }
}

// No menu is open, and he hops when he's told to.
pub fn expect_play_to_go_on(tab: BrowserTab) {
  expect tab.count(css("dialog")) == 0
  rest = hero_position(tab)
  tab.press("up")
  wait(300ms)
  expect hero_position(tab).y < rest.y - 50.0
}

// Takes him from the ending to the attic's first felt, and back to bed.
pub fn fetch_the_first_felt(tab: BrowserTab) {
  tab.click("Map")
  tab.click("The Attic, reel 1")
  hold(tab, "right", 2200ms)
  tab.press("m")
  tab.click("Back to bed")
}
