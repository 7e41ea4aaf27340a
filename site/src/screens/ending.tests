import test_tabs { BrowserTab, css, wait }
import ../helpers {
  drawn_fabrics, fabric_of, fall_on, fetch_the_first_felt, is_inside, middle_of, roll_until,
  swatches, take_up, take_up_on_touch_screen, take_up_saved, window_box, windows,
}
import ../old_saves { brunos_save }
import ../rules/bear { bear_with, tear_and_mend }
import ../rules/fabric { Fabric, patches }
import ../rules/game { Game, Journey, journey_with }
import ../rules/room { RoomName }

with test_tabs

// His head was patched twice and his left leg once, and one scrap is left over.
fn homecoming() -> BrowserTab {
  var bear = bear_with(bag: [:rubber])
  tear_and_mend(edit bear, :head, :felt, "the floor in the attic")
  tear_and_mend(edit bear, :left_leg, :corduroy, "a step on the stairs")
  tear_and_mend(edit bear, :head, :satin, "a shelf in the library")
  take_up(
    journey_with(room: :nursery, bear: bear, picked: [(:attic, 0), (:stairs, 2)], is_home: true)
  )
}

test "the portrait and the history tell of every repair" {
  tab = homecoming()
  expect drawn_fabrics(tab, "#portrait")
    == ["satin", "plush", "plush", "plush", "corduroy", "plush"]
  expect tab.texts(css("li b"))
    == ["Head, patched with felt", "Left leg, patched with corduroy", "Head, patched with satin"]
  expect tab.texts(css("li small")) == [
    "The plush wore through on the floor in the attic.",
    "The plush wore through on a step on the stairs.",
    "The felt wore through on a shelf in the library.",
  ]
  expect swatches(tab, "ol") == ["felt", "corduroy", "satin"]
  expect [1, 2].map(i => fabric_of(tab, "[data-tag=head] > g:nth-of-type({i}) path"))
    == ["felt", "satin"]
  expect tab.texts(css("dd")) == ["3", "2 of 27", "4 of 6"]
  expect tab.count(css(".tag")) == 2
  expect tab.texts(css("[data-tag=head] text")) == ["1", "3"]
  expect tab.texts(css("[data-tag=left_leg] text")) == ["2"]
  expect tab.attribute(css("[data-tag=left_leg] g path"), "fill") == "url(#corduroy)"
}

test "choosing a repair shows him as he was then, and choosing it again brings him back" {
  tab = homecoming()
  tab.click(css("li:first-child button"))
  expect drawn_fabrics(tab, "#portrait") == ["felt", "plush", "plush", "plush", "plush", "plush"]
  expect tab.is_visible("As he was after repair 1")
  tab.click(css("li:first-child button"))
  expect drawn_fabrics(tab, "#portrait")[0] == "satin"
}

test "his name is kept, and is on the saved portrait along with its fabrics" {
  tab = homecoming()
  tab.type("His name", "Rags & Co")
  tab.reload()
  tab.click("See his portrait")
  expect tab.is_visible("Rags & Co is home")
  tab.click("Save the portrait")
  picture = tab.downloads()[0].text()
  expect picture.contains("Rags &amp; Co") and picture.contains(`<pattern id="corduroy"`)
}

test "the spaces round his name stay in the field, but aren't shown" {
  (typed, heading) = each(("   ", "Teddy is home"), ("  Rags  ", "Rags is home"))
  tab = homecoming()
  tab.type("His name", typed)
  expect tab.texts(css("h1")) == [heading] and tab.value("His name") == typed
}

test "a name of over twelve characters is set smaller on the portrait" {
  (name, size) = each(("Twelve chars", "28"), ("Thirteen char", "19"))
  tab = homecoming()
  tab.type("His name", name)
  expect tab.attribute(css("#portrait .name"), "font-size") == size
}

test "the portrait is saved as patchwork-bear.svg" {
  tab = homecoming()
  tab.click("Save the portrait")
  expect tab.downloads().map(file => file.name) == ["patchwork-bear.svg"]
}

test "a name that's pasted with a word processor's line break has a space there on the portrait" {
  tab = homecoming()
  tab.paste("His name", "Mr\u{b}Bear")
  tab.click("Save the portrait")
  expect tab.downloads()[0].text().contains(">Mr Bear<")
}

// This is the Char rule of XML 1.0.
fn is_allowed_in_xml(code: Int) -> Bool {
  code is 9 | 10 | 13 | 0x20..=0xd7ff | 0xe000..=0xfffd | 0x10000..=0x10ffff
}

test "whatever characters his name has, the saved portrait has only those that XML allows" {
  set_time_limit(120s)
  var name = "Ñandú 小熊 🧸"
  for code in 0..=0xffff {
    if not is_allowed_in_xml(code) and Char.of(code) is some(char) { name.push_char(char) }
  }

  var game = Game(journey_with(room: :nursery, is_home: true))
  game.rename("{name}!")
  tab = take_up(game.journey)
  tab.click("Save the portrait")
  picture = tab.downloads()[0].text()
  for char in picture.chars { expect is_allowed_in_xml(Int(char)) }
  expect picture.contains("Ñandú 小熊 🧸")
}

test "a bear who was never mended has a history that says so" {
  tab = take_up(journey_with(room: :nursery, is_home: true))
  expect tab.is_visible("He never had a single stitch.")
  expect tab.texts(css("dd")) == ["0", "0 of 27", "6 of 6"]
}

test "a soft landing on the bed leads to the portrait, and a new bear starts in the attic" {
  set_time_limit(120s)
  tab = take_up(journey_with(room: :nursery, reel: 4, bear: bear_with(wearing: [(:head, :felt)])))
  tab.set_frame_rate(20)
  fall_on(tab, "Felt")
  wait(4s)
  roll_until(tab, () => tab.is_visible("Teddy is home"), within: 6s)
  expect tab.texts(css("li b")) == ["Head, patched with felt"]
  tab.reload()
  tab.click("See his portrait")

  tab.click("New bear")
  tab.click("Start again")
  expect tab.is_visible("The Attic")
  expect drawn_fabrics(tab, "#hero").all(fabric => fabric == "plush")
}

test "a part that was mended often shows its latest three patches, and the history has them all" {
  bear =
    bear_with(wearing: [(:tummy, :felt), (:tummy, :satin), (:tummy, :rubber), (:tummy, :corduroy)])
  tab = take_up(journey_with(room: :nursery, bear: bear, is_home: true))
  expect tab.texts(css("[data-tag=tummy] text")) == ["2", "3", "4"]
  expect tab.count(css("li")) == 4
}

// The fabric of each square, or "" for a blank one.
fn quilt_on(tab: BrowserTab) -> List<Text> {
  List.filled_by(tab.count(css("#portrait .square")), i => {
    fabric_of(tab, ".quilt > g:nth-of-type({i + 1}) .square").replace("#efe0c2", "")
  })
}

fn quilt_in_file(picture: Str) -> List<Text> {
  picture.split('<').list().filter(tag => tag.contains(`class="square`)).map(tag => {
    (_, some(rest)) = tag.cut_text(`fill="`) else panic("{tag} has no fill")
    rest.cut('"').0.replace("url(#", "").replace(")", "").replace("#efe0c2", "")
  })
}

test "a scrap that he goes back for joins the quilt, in the saved picture and at any repair" {
  set_time_limit(120s)
  tab = take_up_saved(brunos_save())
  tab.set_frame_rate(20)
  var squares: List<Text> = List.filled(27, "")
  expect quilt_on(tab) == squares

  fetch_the_first_felt(tab)
  squares[0] = "felt"
  expect quilt_on(tab) == squares
  tab.click("Save the portrait")
  tab.click(css("li:first-child button"))
  expect tab.is_visible("As he was after repair 1") and quilt_on(tab) == squares
  tab.click("Save the portrait")
  expect tab.downloads().map(file => quilt_in_file(file.text())) == [squares, squares]
}

test "the quilt is in the map's order, has scraps that are sewn on him, and none from a workbasket" {
  bear = bear_with(wearing: [(:head, :rubber), (:tummy, :corduroy)], bag: [:satin, :satin, :felt])
  picked: List<(RoomName, Int)> = [(:nursery, 2), (:library, 0), (:attic, 1)]
  tab = take_up(journey_with(room: :nursery, bear: bear, picked: picked, is_home: true))
  var squares: List<Text> = List.filled(27, "")
  (squares[1], squares[10], squares[26]) = ("corduroy", "satin", "rubber")
  expect quilt_on(tab) == squares
}

// He has taken every loose scrap, and has had three patches on each part.
fn fullest_homecoming() -> Journey {
  picked = RoomName.all.flat_map(room => List.filled_by(room.scrap_count, n => (room, n)))
  worn: List<(Part, Fabric)> = Part.all.flat_map(part => patches[..3].map(patch => (part, patch)))
  bear = bear_with(wearing: worn, bag: List.filled(9, Fabric.felt))
  var game = Game(journey_with(room: :nursery, bear: bear, picked: picked, is_home: true))
  game.rename("Sir Wm Wobblesworth")
  game.journey
}

test "a full quilt has all 27 in rows of nine, and hides nothing" {
  set_time_limit(120s)
  tab = take_up(fullest_homecoming())
  expect quilt_on(tab).map(fabric => fabric.first_bytes(1)).join("")
    == "fcrfs" + "crfsc" + "srcfcr" + "fscf" + "frsf" + "sfr"

  quilt = tab.bounding_box(css(".quilt"))
  expect is_inside(quilt, tab.bounding_box(css("#portrait > rect[stroke-dasharray='8 7']")))
  others = tab.bounding_boxes(css("#portrait > path, #portrait :is(.teddy, .tag, .name)"))
  expect others.size == 9 and not others.any(other => other.overlaps(quilt))

  squares = tab.bounding_boxes(css(".square"))
  for i in 1..27 {
    (last, next) = (squares[i - 1], squares[i])
    expect if i % 9 == 0 { next.y > last.y + last.height / 2.0 } else { next.y == last.y }
    expect if i % 9 == 0 { next.x == squares[0].x } else { next.x > last.x + last.width / 2.0 }
  }
}

test "on a phone, each repair can be scrolled to, read and tapped, and so can his name and the map" {
  set_time_limit(120s)
  (width, height) = each((568, 320), (667, 375), (375, 548), (760, 560))
  bear =
    bear_with(wearing: [(:head, :felt), (:tummy, :satin), (:head, :rubber), (:left_leg, :felt)])
  home = journey_with(room: :nursery, bear: bear, is_home: true)
  tab = take_up_on_touch_screen(home, width, height)
  for number in 1..=4 {
    // With no time to scroll, a tap in the same place as the last would be half of a double tap.
    wait(1s)
    repair = css("li:nth-child({number}) button")
    tab.scroll_by(repair, 0.0, middle_of(tab.bounding_box(repair)).y - F64(height) / 2.0)
    expect not tab.bounding_box(css("figure")).overlaps(tab.bounding_box(repair))
    tab.tap(repair)
    expect tab.texts(css("figcaption")) == ["As he was after repair {number}"]
  }

  tab.scroll_by("Map", 0.0, 2000.0)
  tab.tap("His name")
  tab.type("His name", "Rags")
  tab.tap("Map")
  expect tab.is_visible("The house") and tab.texts(css("h1")) == ["Rags is home"]
}

test "in every window, the portrait covers nothing, and there's room for any repair and each button" {
  set_time_limit(120s)

  // No name takes more lines than this one.
  var game = Game(fullest_homecoming())
  game.rename("W".repeat(18))
  tab = take_up_on_touch_screen(game.journey, 1280, 800)
  for (width, height) in windows() {
    tab.resize(width, height)
    for end in ["h1", ".row > :last-child"] {
      // The page scrolls to whatever has the focus.
      tab.focus(css(end))
      story = tab.bounding_box(css(".story"))
      expect not tab.bounding_boxes(css("#portrait, figcaption")).any(box => box.overlaps(story))
    }

    list = tab.bounding_box(css("ol"))
    expect tab.bounding_boxes(css("li")).all(repair => repair.height <= list.height)
    window = window_box(width, height)
    expect tab.bounding_boxes(css(".row > *")).all(control => is_inside(control, window))
    expect not tab.overflows_horizontally(css("html, .story, ol"))
  }
}
