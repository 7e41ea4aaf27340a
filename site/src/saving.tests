// Saving the journey in the browser: reloads, refused saves and two tabs. Which saves are refused
// is tested in rules/game/save.tests.
import json
import test_tabs { BrowserTab, css, open_tab, wait }
import ./helpers {
  bag, by_the_bath, by_the_door, drawn_fabrics, hero_position, hold, open_muted, roll_into_the_bath,
  roll_to_the_door, sew, start, take_up,
}
import ./old_saves { satin_over_satin_save }
import ./rules/bear { bear_with }
import ./rules/fabric { Fabric }
import ./rules/game { Journey, journey_with }

with test_tabs

test "three seconds of rolling save exactly this text" {
  tab = start()
  hold(tab, "right", 3s)
  expect tab.stored(:local, "journey")
    == `{"bear":{"conditions":[{"wear":0,"place":""},{"wear":0,"place":""},{"wear":0,"place":""},{"wear":0,"place":""},{"wear":0,"place":""},{"wear":0,"place":""}],"found":["felt"],"repairs":[],"darns":[]},"room":"attic","stop":1,"picked":[["attic",0]],"is_home":false,"name":"","got_to":{"reel":["attic",1]}}`
}

test "a journey outlasts a reload, and its scraps can't be picked up again" {
  tab = start()
  hold(tab, "right", 3s)
  tab.reload()
  tab.click("Continue in the attic")
  expect hero_position(tab).x == 980.0
  hold(tab, "left", 1500ms)
  expect hero_position(tab).x < 700.0 and bag(tab) == ["0", "0", "0", "1"]
}

test "with no room to save, he plays on, and is saved once there's room again" {
  tab = take_up(journey_with(bear: bear_with(bag: [:satin])))
  tab.set_storage_full(true)
  hold(tab, "right", 3s)
  expect bag(tab) == ["1", "0", "0", "1"]
  expect tab.has_text(css("body"), "couldn't be saved")

  tab.set_storage_full(false)
  tab.press("down")
  wait(2s)
  tab.reload()
  tab.click("Continue in the attic")
  expect bag(tab) == ["1", "0", "0", "1"]
}

test "a journey that was saved with satin over satin keeps its history" {
  tab = open_muted()
  tab.store(:local, "journey", satin_over_satin_save)
  tab.reload()
  expect not tab.has_text(css(".title"), "couldn't be read")
  tab.click("See his portrait")
  expect tab.texts(css("li b")) == ["Tummy, patched with satin", "Tummy, patched with satin"]
  expect tab.texts(css("li small")) == [
    "The plush wore through on the floor in the attic.",
    "The satin wore through on a step on the stairs.",
  ]
}

test "a save that can't be read gives a new bear" {
  tab = open_tab("/")
  tab.store(:local, "journey", `{"room": "the moon"}`)
  tab.reload()
  tab.click("Start rolling")
  expect tab.texts(css("h1")) == ["The Attic"]
}

const refusal = "The saved journey couldn't be read, so he'll start afresh."

test "the first screen tells of a refused save, until another takes its place" {
  tab = open_muted()
  expect not tab.is_visible(refusal)
  tab.store(:local, "journey", "not json")
  tab.reload()
  expect tab.is_visible(refusal)
  tab.click("Start rolling")
  hold(tab, "right", 3s)
  tab.reload()
  expect not tab.is_visible(refusal) and tab.is_visible("Continue in the attic")
  expect tab.stored(:local, "journey.unread") == "not json"
}

test "it tells of one just while the saved text is refused, whatever was there before" {
  set_time_limit(120s)
  honest = json.encode(journey_with(bear: bear_with(bag: [:felt])))
  saves: List<(Text?, Bool)> = [
    (none, false),
    (json.encode(Journey()), false),
    (honest, false),
    ("", true),
    (honest.first_bytes(40), true),
    (honest.replace("attic", "cellar"), true),
    (honest.replace("felt", "plush"), true),
  ]
  (first, is_first_refused) = each(saves)
  tab = open_muted()
  for (next, is_next_refused) in saves {
    tab.store(:local, "journey", first)
    tab.reload()
    expect tab.is_visible(refusal) == is_first_refused

    // Another tab saves while this one waits.
    tab.store(:local, "journey", next)
    expect tab.is_visible(refusal) == is_next_refused
  }
}

test "a refused save is told of again if nothing has been saved since" {
  tab = open_muted()
  tab.store(:local, "journey", "not json")
  tab.click("Start rolling")
  wait(500ms)
  tab.reload()
  expect tab.is_visible(refusal)
}

// Opens the page on a save that has been edited by hand.
fn open_forged(journey: Journey, honest: Str, forged: Str) -> BrowserTab {
  tab = open_muted()
  tab.store(:local, "journey", json.encode(journey))
  tab.reload()
  expect not tab.is_visible("Start rolling")
  tab.store(:local, "journey", json.encode(journey).replace(honest, forged))
  tab.reload()
  tab
}

test "a save with a plush scrap gives a new bear, and no offer to sew it on" {
  bear = bear_with(torn: [:head], bag: [:felt])
  tab = open_forged(journey_with(bear: bear), `"felt"`, `"plush"`)
  tab.click("Start rolling")
  wait(1s)
  expect tab.count(css("dialog")) == 0 and tab.count(css("#hero .tear")) == 0
}

test "a save that lists one loose scrap 40 times gives a new bear, and is set aside" {
  bear = bear_with(bag: List.filled(40, Fabric.felt))
  home = journey_with(room: :nursery, bear: bear, picked: [(:attic, 0)], is_home: true)
  repeated = List.filled(40, `["attic",0]`).join(",")
  tab = open_forged(home, `["attic",0]`, repeated)
  tab.click("Start rolling")
  hold(tab, "right", 3s)
  expect tab.texts(css("h1")) == ["The Attic"] and bag(tab) == ["0", "0", "0", "1"]
  expect (tab.stored(:local, "journey.unread") else "").contains(repeated)
}

test "a tab that's waiting at the first screen takes up what another has played since" {
  waiting = open_muted()
  playing = start()
  hold(playing, "right", 3s)
  expect not waiting.has_text(css(".title"), "gone on in another tab")
  waiting.click("Continue in the attic")
  expect hero_position(waiting).x == 980.0 and bag(waiting) == ["0", "0", "0", "1"]
}

test "if two tabs go to mend the same tear, the first to sew mends it, and one scrap is spent" {
  bear = bear_with(torn: [:head], bag: [:satin, :felt])
  first = take_up(journey_with(bear: bear))
  second = open_tab("/")
  second.click("Continue in the attic")
  wait(1s)
  first.click("Satin")
  second.click("Felt")
  first.click("Sew on the satin")
  expect not second.is_visible("Sew on the felt")
  expect second.has_text(css(".title"), "gone on in another tab")

  second.click("Continue in the attic")
  for tab in [first, second] {
    expect drawn_fabrics(tab, "#hero")[0] == "satin" and bag(tab) == ["0", "0", "0", "1"]
  }
}

test "a hop in a forgotten tab doesn't undo the journey that another has finished" {
  forgotten = start()
  mended = bear_with(wearing: [(:head, :felt)])
  finished = take_up(journey_with(room: :nursery, bear: mended, is_home: true))
  finished.type("His name", "Rags")
  finished.close()

  forgotten.press("up")
  wait(2s)
  later = open_tab("/")
  later.click("See his portrait")
  expect later.is_visible("Rags is home") and later.is_visible("Head, patched with felt")
}

// Each way in which a tab comes to save.
type Deed = hop | tear | find | mishap | door | mend | darn | rename | new_bear | go_back

fn get_ready_for(deed: Deed) -> BrowserTab {
  tab = take_up(match deed {
    :hop | :tear | :find => journey_with(bear: bear_with(bag: [:felt]))
    :mishap => by_the_bath()
    :door | :go_back => by_the_door()
    :mend => journey_with(bear: bear_with(torn: [:head], bag: [:felt]))
    :darn => journey_with(
      bear: bear_with(wearing: [(:tummy, :felt)], strengths: [(:tummy, 50)], bag: [:felt])
    )
    :rename | :new_bear => journey_with(room: :nursery, is_home: true)
  })

  tab.set_frame_rate(20)
  if deed == :new_bear { tab.click("New bear") }
  if deed == :go_back { tab.press("m") }
  if deed == :mishap { roll_into_the_bath(tab) }
  if deed == :door { roll_to_the_door(tab) }
  tab
}

fn attempt(tab: BrowserTab, deed: Deed) {
  match deed {
    :hop => tab.press("up")
    :tear => tab.press("down")
    :find => hold(tab, "right", 2s)
    :mend => if tab.is_visible("Sew on the felt") { sew(tab, "felt") }
    :darn => tab.press("n")
    :rename => if tab.is_visible("His name") { tab.type("His name", "B") }
    :new_bear => if tab.is_visible("Start again") { tab.click("Start again") }
    :go_back => if tab.is_visible("The house") { tab.click("The Attic, reel 1") }
    :mishap | :door => tab.key_up("right")
  }

  wait(2s)
  tab.press("up")
  wait(1s)
}

test "whatever a tab does, it never saves over a journey that it hasn't taken up" {
  set_time_limit(120s)
  deed = each(Deed.all)
  tab = get_ready_for(deed)

  // A tab that's frozen doesn't hear of another's saves.
  newer = json.encode(journey_with(room: :laundry, bear: bear_with(wearing: [(:tummy, :satin)])))
  is_heard = each(true, false)
  tab.store(:local, "journey", newer, is_heard: is_heard)
  attempt(tab, deed)
  expect tab.stored(:local, "journey") == newer

  // A hop or a mishap changes nothing that's saved, so a frozen tab has had no cause to look.
  if is_heard or deed is not :hop | :mishap { expect tab.is_visible("Continue in the laundry") }
}
