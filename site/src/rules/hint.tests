import test_tabs { css, wait }
import ../helpers { roll_off_the_ledge, take_up }
import ./bear { bear_with }
import ./game { journey_with }
import ./tumble { Tumble }
import ./vector { at }

test "the hint says what each fabric is for" {
  (reel, need) = each(
    (1, "He needs rubber here, to bounce."),
    (2, "He needs corduroy here, to grip."),
    (3, "He needs satin here, to slide."),
    (4, "He needs felt here, to land quietly."),
  )
  expect hint_for(Game(journey_with(:nursery, reel))).starts_with("{need} There's")
}

test "the advice is left out for as long as time is slowed, and is back once he's down" {
  var game = Game(journey_with(room: :library, reel: 3, bear: bear_with(bag: each([], [:felt]))))
  game.tumble = Tumble(at(3600.0, 1100.0))
  advised = hint_for(game)
  var slow_frames = 0
  for _ in 0..300 {
    _ = game.advance(1.0 / 60.0, :still)
    if game.pace == 1.0 { continue }
    slow_frames += 1
    expect hint_for(game) == "He needs felt here, to land quietly."
  }

  expect slow_frames > 60 and hint_for(game) == advised
}

test "the hint by the cat says why he needs felt, and no more than that once he's falling"
    with test_tabs {
  set_time_limit(120s)
  tab = take_up(journey_with(room: :library, reel: 3))
  tab.set_frame_rate(20)
  wait(500ms)
  expect tab.texts(css(".hint")) == [
    "He needs felt here, to land quietly. Turn a part you can spare to the floor, and press ↓ to thump it until it tears.",
  ]

  roll_off_the_ledge(tab)
  while tab.count(css(".aim")) == 1 {
    expect tab.texts(css(".hint")) == ["He needs felt here, to land quietly."]
    wait(100ms)
  }
}
