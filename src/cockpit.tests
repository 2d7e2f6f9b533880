import ./books { Books }
import ./career { Career }
import ./craft { Burn }
import ./games { game, game_with_plan, osprey }
import ./keyboard { down, right, up }
import ./samples { crashing_plan, sample_route }
import ./tug { Tug }

test "keys place and nudge a burn, by the chosen step" {
  var playing = game_with_plan(Map())
  screen = playing.press("www.2sd..1a,")
  expect playing.flight().plan == Map.of_pairs([(79, Burn { forward: 290, outward: 9 })])
  expect screen.contains("fwd 29.0 out 0.9 m/s") and screen.contains("step: 0.1 m/s, 1 min")
  expect playing.press("x").contains("no burn here") and playing.press("u").contains("fwd 29.0")
}

test "a key that can't be obeyed says why, until the next key" {
  var playing = game_with_plan(Map())
  expect playing.press("x").contains("There's no burn at the cursor")
  expect not playing.press("z").contains("There's no burn at the cursor")
}

test "Space runs time at the chosen speed, and stops it" {
  var playing = game_with_plan(sample_route())
  expect playing.press("> ").contains("▶ 4 h/s")
  playing.beat(10)
  expect playing.press(" ").contains("paused (4 h/s)   now 2h00")
  playing.beat(10)
  expect playing.flight().now == 120
}

test "an edit or a move of the cursor stops time" {
  var playing = game_with_plan(sample_route())
  _ = playing.press(" ")
  playing.beat(2)
  expect playing.press(each("w", "b", "]", "\t")).contains("paused")
}

test "a crash is shown, and flown only after a yes" {
  var playing = game_with_plan(crashing_plan())
  screen = playing.press("")
  expect screen.contains("X CRASH") and screen.contains("CRASH into Ondra at")
  expect playing.press("  ").contains("Fly it anyway?")
  playing.beat(5)
  expect not playing.press("n").contains("Fly it anyway?")
  playing.beat(5)
  expect playing.flight().now == 0

  _ = playing.press(" y")
  playing.beat(5)
  expect playing.flight().now == 15
}

test "an edit after a yes is asked about afresh, and the question gives the new crash" {
  var playing = game_with_plan(crashing_plan())
  expect playing.press(" ").contains("This path hits Ondra in 2h38.")
  _ = playing.press("y")
  playing.beat(5)
  _ = playing.press("s")
  playing.beat(5)
  expect playing.press(" ")
    .contains("This path hits Ondra in {show.duration(playing.flight().end() - 15)}.")
  playing.beat(5)
  expect playing.flight().now == 15 and playing.flight().end() != 158
}

test "the plan can't be changed behind the question" {
  var playing = game_with_plan(crashing_plan())
  expect playing.press(" wsadbmoxu.,\t").contains("Fly it anyway?")
    and playing.flight().plan == crashing_plan()
}

test "just the paths that crash are marked and asked about, however far off the crash is" (
  minute: u16,
  forward: i16,
  outward: i16,
) {
  var playing = game_with_plan(Map.of_pairs([
    (minute % 3000, Burn { forward: forward % 9000, outward: outward % 9000 }),
  ]))
  is_doomed = playing.flight().outcome().status == :crashed
  screen = playing.press("")

  // on the map, the list and the advice
  expect screen.count("CRASH") == if is_doomed { 3 } else { 0 }
  expect playing.press(" ").contains("Fly it anyway?") == is_doomed
}

test "undo doesn't reach back past when time last ran" {
  var playing = game_with_plan(Map())
  _ = playing.press("w ")
  playing.beat(1)
  expect playing.press("u").contains("There's nothing to undo") and playing.flight().now == 1
  expect playing.flight().plan == Map.of_pairs([(0, Burn { forward: 100 })])
}

test "zooming changes the scale, and z puts it back" {
  var playing = game_with_plan(Map())
  before = playing.press("")
  expect playing.press(each("+", "-", "v", up, down)) != before and playing.press("z") == before
}

test "o makes the orbit a circle at its high point, and [ goes back as far as the tug" {
  var playing = osprey(Map())
  expect playing.press("w".repeat(11) + "]").contains("CURSOR 5h41")
  circled = playing.press("o")
  expect circled.contains("fwd 98.8 out 0.1 m/s") and circled.contains("orbit 6,173 to 6,174 km")
  expect circled.contains("leaves 658 kg")
  at_the_tug = playing.press("[")
  expect at_the_tug.contains("CURSOR 0h00") and playing.press("[") == at_the_tug
}

test "no burn goes at the deadline, or slides onto another" {
  var playing = osprey(Map())
  expect playing.press("]").contains("The deadline is here. Move the cursor back to plan.")
  expect playing.press("w").contains("The path ends here. Move the cursor back.")
  expect playing.press("[b{right}b,").contains("Another burn is at that minute.")
  expect playing.flight().burns_ahead() == [0, 60]
}

test "the advice leads to a moon, into orbit around it, and away again" {
  var career =
    Career.new(Books { seed: 1, deliveries: 2, tug: Tug { engine: :lancet, tank: :cistern } })
  offer = career.board().offers
      .first_where(each => each.contract.job.derelicts[0].name == "Ferry 5")
    else panic("it isn't offered")
  career.sign(offer.contract)
  career.replan(Map.of_pairs([(567, Burn { forward: 2187 })]))
  var playing = game(career)
  expect playing.press("").contains("\nThe path passes 430 km above Pell.")
  arrived = playing.press("]]")
  expect arrived.contains("CURSOR 18h24") and arrived.contains("\nTo stay at Pell")
  leaving = playing.press("]ot")
  expect leaving.contains("CURSOR 22h04") and leaving.contains("\nTo leave Pell")
  expect playing.press("t").contains("\nThis is Pell. Press t for another target.\n")
}
