// The j key, on every screen of the whole game.
import sim
import ./books { Books }
import ./craft { Burn }
import ./flight { Plan }
import ./games { game, game_with_plan, job_or_run, osprey }
import ./keyboard { ahead, backspace, escape, right }
import ./samples {
  crashing_plan, sample_route, settled_career, sexton_books, sexton_career, sexton_slingshot,
}
import ./screens { amounts_on, dialog_on }

const move_it_ahead = "Move the cursor ahead first"

fn has_fuel(screen: Str, fuel: Str) -> Bool { screen.lines()[1].ends_with(" {fuel}") }

fn four_burns() -> Plan {
  Map.of_pairs([
    (542, Burn { forward: 1088, outward: -8 }),
    (881, Burn { forward: 979, outward: -12 }),
    (1471, Burn { forward: -978, outward: 2 }),
    (1811, Burn { forward: -1090, outward: -5 }),
  ])
}

test "j takes the tug to the cursor and stops there, but not from behind a question" {
  var playing = osprey(Map())
  screen = playing.press(">" + right.repeat(5) + "j")
  expect screen.contains("paused (4 h/s)   now 5h00   due in 2d 5h00")
  expect has_fuel(screen, "1,020 kg") and screen.contains("step: 10 m/s, 1 hour")
  playing.beat(5)
  expect playing.press("") == screen

  expect playing.press("j").contains(move_it_ahead) and playing.flight().now == 300
  expect playing.press(right + "gj").contains("Give up this job?") and playing.flight().now == 300
}

test "a jump fires the burns before the cursor but not the one at it, and outlasts a restart" {
  var playing = osprey(four_burns())
  screen = playing.press("\t\t2wsj")
  expect screen.contains("now 14h41") and has_fuel(screen, "828 kg")
  expect screen.contains("step: 1 m/s, 10 min") and not playing.flight().state().in_tow[0]
  expect playing.flight().burns_ahead() == [881, 1471, 1811]
  expect playing.press("u").contains("There's nothing to undo.")
  expect playing.press("w").contains("fwd 98.9") and playing.press("u").contains("fwd 97.9")

  expect has_fuel(playing.press(ahead(319) + "j"), "661 kg") and playing.flight().state().in_tow[0]
  var again = playing.restarted()
  expect again.press("").contains("now 20h00") and again.flight().plan == four_burns()
}

test "a jump to the delivery ends the job, and in the simulator it can set a best" {
  var playing = osprey(four_burns())
  expect playing.press("\t\t\t\t" + right).contains("CURSOR 1d 6h12")
  debrief = playing.press("j")
  expect debrief.contains("Delivered in 1d 6h12") and amounts_on(debrief).last() == "Total 1,986 cr"
  expect playing.press("j") == debrief

  _ = playing.press("\r")
  settled = playing.app.career
  expect settled.books.cash == 2986 and settled.books.deliveries == 1 and settled.logbook.size == 1
  expect settled.logbook[0].record.fuel == 763 and settled.logbook[0].best == 763

  at_the_burn = playing.press("lf\t\t\t\tj")
  expect at_the_burn.contains("now 1d 6h11") and has_fuel(at_the_burn, "466 kg")
  expect playing.press("2wwwww").contains("fwd -104.0")
  ended = playing.press(right + "j")
  expect ended.contains("Delivered at 1d 6h12") and ended.contains("That's a new best!")
  expect playing.app.career.logbook[0].best == 754 and playing.press("j") == ended

  rewound = playing.press(backspace)
  expect rewound.contains("now 1d 6h11") and has_fuel(rewound, "466 kg")
  expect playing.app.career.books == settled.books
}

test "a flyby that's jumped over is made, and paid" {
  var career = sexton_career(Books { ..sexton_books, cash: 30_000 })
  career.replan(sexton_slingshot())
  var playing = game(career)
  screen = playing.press("\t" + ahead(1800 - 542) + "j")
  expect screen.contains("now 1d 6h00") and has_fuel(screen, "1,317 kg")
  expect screen.contains("the flyby has been made")

  debrief = playing.press("\t\t\t" + right + "j")
  expect debrief.contains("Delivered in 2d 3h38") and debrief.contains("4,000 cr")
  expect amounts_on(debrief).last() == "Total 9,569 cr"
}

test "a route that's being watched jumps too, and can be taken over from there" {
  var playing = osprey(Map())
  _ = playing.press("gyr")
  playing.beat(20)
  running = playing.press("j")
  expect running.contains(move_it_ahead) and running.contains("▶ 1 h/s   now 1h00")

  screen = playing.press(" \t\t" + ahead(319) + "j")
  expect screen.contains("paused (1 h/s)   now 20h00") and has_fuel(screen, "661 kg")
  expect screen.contains("This route delivers")
  opened = playing.press("f")
  expect opened.starts_with(" SIMULATOR") and opened.contains("now 20h00")
  expect playing.flight().state().in_tow[0]
}

test "a jump to the end of a route from the logbook earns nothing" {
  var playing = game(settled_career(Map(), 0))
  before = playing.app.career
  expect playing.press("lr\t\t\t\t" + right + "j").contains("Delivered at 17h39")
  expect playing.press("j").contains(move_it_ahead) and playing.app.career == before
}

test "while time runs, j only says to move the cursor, even before the first beat" {
  var playing = game_with_plan(sample_route())
  _ = playing.press("\t\t ")
  beats = each(0, 2)
  playing.beat(beats)
  expect playing.press("j").contains(move_it_ahead) and playing.flight().now == beats * 3
  playing.beat(1)
  expect playing.flight().now == beats * 3 + 3
}

test "a j that goes nowhere leaves an edit to be undone" {
  var playing = game_with_plan(Map())
  _ = playing.press("wju")
  expect playing.flight().plan.is_empty()
}

test "j does nothing on the other screens, or behind the help or any question" {
  var playing = game(settled_career(crashing_plan(), 0))
  before = playing.press(
    each(
      "",
      "\r",
      "l",
      "\rygy",
      "\ry{right}?",
      "lr{right}?",
      "lf{right}?",
      "lf{right}g",
      "lf{right} ",
      "lf{right}j",
    )
  )
  career = playing.app.career
  expect playing.press("j") == before and playing.app.career == career
}

test "a jump toward a crash is asked about each time, and made at the yes" {
  var playing = job_or_run(crashing_plan())
  before = playing.press(ahead(30))
  expect dialog_on(playing.press("j"))[..2] == ["This path hits Ondra in 2h38.", "Fly it anyway?"]
  playing.beat(5)
  expect playing.press(each("n", escape)) == before
  expect playing.press("jy").contains("paused (1 h/s)   now 0h30")

  expect playing.press(right + "j").contains("Fly it anyway?") and playing.flight().now == 30

  // A jump that was turned down doesn't make one of Space.
  expect playing.press("n\t y").contains("▶ 1 h/s   now 0h30")
  playing.beat(1)
  expect playing.flight().now == 33
}

test "a jump to a crash or the deadline stops an hour before it, says so, and goes on at a yes" {
  (plan, keys, stop, cursor, ending) = each(
    (crashing_plan(), "jy", "now 1h38", "CURSOR 2h38", "The tug hit Ondra at 2h38"),
    (Map(), "j", "now 2d 1h00", "CURSOR 2d 2h00", "The deadline passed at 2d 2h00"),
  )
  var playing = job_or_run(plan)
  screen = playing.press(right.repeat(50) + keys)
  expect screen.contains("paused (1 h/s)   {stop}") and screen.contains(cursor)
  expect screen.contains(
    "Stopped an hour before the end, for a last chance. Press j and then y to go on."
  )
  expect playing.press("jy").contains(ending)
}

test "j is in the help and the rows of keys, which still fit" {
  (keys, row) = each(
    ("\ry", "← → [] cursor  j jump  c closest  ↑ ↓ zoom  Space fly  < > speed  ? help  q quit"),
    ("lf", "← → [] cursor  j jump  c closest  ↑ ↓ zoom  Space fly  < > speed  ? help  q quit"),
    ("lr", "Space pause  < > speed  ← → [] cursor  j jump  ↑ ↓ zoom"),
  )
  var playing = game(settled_career(Map(), 0))
  expect playing.press(keys).lines().any(line => line.trim() == row)
  expect playing.press("?").contains("j        jump straight to the cursor")
}

test "a jump leaves the whole career as running time to that minute does" (beats: u8) {
  var plan = sample_route()

  // This burn may miss the catch, empty the tank or lead to a crash.
  plan[200] = Burn { forward: sim.one_of([0, 300, -4000, 9000]) }
  var flown = job_or_run(plan), jumped = copy flown
  _ = flown.press(sim.one_of([">", ">>", ">>>"]) + " y")
  flown.beat(1 + beats % 10)
  minute = flown.flight().now

  burns = plan.keys().filter(at => at <= minute)
  _ = jumped.press("\t".repeat(burns.size) + ahead(minute - (burns.max() else 0)) + "jy")
  expect jumped.app.career == flown.app.career
}
