import ./books { Books }
import ./craft { Burn }
import ./flight { Plan }
import ./games { Game, game, new_game }
import ./keyboard { ahead, backspace, ctrl_h, down, escape, keys_for }
import ./samples {
  crashing_plan, sample_route, settled_career, sexton_books, sexton_direct, sexton_slingshot,
}
import ./screens { dialog_on, rows_on }

// The rows of a run's result between its top bar and its keys.
fn result_on(screen: Str) -> List<Text> { rows_on(screen.lines()[1..23].join("\n")) }

test "a run opens paused at the start, with the whole plan that the job ended with" {
  var plan = crashing_plan()
  plan[2000] = Burn { forward: 1 }  // This never fired.
  var playing = game(settled_career(plan, 9999))
  top = playing.press("lf").lines()[0]
  expect top.starts_with(" SIMULATOR  Relay 7") and top.contains("paused (1 h/s)   now 0h00")
  expect playing.flight() == Flight.new(samples.sample_job(), plan)
}

test "a delivery's result has no statement, and is a new best once but not for a tie" {
  var playing = game(settled_career(sample_route(), 0))
  books = playing.app.career.books
  rows: List<Text> = [
    "Delivered at 17h39, with 215 kg of fuel to spare.",
    "This run burned 1,185 kg",
    "The Yard's route burns 1,185 kg",
    "Your best 1,185 kg",
  ]
  first = playing.fly("lf>>> ")
  expect first.starts_with(" SIMULATOR") and result_on(first) == rows + ["That's a new best!"]
  expect playing.app.career.logbook[0].best == 1185

  _ = playing.press("\r")
  expect playing.selection() == "1 Relay 7 given up -500 cr 0 kg 1,185 kg 1,185 kg"
  expect result_on(playing.fly("f>>> ")) == rows + ["No new best: that takes less fuel."]
  expect playing.app.career.books == books
}

test "a crash in the simulator is asked about, and costs nothing" {
  var playing = game(settled_career(crashing_plan(), 0))
  before = playing.app.career
  expect playing.fly("lf>>> ").contains("Fly it anyway?") and playing.flight().now == 0
  for _ in 0..2 { _ = playing.fly("y") + playing.press(" ") }
  expect result_on(playing.fly("y")) == [
    "The tug hit Ondra at 2h38.",
    "This run burned 886 kg",
    "The Yard's route burns 1,185 kg",
    "Your best none",
    "No new best: only a delivery counts.",
  ]
  expect playing.press("\r").contains("Logbook") and playing.app.career == before
}

test "leaving asks first, stops time, and drops the run with its edits" {
  var playing = game(settled_career(sample_route(), 0))
  before = playing.app.career
  asking = playing.press("lfw g")
  expect dialog_on(asking)
    == ["Leaving costs nothing. This run is dropped.", "y leave n keep flying"]
  playing.session.advance(1s)
  expect playing.press("w \r") == asking and asking.starts_with(" SIMULATOR")
  expect not playing.press(each("n", escape)).contains("Leaving") and playing.flight().plan.has(0)
  expect playing.press("gy").contains("Logbook") and playing.app.career == before
}

test "a career that's left in the simulator opens there, and leads back to its entry" {
  var playing = game(settled_career(Map(), 0))
  _ = playing.press("\rygy\rl{down}f")
  left = playing.fly("www. ")
  expect left.contains("now 1h01")

  var again = playing.restarted()
  expect again.press("") == left and again.app.career == playing.app.career
  expect again.press("gy").contains("2 of 2") and again.selection().contains("Relay 7")
  expect again.press(escape).contains("Above the Yard")
}

test "a career that's left on a new best opens there" {
  var playing = game(settled_career(sample_route(), 0))
  left = playing.fly("lf>>> ")
  var again = playing.restarted()
  expect left.contains("That's a new best!") and again.press("") == left
}

test "a run waits while the help is read" {
  var playing = game(settled_career(sample_route(), 0))
  expect playing.press("lf ").contains("▶")
  reading = playing.press("?")
  expect reading.starts_with(" SIMULATOR") and reading.contains("paused")
}

test "a rewind stops time, and puts the cursor on the tug" {
  var playing = game(settled_career(sample_route(), 0))
  _ = playing.press("lf>>> ")
  playing.beat(4)
  expect playing.press(each("", "]]")).contains("now 9h36")
  screen = playing.press(each(backspace, ctrl_h))
  playing.beat(4)
  expect screen.contains("paused (2 days/s)   now 8h19") and screen.contains("CURSOR 8h19")
  expect playing.press("") == screen and playing.flight().plan == sample_route()
}

test "an edit from before a rewind can still be undone" {
  var playing = game(settled_career(sample_route(), 0))
  _ = playing.press("lf>>> ")
  playing.beat(4)
  expect playing.press("\tx" + backspace + "u").contains("now 8h19")
  expect playing.flight().plan == sample_route()
}

test "a yes to a crash doesn't outlast a rewind, and a question can't be rewound behind" {
  var playing = game(settled_career(crashing_plan(), 0))
  _ = playing.press("lf y")
  playing.beat(25)
  asking = playing.press(backspace + " ")
  expect asking.contains("now 1h00") and asking.contains("Fly it anyway?")
  playing.beat(5)
  expect playing.press(backspace) == asking
}

// Types these burns in, from a cursor at 0h00 on a path that has none.
fn Game.type_plan(edit self, plan: Plan) {
  var cursor = 0
  for minute, burn in plan {
    _ = @press(ahead(minute - cursor) + keys_for(burn))
    cursor = minute
  }
}

const sexton_row = "1 Sexton 6 delivered 5,437 cr 1,447 kg 1,222 kg"

// Delivers Sexton 6 for real, without its flyby, and then buys the Comet.
fn after_sexton() -> Game {
  var career = samples.sexton_career(Books { ..sexton_books, cash: 30_000 })
  career.replan(sexton_direct())
  career.fly(1000)
  var playing = game(career)
  expect playing.press(backspace).contains("Only the simulator can rewind.")
  expect playing.app.career == career
  expect playing.fly(">>> ").contains("Delivered in 1d 9h10")
  expect playing.press("\re").contains("Engine: Comet")
  _ = playing.press("l")
  expect playing.selection() == "{sexton_row} none"
  playing
}

test "a run has the tug that was signed with, rewinds burn by burn, and ends as it did" {
  var playing = after_sexton()
  expect playing.press("f").contains(" 1,620 kg") and playing.flight().job.tug.engine == :lancet
  ended = playing.fly(">>> ")
  flown = playing.flight()
  expect result_on(ended) == [
    "Delivered at 1d 9h10, with 173 kg of fuel to spare.",
    "This run burned 1,447 kg",
    "The Yard's route burns 1,222 kg",
    "Your best none",
    "No new best: it missed the flyby.",
  ]
  for (time, fuel, is_towing) in [
    ("1d 9h09", "632 kg", true),
    ("18h34", "975 kg", true),
    ("15h26", "1,233 kg", false),
    ("0h51", "1,620 kg", false),
    ("0h00", "1,620 kg", false),
  ] {
    screen = playing.press(backspace)
    expect screen.contains("now {time} ") and screen.lines()[1].ends_with(" {fuel}")
    expect playing.flight().state().in_tow[0] == is_towing
  }

  start = playing.press("")
  expect playing.press(backspace) == start
  expect playing.fly(" ") == ended and playing.flight() == flown
}

test "a plan that's typed in sets a best, which a rewind and an edit can only lower" {
  set_time_limit(120s)
  var playing = after_sexton(), plan = sexton_slingshot()
  _ = playing.fly("f>>> ")
  _ = playing.press(backspace.repeat(5) + "\tx".repeat(4) + backspace)
  plan[3097].forward = -2859
  playing.type_plan(plan)
  expect playing.flight().plan == plan
  expect result_on(playing.fly(" "))[3..] == ["Your best 1,230 kg", "That's a new best!"]
  expect result_on(playing.fly(backspace + "3w "))[3..]
    == ["Your best 1,213 kg", "That's a new best!"]
  expect result_on(playing.fly(backspace + "2sssss "))[1..] == [
    "This run burned 1,222 kg",
    "The Yard's route burns 1,222 kg",
    "Your best 1,213 kg",
    "No new best: that takes less fuel.",
  ]

  var again = playing.restarted()
  _ = again.press("\r")
  expect again.selection() == "{sexton_row} 1,213 kg"
  _ = again.press("f")
  expect again.flight().plan == sexton_direct()
  board = again.press("gy{escape}")
  expect board.contains("day 2") and board.contains("cash 19,437 cr   owed 60,000 cr")
  expect again.app.career.books.deliveries == 7
}

// Runs time toward a crash, saying yes whenever it's asked about.
fn Game.crash(edit self) -> Text {
  var screen = @press("")
  while not screen.contains("The tug hit") {
    expect @press(" ").contains("Fly it anyway?")
    screen = @fly("y")
  }

  screen
}

test "f on the debrief settles the job, and flies it again" {
  var playing = new_game()
  _ = playing.press("\ry3" + "s".repeat(40))
  debrief = playing.crash()
  expect debrief.contains("The tug hit Ondra at 1h51") and debrief.contains("f fly it again")
  var by_enter = copy playing
  _ = by_enter.press("\r")

  opened = playing.press("f")
  expect opened.starts_with(" SIMULATOR") and opened.contains("now 0h00")
  expect opened.contains("fwd -400.0") and playing.crash().contains("The tug hit Ondra at 1h51")
  expect playing.press(backspace) == opened and opened.lines()[1].ends_with(" 1,020 kg")
  expect playing.press(" ").contains("Fly it anyway?")

  expect playing.press("ngy").contains("1 of 1") and playing.app.career == by_enter.app.career
  expect playing.selection() == "1 Osprey 3 crashed -3,180 cr 670 kg 763 kg none"
  expect playing.press(escape).contains("cash 0 cr   owed 62,180 cr")
}

test "taking over the debrief's route settles the job, and never counts, even after a restart" {
  var playing = new_game()
  expect playing.press("\rygyr").contains("f take over")
  playing.beat(20)
  opened = playing.press(each("f", " f", " ]f"))
  expect opened.starts_with(" SIMULATOR") and opened.contains("paused (1 h/s)   now 1h00")
  expect playing.flight().plan == playing.app.career.logbook[0].contract.route
  expect playing.flight().burns_ahead().size == 4 and opened.contains("9h02 burn")

  var again = playing.restarted()
  expect again.press("") == opened and again.press(backspace + "wx").contains("now 0h00")
  expect result_on(again.fly(">>> ")) == [
    "Delivered at 1d 6h12, with 257 kg of fuel to spare.",
    "This run burned 763 kg",
    "The Yard's route burns 763 kg",
    "Your best none",
    "No new best: a run that took over the Yard's route never counts.",
  ]
  _ = again.press("\r")
  expect again.selection() == "1 Osprey 3 given up -500 cr 0 kg 763 kg none"
  expect again.app.career.books == Books { seed: 1, clock: 1, cash: 500 }
}

test "an older entry's route can be taken over at its very end, and the next run counts again" {
  var playing = game(settled_career(sample_route(), 0))
  _ = playing.press("\rygy\rl{down}")
  before = playing.app.career
  _ = playing.fly("r>>>")
  expect playing.press("f").contains("never counts")
  expect playing.press(backspace).contains("now 17h38")
    and playing.fly(" ").contains("never counts")
  expect playing.press("\r").contains("2 of 2") and playing.app.career == before
  expect playing.fly("f>>> ").contains("That's a new best!")
}
