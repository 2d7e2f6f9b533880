import ./craft { Burn }
import ./games { Game, dialog_on, game }
import ./samples { crashing_plan, sample_route, settled_career }

// The rows of a run's result between its top bar and its keys, with single spaces.
fn result_on(screen: Str) -> List<Text> {
  screen.lines()[1..23].map(row => row.words().list().join(" ")).filter(row => not row.is_empty())
}

fn Game.flight(self) -> Flight { run_of(@app.career).flight }

test "a run opens paused at the start, with the whole plan that the job ended with" {
  var plan = crashing_plan()
  plan[2000] = Burn { forward: 1 }  // This never fired.
  var playing = game(settled_career(plan, 9999))
  top = playing.press("lf").lines()[0]
  expect top.starts_with(" SIMULATOR  Relay 7") and top.contains("paused (1 h/s)   now 0h00")
  expect playing.flight() == Flight.new(samples.sample_job(), plan)
}

test "a delivery's result has no statement, and is a new best once but not for a tie" {
  var playing = game(settled_career(sample_route(), 0))
  books = playing.app.career.books
  rows: List<Text> = [
    "Delivered at 17h39, with 215 kg of fuel to spare.",
    "This run burned 1,185 kg",
    "The Yard's route burns 1,185 kg",
    "Your best 1,185 kg",
  ]
  first = playing.fly("lf>>> ")
  expect first.starts_with(" SIMULATOR") and result_on(first) == rows + ["That's a new best!"]
  expect playing.app.career.logbook[0].best == 1185

  _ = playing.press("\r")
  expect playing.selection() == "1 Relay 7 given up -500 cr 0 kg 1,185 kg 1,185 kg"
  expect result_on(playing.fly("f>>> ")) == rows + ["No new best: that takes less fuel."]
  expect playing.app.career.books == books
}

test "a crash in the simulator is asked about, and costs nothing" {
  var playing = game(settled_career(crashing_plan(), 0))
  before = playing.app.career
  expect playing.fly("lf>>> ").contains("Fly it anyway?") and playing.flight().now == 0
  for _ in 0..2 { _ = playing.fly("y") + playing.press(" ") }
  expect result_on(playing.fly("y")) == [
    "The tug hit Ondra at 2h38.",
    "This run burned 886 kg",
    "The Yard's route burns 1,185 kg",
    "Your best none",
    "No new best: only a delivery counts.",
  ]
  expect playing.press("\r").contains("Logbook") and playing.app.career == before
}

test "leaving asks first, stops time, and drops the run with its edits" {
  var playing = game(settled_career(sample_route(), 0))
  before = playing.app.career
  asking = playing.press("lfw g")
  expect dialog_on(asking)
    == ["Leaving costs nothing. This run is dropped.", "y leave n keep flying"]
  playing.session.advance(1s)
  expect playing.press("w \r") == asking and asking.starts_with(" SIMULATOR")
  expect not playing.press(each("n", "\x1b")).contains("Leaving") and playing.flight().plan.has(0)
  expect playing.press("gy").contains("Logbook") and playing.app.career == before
}

test "a career that's left in the simulator opens there, and leads back to its entry" {
  var playing = game(settled_career(Map(), 0))
  _ = playing.press("\rygy\rl\x1b[Bf")
  left = playing.fly("www. ")
  expect left.contains("now 1h01")

  var again = playing.restarted()
  expect again.press("") == left and again.app.career == playing.app.career
  expect again.press("gy").contains("2 of 2") and again.selection().contains("Relay 7")
  expect again.press("\x1b").contains("Above the Yard")
}

test "a career that's left on a new best opens there" {
  var playing = game(settled_career(sample_route(), 0))
  left = playing.fly("lf>>> ")
  var again = playing.restarted()
  expect left.contains("That's a new best!") and again.press("") == left
}

test "a run waits while the help is read" {
  var playing = game(settled_career(sample_route(), 0))
  expect playing.press("lf ").contains("▶")
  reading = playing.press("?")
  expect reading.starts_with(" SIMULATOR") and reading.contains("paused")
}
