import sim
import ./books { Books }
import ./craft { Burn }
import ./flight { Plan }
import ./games { game, game_with_plan, new_game, osprey }
import ./keyboard { backspace, down, escape, home, right, up }
import ./samples {
  crashing_plan, first_slingshot_books, sample_career, sample_route, sexton_career, sexton_direct,
  sexton_slingshot,
}
import ./screens { amounts_on, dialog_on }
import ./tug { Tug }

// What the cockpit says of the flyby.
fn flyby_on(screen: Str) -> List<Str> {
  ["the flyby has been made", "the plan will make the flyby", "the plan misses the flyby"].filter(
    words => screen.contains(words)
  )
}

test "signing asks first, and leads to the cockpit" {
  var playing = new_game()
  asking = playing.press("{down}\r")
  expect dialog_on(asking) == [
    "Below the Yard",
    "Ferry 3 1,900 kg, Ondra 2,309 km",
    "Pays 3,850 cr",
    "Giving up costs 500 cr, on top of any fuel and",
    "interest.",
    "y sign n back to the board",
  ]
  expect playing.press("{up}ep") == asking
  expect playing.press("y").contains("due in")
  expect playing.app.career.mission?.contract
    == Career.new(Books { seed: 1 }).board().offers[1].contract
}

test "the question gives all of a job's derelicts and its bonus, and y signs for that job" {
  set_time_limit(120s)
  career =
    Career.new(Books { seed: 1, deliveries: 8, tug: Tug { engine: :comet, tank: :reservoir } })
  at_the_board = game(career)
  for row, offer in career.board().offers {
    var playing = copy at_the_board
    question = dialog_on(playing.press(down.repeat(row) + "\r")).join("\n")
    (job, pay) = (offer.contract.job, offer.contract.pay)
    expect question.starts_with(offer.kind.title) and not question.contains("…")
    expect job.derelicts.all(derelict => question.contains(derelict.name))
    expect question.contains("Pays {pay.fee.with_commas()}")
    expect question.contains("+ {show.credits(pay.bonus)}") == (job.flyby is not none)
    _ = playing.press("y")
    expect playing.app.career.mission?.contract == offer.contract
  }
}

test "the board's keys do nothing behind the question, and n or Esc goes back to it unchanged" {
  career = Career.new(Books { seed: 1, cash: 20_000 })
  var playing = game(career)
  board = playing.press(down)
  asking = playing.press("\r")
  expect playing.press(each("\r", up, home, "\t{up}", "e", "t", "p", "P", "?")) == asking
  expect playing.press(each("n", escape)) == board and playing.app.career == career
  expect playing.press("\r") == asking
}

test "one n too many after declining a job only asks, and y then waits one day" {
  var playing = new_game()
  asking = playing.press("\rnn")
  expect asking.contains("day 1") and asking.contains("cash 1,000 cr")
  expect dialog_on(asking)
    == ["A day costs 120 cr in interest.", "These jobs will go.", "y wait n back to the board"]
  expect playing.press(escape).contains("Osprey 3")

  later = playing.press("ny")
  expect later.contains("day 2") and later.contains("cash 880 cr") and later.contains("Kestrel 2")
  expect playing.press("y") == later
}

test "the board's keys do nothing behind the question about waiting, and n or Esc changes nothing" {
  career = Career.new(Books { seed: 1, cash: 20_000 })
  var playing = game(career)
  board = playing.press(down)
  asking = playing.press("n")
  expect playing.press(each("\r", up, home, "\t{up}", "e", "t", "p", "P", "l", "?")) == asking
  expect playing.press(each("n", escape)) == board and playing.app.career == career
  expect playing.selection().starts_with("Below the Yard")
}

test "a job is planned by keys, flown, and paid once" {
  var playing = game(sample_career())
  _ = playing.press("w".repeat(17) + ".cm]")
  expect playing.press("{right}{right}" + "s".repeat(14) + "2ss1ss").contains("TARGET the Yard")
  expect playing.press("cm").contains("This plan delivers")
  expect playing.fly(">>> ").contains("Delivered in")
  expect playing.app.career.books.cash == 1000

  expect playing.press("\r").contains("The Yard, day 1")
  paid = playing.app.career.books
  expect paid.deliveries == 1 and 2600 < paid.cash < 2800
  _ = playing.press("\ry\r")
  expect playing.app.career.books == paid
}

test "the README's first job goes as it says" {
  var playing = new_game()
  _ = playing.press("\ry" + "w".repeat(11) + ".".repeat(9) + "cm]")
  planned = playing.press("s".repeat(10) + ".".repeat(10) + "2..cm")
  expect planned.contains("This plan delivers at 1d 5h45, with 205 kg to spare. Space flies it.")
  expect amounts_on(playing.fly(">>> "))
    == ["Fee 2,900 cr", "Fuel burned -815 cr", "Interest on the loan -149 cr", "Total 1,936 cr"]
  board = playing.press("\r")
  expect board.contains("Enter sign") and board.contains("cash 2,936 cr")
}

test "an empty tank is pointed out, and a bill that cash can't cover goes on the loan" {
  var playing = osprey(Map())
  stranded = playing.press("w".repeat(70) + right + "j")
  expect stranded.contains("now 1h00")
    and stranded.contains("The tank is empty. Press g to give up.")
  debrief = playing.press("gy")
  expect amounts_on(debrief).last() == "Total -1,525 cr"
  expect debrief.contains("What your cash can't cover goes on the loan.")
  expect playing.press("\r").contains("cash 0 cr   owed 60,525 cr")
  expect playing.press("p").contains("You repay 0 cr.")
}

test "a crash and a missed deadline end the job" {
  var crashing = game_with_plan(crashing_plan())
  for _ in 0..2 { _ = crashing.fly(">> y") }
  expect crashing.fly(" y").contains("The tug hit Ondra at 2h38")

  var idle = game_with_plan(Map())
  expect idle.fly(">>> ").contains("due in 1h00")
  expect idle.fly(" y").contains("The deadline passed")
}

test "Backspace in a real job only says that it can't rewind" {
  var career = sample_career()
  career.replan(sample_route())
  career.fly(500)
  var playing = game(career)
  is_running = playing.press(each("", " ")).contains("▶")
  screen = playing.press(backspace)
  expect screen.contains("Only the simulator can rewind.") and playing.app.career == career
  expect screen.contains("▶") == is_running
  expect not playing.press("z").contains("rewind")
}

test "giving up asks first" {
  var playing = game_with_plan(sample_route())
  expect playing.press(" g").contains("Give up this job?")
  expect playing.press("n").contains("paused")
  expect playing.press("gy").contains("You gave up at 0h00")
  expect playing.press("\r").contains("cash 500 cr")
}

test "giving up in mid-flight books what the debrief shows, at the minute that it shows" {
  var playing = game_with_plan(sample_route())
  _ = playing.press("> ")
  playing.beat(10)
  _ = playing.press("g")
  playing.session.advance(1s)
  debrief = playing.press("y")
  expect debrief.contains("You gave up at 2h00")
  expect amounts_on(debrief) == [
    "Fuel burned -318 cr",
    "Rescue and repairs -500 cr",
    "Interest on the loan -10 cr",
    "Total -828 cr",
  ]
  _ = playing.press("\r")
  expect playing.app.career.books == Books { seed: 1, clock: 120, cash: 172 }
}

test "a delivery books what the debrief shows" {
  var playing = game_with_plan(sample_route())
  expect amounts_on(playing.fly(">>> "))
    == ["Fee 3,000 cr", "Fuel burned -1,185 cr", "Interest on the loan -89 cr", "Total 1,726 cr"]
  expect playing.press("\r").contains("cash 2,726 cr")
}

test "a flyby's bonus is on the debrief" {
  var career = sexton_career(first_slingshot_books)
  signed = career.mission?.contract else panic("it has a job")
  career.replan(signed.route)
  career.fly(signed.job.deadline)
  var playing = game(career)
  expect amounts_on(playing.press("")).has("Flyby bonus 4,000 cr")
}

test "a slingshot job can be flown straight out and straight home, for its fee and no bonus" {
  var career = sexton_career()
  var idle = game(career)
  expect flyby_on(idle.press("")) == ["the plan misses the flyby"]

  career.replan(sexton_direct())
  var playing = game(career)
  expect not mission_of(career).flight.outcome().has_run_dry
  expect flyby_on(playing.press("")) == ["the plan misses the flyby"]
  expect playing.press("").contains("This plan delivers at 1d 9h10")

  paid = amounts_on(playing.fly(">>> "))
  expect paid.has("Fee 7,050 cr") and not paid.any(row => row.contains("bonus"))
}

test "a flyby is planned, made from the first minute in the sphere, and paid" {
  var career = sexton_career()
  career.replan(sexton_slingshot())
  entry = mission_of(career).flight.path.value.find_where(state => state.craft.body == :pell)
    else panic("it passes Pell")
  (minute, words) = each(
    (0, "the plan will make the flyby"),
    (entry - 1, "the plan will make the flyby"),
    (entry, "the flyby has been made"),
    (3097, "the flyby has been made"),
  )
  career.fly(minute)
  var playing = game(career).restarted()
  screen = playing.press("")
  expect flyby_on(screen) == [words] and screen.contains("This plan delivers at 2d 3h38")

  // Looking ahead doesn't make it so.
  expect flyby_on(playing.press("]]]")) == [words]
  expect amounts_on(playing.fly(">>> "))[..2] == ["Fee 7,050 cr", "Flyby bonus 4,000 cr"]
}

test "what's said of the flyby follows each edit" {
  var career = sexton_career()
  career.replan(sexton_slingshot())
  var playing = game(career)
  expect flyby_on(playing.press("\t" + "s".repeat(10))) == ["the plan misses the flyby"]
  expect flyby_on(playing.press("u")) == ["the plan will make the flyby"]
}

test "what's said of the flyby never hides a crash, nor a crash the flyby" {
  (flown, words) = each((0, "the plan will make the flyby"), (2000, "the flyby has been made"))
  var career = sexton_career(), plan = sexton_slingshot()
  for minute in 2100..2140 { plan[minute] = Burn {} }
  plan[2221] = Burn { forward: -4000 }
  career.replan(plan)
  career.fly(flown)
  var playing = game(career)
  screen = playing.press("")

  // on the map, the list and the advice
  expect screen.count("CRASH") == 3 and flyby_on(screen) == [words]
  asking = playing.press(" ")
  expect asking.contains("Fly it anyway?") and flyby_on(asking) == [words]
}

test "a job with no flyby says nothing of one" {
  var playing = game_with_plan(sample_route())
  screen = playing.press("")
  expect not screen.contains("flyby") and not screen.contains("BONUS")
}

test "a flight that was left on its way to a crash is asked about again" {
  var playing = game_with_plan(crashing_plan())
  _ = playing.press(" y")
  playing.beat(1)
  expect playing.press("").contains("now 0h03")

  var resumed = playing.restarted()
  expect resumed.fly(" ").contains("Fly it anyway?")
}

test "a job that's given up before the tug has left can't be tried again" {
  var playing = new_game()
  _ = playing.press("\ry")
  first = mission_of(playing.app.career).contract
  expect playing.press("gy\r\ry").contains("due in")
  expect mission_of(playing.app.career).contract.job.derelicts != first.job.derelicts
}

test "Enter that's pressed too often on the debrief signs nothing" {
  var playing = new_game()
  asking = playing.press("\rygy\r\r\r\r\r")
  expect playing.app.career.mission is none and asking.contains("Sign for this job?")
  expect asking.count("Above the Yard") == 2  // on the board, and in the question

  board = playing.press("n")
  expect not board.contains("Sign for this job?") and playing.app.career.books.clock == 1
  expect board.contains("cash 500 cr   owed 60,000 cr")
}

test "after a failure the route can be watched, which earns nothing" {
  var playing = game_with_plan(crashing_plan())
  expect playing.press("gy").contains("The Yard's own route takes 17h39 and burns 1,185 kg")
  before = playing.app.career
  expect playing.press("rwx").contains("This route delivers at 17h39")
  expect playing.fly(">>>").contains("Delivered at 17h39, with 215 kg to spare")
  expect playing.press("r").contains("now 0h00")
  expect playing.fly(">>>").contains("Delivered at 17h39, with 215 kg to spare")
  expect playing.press("\r").contains("You gave up") and playing.app.career == before
}

test "every page of help fit the screen, and stop time" {
  var playing = game_with_plan(sample_route())
  keys = playing.press(" ?")
  expect keys.contains("look at the cursor, or a body") and keys.contains("the target at that time")
  lessons = playing.press("?")
  expect lessons.contains("CATCHING") and lessons.contains("time only runs when you say")
  expect lessons.contains("n and then y waits a day, which costs its interest.")
  logged = playing.press("?")
  expect logged.contains("THE LOGBOOK") and logged.contains("route never counts.")
  expect playing.press("?") == keys and keys.contains("Backspace  rewind, in the simulator")
  expect playing.press("\r").contains("paused")
}

test "the Yard's route waits while the help is read" {
  var playing = game_with_plan(crashing_plan())
  expect playing.press("gyr").contains("▶")
  _ = playing.press("?")
  playing.beat(1, 1s)
  expect playing.press("\r").contains("now 0h00")
}

test "no key on any screen opens a dialog that time runs behind" {
  var playing = game_with_plan(each(sample_route(), crashing_plan()))

  // A job that's paused, one that's running, its debrief, its route and the office.
  _ = playing.press(each("", " y", "gy", "gyr", "gy\r"))
  playing.session.send_event(each(playing.session.active_events()))
  screen = playing.press("")
  if screen.contains("╯") {
    playing.session.advance(1s)
    expect not screen.contains("▶") and playing.press("") == screen
  }
}

test "after any key on any screen, q quits and leaves the career as it is" {
  var playing = game_with_plan(each(sample_route(), crashing_plan()))

  // A job that's paused, one that's running, its debrief, its route, the office and the help.
  _ = playing.press(each("", " y", "gy", "gyr", "gy\r", "?"))
  playing.session.send_event(each(playing.session.active_events()))
  _ = playing.press("")
  before = playing.app.career
  _ = playing.press("q")
  expect playing.session.has_quit() and playing.app.career == before
}

// `jump` moves the cursor on before it presses j, so that some jumps get somewhere.
type Input =
  | key(choice: u8, times: u8)
  | jump(marks: u8)
  | beats(u8)
  | resize(columns: u8, rows: u8)

fn cursor_of(app: App) -> Int? {
  if app.screen is :flying(cockpit) { cockpit.planner.cursor } else { none }
}

test "whatever is pressed, the past stands, no crash comes unasked, and the career reads back" (
  inputs: List<Input>,
) {
  var playing = game_with_plan(sim.one_of([Map<Int, Burn>(), sample_route(), crashing_plan()]))
  var accepted: Plan? = none  // the plan that was on the screen at the last yes
  _ = playing.press("")
  for input in inputs.first_items(25) {
    if input is :jump(marks) { _ = playing.press("]".repeat(marks % 12)) }
    (before, cursor) = (playing.app.career.mission, cursor_of(playing.app))
    match input {
      :key(choice, times) => {
        events = playing.session.active_events().filter(event => not event is :key(:char('q'), _))
        event = events[choice % events.size]
        if event is :key(:char('y'), _) { accepted = before?.flight.plan }
        for _ in 0..=times % 3 { playing.session.send_event(event) }
      }
      :jump(_) => _ = playing.press("j")
      :beats(count) => playing.beat(count % 6, 200ms)
      :resize(columns, rows) => playing.session.resize((columns % 100, rows % 30))
    }

    _ = playing.press("")
    if before is some(earlier)
        and playing.app.career.mission is some(later)
        and earlier.flight.job == later.flight.job {
      expect later.flight.at(earlier.flight.now) == earlier.flight.state()
      expect later.flight.state() == earlier.flight.at(later.flight.now)
      if earlier.flight.outcome().status == :crashed and accepted != earlier.flight.plan {
        expect later.flight.now == earlier.flight.now
      }

      // Only running time takes the tug past the cursor.
      if input is not :beats(_) and cursor is some(minute) { expect later.flight.now <= minute }
    }
  }

  expect playing.restarted().app.career == playing.app.career
}
