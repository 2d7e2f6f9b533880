import sim
import ./books { Books }
import ./contract { Contract }
import ./games { game, new_game }
import ./job { Derelict }
import ./keyboard { backspace, down, escape, up }
import ./logbook { Record }
import ./samples { crashing_plan, sample_career, sample_route, settled_career }
import ./save_format

const mid_job: [u8] = embed "golden/mid_job.json"

test "an empty logbook says so, and Esc goes back to the same job" {
  var playing = new_game()
  board = playing.press(down)
  expect board.contains("l log  ? help  q quit")
  empty = playing.press("l")
  expect empty.contains("The logbook is empty")
  expect playing.press(each("f", "r", up, down, "\r")) == empty
  expect playing.press(escape) == board and playing.selection().contains("Below the Yard")
}

test "an entry gives its day, its derelicts, its ending, its total and three amounts of fuel" {
  (plan, minutes, row) = each(
    (sample_route(), 9999, "1 Relay 7 delivered 1,726 cr 1,185 kg 1,185 kg 1,185 kg"),
    (sample_route(), 500, "1 Relay 7 given up -1,112 cr 570 kg 1,185 kg none"),
    (crashing_plan(), 9999, "1 Relay 7 crashed -3,400 cr 886 kg 1,185 kg none"),
    (Map(), 9999, "1 Relay 7 overdue -750 cr 0 kg 1,185 kg none"),
  )
  var playing = game(settled_career(plan, minutes))
  _ = playing.press("l")
  expect playing.selection() == row
}

test "the widest entry fits the screen" {
  var job = samples.sample_job()
  job.derelicts = ["Lantern 19", "Kestrel 17", "Juniper 10"].map(name => Derelict {
    ..job.derelicts[0],
    name,
    mass: 300,
  })

  contract =
    Contract.certify(job, sample_route(), contract.Pay { fee: 1 }) else panic("it can be done")
  record = Record { ending: :delivered, total: -10_500, fuel: 5500, route_fuel: 4400 }
  entry = Entry { contract, plan: Map(), record, best: 3300 }
  var playing = game(Career.new(Books { seed: 1 }, [Frozen.of(entry)]))
  _ = playing.press("l")
  expect playing.selection()
    == "1 Lantern 19 delivered -10,500 cr 5,500 kg 4,400 kg 3,300 kg Kestrel 17 Juniper 10"
}

test "the newest entry is first, and r watches the selected one's route" {
  var playing = game(settled_career(Map(), 9999))
  _ = playing.press("\rygy\rl")
  before = playing.app.career
  expect playing.selection().starts_with("3 {show.names(before.logbook[0].contract.job)} given up")
  chosen = playing.press(down)
  expect playing.selection().starts_with("1 Relay 7 overdue")

  expect playing.fly("r>>>").contains("Delivered at 17h39, with 215 kg to spare")
  expect playing.press(each("\r", escape)) == chosen and playing.app.career == before
}

test "a route that's watched from the logbook waits while the help is read" {
  var playing = game(settled_career(Map(), 0))
  expect playing.press("lr").contains("▶")
  expect not playing.press("?").contains("▶")
}

test "the logbook's help opens on its own page, and the simulator's on the keys" {
  (keys, page) = each(("l?", "THE LOGBOOK"), ("lf?", "Keys in flight"))
  var playing = game(settled_career(Map(), 0))
  expect playing.press(keys).contains(page)
}

test "the board's selection outlasts a run in the simulator" {
  var playing = game(settled_career(Map(), 0))
  board = playing.press(down)
  expect playing.press("lf").contains("SIMULATOR")
  expect playing.press("gy" + escape) == board and playing.selection().contains("Below the Yard")
}

test "l and f do nothing in the cockpit of an old save's job, which is then the only entry" {
  var playing = game(save_format.decode(mid_job))
  before = playing.press("")
  expect before.contains("now 3d 14h57")
  expect playing.press("l") == before and playing.press("f") == before
  expect playing.fly(">>> ").contains("Delivered in")
  expect playing.press("\rl").contains("1 of 1")
  expect playing.selection().starts_with("4 Kestrel 17 delivered")
}

test "the logbook can't be opened during a job, on its debrief or from its route" {
  var playing = game(sample_career())
  before = playing.press(each("", "gy", "gyr"))
  expect playing.press("l") == before
}

test "the newest 50 jobs are kept, and the list scrolls to the last" {
  set_time_limit(120s)
  var playing = new_game()
  for _ in 0..51 { _ = playing.press("\rygy\r") }
  career = playing.app.career
  expect career.books.cash == 0 and career.books.debt == 84_500
  expect career.logbook.all(entry => entry.record.total == -500)

  // The first job of all was signed at minute 0.
  expect career.logbook.map(entry => Int(entry.contract.job.start))
    == List.filled_by(50, row => 50 - row)

  oldest = career.logbook[49].contract
  expect playing.press("l" + down.repeat(60)).contains("50 of 50")
  expect playing.selection().starts_with("1 {show.names(oldest.job)} given up -500 cr 0 kg")
  expect playing.press("r").contains("delivers at {show.duration(oldest.demonstration().end())}")
  expect playing.press("\rf").contains("SIMULATOR  {show.names(oldest.job)}")
  expect playing.fly(">>> ").contains("due in 1h00")
  expect playing.fly(" y").contains("The deadline passed")
  expect playing.press("\r").contains("50 of 50")
}

test "after any key in the logbook or the simulator, no time runs behind a dialog, and q quits" {
  var playing = game(settled_career(crashing_plan(), 0))

  // The entries, a route, a run that's paused, one that's running, and a result.
  keys = each("l", "lr", "lf", "lf y", "lr>>>")
  _ = if keys == "lr>>>" { playing.fly(keys) + playing.press("f") } else { playing.press(keys) }
  playing.session.send_event(each(playing.session.active_events()))
  screen = playing.press("")
  before = playing.app.career
  if screen.contains("╯") {
    playing.session.advance(1s)
    expect not screen.contains("▶") and playing.press("") == screen
  }

  _ = playing.press("q")
  expect playing.session.has_quit() and playing.app.career == before
}

// `fly` runs time at the top speed, so that some runs get to their end.
type Input = key(u8) | beats(u8) | fly | rewind | resize(columns: u8, rows: u8)

test "whatever is pressed from the logbook on, only a best changes, and only by a delivery" (
  inputs: List<Input>,
) {
  var career = settled_career(sim.one_of([sample_route(), crashing_plan()]), 0)
  career.sign(career.board().offers[0].contract)
  career.settle()
  var playing = game(career)
  _ = playing.press("l" + down + sim.one_of(["", "r", "f", "rf"]))
  for input in inputs.first_items(20) {
    before = playing.app.career
    match input {
      :key(choice) => {
        events = playing.session.active_events().filter(event => not event is :key(:char('q'), _))
        playing.session.send_event(events[choice % events.size])
      }
      :beats(count) => playing.beat(count % 6)
      :fly => {
        _ = playing.press(">>> ")
        playing.beat(8)
      }
      :rewind => _ = playing.press(backspace)
      :resize(width, rows) => playing.session.resize((width % 100, rows % 30))
    }

    _ = playing.press("")
    after = playing.app.career
    expect after.books == career.books and after.mission is none and after.logbook.size == 2
    for index, entry in after.logbook {
      was = before.logbook[index].value
      expect entry.value == Entry { ..was, best: entry.best }
      if entry.best != was.best {
        run = after.run else panic("only a run sets a best")
        expect run.entry == index and not run.is_taken_over
        expect run.flight.state().status == :delivered and entry.best == run.flight.burned()
        expect was.best.map(least => run.flight.burned() < least) != false
      }
    }

    // The board's own keys do change the books.
    if playing.session.focused_name() == "offers" { break }
  }

  expect playing.restarted().app.career == playing.app.career
}
