import ./craft { Burn }
import ./samples { sample_career, sample_route, settled_career }
import ./tug { Tug }

test "a career between jobs reads back" (books: Books) {
  expect decode(encode(Career.new(books))) == Career.new(books)
}

test "a flight reads back, down to the last bit of its path" (minute: u8, burn: Burn, flown: u16) {
  var career = sample_career(), plan = sample_route()
  plan[minute] = burn
  career.replan(plan)
  career.fly(flown)
  if each(false, true) { career.give_up() }
  expect decode(encode(career)) == career
}

test "a logbook reads back, with or without a job under way" (minute: u8, burn: Burn, flown: u16) {
  var plan = sample_route()
  plan[minute] = burn
  var career = settled_career(each(plan, sample_route()), flown)
  expect decode(encode(career)) == career
  career.sign(career.board().offers[0].contract)
  expect decode(encode(career)) == career
}

test "a run reads back, down to the last bit of its path" (minute: u8, burn: Burn, flown: u16) {
  var career = settled_career(Map(), 0), plan = sample_route()
  plan[minute] = burn
  career.start_run(0)
  career.replan_run(each(plan, sample_route()))
  career.fly_run(flown)
  expect decode(encode(career)) == career
}

// The first version of the game wrote this. Players have such files, so never write it again to
// make the test pass.
const mid_job: [u8] = embed "golden/mid_job.json"

test "an old save, on the way back from Brume, is still flown as it was" {
  career = decode(mid_job)
  tug = Tug { engine: :comet, tank: :reservoir }
  expect career.books
    == Books { seed: 1, clock: 5000, cash: 4321, debt: 12_345, tug, deliveries: 20 }

  flight = (career.mission else panic("it has a job")).flight
  expect flight.now == 5217 and flight.state().in_tow == [true, true, false]
  expect flight.state().fuel == 1463 and flight.job.mass(flight.state()) == 13_663
  expect flight.state().craft.altitude().is_near(4044.0, 0.5)
  expect flight.outcome().status == :delivered
  expect flight.end() == 5695 and flight.outcome().fuel == 411
}

// This was written when a slingshot's budget only covered its flyby. Never write it again either.
const mid_slingshot: [u8] = embed "golden/mid_slingshot.json"

test "a slingshot job that needs its flyby, from an old save, keeps its terms and is paid" {
  var career = decode(mid_slingshot)
  flight = (career.mission else panic("it has a job")).flight
  expect flight.now == 900 and flight.job.fuel == 1320 and flight.job.deadline == 5400
  expect flight.burns_ahead() == [2018, 2221, 3097]
  expect encode(career).bytes == mid_slingshot

  career.fly(flight.job.deadline)
  statement = (career.mission else panic("it has a job")).statement(career.books)
  expect statement.fee == 7050 and statement.bonus == 4000
  career.settle()
  expect career.books.deliveries == 7 and career.books.cash == 1000 + statement.total()
}

test "an old save has an empty logbook, until its job is settled" {
  var career = decode(each(mid_job, mid_slingshot))
  signed = career.mission?.contract
  expect career.logbook.is_empty()
  career.settle()
  expect career.logbook.size == 1 and career.logbook[0].contract == signed
}

test "an entry whose route doesn't do its job is refused" {
  saved = encode(settled_career(sample_route(), 0))
  expect decode(saved.replace(`"fuel":1400`, `"fuel":900`)) fails ImpossibleCareer {}
}

test "a run that has no entry, is past its end or is beside a real job is refused" {
  var career = settled_career(Map(), 0), working = copy career
  career.start_run(0)
  working.sign(working.board().offers[0].contract)
  saved = encode(career)
  damaged = each(
    saved.replace(`"entry":0`, `"entry":1`),
    saved.replace(`"now":0`, `"now":3001`),
    json.encode(Saved { ..Saved.of(working), run: Saved.of(career).run }),
  )
  expect decode(damaged) fails ImpossibleCareer {}
}

test "a job that couldn't be signed or flown is refused" {
  (from, to) =
    each((`"fuel":1400`, `"fuel":900`), (`"clock":0`, `"clock":1`), (`"now":0`, `"now":3001`))
  expect decode(encode(sample_career()).replace(from, to)) fails ImpossibleCareer {}
}

test "a file with a field from a later version is refused, so that saving can't drop it" {
  expect decode(encode(sample_career()).replace(`"seed"`, `"crew":2,"seed"`)) fails json.Error {
    ..,
  }
}

test "a damaged file is refused or read, and never panics" (position: u16, digit: u8) {
  var practicing = settled_career(sample_route(), 9999)
  practicing.start_run(0)
  var bytes = encode(each(sample_career(), practicing)).into_bytes()
  bytes[Int(position) % bytes.size] = '0' + digit % 10
  read = decode(bytes) catch _ { return }
  expect decode(encode(read)) == read
}
