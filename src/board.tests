import ./craft { Craft }
import ./flight { Flight }

const best_tug = Tug { engine: :comet, tank: :reservoir }

fn kinds(board: Board) -> List<Kind> { board.offers.map(offer => offer.kind) }

test "a new career has two jobs near the Yard, whatever its seed" {
  expect kinds(post(each(0..12), 0, 0, Tug {})) == [:high_orbit, :low_orbit]
}

test "every kind of job gets a route that delivers, on most of its budget" {
  kind = each(Kind.all)
  start = each(0, 123_456)
  var rng = random.new(start)
  lead = find_lead(kind, start, edit rng) else panic("no route")
  offered = lead.contract(kind, start, best_tug) else panic("the best tug can't do it")
  flight = Flight.new(offered.job, offered.route)
  expect flight.outcome().status == :delivered and flight.end() < offered.job.deadline
  expect 0 < flight.outcome().fuel < offered.job.fuel / 3
  expect flight.outcome().has_flown_by == (offered.pay.bonus > 0)

  // The terms are as NOTES.md gives them, rounded up to 10 kg and to an hour.
  needed = contract.least_fuel(offered.job, offered.route) else panic("it's certified")
  expect needed * 112 / 100 <= offered.job.fuel < needed * 140 / 100 + 10
  expect 0 <= offered.job.deadline - (lead.minutes * 3 / 2 + 720) < 60
  expect offered.pay.fee == kind.fee + offered.job.derelicts.sum(derelict => derelict.mass) / 2

  // Each derelict is where the tug's own gravity would have taken it.
  for derelict in offered.job.derelicts {
    var craft = Craft.on(derelict.orbit, start)
    for _ in 0..offered.job.deadline { craft = craft.coast().0 }
    expect job.is_alongside(craft, derelict.orbit)
  }
}

test "a veteran with the first tug still has work, and hears what a better tug would get" {
  board = post(1, 5000, 20, Tug {})
  expect kinds(board).has(:high_orbit) and board.out_of_reach.has(:sweep)
  expect kinds(post(1, 5000, 20, best_tug))
    == [:pell_slingshot, :brume, :brume_slingshot, :tarn_pair, :sweep]
}

test "a better engine is offered the same derelict for the same fee, on less fuel" {
  before = post(2, 0, 0, Tug {}).offers[0].contract
  after = post(2, 0, 0, Tug { engine: :heron }).offers[0].contract
  expect after.job.derelicts == before.job.derelicts and after.pay == before.pay
  expect after.job.fuel < before.job.fuel
}

test "on any day, any tug is offered work, and every route delivers" (
  seed: Int,
  start: u32,
  deliveries: u8,
  tug: Tug,
) {
  set_time_limit(120s)
  board = post(seed, start, deliveries % 10, tug)
  expect not board.offers.is_empty()
  for offer in board.offers {
    flight = Flight.new(offer.contract.job, offer.contract.route)
    expect flight.outcome().status == :delivered and flight.outcome().fuel > 0
    expect offer.contract.pay.fee > offer.contract.job.fuel
  }
}
