import ./craft { Burn, Craft }
import ./flight { Flight }

const best_tug = Tug { engine: :comet, tank: :reservoir }

fn kinds(board: Board) -> List<Kind> { board.offers.map(offer => offer.kind) }

test "a new career has two jobs near the Yard, whatever its seed" {
  expect kinds(post(each(0..12), 0, 0, Tug {})) == [:high_orbit, :low_orbit]
}

test "every kind of job gets a route that delivers, on most of its budget" {
  kind = each(Kind.all)
  start = each(0, 123_456)
  var rng = random.new(start)
  lead = find_lead(kind, start, edit rng) else panic("no route")
  offered = lead.offer(kind, start, best_tug)?.contract else panic("the best tug can't do it")
  flight = Flight.new(offered.job, offered.route)
  expect flight.outcome().status == :delivered and flight.end() < offered.job.deadline
  expect 0 < flight.outcome().fuel < offered.job.fuel / 3
  expect flight.outcome().has_flown_by == (offered.pay.bonus > 0)

  // The terms are as NOTES.md gives them, rounded up to 10 kg and to an hour.
  needed = contract.least_fuel(offered.job, offered.route) else panic("it's certified")
  expect needed * 112 / 100 <= offered.job.fuel < needed * 140 / 100 + 10
  expect 0 <= offered.job.deadline - (lead.minutes * 3 / 2 + 720) < 60
  expect offered.pay.fee == kind.fee + offered.job.derelicts.sum(derelict => derelict.mass) / 2

  // Each derelict is where the tug's own gravity would have taken it.
  for derelict in offered.job.derelicts {
    var craft = Craft.on(derelict.orbit, start)
    for _ in 0..offered.job.deadline { craft = craft.coast().0 }
    expect job.is_alongside(craft, derelict.orbit)
  }
}

fn contract_for(board: Board, kind: Kind) -> Contract {
  board.offers.first_where(offer => offer.kind == kind)?.contract else panic("it isn't offered")
}

test "Sexton 6 has the fuel to go straight there, and the jobs beside it keep their terms" {
  board = post(1, 0, 6, Tug { engine: :lancet, tank: :cistern })
  sexton = contract_for(board, :pell_slingshot)
  expect sexton.job.derelicts.map(each => (each.name, each.mass)) == [("Sexton 6", 2100)]
  expect sexton.pay == Pay { fee: 7050, bonus: 4000 } and sexton.job.fuel == 1620

  (pell, brume) = (contract_for(board, :pell).job, contract_for(board, :brume).job)
  expect pell.fuel == 1110 and pell.deadline == (3 * 24 + 19) * 60
  expect brume.fuel == 1980 and brume.deadline == (6 * 24 + 7) * 60
}

test "a slingshot is out of reach if the tank only holds enough to do it by the flyby" {
  board = post(1, 0, 6, Tug { engine: :lancet, tank: :flask })
  expect board.out_of_reach.has(:pell_slingshot) and not kinds(board).has(:pell_slingshot)
}

test "a slingshot's budget is from the thirstier route, and its deadline from the slower" {
  (kind, moon, margin) = each((Kind.pell_slingshot, Body.pell, 15), (:brume_slingshot, :brume, 12))
  start = each(0..6) * 7919
  var rng = random.new(start)
  lead = find_lead(kind, start, edit rng) else panic("no route")
  terms = lead.offer(kind, start, best_tug)?.contract.job else panic("the best tug can't do it")
  flights = [lead.route, lead.direct else panic("it has one")].map(plan => Flight.new(terms, plan))
  expect flights.map(each => each.path.value.any(state => state.craft.body == moon))
    == [true, false]
  expect flights.all(each => each.outcome().status == :delivered and not each.outcome().has_run_dry)

  needs = flights.map(each => {
    contract.least_fuel(Job { ..terms, flyby: none }, each.plan) else panic("it delivers")
  })

  expect 0 <= terms.fuel - max(needs[0], needs[1]) * (100 + margin) / 100 < 10
  expect 0 <= terms.deadline - (max(flights[0].end(), flights[1].end()) * 3 / 2 + 720) < 60
}

test "a slingshot isn't offered unless its second route delivers, and keeps out of the sphere" {
  var rng = random.new(0)
  lead = find_lead(:pell_slingshot, 0, edit rng) else panic("no route")
  direct: Plan? = each(none, Map<Int, Burn>(), lead.route)
  expect Lead { ..lead, direct }.offer(:pell_slingshot, 0, best_tug) is none
}

test "at least two in three slingshots have a direct route too" {
  kind = each(Kind.pell_slingshot, Kind.brume_slingshot)
  var rng = random.new(1), scouted = 0, kept = 0
  for start in 0..120_000 by 10_007 {
    lead = scout(kind, start, edit rng) catch NoRoute {} { continue }
    scouted += 1
    _ = lead.with_direct_route(start) catch NoRoute {} { continue }
    kept += 1
  }

  expect scouted >= 6 and kept * 3 >= scouted * 2
}

test "a veteran with the first tug still has work, and hears what a better tug would get" {
  board = post(1, 5000, 20, Tug {})
  expect kinds(board).has(:high_orbit) and board.out_of_reach.has(:sweep)
  expect kinds(post(1, 5000, 20, best_tug))
    == [:pell_slingshot, :brume, :brume_slingshot, :tarn_pair, :sweep]
}

test "a better engine is offered the same derelict for the same fee, on less fuel" {
  before = post(2, 0, 0, Tug {}).offers[0].contract
  after = post(2, 0, 0, Tug { engine: :heron }).offers[0].contract
  expect after.job.derelicts == before.job.derelicts and after.pay == before.pay
  expect after.job.fuel < before.job.fuel
}

test "on any day, any tug is offered work, and every route delivers" (
  seed: Int,
  start: u32,
  deliveries: u8,
  tug: Tug,
) {
  set_time_limit(120s)
  board = post(seed, start, deliveries % 10, tug)
  expect not board.offers.is_empty()
  for offer in board.offers {
    flight = Flight.new(offer.contract.job, offer.contract.route)
    expect flight.outcome().status == :delivered and flight.outcome().fuel > 0
    expect offer.contract.pay.fee > offer.contract.job.fuel
  }
}
