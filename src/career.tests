import ./books { repair_fee, rescue_fee }
import ./craft { Burn }
import ./logbook { Ending, Record }
import ./mission { Statement }
import ./samples {
  crashing_plan, first_slingshot_books, sample_career, sample_route, settled_career, sexton_career,
  sexton_direct, sexton_slingshot,
}
import ./tug { Tug }

// Flies a plan for this long, and settles up.
fn settled(plan: Plan, minutes: Size) -> (Statement, Books) {
  var career = sample_career()
  career.replan(plan)
  career.fly(minutes)
  statement = (career.mission else panic("it's signed")).statement(career.books)
  career.settle()
  (statement, career.books)
}

test "a delivery pays the fee, less fuel and interest" {
  (statement, books) = settled(sample_route(), 9999)
  expect statement == Statement { fee: 3000, bonus: 0, fuel: 1185, penalty: 0, interest: 89 }
  expect books == Books { seed: 1, clock: 1059, cash: 2726, debt: 60_000, deliveries: 1 }
}

test "a plan that would deliver earns nothing until it's flown" {
  (statement, books) = settled(sample_route(), 0)
  expect statement.total() == -rescue_fee and books.deliveries == 0
}

test "giving up in mid-flight costs the burns that fired, and the minutes that went by" {
  // The route's first two burns fire at minutes 60 and 499, and it would deliver at 1,059.
  (minutes, fuel, interest) = each((60, 0, 5), (61, 318, 6), (499, 318, 42), (500, 570, 42))
  (statement, books) = settled(sample_route(), minutes)
  expect statement == Statement { fee: 0, bonus: 0, fuel, penalty: 500, interest }
  expect books.clock == minutes and books.deliveries == 0
  expect books.cash - books.debt == 1000 - 60_000 - 500 - fuel - interest
}

test "giving up before a crash costs the rescue, and not the repairs" {
  (statement, books) = settled(crashing_plan(), 157)
  expect statement.penalty == 500 and books.clock == 157
  expect settled(crashing_plan(), 158).0.penalty == 2500
}

test "missing the deadline costs the rescue and the interest" {
  (statement, books) = settled(Map(), 9999)
  expect statement == Statement { fee: 0, bonus: 0, fuel: 0, penalty: 500, interest: 250 }
  expect books == Books { seed: 1, clock: 3000, cash: 250 }
}

test "a bill that cash can't cover joins the debt" {
  (statement, books) = settled(crashing_plan(), 9999)
  expect statement.penalty == repair_fee
  expect books.cash == 0 and books.debt == 60_000 - 1000 - statement.total()
}

test "a flyby's bonus is paid on delivery" {
  var career = sexton_career(first_slingshot_books)
  signed = career.mission?.contract else panic("it has a job")
  career.replan(signed.route)
  career.fly(signed.demonstration().end() - 1)
  expect career.mission.map(current => current.statement(career.books).bonus) == 0
  career.fly(1)
  expect career.mission.map(current => current.statement(career.books).bonus) == 4000
}

test "parts are bought with cash, and make the old offers void" {
  var career = Career.new(Books { seed: 1, cash: 6499 })
  offered = career.board().offers[0].contract
  career.buy(:tank)
  expect career.books.tug.tank == :barrel and career.books.cash == 3999
  expect career.buy(:engine) fails :too_dear
  expect not career.can_sign(offered)

  career = Career.new(Books { seed: 1, cash: 99_999, tug: Tug { engine: :comet } })
  expect career.buy(:engine) fails :has_the_best
}

test "a day's wait brings other derelicts" {
  var career = Career.new(Books { seed: 1 })
  before = career.board().offers[0].contract.job.derelicts
  career.wait_a_day()
  expect career.board().offers[0].contract.job.derelicts != before and career.books.cash == 880
}

test "a settled job is logged with how it ended, what was booked and what was burned" {
  (plan, minutes, ending, total, fuel) = each(
    (sample_route(), 9999, Ending.delivered, 1726, 1185),
    (sample_route(), 500, Ending.given_up, -1112, 570),
    (crashing_plan(), 157, Ending.given_up, -1400, 886),
    (crashing_plan(), 158, Ending.crashed, -3400, 886),
    (Map<Int, Burn>(), 9999, Ending.overdue, -750, 0),
  )
  career = settled_career(plan, minutes)
  [entry] = career.logbook else panic("it has one entry")
  expect entry.record == Record { ending, total, fuel, route_fuel: 1185 }
  expect career.books.worth() == 1000 - 60_000 + total
  expect entry.plan == plan and entry.contract == sample_career().mission?.contract
  expect entry.best == if ending == :delivered { some(fuel) } else { none }
}

test "a job with a flyby has a best only if the delivery made it" {
  var career = sexton_career()
  makes_flyby = each(false, true)
  career.replan(if makes_flyby { sexton_slingshot() } else { sexton_direct() })
  career.fly(9999)
  career.settle()
  expect career.logbook[0].record.ending == :delivered
  expect career.logbook[0].best == if makes_flyby { some(1222) } else { none }
}

// Flies a whole run of an entry with this plan, and says whether it set a new best.
fn Career.practice(edit self, entry: Size, plan: Plan) -> Bool {
  @start_run(entry)
  @replan_run(plan)
  @fly_run(9999)
  @run?.is_new_best == true
}

test "a run's delivery sets the best of its own entry, and changes nothing else" {
  var career = settled_career(crashing_plan(), 9999)
  career.sign(career.board().offers[0].contract)
  career.settle()
  before = career
  expect not career.practice(1, crashing_plan()) and not career.practice(1, Map())
  expect career.logbook == before.logbook

  expect career.practice(1, sample_route()) and career.books == before.books
  expect career.logbook[0] == before.logbook[0]
  expect career.logbook[1].value == Entry { ..before.logbook[1].value, best: 1185 }
}

test "a plan that would deliver sets no best until it has been flown to the end" {
  var career = settled_career(sample_route(), 0)
  career.start_run(0)
  career.fly_run(1058)
  expect career.logbook[0].best is none
  career.fly_run(1)
  expect career.logbook[0].best == 1185
}

test "only less fuel is a new best, and only with the flyby" {
  var career = sexton_career()
  career.settle()
  expect not career.practice(0, sexton_direct()) and career.logbook[0].best is none
  for (last_burn, is_new, best) in [
    (-2859, true, 1230),
    (-2859, false, 1230),
    (-2759, true, 1213),
    (-2809, false, 1213),
  ] {
    var plan = sexton_slingshot()
    plan[3097].forward = last_burn
    expect career.practice(0, plan) == is_new and career.logbook[0].best == best
  }
}

test "nothing can be signed during a run" {
  var career = settled_career(Map(), 0)
  offered = career.board().offers[0].contract
  career.start_run(0)
  expect not career.can_sign(offered)
  career.drop_run()
  expect career.can_sign(offered)
}
