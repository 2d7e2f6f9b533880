import ./job { Derelict }
import ./samples { crashing_plan, sample_job, sample_route, sexton_career, sexton_direct }

fn is_certified(job: Job, route: Plan = sample_route()) -> Bool {
  Contract.certify(job, route, Pay { fee: 1 }) is not none
}

test "a route has to deliver" {
  expect is_certified(sample_job())
  expect not is_certified(sample_job(), Map())
  expect not is_certified(sample_job(), crashing_plan())
}

test "a route has to meet the deadline, to the minute" {
  end = Flight.new(sample_job(), sample_route()).end()
  expect is_certified(Job { ..sample_job(), deadline: end })
  expect not is_certified(Job { ..sample_job(), deadline: end - 1 })
}

test "a route has to meet the fuel budget, to the kilogram" {
  fuel = least_fuel(sample_job(), sample_route()) else panic("it needs too much")

  // By the rocket equation, 5,000 kg come home on 589 kg, and taking that out costs 540 more.
  expect 1129 <= fuel <= 1133
  expect is_certified(Job { ..sample_job(), fuel })
  expect not is_certified(Job { ..sample_job(), fuel: fuel - 1 })
}

test "the budget has to fit in the tank" {
  expect not is_certified(Job { ..sample_job(), fuel: 1401 })
}

test "towing counts" {
  heavy = Job { ..sample_job(), derelicts: [Derelict { ..sample_job().derelicts[0], mass: 9000 }] }
  expect not is_certified(heavy) and least_fuel(heavy, sample_route()) is none
}

test "a route has to earn the bonus too" {
  expect not is_certified(Job { ..sample_job(), flyby: :pell })
}

test "a route without the flyby has to stay out of the sphere, and deliver on the same terms" {
  sexton = sexton_career().mission?.contract else panic("it's signed")
  expect is_done_without_flyby(sexton.job, sexton_direct())
  expect not is_done_without_flyby(sexton.job, sexton.route)
  expect not is_done_without_flyby(Job { ..sexton.job, fuel: 1403 }, sexton_direct())
  expect not is_done_without_flyby(Job { ..sexton.job, deadline: 1989 }, sexton_direct())
}
