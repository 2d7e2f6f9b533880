import ./craft { Burn }
import ./samples { crashing_plan, sample_job, sample_route }

// Lets time run until it stops, and returns the minute.
fn Throttle.run(edit self, edit flight: Flight) -> Int {
  while @is_running() { flight.fly(@beat(flight)) }
  flight.now
}

fn at_warp(warp: Warp) -> Throttle { Throttle { warp } }

test "a finished plan is flown to delivery, at any speed" {
  var flight = Flight.new(sample_job(), sample_route()), throttle = at_warp(each(Warp.all))
  forecast = flight.outcome()
  throttle.start(flight, 100)
  expect throttle.run(edit flight) == 1059 and flight.state() == forecast
}

test "an unfinished plan stops after its last burn, at the cursor, and before the deadline" {
  var flight = Flight.new(sample_job(), Map.of_pairs([(60, Burn {}), (499, Burn {})]))
  var throttle = at_warp(each(Warp.all))
  for stop in [500, 777, 2940, 3000] {
    throttle.start(flight, 777)
    expect throttle.is_running() == (stop < 3000)
    throttle.say_yes()
    expect throttle.run(edit flight) == stop
  }
}

test "time doesn't run toward a crash until the player says yes, each time" {
  var flight = Flight.new(sample_job(), crashing_plan()), throttle = Throttle.new()
  throttle.say_yes()
  throttle.start(flight, 0)
  expect throttle.mode is :asking(_) and throttle.beat(flight) == 0
  throttle.say_yes()
  expect throttle.run(edit flight) == 61
  throttle.start(flight, 0)
  expect throttle.mode is :asking(_)
}

test "a yes to one crash doesn't hold for another" {
  var throttle = Throttle.new()
  throttle.start(Flight.new(sample_job(), crashing_plan()), 0)
  throttle.say_yes()
  other = Flight.new(sample_job(), Map.of_pairs([(60, Burn { forward: -5001 })]))
  expect other.outcome().status == :crashed
  expect throttle.beat(other) == 0 and not throttle.is_running()
}

test "a yes counts for nothing unless the question is open" {
  var throttle = Throttle.new()
  crashing = Flight.new(sample_job(), crashing_plan())
  throttle.start(crashing, 0)
  if each(false, true) { throttle.pause() } else { throttle.start(Flight.new(sample_job()), 0) }
  throttle.say_yes()
  expect not throttle.has_yes and throttle.beat(crashing) == 0
}

test "time stops if a crash appears while it's running" {
  var throttle = Throttle.new()
  throttle.start(Flight.new(sample_job()), 0)
  expect throttle.beat(Flight.new(sample_job(), crashing_plan())) == 0 and not throttle.is_running()
}

test "the deadline is asked about when an hour or less is left, and not a minute sooner" {
  var flight = Flight.new(sample_job()), throttle = Throttle.new()
  left = each(61, 60, 1)
  flight.fly(3000 - left)
  throttle.start(flight, 3000, is_jump: each(false, true))
  expect throttle.is_running() == (left == 61)
  expect throttle.beat(flight) == if left == 61 { 1 } else { 0 }
}

test "the speed stops at both ends of its range" {
  var throttle = Throttle.new()
  for _ in 0..9 { throttle.shift(1) }
  expect throttle.warp == :fastest
  for _ in 0..9 { throttle.shift(-1) }
  expect throttle.warp == :crawl
}

test "time stops an hour before a crash, though a burn that won't avert it is still to come" {
  var plan = crashing_plan()
  plan[157] = Burn { outward: 100 }
  var flight = Flight.new(sample_job(), plan), throttle = Throttle.new()
  expect flight.outcome().status == :crashed and flight.end() == 158
  throttle.start(flight, 0)
  throttle.say_yes()
  expect throttle.run(edit flight) == 98
}

test "a jump reaches the cursor in one beat at any speed, past any burns and catches" {
  var plan = sample_route()
  if each(false, true) { plan.retain((minute, _) => minute < 100) }
  (flight, warp, cursor) = (Flight.new(sample_job(), plan), each(Warp.all), each(1, 60, 61, 1059))
  var throttle = at_warp(warp)
  throttle.start(flight, cursor, is_jump: true)
  expect throttle.beat(flight) == cursor and throttle.mode == :paused and throttle.warp == warp

  throttle.start(flight, 0)
  expect not throttle.is_jumping() and throttle.beat(flight) <= warp.minutes
}

test "a jump toward a crash waits for a yes, even if it ends short of the crash" {
  flight = Flight.new(sample_job(), crashing_plan())
  var throttle = Throttle.new()
  throttle.start(flight, 30, is_jump: true)
  expect throttle.mode is :asking(_) and throttle.beat(flight) == 0
  throttle.say_yes()
  expect throttle.beat(flight) == 30 and not throttle.has_yes
}

test "a jump into the last hour before a crash or the deadline stops at its start" {
  (plan, cursor, stops) = each(
    (Map<Int, Burn>(), 2941, [2940, 2941]),
    (Map(), 3000, [2940, 3000]),
    (crashing_plan(), 158, [98, 158]),
  )
  var flight = Flight.new(sample_job(), plan), throttle = Throttle.new()
  for stop in stops {
    throttle.start(flight, cursor, is_jump: true)
    throttle.say_yes()
    expect throttle.run(edit flight) == stop
  }
}
