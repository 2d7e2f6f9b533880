import ./samples { crashing_plan, sample_job, sample_route }

test "with no burns, the tug waits at the Yard until the deadline" {
  flight = Flight.new(sample_job())
  expect flight.end() == 3000 and flight.outcome().status == :overdue
  expect flight.outcome().fuel == 1400
}

test "two Hohmann transfers bring a derelict home" {
  flight = Flight.new(sample_job(), sample_route())
  expect not flight.at(499).in_tow[0] and flight.at(500).in_tow[0]
  expect flight.outcome().status == :delivered

  // The same two burns cost more on the way back, though the tank is lighter.
  expect flight.at(500).fuel - flight.outcome().fuel > 1400 - flight.at(500).fuel
}

test "a crash is in the forecast before the tug has moved" {
  flight = Flight.new(sample_job(), crashing_plan())
  expect flight.now == 0 and flight.outcome().status == :crashed
  expect flight.outcome().craft.altitude() <= 0.0
}

test "burns that have fired, or that come after a crash, aren't ahead" {
  var plan = crashing_plan()
  plan[2000] = Burn { forward: 1 }
  plan[5] = Burn { forward: 1 }
  var flight = Flight.new(sample_job(), plan)
  flight.fly(5)
  expect flight.burns_ahead() == [5, 60]
  flight.fly(1)
  expect flight.burns_ahead() == [60]
  expect not flight.shares_past_with(crashing_plan())
}

test "a rewind goes to the last burn that has fired, even an empty one, or else to the start" {
  var plan = crashing_plan()  // It burns at minute 60, and crashes at 158.
  for minute in [-5, 61, 158, 2000] { plan[minute] = Burn {} }
  (flown, back_to) = each((0, 0), (60, 0), (61, 60), (62, 61), (158, 61))
  var flight = Flight.new(sample_job(), plan)
  flight.fly(flown)
  flight.rewind()
  expect flight.now == back_to and flight.plan == plan
}

type Move = fly(u8) | rewind | burn(delay: u8, forward: i16, outward: i16)

test "at any pace, and with any rewinds and changes of plan, the tug flies what a fresh forecast shows" (
  moves: List<Move>,
) {
  var flight = Flight.new(sample_job())
  for move in moves.first_items(20) {
    match move {
      :fly(minutes) => {
        forecast = flight.at(min(flight.now + minutes, flight.end()))
        flight.fly(minutes)
        expect flight.state() == forecast
      }
      :rewind => flight.rewind()
      :burn(delay, forward, outward) => {
        var plan = copy flight.plan
        plan[flight.now + delay] = Burn { forward, outward }
        flight.replan(plan)
      }
    }
  }

  expect flight.path.value == Flight.new(sample_job(), flight.plan).path.value
}
