import ./pilot { Pilot }
import ./samples { crashing_plan, sample_job, sample_route }

// The sample route's first burn, at some minute.
fn outbound(minute: Int) -> Flight {
  Flight.new(sample_job(), Map.of_pairs([(minute, Burn { forward: 1695 })]))
}

test "the marks tell the story of the rest of the flight" {
  var flight = Flight.new(sample_job(), sample_route())
  flight.fly(61)
  expect marks(flight).map(mark => (mark.minute, mark.event)) == [
    (499, Event.burn(Burn { forward: 1422 })),
    (500, Event.grapple(0)),
    (619, Event.burn(Burn { forward: -1422 })),
    (1058, Event.burn(Burn { forward: -1695 })),
    (1059, Event.end(:delivered)),
  ]
}

test "a flyby is marked going in and coming out" {
  var pilot = Pilot.new(0)
  _ = pilot.slingshot(:pell, 19_000.0)
  flight = Flight.new(Job { ..sample_job(), deadline: 9000 }, pilot.plan)
  expect marks(flight)[1..3].map(mark => mark.event) == [Event.enter(:pell), Event.leave(:pell)]
  expect horizon(flight, 0) > marks(flight)[2].minute
  expect 375.0 < closest_approach(flight, :moon(:pell), 0).distance < 2200.0
}

test "the horizon is 1.2 laps past the cursor or the last burn, or else the end" {
  expect horizon(Flight.new(sample_job()), 100) == 100 + 574
  expect horizon(outbound(60), 0) == 61 + 1054
  expect horizon(outbound(60), 2900) == 3000
  falling = Flight.new(sample_job(), crashing_plan())
  expect horizon(falling, 0) == falling.end()
}

test "an ellipse has turns, and a circle doesn't" {
  expect turns(outbound(60), 1000)
    == [Turn { minute: 500, is_high: true }, Turn { minute: 939, is_high: false }]
  expect turns(Flight.new(sample_job()), 1000) == []
}

test "the closest approach says whether the tug is early or late" {
  on_time = closest_approach(outbound(60), :derelict(0), 60)
  expect 495 <= on_time.minute <= 503 and on_time.distance < 30.0
  expect on_time.speed.is_near(0.142, 0.002)

  // The Yard goes around faster, so a later start is further ahead.
  expect approach(outbound(50), :derelict(0), 489).ahead < -500.0
  expect approach(outbound(70), :derelict(0), 509).ahead > 500.0
  expect approach(outbound(60), :derelict(0), 0).above < -5000.0
}

test "the way home doesn't count the start, when the tug was at the Yard" {
  expect closest_approach(Flight.new(sample_job(), sample_route()), :home, 700).minute > 1000
}

test "the first target is the derelict, and then the Yard" {
  flight = Flight.new(sample_job(), sample_route())
  expect targets(flight.job, flight.at(499))[0] == :derelict(0)
  expect targets(flight.job, flight.at(500))[0] == :home
}

test "a near start doesn't hide the pass that comes a lap later" {
  // The tug's longer lap takes it further from the Yard at each pass.
  flight = Flight.new(sample_job(), Map.of_pairs([(0, Burn { forward: 300 }), (90, Burn {})]))
  closest = closest_approach(flight, :home, 90)
  expect closest.minute > 300 and closest.distance > approach(flight, :home, 90).distance
}
