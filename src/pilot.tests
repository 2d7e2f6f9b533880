import ./flight { Flight }
import ./job { Derelict, Job }
import ./tug { Tug }

// Takes the pilot home, flies its route by the real rules, and returns the m/s that it took.
fn Pilot.finish(edit self, orbits: [Orbit]) -> Int {
  @go_to(yard)
  derelicts = orbits.map(orbit => Derelict { name: "Relay", mass: 1000, orbit })
  task = Job { start: @start, deadline: @minutes_flown(), tug: Tug {}, fuel: 50_000, derelicts }
  expect Flight.new(task, @plan).outcome().status == :delivered
  @plan.values().sum(burn => burn.size()) / 10
}

fn round_trip(start: Time, orbits: [Orbit]) -> Int {
  var pilot = Pilot.new(start)
  for orbit in orbits { pilot.go_to(orbit) }
  pilot.finish(orbits)
}

test "between circles, it's within 2% of two Hohmann transfers" {
  start = each(0, 333, 90_000)
  expect 622 <= round_trip(start, [Orbit { body: :ondra, radius: 10_000 }]) <= 635
  expect 627 <= round_trip(start, [Orbit { body: :ondra, radius: 3000 }]) <= 640
}

test "it collects two derelicts on ellipses in one trip" {
  low = Orbit { body: :ondra, radius: 7000, eccentricity: 10, low_angle: each(0, 120, 240) }
  high = Orbit { body: :ondra, radius: 9500, eccentricity: 15, low_angle: 40 }
  expect round_trip(0, [high, low]) < 850
}

test "it gives up on an orbit that's underground" {
  expect round_trip(0, [Orbit { body: :ondra, radius: 1000 }]) fails NoRoute {}
}
