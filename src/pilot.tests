import ./flight { Flight }
import ./job { Derelict, Job }
import ./tug { Tug }

// Takes the pilot home, flies its route by the real rules, and returns the m/s that it took.
fn Pilot.finish(edit self, orbits: [Orbit]) -> Int {
  @go_to(yard)
  derelicts = orbits.map(orbit => Derelict { name: "Relay", mass: 1000, orbit })
  task = Job { start: @start, deadline: @minutes_flown(), tug: Tug {}, fuel: 50_000, derelicts }
  expect Flight.new(task, @plan).outcome().status == :delivered
  @plan.values().sum(burn => burn.size()) / 10
}

fn round_trip(start: Time, orbits: [Orbit]) -> Int {
  var pilot = Pilot.new(start)
  for orbit in orbits { pilot.go_to(orbit) }
  pilot.finish(orbits)
}

test "between circles, it's within 2% of two Hohmann transfers" {
  start = each(0, 333, 90_000)
  expect 622 <= round_trip(start, [Orbit { body: :ondra, radius: 10_000 }]) <= 635
  expect 627 <= round_trip(start, [Orbit { body: :ondra, radius: 3000 }]) <= 640
}

test "it collects two derelicts on ellipses in one trip" {
  low = Orbit { body: :ondra, radius: 7000, eccentricity: 10, low_angle: each(0, 120, 240) }
  high = Orbit { body: :ondra, radius: 9500, eccentricity: 15, low_angle: 40 }
  expect round_trip(0, [high, low]) < 850
}

test "it gives up on an orbit that's underground" {
  expect round_trip(0, [Orbit { body: :ondra, radius: 1000 }]) fails NoRoute {}
}

// The pilot's best trips, over twenty starting times, took 578, 877 and 1,053 m/s.
test "it reaches a derelict around each moon, and comes home" {
  start = each(0, 77_777)
  expect 560 < round_trip(start, [Orbit { body: :pell, radius: 700 }]) < 620
  expect 860 < round_trip(start, [Orbit { body: :brume, radius: 1500 }]) < 930
  expect 1030 < round_trip(start, [Orbit { body: :tarn, radius: 1200 }]) < 1110
}

test "it gives up when another moon gets in the way" {
  var pilot = Pilot.new(5000)
  pilot.go_to(Orbit { body: :tarn, radius: 1200 })
  expect pilot.go_to(yard) fails NoRoute {}
  expect pilot.craft.body is :pell | :brume
}

test "a slingshot saves over 100 m/s on the direct route to the same derelict" {
  (moon, radius, start) = each((Body.pell, 19_000.0, 0), (Body.brume, 43_000.0, 3571))
  var pilot = Pilot.new(start)
  orbit = pilot.slingshot(moon, radius)
  expect F64(orbit.radius).is_near(radius, 500.0)
  expect pilot.finish([orbit]) < round_trip(start, [orbit]) - 100
}

test "it gives up on going from one moon to another" {
  orbits = [Orbit { body: :pell, radius: 700 }, Orbit { body: :tarn, radius: 1200 }]
  expect round_trip(0, orbits) fails NoRoute {}
}

test "it lets a chance go by, rather than enter the sphere of a moon that it avoids" {
  orbit = Orbit { body: :ondra, radius: 19_000, low_angle: each(0..24) * 15 }
  var pilot = Pilot.new(0, avoided: :pell)
  pilot.cross_when_clear(orbit)
  pilot.cross_when_clear(yard)
  derelicts = [Derelict { name: "Relay", mass: 1000, orbit }]
  task = Job { start: 0, deadline: pilot.minutes_flown(), tug: Tug {}, fuel: 50_000, derelicts }
  flown = Flight.new(task, pilot.plan)
  expect flown.outcome().status == :delivered
  expect flown.path.value.all(state => state.craft.body == planet)

  // Two Hohmann transfers take 964 m/s.
  expect pilot.plan.values().sum(burn => burn.size()) / 10 < 984
}

test "it gives up on a derelict inside the sphere that it avoids" {
  var pilot = Pilot.new(0, avoided: :pell)
  expect pilot.go_to(Orbit { body: :pell, radius: 700 }) fails NoRoute {}
}
