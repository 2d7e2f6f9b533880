test "no two moons' spheres touch, and the Yard is clear of them all" {
  var inner = yard.high()
  for moon in moons {
    expect inner < moon.distance - moon.sphere
    inner = moon.distance + moon.sphere
  }
}

test "the Yard goes around in about eight hours" {
  expect yard.period().is_near(478.0, 0.5)
  expect (yard.motion_at(478).position - yard.motion_at(0).position).length() < 10.0
  expect yard.motion_at(120).position.y > 4999.0
}

test "an orbit starts at its low point, and is at its high point half a lap later" {
  orbit = Orbit { body: planet, radius: 8000, eccentricity: 25, low_angle: 90, low_time: 100 }
  expect (orbit.motion_at(100).position - vec2(0.0, 6000.0)).length() < 1e-6
  expect (orbit.motion_at(100 + 484).position - vec2(0.0, -10_000.0)).length() < 20.0
}

test "an orbit's velocity is how fast its position changes" (
  eccentricity: Eccentricity,
  low_angle: Degrees,
  time: u32,
) {
  orbit = Orbit { body: planet, radius: 9000, eccentricity, low_angle }
  moved = orbit.motion_at(Int(time) + 1).position - orbit.motion_at(Int(time) - 1).position
  expect (moved / 120.0 - orbit.motion_at(time).velocity).length() < 0.001
}

test "so is a body's" (body: Body, time: u32) {
  moved = body.motion_at(Int(time) + 1).position - body.motion_at(Int(time) - 1).position
  expect (moved / 120.0 - body.motion_at(time).velocity).length() < 0.001
}

test "an orbit isn't stable if it meets the ground or the edge of a sphere" {
  expect yard.is_stable() and Orbit { body: planet, radius: 19_000 }.is_stable()
  expect not Orbit { body: planet, radius: 10_000, eccentricity: 20 }.is_stable()
  expect not Orbit { body: :pell, radius: each(250, 2200) }.is_stable()
}
