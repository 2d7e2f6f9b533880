fn Craft.coasted(self, minutes: Int) -> Craft {
  var craft = self
  for _ in 0..minutes {
    (next, has_crashed) = craft.coast()
    expect not has_crashed
    craft = next
  }

  craft
}

fn placed(body: Body, position: Vector, velocity: Vector) -> Craft {
  Craft { time: 0, body, motion: Motion { position, velocity } }
}

test "a coasting craft stays beside Kepler's exact answer for ten days" {
  orbit = each(
    sky.yard,
    Orbit { body: planet, radius: 2800, eccentricity: 10 },
    Orbit { body: planet, radius: 7000, eccentricity: 50, low_angle: 200 },
    Orbit { body: :pell, radius: 600 },
    Orbit { body: :brume, radius: 1500, eccentricity: 20 },
  )
  expect Craft.on(orbit, 77).coasted(14_400).offset_from(orbit).position.length() < 5.0
}

test "a forward burn raises the far side, as the textbook says" {
  // A Hohmann transfer from 5,000 to 10,000 km takes 169.46 m/s. Rounded to 169.5, it reaches
  // 10,001.6 km, where a circle takes 142.16 m/s more.
  leaving = Craft.on(sky.yard, 0).after_burn(Burn { forward: 1695 })
  expect (leaving.conic().high else 0.0).is_near(10_000.0, 5.0)
  expect leaving.conic().low.is_near(5000.0, 0.001)

  arriving = leaving.coasted(439)
  expect arriving.altitude().is_near(8500.0, 5.0)
  burn = arriving.circling_burn() else panic("no burn")
  expect burn.forward == 1422
  expect arriving.after_burn(burn).conic().low.is_near(10_000.0, 10.0)
}

test "outward is away from the body, whichever way the craft goes around" {
  craft = placed(planet, vec2(5000.0, 0.0), vec2(0.0, each(1.0, -1.0)))
  expect craft.after_burn(Burn { outward: 1000 }).motion.velocity.x.is_near(0.1, 1e-9)
}

test "a circling burn keeps the craft going the same way around" {
  craft = placed(planet, vec2(6000.0, 0.0), vec2(0.1, each(0.8, -0.8)))
  circling = craft.after_burn(craft.circling_burn() else panic("no burn"))
  expect circling.is_clockwise() == craft.is_clockwise()
  expect circling.conic().low.is_near(6000.0, 2.0)
}

test "a burn's size is rounded up" {
  expect Burn { forward: -30, outward: 40 }.size() == 50
  expect Burn { forward: 1, outward: 1 }.size() == 2
}

test "a matching burn leaves no difference in speed" (time: u16) {
  other = Orbit { body: :pell, radius: 700 }
  craft = Craft.on(sky.yard, time)
  burn = craft.matching_burn(Craft.on(other, time)) else panic("no burn")
  expect craft.after_burn(burn).offset_from(other).velocity.length() < 0.0001
}

test "a fast craft can't skip through a moon" {
  // Both ends of this minute are above the ground.
  expect placed(:pell, vec2(-300.0, each(0.0, 240.0)), vec2(10.0, 0.0)).coast().1
  expect not placed(:pell, vec2(-300.0, 260.0), vec2(10.0, 0.0)).coast().1
}

// The least height in the next minute, by Newton's law in steps of a tenth of a second. It stops
// once it's below the ground.
fn Craft.least_height(self) -> F64 {
  var position = @motion.position, velocity = @motion.velocity, least = @altitude()
  for _ in 0..600 {
    position += velocity * 0.05
    velocity -= position * (0.1 * @body.gravity / position.length().powi(3))
    position += velocity * 0.05
    least = min(least, position.length() - @body.radius)
    if least < -1.0 { break }
  }

  least
}

test "no impact is missed, and no pass that clears the ground by 3 km is taken for one" (
  height: u8,
  speed: u16,
) {
  set_time_limit(120s)
  body = each(Body.all)
  for heading in 0..360 by 5 {
    // From up to 64 km above the ground, at up to 8 km/s.
    velocity = sky.direction(F64(heading).to_radians()) * (F64(speed) / 8192.0)
    craft = placed(body, vec2(body.radius + 0.1 + F64(height) / 4.0, 0.0), velocity)
    least = craft.least_height()
    expect if craft.coast().1 { least < 3.0 } else { least > -0.01 }
  }
}

test "a craft that's dropped hits the ground" {
  var craft = placed(planet, vec2(2000.0, 0.0), vec2(0.0, 0.0)).after_burn(Burn {})
  while craft.coast() is (next, false) { craft = next }
  expect craft.time < 15 and craft.coast().0.altitude() <= 0.0
}

test "a moon bends a passing craft, with no jump at the edge of its sphere" {
  moon = Body.brume.motion_at(0)
  var craft = placed(planet, moon.position + vec2(8000.0, 2000.0), moon.velocity - vec2(0.3, 0.0))
  var bodies: List<Body> = [planet]
  for _ in 0..1200 {
    next = craft.coasted(1)
    change = next.seen_from(planet) - craft.seen_from(planet)
    expect change.position.length() < 80.0 and change.velocity.length() < 0.02
    if next.body != craft.body { bodies.push(next.body) }
    craft = next
  }

  expect bodies == [planet, :brume, planet]
  expect craft.seen_from(:brume).velocity.y < -0.1
}

test "a thing on any orbit stays within its band around any body" (orbit: Orbit, time: sky.Time) {
  body = each(Body.all)
  expect orbit.band_around(body).has(Craft.on(orbit, time).seen_from(body).position)
}

test "so does one on the sort of orbit that jobs have, for two laps of the slowest moon" {
  orbit = each(
    sky.yard,
    Orbit { body: planet, radius: 8000, eccentricity: 25, low_angle: 70 },
    Orbit { body: planet, radius: 19_000 },
    Orbit { body: :pell, radius: 700 },
    Orbit { body: :tarn, radius: 2000, eccentricity: 8 },
  )
  body = each(Body.all)
  for time in 0..40_000 by 13 {
    expect orbit.band_around(body).has(Craft.on(orbit, time).seen_from(body).position)
  }
}
