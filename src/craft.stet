// How the tug moves: a minute of coasting, and a burn. Nothing here knows about fuel or jobs.
import json { Json }
import vectors { vec2 }
import ./sky { Body, Motion, Orbit, Vector, moons, planet, seconds_per_minute }

// A change of speed, in tenths of a metre per second. The range is twice what any tug can do.
pub type Strength = Int where -100_000 <= it <= 100_000

pub const strength_per_km_s = 10_000.0

// A burn takes no time. `forward` is along the tug's path, and `outward` is across it, away from
// the body that it's orbiting.
pub data Burn { forward: Strength = 0, outward: Strength = 0 }
pub Burn is Json

// The whole change of speed, rounded up.
pub fn Burn.size(self) -> Size {
  spec exact_square = @forward * @forward + @outward * @outward
  claim result * result >= exact_square
  claim result == 0 or (result - 1) * (result - 1) < exact_square

  square = @forward * @forward + @outward * @outward
  root = square.isqrt()
  if root * root == square { root } else { root + 1 }
}

// `motion` is relative to `body`, which is the only one that pulls on the craft.
pub data Craft { time: Int, body: Body, motion: Motion }

pub fn Craft.on(orbit: Orbit, time: Int) -> Craft {
  Craft { time, body: orbit.body, motion: orbit.motion_at(time) }
}

// Where the craft is, relative to any body.
pub fn Craft.seen_from(self, body: Body) -> Motion {
  if body == @body { return @motion }
  @motion + @body.motion_at(@time) - body.motion_at(@time)
}

// Where the craft is, relative to the thing on this orbit.
pub fn Craft.offset_from(self, orbit: Orbit) -> Motion {
  claim identical(
    result.position,
    @motion.position - Craft.on(orbit, @time).seen_from(@body).position,
  )

  @motion - Craft.on(orbit, @time).seen_from(@body)
}

pub fn Craft.altitude(self) -> F64 { @motion.position.length() - @body.radius }
pub fn Craft.is_climbing(self) -> Bool { @motion.position.dot(@motion.velocity) > 0.0 }
pub fn Craft.is_clockwise(self) -> Bool { @motion.position.cross(@motion.velocity) < 0.0 }

// The directions of a burn's two parts.
fn Craft.axes(self) -> (Vector, Vector) {
  // A craft at a dead stop has no path to point along, so any fixed direction will do.
  forward = @motion.velocity.normalize() else vec2(1.0, 0.0)
  left = forward.perpendicular()
  (forward, if @is_clockwise() { left } else { -left })
}

// `share` is less than 1 if the fuel runs out partway.
pub fn Craft.after_burn(self, burn: Burn, share: F64 = 1.0) -> Craft {
  (forward, outward) = @axes()
  change = (forward * F64(burn.forward) + outward * F64(burn.outward)) * (share / strength_per_km_s)
  Craft { ..self, motion: Motion { ..@motion, velocity: @motion.velocity + change } }
}

// The burn that makes this change of velocity, or none if no burn is that strong.
pub fn Craft.burn_for(self, change: Vector) -> Burn? {
  (forward, outward) = @axes()
  Burn {
    forward: try strength_of(change.dot(forward)),
    outward: try strength_of(change.dot(outward)),
  }
}

fn strength_of(speed: F64) -> Strength? {
  Strength.of(try (speed * strength_per_km_s).round().to_int())
}

// How fast a motion changes. Below the ground the pull fades, so the minute of a crash stays
// finite.
fn rate(body: Body, motion: Motion) -> Motion {
  distance = max(motion.position.length(), body.radius)
  Motion {
    position: motion.velocity,
    velocity: motion.position * (-body.gravity / (distance * distance * distance)),
  }
}

// One step of the classic Runge-Kutta method.
fn fall(body: Body, start: Motion) -> Motion {
  first = rate(body, start)
  second = rate(body, start + first * (seconds_per_minute / 2.0))
  third = rate(body, start + second * (seconds_per_minute / 2.0))
  fourth = rate(body, start + third * seconds_per_minute)
  start + (first + second * 2.0 + third * 2.0 + fourth) * (seconds_per_minute / 6.0)
}

// The point nearest the origin on the line between two points.
fn lowest_between(from: Vector, to: Vector) -> Vector {
  line = to - from
  along = -from.dot(line)
  if along <= 0.0 { return from }
  if along >= line.length_squared() { return to }
  from + line * (along / line.length_squared())
}

// The body that pulls on a craft at this place.
fn Craft.nearest_pull(self) -> Body {
  distance = @motion.position.length()
  if @body != planet {
    return if distance > @body.sphere { planet } else { @body }
  }

  for moon in moons {
    // The first test is only to save working out where the moon is.
    if (distance - moon.distance).abs() < moon.sphere
        and @seen_from(moon).position.length() < moon.sphere {
      return moon
    }
  }

  planet
}

// Returns the craft a minute later, and whether it hit the ground. That looks at the whole minute's
// travel, so a fast craft can't skip through a small moon.
pub fn Craft.coast(self) -> (Craft, Bool) {
  moved = Craft { time: @time + 1, body: @body, motion: fall(@body, @motion) }
  lowest = lowest_between(@motion.position, moved.motion.position)
  if lowest.length_squared() <= @body.radius * @body.radius {
    return (Craft { ..moved, motion: Motion { ..moved.motion, position: lowest } }, true)
  }

  body = moved.nearest_pull()
  (Craft { time: moved.time, body, motion: moved.seen_from(body) }, false)
}

// The curve that a craft would follow if it only ever felt its present body. `low` and `high` are
// from the body's center, and `high` is none if the curve is open.
pub data Conic { low: F64, high: F64?, low_speed: F64 }

pub fn Craft.conic(self) -> Conic {
  momentum = @motion.position.cross(@motion.velocity).abs()
  energy = @motion.velocity.length_squared() / 2.0 - @body.gravity / @motion.position.length()
  width = momentum * momentum / @body.gravity

  // For a circle, rounding can take the square just below zero.
  eccentricity = max(1.0 + 2.0 * energy * width / @body.gravity, 0.0).sqrt()
  low = width / (1.0 + eccentricity)
  high: F64? = if energy < 0.0 { -@body.gravity / energy - low } else { none }
  Conic { low, high, low_speed: momentum / low }
}

// The minutes that one lap takes, or none if the craft is on its way out.
pub fn Craft.period(self) -> F64? {
  conic = @conic()
  high = try conic.high
  if high > @body.sphere { none } else { @body.period((conic.low + high) / 2.0) }
}

// The burn that puts the craft on a circle at its present height, going the same way around.
pub fn Craft.circling_burn(self) -> Burn? {
  distance = @motion.position.length()
  along = @motion.position.perpendicular() / if @is_clockwise() { -distance } else { distance }
  @burn_for(along * @body.speed(distance, distance) - @motion.velocity)
}

// The burn that gives the craft another's velocity.
pub fn Craft.matching_burn(self, other: Craft) -> Burn? {
  @burn_for(other.seen_from(@body).velocity - @motion.velocity)
}
