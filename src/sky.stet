// The planet, its moons, and the fixed orbits of things that never burn.
//
// Distances are in km, speeds in km/s and times in whole minutes. Everything is in one plane, and
// everything on a fixed orbit goes counterclockwise.
import json { Json }
import math { tau }
import vectors { Vec2, vec2 }

pub type Vector = Vec2<F64>

pub const seconds_per_minute = 60.0
pub const minutes_per_day = 24 * 60

// `gravity` is GM, in km³/s². `distance` is from the planet. Within `sphere` of a moon only that
// moon pulls, and everywhere else only the planet does.
pub table Body | title: Str | radius: F64 | gravity: F64 | distance: F64 | sphere: F64
    | phase: F64 {
  ondra | "Ondra" | 1500.0 | 6000.0 | 0.0      | F64.infinity() | 0.0
  pell  | "Pell"  | 250.0  | 60.0   | 14_000.0 | 2200.0         | 1.0
  brume | "Brume" | 500.0  | 200.0  | 30_000.0 | 7500.0         | 3.5
  tarn  | "Tarn"  | 350.0  | 90.0   | 60_000.0 | 11_000.0       | 5.5
}

pub Body is Json

pub const planet = Body.ondra
pub const moons: List<Body> = [:pell, :brume, :tarn]

pub data Motion { position: Vector, velocity: Vector }
pub Motion is vector

pub fn direction(angle: F64) -> Vector { vec2(angle.cos(), angle.sin()) }
pub fn angle_of(vector: Vector) -> F64 { vector.y.atan2(vector.x) }

// The minutes that one lap takes, on an ellipse whose low and high points average `radius`.
pub fn Body.period(self, radius: F64) -> F64 {
  tau * (radius * radius * radius / @gravity).sqrt() / seconds_per_minute
}

// The speed at `distance` on such an ellipse.
pub fn Body.speed(self, distance: F64, radius: F64) -> F64 {
  (@gravity * (2.0 / distance - 1.0 / radius)).sqrt()
}

// Where the body is, relative to the planet.
pub fn Body.motion_at(self, time: Int) -> Motion {
  if self == planet {
    return Motion { position: Vec2.zero(), velocity: Vec2.zero() }
  }

  outward = direction(@phase + tau * F64(time) / planet.period(@distance))
  Motion {
    position: outward * @distance,
    velocity: outward.perpendicular() * planet.speed(@distance, @distance),
  }
}

// The career's clock. Only an edited save gets near its end.
pub const max_time = 1_000_000_000_000
pub type Time = Int where 0 <= it <= max_time

pub type Radius = Int where 1 <= it <= 1_000_000
pub type Eccentricity = Int where 0 <= it <= 50  // in percent
pub type Degrees = Int where 0 <= it < 360

// An ellipse whose low point is in the direction `low_angle`, and is passed at `low_time`.
pub data Orbit {
  body: Body,
  radius: Radius,
  eccentricity: Eccentricity = 0,
  low_angle: Degrees = 0,
  low_time: Time = 0,
}

pub Orbit is Json

// Home: where every job starts and ends.
pub const yard = Orbit { body: planet, radius: 5000 }

// The circle that passes this place at about this time: within half a minute's travel.
pub fn Orbit.circle_through(body: Body, place: Vector, time: Int) -> Orbit? {
  radius = try Radius.of(try place.length().round().to_int())
  to_go = (-angle_of(place)).floor_mod(tau) / tau * body.period(F64(radius))
  Orbit { body, radius, low_time: try Time.of(time + try to_go.round().to_int()) }
}

pub fn Orbit.period(self) -> F64 { @body.period(F64(@radius)) }
pub fn Orbit.low(self) -> F64 { F64(@radius * (100 - @eccentricity)) / 100.0 }
pub fn Orbit.high(self) -> F64 { F64(@radius * (100 + @eccentricity)) / 100.0 }

// A range of distances from a body.
pub data Band { low: F64, high: F64 }

// The extra km is for rounding.
pub fn Band.has(self, place: Vector) -> Bool { @low - 1.0 <= place.length() <= @high + 1.0 }

// The thing on this orbit never comes nearer to the body than this, and never goes further.
pub fn Orbit.band_around(self, body: Body) -> Band {
  claim -2e6 <= result.low <= 2e6 and 0.0 <= result.high <= 1.9e6

  if body == @body { return Band { low: @low(), high: @high() } }
  (nearest, farthest) = ((body.distance - @body.distance).abs(), body.distance + @body.distance)
  Band { low: max(nearest - @high(), @low() - farthest), high: farthest + @high() }
}

// Whether the orbit clears the ground, and never crosses the edge of a moon's sphere.
pub fn Orbit.is_stable(self) -> Bool {
  if @low() <= @body.radius or @high() >= @body.sphere { return false }
  @body != planet or moons.all(moon => {
    @high() < moon.distance - moon.sphere or @low() > moon.distance + moon.sphere
  })
}

// Where the thing on this orbit is, relative to the orbit's body.
pub fn Orbit.motion_at(self, time: Int) -> Motion {
  eccentricity = F64(@eccentricity) / 100.0
  mean = tau * (F64(time - @low_time) / @period()).floor_mod(1.0)

  // Newton's method on Kepler's equation.
  var anomaly = mean
  for _ in 0..8 {
    error = anomaly - eccentricity * anomaly.sin() - mean
    if error.abs() < 1e-12 { break }
    anomaly -= error / (1.0 - eccentricity * anomaly.cos())
  }

  @motion_at_anomaly(anomaly)
}

// The same, by eccentric anomaly, which goes from 0 to tau in a lap.
pub fn Orbit.motion_at_anomaly(self, anomaly: F64) -> Motion {
  radius = F64(@radius)
  eccentricity = F64(@eccentricity) / 100.0
  flattening = (1.0 - eccentricity * eccentricity).sqrt()
  turn = direction(anomaly)
  speed = @body.speed(radius, radius) / (1.0 - eccentricity * turn.x)
  axis = direction(F64(@low_angle).to_radians())
  Motion {
    position: vec2(turn.x - eccentricity, turn.y * flattening).rotate(axis) * radius,
    velocity: vec2(-turn.y, turn.x * flattening).rotate(axis) * speed,
  }
}
