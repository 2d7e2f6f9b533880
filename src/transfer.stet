// Lambert's problem: the ellipse that leads from one place to another in a given time.
//
// Of the eccentricity vector of an ellipse through both places, the part along the line between
// them is fixed, and the trip gets longer as the part across that line grows. So bisection finds
// it, with none of the trouble that other methods have at half a lap, where the best transfers are.
import math { tau }
import ./sky { Body, Vector, angle_of }

const max_eccentricity = 0.97
const bisections = 32

pub data Transfer { leaving: Vector, arriving: Vector }  // velocities

// An ellipse with a focus at the origin. `width` is its semi-latus rectum.
data Ellipse { eccentricity: Vector, width: F64 }

fn Ellipse.through(place: Vector, eccentricity: Vector) -> Ellipse {
  Ellipse { eccentricity, width: place.length() + eccentricity.dot(place) }
}

// How far the true anomaly is ahead of the mean anomaly, at this place.
fn Ellipse.lead(self, place: Vector) -> F64 {
  along = @eccentricity.dot(place) / place.length()
  across = @eccentricity.cross(place) / place.length()
  flattening = (1.0 - @eccentricity.length_squared()).sqrt()
  2.0 * (across / (1.0 + flattening + along)).atan() + flattening * across / (1.0 + along)
}

fn Ellipse.velocity(self, body: Body, place: Vector) -> Vector {
  (place / place.length() + @eccentricity).perpendicular() * (body.gravity / @width).sqrt()
}

// Returns the transfer that goes counterclockwise, in less than a lap, if there is one.
pub fn find(body: Body, from: Vector, to: Vector, minutes: Int) -> Transfer? {
  line = try (to - from).normalize()
  along = (from.length() - to.length()) / (to - from).length()
  if along.abs() >= max_eccentricity { return none }

  sweep = (angle_of(to) - angle_of(from)).floor_mod(tau)
  var high = (max_eccentricity * max_eccentricity - along * along).sqrt()
  var low = -high, error = 0.0, ellipse = Ellipse.through(from, line * along)
  for _ in 0..bisections {
    across = (low + high) / 2.0
    ellipse = Ellipse.through(from, line * along + line.perpendicular() * across)
    period = body.period(ellipse.width / (1.0 - ellipse.eccentricity.length_squared()))
    error = period * (sweep - ellipse.lead(to) + ellipse.lead(from)) / tau - F64(minutes)
    if error > 0.0 { high = across } else { low = across }
  }

  if error.abs() > 0.01 { return none }
  Transfer { leaving: ellipse.velocity(body, from), arriving: ellipse.velocity(body, to) }
}

test "it recovers an orbit from two places on it" (low_angle: sky.Degrees, start: u16) {
  orbit = sky.Orbit { body: :ondra, radius: 8000, eccentricity: each(0, 10, 50), low_angle }
  minutes = each(30, 484, 900)  // 484 is half a lap.
  (from, to) = (orbit.motion_at(start), orbit.motion_at(Int(start) + minutes))
  found = find(:ondra, from.position, to.position, minutes) else panic("none was found")
  expect (found.leaving - from.velocity).length() < 1e-6
  expect (found.arriving - to.velocity).length() < 1e-6
}

test "no ellipse is fast enough to cross the system in a minute" {
  expect find(:ondra, sky.direction(0.0) * 5000.0, sky.direction(2.0) * 40_000.0, 1) is none
}
