// A loose triangle inequality, for floats. It's what lets the grapple rule out a catch by height
// alone, and has no code that runs.
import ./sky { Vector }

// Two places within 100 km of each other are about as far from the center.
pub proof fn near_places_are_about_as_high(a: Vector, b: Vector) {
  require b.length() <= 2e6, (a - b).length() <= 100.0

  claim b.length() - 250.0 <= a.length() <= b.length() + 250.0

  parts_are_bounded(b)
  parts_are_bounded(a - b)
  length_fits_its_parts(b)
  length_fits_its_parts(a - b)
  prove (a.x - b.x).abs() <= 101.0 and (a.y - b.y).abs() <= 101.0
  length_fits_its_parts(a)
  is_not_much_longer(a, b, a.length(), b.length())
  is_not_much_longer(b, a, b.length(), a.length())
}

proof fn parts_are_bounded(v: Vector) {
  require v.length() <= 2e6

  claim v.x.abs() <= 2.1e6 and v.y.abs() <= 2.1e6
}

spec fn is_about_the_length(length: F64, v: Vector) -> Bool {
  0.0 <= length <= 6e6
    and v.x.abs() <= length + 0.01
    and v.y.abs() <= length + 0.01
    and (length * length - (v.x * v.x + v.y * v.y)).abs() <= 1.0
}

proof fn length_fits_its_parts(v: Vector) {
  require v.x.abs() <= 4e6, v.y.abs() <= 4e6

  claim is_about_the_length(v.length(), v)
}

// This holds because x² - y² is (x - y)(x + y), for each part and for the lengths.
proof fn is_not_much_longer(a: Vector, b: Vector, long: F64, short: F64) {
  require is_about_the_length(long, a), is_about_the_length(short, b)
  require (a.x - b.x).abs() <= 101.0, (a.y - b.y).abs() <= 101.0

  claim long - short <= 210.0
}
