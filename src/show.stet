// How quantities are written and colored, everywhere on the screen.
import extra/tui { Color, Style }
import ./job { Job }
import ./sky { Body, Orbit, minutes_per_day }

// A piece of text in one style. The library calls it a Run, but here a run is the simulator's.
pub type Span = tui.Run

pub const plain = Style {}
pub const faint = Style { dim: true }
pub const heading = Style { bold: true }
pub const hint = Style { color: :cyan }
pub const good = Style { color: :green, bold: true }
pub const caution = Style { color: :yellow, bold: true }
pub const danger = Style { color: :red, bold: true }

pub table body_color(body: Body) -> Color {
  :ondra => :numbered(74)
  :pell  => :numbered(216)
  :brume => :numbered(114)
  :tarn  => :numbered(147)
}

pub fn duration(minutes: Int) -> Text {
  (days, rest) = (minutes / minutes_per_day, minutes % minutes_per_day)
  hours = "{rest / 60}h{(rest % 60).zero_pad(2)}"
  if days > 0 { "{days}d {hours}" } else { hours }
}

// The calendar starts at day 1.
pub fn day(clock: Int) -> Int { clock / minutes_per_day + 1 }

pub fn number(value: F64) -> Text { value.round().to_int_clamped().with_commas() }
pub fn km(distance: F64) -> Text { "{number(distance)} km" }
pub fn speed(km_per_second: F64) -> Text { "{number(km_per_second * 1000.0)} m/s" }
pub fn kg(mass: Int) -> Text { "{mass.with_commas()} kg" }

pub fn best(fuel: Int?) -> Text {
  if fuel is some(least) { kg(least) } else { "none" }
}

pub fn credits(amount: Int) -> Text { "{amount.with_commas()} cr" }

pub fn names(job: Job) -> Text { job.derelicts.map(derelict => derelict.name).join(", ") }

// The body, and the heights above it.
pub fn orbit(orbit: Orbit) -> Text {
  (low, high) = (orbit.low() - orbit.body.radius, orbit.high() - orbit.body.radius)
  heights = if orbit.eccentricity == 0 { km(low) } else { "{number(low)} to {km(high)}" }
  "{orbit.body.title} {heights}"
}

// In m/s, without the unit.
pub fn strength(tenths: Int) -> Text { (F64(tenths) / 10.0).to_fixed(1) }

expect duration(5) == "0h05" and duration(1439) == "23h59" and duration(3000) == "2d 2h00"
expect km(12_345.6) == "12,346 km" and speed(0.1421) == "142 m/s" and strength(-5) == "-0.5"
