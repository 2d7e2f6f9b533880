// The map. It shows the sky as it will be at the cursor's minute, with the tug's path across it.
import math { tau }
import vectors { vec2 }
import extra/tui { Color, Frame, Style }
import ./camera { Shot }
import ./craft { Craft }
import ./dots { Picture }
import ./flight { Flight }
import ./forecast { Target }
import ./job { Job, State }
import ./show
import ./sky { Body, Orbit, Vector, moons, planet, yard }

const path_color = Color.numbered(51)
const laden_color = Color.numbered(220)
const doomed_color = Color.numbered(160)
const orbit_color = Color.numbered(240)
const target_color = Color.numbered(170)

const tug_style = Style { color: :numbered(231), bold: true }
const burn_style = Style { color: :numbered(208), bold: true }
const target_style = Style { color: :numbered(213), bold: true }
const other_style = Style { color: :numbered(250) }
const crash_style = Style { color: :numbered(196), bold: true }

const planet_bands: List<Color> =
  [153, 74, 31, 67, 110, 31, 25, 67, 24].map(n => Color.numbered(u8(n)))

const curve_points = 360

// `time` is on the career's clock, and `scale` is in dots per km.
type Chart { picture: Picture, shot: Shot, time: Int, scale: F64 }

fn Chart.new(frame: Frame, shot: Shot, time: Int) -> Chart {
  picture = Picture.new(frame.columns, frame.rows)
  Chart { picture, shot, time, scale: min(picture.corner().x, picture.corner().y) / shot.reach }
}

fn Chart.place(self, craft: Craft) -> Vector {
  (craft.seen_from(@shot.body).position - @shot.center) * @scale
}

fn Chart.center_of(self, body: Body) -> Vector {
  @place(Craft { time: @time, body: planet, motion: body.motion_at(@time) })
}

// Draws a closed curve around a body, unless it's too small to make out.
fn Chart.ring(edit self, body: Body, spacing: F64, color: Color, point: fn(F64) -> Vector) {
  if point(0.0).length() * @scale < 3.0 { return }
  (center, scale) = (@center_of(body), @scale)
  places = List.filled_by(curve_points + 1, index => {
    center + point(tau * F64(index) / F64(curve_points)) * scale
  })

  @picture.trail(places, spacing, color)
}

fn Chart.orbit(edit self, orbit: Orbit, is_target: Bool) {
  color = if is_target { target_color } else { orbit_color }
  @ring(orbit.body, 3.0, color, anomaly => orbit.motion_at_anomaly(anomaly).position)
}

fn Chart.sky(edit self, job: Job, state: State, target: Target) {
  for moon in moons {
    @ring(planet, 6.0, orbit_color, angle => sky.direction(angle) * moon.distance)
    @ring(moon, 5.0, show.body_color(moon), angle => sky.direction(angle) * moon.sphere)
  }

  @orbit(yard, target == :home)
  for index, derelict in job.derelicts {
    if not state.in_tow[index] { @orbit(derelict.orbit, target == :derelict(index)) }
  }
}

fn Chart.bodies(edit self) {
  @picture.disc(@center_of(planet), planet.radius * @scale, planet_bands)
  for moon in moons {
    @picture.disc(@center_of(moon), moon.radius * @scale, [show.body_color(moon)])
  }
}

// Seen from a moon, the faraway parts of the path would only be a tangle.
fn Chart.is_near(self, craft: Craft) -> Bool {
  craft.seen_from(@shot.body).position.length() <= @shot.body.sphere * 2.0
}

// Draws the path between two minutes, in stretches of one color.
fn Chart.path(
  edit self,
  flight: Flight,
  from: Int,
  to: Int,
  spacing: F64,
  color_at: fn(Int) -> Color,
) {
  var stretch = List<Vector>()
  for minute in from..=to {
    craft = flight.at(minute).craft
    is_shown = @is_near(craft)
    if is_shown { stretch.push(@place(craft)) }
    if not is_shown or minute == to or color_at(minute + 1) != color_at(minute) {
      @picture.trail(stretch, spacing, color_at(minute))
      stretch = if is_shown { [@place(craft)] } else { [] }
    }
  }
}

fn Chart.forecast(edit self, flight: Flight, cursor: Int) {
  horizon = forecast.horizon(flight, cursor)
  if flight.outcome().status == :crashed {
    @path(flight, horizon, flight.end(), 3.0, _ => doomed_color)
  }

  is_planet_view = @shot.body == planet
  @path(flight, flight.now, horizon, 1.6, minute => {
    state = flight.at(minute)
    if state.craft.body != planet and is_planet_view {
      show.body_color(state.craft.body)
    } else if state.in_tow.has(true) {
      laden_color
    } else {
      path_color
    }
  })
}

fn Chart.mark(edit self, craft: Craft, symbol: Str, label: Str, style: Style) {
  if @is_near(craft) { @picture.mark(@place(craft), symbol, label, style) }
}

fn Chart.plan_marks(edit self, flight: Flight, cursor: Int, target: Target) {
  // A crash is never left off the map, even if it has to go at the edge.
  if flight.outcome().status == :crashed {
    place = @picture.pull_inside(@place(flight.outcome().craft))
    @picture.mark(place, "X", "CRASH", crash_style)
  }

  symbol = if flight.plan.has(cursor) { "◆" } else if cursor == flight.now { "▲" } else { "△" }
  @mark(flight.at(cursor).craft, symbol, "", tug_style)
  @mark(flight.state().craft, "▲", "", tug_style)
  for minute in flight.burns_ahead() { @mark(flight.at(minute).craft, "◆", "", burn_style) }

  closest = forecast.closest_approach(flight, target, cursor)
  craft = flight.at(closest.minute).craft
  @mark(craft, "×", show.km(closest.distance), target_style)
  if closest.minute != cursor {
    @mark(target.at(flight.job, craft.time), "○", "", target_style)
  }
}

fn Chart.names(edit self, job: Job, state: State, target: Target) {
  for each in forecast.targets(job, state) {
    style = if each == target { target_style } else { other_style }
    craft = each.at(job, @time)
    match each {
      :derelict(_) => @mark(craft, "■", each.title(job), style)
      :home => @mark(craft, "⌂", "Yard", style)
      :moon(_) => {}
    }
  }

  for body in Body.all {
    style = Style { color: show.body_color(body) }
    radius = body.radius * @scale
    if radius < 1.5 {
      @picture.mark(@center_of(body), "●", body.title, style)
    } else {
      @picture.caption(@center_of(body) - vec2(0.0, radius + 3.0), body.title, style)
    }
  }
}

fn Chart.finish(edit self, edit frame: Frame) {
  ruler = "├────────┤ {show.km(18.0 / @scale)}"
  _ = @picture.write(1, frame.rows - 1, ruler, Style { color: :numbered(245) })
  @picture.paint(edit frame)
}

pub fn draw(edit frame: Frame, flight: Flight, cursor: Int, target: Target, shot: Shot) {
  if frame.columns == 0 or frame.rows == 0 { return }
  var chart = Chart.new(frame, shot, flight.at(cursor).craft.time)
  chart.sky(flight.job, flight.at(cursor), target)
  chart.bodies()
  chart.forecast(flight, cursor)
  chart.plan_marks(flight, cursor, target)
  chart.names(flight.job, flight.at(cursor), target)
  chart.finish(edit frame)
}

// Shows where a job's derelicts are as it starts.
pub fn draw_job(edit frame: Frame, job: Job) {
  if frame.columns == 0 or frame.rows == 0 { return }
  var chart = Chart.new(frame, camera.overview(job), job.start)
  chart.sky(job, job.launch(), :derelict(0))
  chart.bodies()
  chart.names(job, job.launch(), :derelict(0))
  chart.finish(edit frame)
}
