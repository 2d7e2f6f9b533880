// What part of the sky the map shows.
import vectors { Vec2 }
import ./flight { Flight }
import ./forecast { Target }
import ./job { Job }
import ./sky { Body, Vector, planet, yard }

// Four levels out, the map shows twice as far.
const max_level = 40
type Level = Int where 0 <= it <= max_level
const nearest_reach = 200.0

// `nearby` is whichever body pulls on the tug at the cursor.
type Focus = nearby | cursor | body(Body)

// The map moves along with `body`, has `center` in the middle, and shows at least `reach` km each
// way.
pub data Shot { body: Body, center: Vector, reach: F64 }

// Without a `zoom` for the body that it's looking at, the camera fits the path.
pub type Camera { focus: Focus = :nearby, zoom: (Body, Level)? = none }

pub fn Camera.new() -> Camera { Camera {} }

fn reach_of(level: Level) -> F64 { nearest_reach * (F64(level) / 4.0).exp2() }

fn level_for(reach: F64) -> Level {
  ((reach * 1.05 / nearest_reach).log2() * 4.0).ceil().to_int_clamped(0, max_level)
}

// How far from the body the target goes. It's 0 for a moon that the target doesn't orbit.
fn target_reach(body: Body, job: Job, target: Target) -> F64 {
  (around, high) = match target {
    :derelict(index) => (job.derelicts[index].orbit.body, job.derelicts[index].orbit.high())
    :home => (planet, yard.high())
    :moon(moon) => (planet, moon.distance)
  }

  if around == body { high } else if body == planet { around.distance + high } else { 0.0 }
}

// Takes in the Yard and all of a job's derelicts.
pub fn overview(job: Job) -> Shot {
  var reach = yard.high()
  for index, _ in job.derelicts {
    reach = max(reach, target_reach(planet, job, :derelict(index)))
  }

  Shot { body: planet, center: Vec2.zero(), reach: reach * 1.1 }
}

// How far from the body to look, to see the path from the cursor on, and the target's orbit.
fn needed_reach(body: Body, flight: Flight, cursor: Int, target: Target) -> F64 {
  var reach = 0.0
  for minute in cursor..=forecast.horizon(flight, cursor) {
    craft = flight.at(minute).craft
    if body == planet or craft.body == body {
      reach = max(reach, craft.seen_from(body).position.length())
    }
  }

  reach = max(reach, target_reach(body, flight.job, target))
  if reach > 0.0 { reach } else { body.sphere }
}

fn Camera.level(self, flight: Flight, cursor: Int, target: Target) -> (Body, Level) {
  body = if @focus is :body(chosen) { chosen } else { flight.at(cursor).craft.body }
  if @zoom is some(zoom) and zoom.0 == body { return zoom }
  if @focus is :cursor { return (body, level_for(1000.0)) }
  (body, level_for(needed_reach(body, flight, cursor, target)))
}

pub fn Camera.shot(self, flight: Flight, cursor: Int, target: Target) -> Shot {
  (body, level) = @level(flight, cursor, target)
  center = if @focus is :cursor { flight.at(cursor).craft.motion.position } else { Vec2.zero() }
  Shot { body, center, reach: reach_of(level) }
}

pub fn Camera.zoom_out(edit self, steps: Int, flight: Flight, cursor: Int, target: Target) {
  (body, level) = @level(flight, cursor, target)
  @zoom = (body, (level + 2 * steps).clamp(0, max_level))
}

pub fn Camera.next_focus(edit self) {
  focus: Focus = match @focus {
    :nearby => :cursor
    :cursor => :body(planet)
    :body(body) => if Body.all.get(Int(body) + 1) is some(next) { :body(next) } else { :nearby }
  }

  self = Camera { focus }
}
