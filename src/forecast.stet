// What's worth pointing out along the path ahead: its events, and its closest approach to a target.
import ./craft { Burn, Craft }
import ./flight { Flight }
import ./job { Job, State, Status, reach }
import ./sky { Body, moons, planet, yard }

// A little over one, so that a meeting after a whole lap isn't cut off.
const laps_shown = 1.2

pub type Event = burn(Burn) | enter(Body) | leave(Body) | grapple(Size) | end(Status)
pub data Mark { minute: Int, event: Event }

// Everything that's still to happen, in order.
pub fn marks(flight: Flight) -> List<Mark> {
  claim result.last() == Mark { minute: flight.end(), event: :end(flight.outcome().status) }

  var found = List<Mark>()
  for minute in flight.now..flight.end() {
    (before, after) = (flight.at(minute), flight.at(minute + 1))
    if flight.plan.get(minute) is some(burn) { found.push(Mark { minute, event: :burn(burn) }) }
    (from, to) = (before.craft.body, after.craft.body)
    if from != to {
      event: Event = if to == planet { :leave(from) } else { :enter(to) }
      found.push(Mark { minute: minute + 1, event })
    }

    for index, is_in_tow in after.in_tow {
      if is_in_tow and not before.in_tow[index] {
        found.push(Mark { minute: minute + 1, event: :grapple(index) })
      }
    }
  }

  found.push(Mark { minute: flight.end(), event: :end(flight.outcome().status) })
  found
}

// The last minute that's worth drawing: about a lap past the cursor and the last burn. After that
// the path mostly repeats itself.
pub fn horizon(flight: Flight, cursor: Int) -> Int {
  from = max(cursor, flight.burns_ahead().last().map(minute => minute + 1) else cursor)
  var lap_end = F64.infinity()
  for minute in from..flight.end() {
    craft = flight.at(minute).craft
    if minute == from or craft.body != flight.at(minute - 1).craft.body {
      lap_end = F64(minute) + (craft.period() else F64.infinity()) * laps_shown
    }

    if F64(minute) >= lap_end { return minute }
  }

  flight.end()
}

// A low or high point of the path.
pub data Turn { minute: Int, is_high: Bool }

pub fn turns(flight: Flight, until: Int) -> List<Turn> {
  var found = List<Turn>()
  for minute in flight.now + 1..=until {
    (before, after) = (flight.at(minute - 1).craft, flight.at(minute).craft)
    if before.is_climbing() == after.is_climbing() or before.body != after.body { continue }

    // A burn isn't a turn, and a circle has none.
    conic = after.conic()
    is_round = conic.high is some(high) and high < conic.low * 1.01
    if not flight.plan.has(minute - 1) and not is_round {
      found.push(Turn { minute, is_high: before.is_climbing() })
    }
  }

  found
}

pub type Target = derelict(Size) | home | moon(Body)

// What there is to aim for, with the next thing that the job needs first.
pub fn targets(job: Job, state: State) -> List<Target> {
  var found = List<Target>()
  for index, _ in job.derelicts {
    if not state.in_tow[index] { found.push(:derelict(index)) }
  }

  found + [:home] + moons.map(moon => Target.moon(moon))
}

pub fn Target.title(self, job: Job) -> Text {
  match self {
    :derelict(index) => job.derelicts[index].name
    :home => "the Yard"
    :moon(moon) => moon.title
  }
}

pub fn Target.at(self, job: Job, time: Int) -> Craft {
  match self {
    :derelict(index) => Craft.on(job.derelicts[index].orbit, time)
    :home => Craft.on(yard, time)
    :moon(moon) => Craft { time, body: planet, motion: moon.motion_at(time) }
  }
}

// How the tug stands to a target. `ahead` and `above` are the parts of `distance`, along the
// target's orbit and away from its body.
pub data Approach { minute: Int, distance: F64, speed: F64, ahead: F64, above: F64 }

pub fn approach(flight: Flight, target: Target, minute: Int) -> Approach {
  craft = flight.at(minute).craft
  other = target.at(flight.job, craft.time)
  offset = craft.seen_from(other.body) - other.motion
  up = other.motion.position / other.motion.position.length()
  Approach {
    minute,
    distance: offset.position.length(),
    speed: offset.velocity.length(),
    ahead: up.cross(offset.position),
    above: up.dot(offset.position),
  }
}

// The closest approach from the last burn at or before the cursor, as far as the horizon. If the
// tug starts out of reach and drawing away, that start would only hide the next pass, so it's left
// out.
pub fn closest_approach(flight: Flight, target: Target, cursor: Int) -> Approach {
  from = flight.burns_ahead().last_where(minute => minute <= cursor) else flight.now
  var closest = approach(flight, target, from), previous = closest
  var is_drawing_away = closest.distance > reach
  for minute in from + 1..=horizon(flight, cursor) {
    // Once it's caught, a derelict is no longer on its orbit.
    if target is :derelict(index) and flight.at(minute - 1).in_tow[index] { break }
    next = approach(flight, target, minute)
    if next.distance < if is_drawing_away { previous.distance } else { closest.distance } {
      (closest, is_drawing_away) = (next, false)
    }

    previous = next
  }

  closest
}
