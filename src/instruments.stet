// The readings beside the map, and the line of advice below it. Times count from leaving the Yard,
// and heights from the ground.
import extra/tui { Style }
import ./craft { Craft }
import ./flight { Flight }
import ./forecast { Mark, Target }
import ./job { max_catch_speed, reach }
import ./show { Span, caution, danger, faint, good, heading, plain }
import ./sky { planet, yard }

pub const width = 31

const gauge_cells = 14

fn line(text: Str, style: Style = plain) -> Span { Span { text, style } }

// One span for each row. The list of events is cut to fit, but always has the flight's end.
pub fn readings(flight: Flight, cursor: Int, target: Target, rows: Int) -> List<Span> {
  sections = [
    fuel(flight),
    flyby(flight),
    at_cursor(flight, cursor),
    closest(flight, cursor, target),
  ].filter(section => not section.is_empty())
  gap: List<Span> = if rows >= 24 { [line("")] } else { [] }
  top = sections.flat_map(section => section + gap) + [line("AHEAD", heading)]
  top + events(flight, cursor, max(rows - top.size, 1))
}

// Solid cells are fuel that the plan leaves, and shaded ones are fuel that it burns.
fn fuel(flight: Flight) -> List<Span> {
  (now, end) = (flight.state(), flight.outcome())
  budget = max(flight.job.fuel, 1)
  (held, spare) =
    ((now.fuel * gauge_cells).ceil_div(budget), (end.fuel * gauge_cells).ceil_div(budget))
  gauge = "█".repeat(spare) + "▒".repeat(held - spare) + "·".repeat(gauge_cells - held)
  left = if end.has_run_dry {
    line(" the plan runs out", danger)
  } else {
    line(" leaves {show.kg(end.fuel)}, {flight.job.strength_left(end) / 10} m/s")
  }

  [line("FUEL {gauge} {show.kg(now.fuel)}", heading), left]
}

fn flyby(flight: Flight) -> List<Span> {
  (some(moon), some(standing)) = (flight.job.flyby, flight.flyby()) else return []
  verdict = match standing {
    :made => line(" the flyby has been made", good)
    :planned => line(" the plan will make the flyby", good)
    :missed => line(" the plan misses the flyby", caution)
  }

  [line("BONUS for passing {moon.title}", heading), verdict]
}

// The height of the craft's low point, with an arrow if it goes against everything else.
fn low_text(craft: Craft) -> Text {
  show.number(craft.conic().low - craft.body.radius) + if craft.is_clockwise() { " ↻" } else { "" }
}

fn orbit_text(craft: Craft) -> Text {
  conic = craft.conic()
  low = show.number(conic.low - craft.body.radius)
  if conic.high is some(high) and high <= craft.body.sphere {
    "orbit {low} to {show.km(high - craft.body.radius)}"
  } else {
    "passes at {low} km"
  }
}

fn at_cursor(flight: Flight, cursor: Int) -> List<Span> {
  state = flight.at(cursor)
  burn = if cursor < flight.end() { flight.plan.get(cursor) } else { none }
  craft = if burn is not none { flight.at(cursor + 1).craft } else { state.craft }
  way = if craft.is_clockwise() { ", backward ↻" } else { "" }
  [
    line("CURSOR {show.duration(cursor)}, {show.kg(flight.job.mass(state))}", heading),
    line(" {state.craft.body.title} {show.km(state.craft.altitude())}{way}"),
    line(" {orbit_text(craft)}"),
    if burn is some(planned) {
      line(
        " ◆ fwd {show.strength(planned.forward)} out {show.strength(planned.outward)} m/s",
        caution,
      )
    } else {
      line(" no burn here", faint)
    },
  ]
}

fn describe(flight: Flight, target: Target) -> Text {
  match target {
    :derelict(index) => show.orbit(flight.job.derelicts[index].orbit)
    :home => show.orbit(yard)
    :moon(moon) => "{planet.title} {show.km(moon.distance - planet.radius)}"
  }
}

fn closest(flight: Flight, cursor: Int, target: Target) -> List<Span> {
  approach = forecast.closest_approach(flight, target, cursor)
  is_near = approach.distance <= reach
  is_slow = approach.speed <= max_catch_speed
  along =
    "{show.number(approach.ahead.abs())} {if approach.ahead < 0.0 { "behind" } else { "ahead" }}"
  across =
    "{show.number(approach.above.abs())} {if approach.above < 0.0 { "below" } else { "above" }}"
  [
    line("TARGET {target.title(flight.job)}", heading),
    line(" {describe(flight, target)}"),
    line(
      " × {show.km(approach.distance)} at {show.duration(approach.minute)}",
      if is_near { good } else { plain },
    ),
    line("   {along}, {across}"),
    line(
      "   passing at {show.speed(approach.speed)}",
      if is_near and is_slow { good } else { plain },
    ),
  ]
}

fn event_line(flight: Flight, mark: Mark) -> Span {
  (text, style) = match mark.event {
    :burn(burn) => if flight.at(mark.minute + 1).has_run_dry {
      ("burn, out of fuel", danger)
    } else {
      ("burn {show.strength(burn.size())} m/s", plain)
    }
    :enter(moon) => (
      "{moon.title}, low {low_text(flight.at(mark.minute).craft)}",
      Style { color: show.body_color(moon) },
    )
    :leave(moon) => ("leave {moon.title}", Style { color: show.body_color(moon) })
    :grapple(index) => ("catch {flight.job.derelicts[index].name}", good)
    :end(:delivered) => ("deliver", good)
    :end(:crashed) => ("CRASH into {flight.outcome().craft.body.title}", danger)
    :end(_) => ("deadline", plain)
  }

  line("{show.duration(mark.minute).pad_start(9)} {text}", style)
}

// Scrolls to keep the cursor's event in sight.
fn events(flight: Flight, cursor: Int, rows: Int) -> List<Span> {
  (marks, horizon) = (forecast.marks(flight), forecast.horizon(flight, cursor))
  before_end = marks[..marks.size - 1]
  room = min(rows - 1, before_end.size)
  first =
    (before_end.count(mark => mark.minute < cursor) - room / 2).clamp(0, before_end.size - room)
  (before_end[first..first + room] + marks.last_items(1)).map(mark => {
    span = event_line(flight, mark)
    is_off_map = mark.minute > horizon and mark.event != :end(:crashed)
    Span {
      ..span,
      style: Style { ..span.style, dim: is_off_map, underline: mark.minute == cursor },
    }
  })
}

// The most pressing thing to know about the plan, or else a hint at what to do next.
pub fn advice(flight: Flight, cursor: Int, target: Target) -> Span {
  end = flight.outcome()
  when = show.duration(flight.end())
  if end.status == :crashed {
    return line("CRASH into {end.craft.body.title} at {when}!", danger)
  }

  if end.status == :delivered {
    return line(
      "This plan delivers at {when}, with {show.kg(end.fuel)} to spare. Space flies it.",
      good,
    )
  }

  if flight.state().fuel == 0 {
    return line("The tank is empty. Press g to give up.", danger)
  }

  if end.has_run_dry {
    return line("The fuel runs out partway through this plan.", danger)
  }

  line(hint(flight, cursor, target), show.hint)
}

fn hint(flight: Flight, cursor: Int, target: Target) -> Text {
  name = target.title(flight.job)
  approach = forecast.closest_approach(flight, target, cursor)
  craft = flight.at(cursor).craft
  goal = if target is :moon(moon) { moon } else { target.at(flight.job, craft.time).body }
  if target is :derelict(index) and flight.outcome().in_tow[index] {
    return "This plan catches {name}. Press ] to move past the catch, and plan on."
  }

  if not target is :moon(_) and approach.distance <= reach {
    return if forecast.approach(flight, target, cursor).distance <= reach {
      "{name} is in reach. Press m to match its speed."
    } else {
      "That's within reach. Press c to go to the closest approach."
    }
  }

  if target is :moon(moon) and craft.body == moon {
    return "This is {moon.title}. Press t for another target."
  }

  if craft.body != goal {
    if goal == planet {
      return "To leave {craft.body.title}, burn forward with w. Slide it with , and . to aim."
    }

    entry = forecast.marks(flight)
      .first_where(mark => mark.minute > cursor and mark.event == :enter(goal))
    if entry is some(mark) and mark.minute <= forecast.horizon(flight, cursor) {
      arriving = flight.at(mark.minute).craft
      return if arriving.is_clockwise() and not target is :moon(_) {
        "The path goes around {goal.title} backward. Nudge it to pass on the other side."
      } else {
        "The path passes {low_text(arriving)} km above {goal.title}. Nudge that, or press ] to go there."
      }
    }

    return "Stretch the path out to {goal.title} with w, and slide the burn with , and ."
  }

  if goal != planet and craft.period() is none and not flight.plan.has(cursor) {
    return "To stay at {goal.title}, press ] for the low point, and brake with s or o."
  }

  if cursor == flight.end() { return "The deadline is here. Move the cursor back to plan." }
  crossing_hint(
    flight.at(cursor + 1).craft,
    target.at(flight.job, craft.time),
    flight.plan.has(cursor),
  )
}

// For two things that orbit the same body.
fn crossing_hint(craft: Craft, other: Craft, is_at_burn: Bool) -> Text {
  (ours, theirs) = (craft.conic(), other.conic())
  if ours.high is some(high) and high + reach < theirs.low {
    "Press w to raise the far side of the orbit, until it touches the target's."
  } else if theirs.high is some(high) and high + reach < ours.low {
    "Press s to lower the far side of the orbit, until it touches the target's."
  } else if is_at_burn {
    "The orbits touch. Slide with , . or resize with w s, to get × under 100 km."
  } else {
    "The orbits touch. Tab goes to a burn, or ] finds a place for a new one."
  }
}
