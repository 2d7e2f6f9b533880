// Finds routes. It only proposes them, and ignores fuel and deadlines: `Contract.certify` decides.
import ./craft { Burn, Craft }
import ./flight { Plan }
import ./job
import ./search { Span }
import ./sky { Orbit, Time, minutes_per_day, yard }
import ./transfer

pub type NoRoute {}

// The least time between two burns, so that someone who watches the route can tell them apart.
const pause = 20

const longest_wait = 3 * minutes_per_day

// A day is worth 10 m/s to the pilot, so it won't wait long to save a little.
const cost_per_minute = 0.010 / F64(minutes_per_day)

pub type Pilot { start: Time, craft: Craft, pub readonly plan: Plan }

pub fn Pilot.new(start: Time) -> Pilot {
  Pilot { start, craft: Craft.on(yard, start), plan: Map() }
}

pub fn Pilot.minutes_flown(self) -> Int { @craft.time - @start }

fn whole(minutes: F64) -> Int { minutes.round().to_int() else fail NoRoute {} }

// Returns where the craft is now, and in each of the coming minutes.
fn track(craft: Craft, minutes: Int) -> List<Craft> {
  var crafts: List<Craft> = [craft]
  for index in 0..minutes {
    (next, false) = crafts[index].coast() else fail NoRoute {}
    crafts.push(next)
  }

  crafts
}

fn Pilot.wait(edit self, minutes: Int) { @craft = track(@craft, minutes)[minutes] }

fn Pilot.fire(edit self, burn: Burn?) {
  planned = burn else fail NoRoute {}
  @plan[@minutes_flown()] = planned
  @craft = @craft.after_burn(planned)
  @wait(1)
}

// How long it takes for two things with these periods to line up the same way again.
fn time_to_line_up(period: F64, other: F64) -> Int {
  whole(min(1.0 / (1.0 / period - 1.0 / other).abs(), F64(longest_wait)))
}

// Meets something that orbits the same body, with one burn to get there and one to match it. The
// spans say when those may be, in minutes from now.
fn Pilot.meet(edit self, target: Orbit, leaving: Span, arriving: Span) {
  crafts = track(@craft, leaving.high)
  (leave, arrive) = search.cheapest(leaving, arriving, 48, (leave, arrive) => {
    from = crafts[leave]
    if arrive < leave + pause or from.body != target.body { return none }
    to = target.motion_at(@craft.time + arrive)
    route = try transfer.find(target.body, from.motion.position, to.position, arrive - leave)
    (route.leaving - from.motion.velocity).length()
      + (to.velocity - route.arriving).length()
      + F64(arrive) * cost_per_minute
  }) else fail NoRoute {}

  place = target.motion_at(@craft.time + arrive).position
  @wait(leave)
  route = transfer.find(target.body, @craft.motion.position, place, arrive - leave)
    else panic("the search found this transfer")
  @fire(@craft.burn_for(route.leaving - @craft.motion.velocity))
  @wait(arrive - leave - 1)
  @come_alongside(target)
}

fn Pilot.come_alongside(edit self, target: Orbit) {
  @fire(@craft.matching_burn(target))
  if not job.is_alongside(@craft, target) { fail NoRoute {} }
}

// Waits for the target to line up, and crosses to it in about half a lap.
fn Pilot.cross_to(edit self, target: Orbit) {
  wait = time_to_line_up(@craft.period() else fail NoRoute {}, target.period())
  lap = target.body.period((@craft.motion.position.length() + F64(target.radius)) / 2.0)
  @meet(
    target,
    Span { low: pause, high: pause + wait },
    Span { low: whole(lap * 0.35), high: pause + wait + whole(lap * 0.65) },
  )
}

// Flies to the thing on this orbit, and matches it.
pub fn Pilot.go_to(edit self, target: Orbit) { @cross_to(target) }
