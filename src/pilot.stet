// Finds routes. It only proposes them, and ignores fuel and deadlines: `Contract.certify` decides.
import ./craft { Burn, Craft, strength_per_km_s }
import ./flight { Plan }
import ./job
import ./search { Span }
import ./sky { Body, Orbit, Time, Vector, minutes_per_day, planet, yard }
import ./transfer

pub data NoRoute {}

// The least time between two burns, so that someone who watches the route can tell them apart.
const pause = 20

const longest_wait = 3 * minutes_per_day

// A day is worth 10 m/s to the pilot, so it won't wait long to save a little.
const cost_per_minute = 0.010 / F64(minutes_per_day)

// Missing the height that it wants by 10 km is as bad as spending 1 m/s.
const cost_per_km = 0.0001

// The pilot gives up on a route that enters the sphere of the moon `avoided`.
pub type Pilot { start: Time, avoided: Body?, craft: Craft, pub readonly plan: Plan }

pub fn Pilot.new(start: Time, avoided: Body? = none) -> Pilot {
  Pilot { start, avoided, craft: Craft.on(yard, start), plan: Map() }
}

pub fn Pilot.minutes_flown(self) -> Int { @craft.time - @start }

fn whole(minutes: F64) -> Int { minutes.round().to_int() else fail NoRoute {} }

// Returns where the craft is now, and in each of the coming minutes.
fn track(craft: Craft, minutes: Int) -> List<Craft> {
  var crafts: List<Craft> = [craft]
  for index in 0..minutes {
    (next, false) = crafts[index].coast() else fail NoRoute {}
    crafts.push(next)
  }

  crafts
}

fn Pilot.wait(edit self, minutes: Int) {
  crafts = track(@craft, minutes)
  if crafts.any(craft => @avoided == craft.body) { fail NoRoute {} }
  @craft = crafts[minutes]
}

fn Pilot.fire(edit self, burn: Burn?) {
  planned = burn else fail NoRoute {}
  @plan[@minutes_flown()] = planned
  @craft = @craft.after_burn(planned)
  @wait(1)
}

// How long it takes for two things with these periods to line up the same way again.
fn time_to_line_up(period: F64, other: F64) -> Int {
  whole(min(1.0 / (1.0 / period - 1.0 / other).abs(), F64(longest_wait)))
}

// Meets something that orbits the same body, with one burn to get there and one to match it. The
// spans say when those may be, in minutes from now.
fn Pilot.meet(edit self, target: Orbit, leaving: Span, arriving: Span) {
  crafts = track(@craft, leaving.high)
  (leave, arrive) = search.cheapest(leaving, arriving, 48, (leave, arrive) => {
    from = crafts[leave]
    if arrive < leave + pause or from.body != target.body { return none }
    to = target.motion_at(@craft.time + arrive)
    route = try transfer.find(target.body, from.motion.position, to.position, arrive - leave)
    (route.leaving - from.motion.velocity).length()
      + (to.velocity - route.arriving).length()
      + F64(arrive) * cost_per_minute
  }) else fail NoRoute {}

  place = target.motion_at(@craft.time + arrive).position
  @wait(leave)
  route = transfer.find(target.body, @craft.motion.position, place, arrive - leave)
    else panic("the search found this transfer")
  @fire(@craft.burn_for(route.leaving - @craft.motion.velocity))
  @wait(arrive - leave - 1)
  @come_alongside(target)
}

fn Pilot.come_alongside(edit self, target: Orbit) {
  @fire(@craft.matching_burn(Craft.on(target, @craft.time)))
  if not job.is_alongside(@craft, target) { fail NoRoute {} }
}

// Waits for the target to line up, and crosses to it in about half a lap.
fn Pilot.cross_to(edit self, target: Orbit) {
  wait = time_to_line_up(@craft.period() else fail NoRoute {}, target.period())
  lap = target.body.period((@craft.motion.position.length() + F64(target.radius)) / 2.0)
  @meet(
    target,
    Span { low: pause, high: pause + wait },
    Span { low: whole(lap * 0.35), high: pause + wait + whole(lap * 0.65) },
  )
}

// Crosses at the first line-up that has no moon in the way.
pub fn Pilot.cross_when_clear(edit self, target: Orbit) {
  between = time_to_line_up(@craft.period() else fail NoRoute {}, target.period())
  for delay in 0..=longest_wait by between {
    var trial = copy self
    trial.wait(delay)
    trial.cross_to(target) catch NoRoute {} { continue }
    self = trial
    return
  }

  fail NoRoute {}
}

// Coasts until the craft enters or leaves a moon's sphere. It's none if it crashes or takes too
// long.
fn next_crossing(start: Craft) -> Craft? {
  // A crossing that's worth having comes by the far end of the first lap.
  limit = if start.period() is some(lap) { (lap * 0.6).to_int_clamped() } else { longest_wait }
  var craft = start
  for _ in 0..limit {
    (next, false) = craft.coast() else return none
    if next.body != start.body { return next }
    craft = next
  }

  none
}

fn Pilot.wait_for_crossing(edit self) { @craft = next_crossing(@craft) else fail NoRoute {} }

// Coasts to the next low point, or with `is_high`, to the next high point.
fn Pilot.wait_for_turn(edit self, is_high: Bool) {
  body = @craft.body
  for _ in 0..3 * longest_wait {
    was_climbing = @craft.is_climbing()
    @wait(1)
    if @craft.body != body { break }
    if was_climbing == is_high and @craft.is_climbing() != is_high { return }
  }

  fail NoRoute {}
}

// Fires the forward burn, near `speed` and within `leaving`, that makes for the cheapest crossing
// into or out of a moon's sphere. `cost` judges the craft just after it has crossed.
fn Pilot.aim(edit self, leaving: Span, speed: F64, cost: fn(Craft) -> F64?) {
  crafts = track(@craft, leaving.high)
  guess = whole(speed * strength_per_km_s)
  strengths = Span { low: guess - 200, high: guess + 400 }
  (leave, forward) = search.cheapest(leaving, strengths, 16, (leave, forward) => {
    crossing = try next_crossing(crafts[leave].after_burn(Burn { forward }))
    F64(forward) / strength_per_km_s + try cost(crossing)
  }) else fail NoRoute {}

  @wait(leave)
  @fire(Burn { forward })
  @wait_for_crossing()
}

// Leaves at about the time of a Hohmann transfer to the moon, and coasts into its sphere.
fn Pilot.aim_at(edit self, moon: Body, cost: fn(Craft) -> F64?) {
  period = @craft.period() else fail NoRoute {}
  leeway = whole(period / 8.0)
  first = pause + leeway
  crafts = track(@craft, first + time_to_line_up(period, planet.period(moon.distance)))
  window = first
    + (crafts[first..].find_min_by(craft => {
      trip = planet.period((craft.motion.position.length() + moon.distance) / 2.0) / 2.0
      arrival = moon.motion_at(craft.time + trip.to_int_clamped())
      angle_between(arrival.position, -craft.motion.position)
    }) else panic("a track isn't empty"))

  motion = crafts[window].motion
  distance = motion.position.length()
  speed = planet.speed(distance, (distance + moon.distance) / 2.0) - motion.velocity.length()
  @aim(Span { low: window - leeway, high: window + leeway }, speed, crossing => {
    if crossing.body == moon { cost(crossing) } else { none }
  })
}

fn angle_between(a: Vector, b: Vector) -> F64 { a.cross(b).atan2(a.dot(b)).abs() }

// What it would take to join an orbit at the low point of the craft's curve.
fn cost_to_join(craft: Craft, target: Orbit) -> F64 {
  conic = craft.conic()
  radius = F64(target.radius)

  // Passing on the wrong side counts as going lower still, so the search can walk across.
  low = if craft.is_clockwise() { -conic.low } else { conic.low }
  speed =
    (conic.low_speed.powi(2) + 2.0 * craft.body.gravity * (1.0 / radius - 1.0 / conic.low)).sqrt()
  speed + (low - radius).abs() * cost_per_km
}

// Leaves a moon, backward along its orbit, so as to fall to the height of a target nearer the
// planet.
fn Pilot.fall_toward(edit self, target: Orbit) {
  moon = @craft.body
  far_speed = planet.speed(moon.distance, moon.distance)
    - planet.speed(moon.distance, (moon.distance + F64(target.radius)) / 2.0)
  climb = 2.0 * moon.gravity * (1.0 / @craft.motion.position.length() - 1.0 / moon.sphere)
  speed = (far_speed * far_speed + climb).sqrt() - @craft.motion.velocity.length()
  lap = whole(@craft.period() else fail NoRoute {})
  @aim(Span { low: pause, high: pause + lap }, speed, crossing => cost_to_join(crossing, target))
}

// Falls to the low point, and brakes there into one lap that ends as the target comes by. Braking
// in two parts takes no more fuel than braking in one.
fn Pilot.drop_in_on(edit self, target: Orbit) {
  @wait_for_turn(is_high: false)
  place = @craft.motion.position
  shortest = whole(target.period() * 1.05)
  lap = shortest
    + (List
        .filled_by(whole(target.period()), minute => {
          angle_between(target.motion_at(@craft.time + shortest + minute).position, place)
        })
        .find_min_by(angle => angle)
      else fail NoRoute {})

  radius = F64(target.radius) * (F64(lap) / target.period()).pow(2.0 / 3.0)
  velocity = place.perpendicular() * (target.body.speed(place.length(), radius) / place.length())
  @fire(@craft.burn_for(velocity - @craft.motion.velocity))
  @meet(
    target,
    Span { low: pause, high: pause + lap * 7 / 10 },
    Span { low: lap * 9 / 10, high: lap * 11 / 10 },
  )
}

// Flies to the thing on this orbit, and matches it. It doesn't go straight from moon to moon.
pub fn Pilot.go_to(edit self, target: Orbit) {
  if @craft.body == target.body { return @cross_to(target) }
  if @craft.body == planet {
    @aim_at(target.body, crossing => cost_to_join(crossing, target))
  } else if target.body == planet {
    @fall_toward(target)
  } else {
    fail NoRoute {}
  }

  @drop_in_on(target)
}

// Swings past a moon, which throws the tug out to about `radius`, and circles there. Such a chance
// is too rare to wait for, so this returns the orbit of a derelict that happens to have it.
pub fn Pilot.slingshot(edit self, moon: Body, radius: F64) -> Orbit {
  @aim_at(moon, crossing => {
    if crossing.conic().low < moon.radius * 1.5 { return none }
    conic = (try next_crossing(crossing)).conic()
    high = try conic.high
    planet.speed(high, high)
      - planet.speed(high, (conic.low + high) / 2.0)
      + (high - radius).abs() * cost_per_km
  })

  @wait_for_crossing()
  @wait_for_turn(is_high: true)
  orbit = Orbit.circle_through(planet, @craft.motion.position, @craft.time) else fail NoRoute {}
  @come_alongside(orbit)
  orbit
}
