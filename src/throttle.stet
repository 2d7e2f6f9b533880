// Whether time is running, how fast, and how far it may run.
import ./flight { Flight }
import ./forecast
import ./job { State }

// At each beat, this many minutes go by.
pub table Warp | title: Str | beat: Duration | minutes: Size {
  crawl        | "5 min/s"  | 200ms          | 1
  slow         | "20 min/s" | 50ms           | 1
  steady       | "1 h/s"    | 50ms           | 3
  fast         | "4 h/s"    | 50ms           | 12
  faster       | "12 h/s"   | 50ms           | 36
  fastest      | "2 days/s" | 50ms           | 144
}

// Time stops this long before a flight ends badly, which leaves a last chance to mend it.
const last_call = 60

// One stretch of time, from a start to the minute at which it stops. A jump's minutes all go by in
// one beat.
pub data Leg { until: Int, is_jump: Bool }

pub type Mode = paused | asking(Leg) | running(Leg)

pub type Throttle {
  pub readonly warp: Warp = :steady,
  pub readonly mode: Mode = :paused,
  // The player has said yes to a crash or the deadline since time last stopped.
  pub readonly has_yes: Bool = false,
  // The path that the player was asked about. A yes holds for no other.
  pub readonly shown: Frozen<List<State>>? = none,
}
  // A yes lasts only until time stops.
  claim if @has_yes { @mode is :running(_) }

  // Only `say_yes` gives a yes, and only `start` asks a question or says what it's about.
  claim every method except [say_yes] { old @has_yes or not @has_yes }
  claim every method except [start] {
    identical(@shown, old @shown) and (old @mode is :asking(_) or @mode is not :asking(_))
  }

  // Only `start` says how far time may run, and whether it jumps there.
  claim every method except [start] { @leg() is none or @leg() == (old self).leg() }

pub spec fn Throttle.leg(self) -> Leg? {
  if @mode is :asking(leg) | :running(leg) { leg } else { none }
}

pub fn Throttle.new() -> Throttle {
  claim result.mode == :paused

  Throttle {}
}

pub fn Throttle.is_running(self) -> Bool { @mode is :running(_) }

pub fn Throttle.is_jumping(self) -> Bool { @mode is :running(leg) and leg.is_jump }

pub fn Throttle.shift(edit self, by: Int) {
  if Warp.all.get(Int(@warp) + by) is some(warp) { @warp = warp }
}

pub fn Throttle.pause(edit self) {
  claim @mode == :paused and not @has_yes

  (@mode, @has_yes) = (:paused, false)
}

// Starts time, or asks first if there's a crash anywhere ahead, or the deadline within an hour.
pub fn Throttle.start(edit self, flight: Flight, cursor: Int, is_jump: Bool = false) {
  require not is_jump or cursor > flight.now

  claim @leg()?.is_jump == is_jump and @warp == old @warp
  claim not @has_yes

  spec must_ask = flight.outcome().status == :crashed
    or (flight.outcome().status == :overdue and flight.job.deadline - flight.now <= 60)
  claim @is_running() == not must_ask
  claim if must_ask {
    @mode is :asking(_) and @shown is some(path) and identical(path, flight.path)
  }

  // There's somewhere to run to.
  claim if @leg() is some(leg) { flight.is_over() or leg.until > flight.now }

  // Whatever is planned, there's a last chance an hour before a crash or the deadline.
  claim if flight.outcome().status != :delivered and flight.now < flight.end() - 60 {
    @leg() is some(leg) and leg.until <= flight.end() - 60
  }

  // That's all that can stop a jump short of the cursor, and nothing takes it further.
  claim if is_jump {
    is_cut_short = flight.outcome().status != :delivered and flight.now < flight.end() - 60 < cursor
    @leg()?.until == if is_cut_short { flight.end() - 60 } else { cursor }
  }

  until = with_last_call(flight, if is_jump { cursor } else { next_stop(flight, cursor) })
  leg = Leg { until, is_jump }
  @mode = if needs_yes(flight, until) { :asking(leg) } else { :running(leg) }
  (@has_yes, @shown) = (false, flight.path)
}

pub fn Throttle.say_yes(edit self) {
  claim if old @mode is :asking(leg) {
    @mode == :running(leg) and @has_yes
  } else {
    identical(self, old self)
  }

  if @mode is :asking(leg) { (@mode, @has_yes) = (:running(leg), true) }
}

// Returns how many minutes to fly at this beat, and pauses if they reach the stop.
pub fn Throttle.beat(edit self, flight: Flight) -> Size {
  claim if flight.outcome().status == :crashed and not old @has_yes { result == 0 }
  claim if flight.outcome().status == :crashed and old @shown != flight.path { result == 0 }
  claim if not (old self).is_running() { result == 0 }

  // No deadline passes without a yes to this very path.
  claim if flight.outcome().status == :overdue
      and result > 0
      and flight.now + result >= flight.end() {
    old @has_yes and old @shown == flight.path
  }

  // Otherwise time does run, at the chosen speed or in one jump.
  claim if old @mode is :running(leg)
      and (flight.outcome().status == :delivered
        or (flight.outcome().status == :overdue and leg.until <= flight.end() - 60)
        or (old @has_yes and old @shown == flight.path)) {
    left = leg.until - flight.now
    result == max(0, if leg.is_jump { left } else { min(left, @warp.minutes) })
  }

  // A jump leaves time stopped, and the chosen speed as it was.
  claim if (old self).is_jumping() { not @is_running() }
  claim @warp == old @warp

  :running(leg) = @mode else return 0
  is_allowed = not needs_yes(flight, leg.until) or (@has_yes and @shown == flight.path)
  left = if is_allowed { max(leg.until - flight.now, 0) } else { 0 }
  minutes = if leg.is_jump { left } else { min(left, @warp.minutes) }
  if minutes == 0 or flight.now + minutes == leg.until { @pause() }
  minutes
}

// Whether the player has to say yes before time runs to this minute.
fn needs_yes(flight: Flight, until: Int) -> Bool {
  status = flight.outcome().status
  status == :crashed or (status == :overdue and until > flight.end() - last_call)
}

// A finished plan is flown to its end. Otherwise time stops wherever the player is likely to want
// to plan some more, once the burns have run out.
fn next_stop(flight: Flight, cursor: Int) -> Int {
  if flight.outcome().status == :delivered { return flight.end() }
  planned_to = flight.burns_ahead().last() else flight.now
  stops = forecast.marks(flight)
      .map(mark => if mark.event is :burn(_) { mark.minute + 1 } else { mark.minute })
    + [cursor]
  stops.filter(minute => minute > planned_to).min() else flight.end()
}

// Brings a stop forward to the last call, if the flight has one on the way there.
fn with_last_call(flight: Flight, stop: Int) -> Int {
  last_chance = flight.end() - last_call
  is_ahead = flight.outcome().status != :delivered and flight.now < last_chance
  if is_ahead { min(stop, last_chance) } else { stop }
}
