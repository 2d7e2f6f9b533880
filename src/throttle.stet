// Whether time is running, how fast, and how far it may run.
import ./flight { Flight }
import ./forecast

// At each beat, this many minutes go by.
pub table Warp | title: Str | beat: Duration | minutes: Size {
  crawl        | "5 min/s"  | 200ms          | 1
  slow         | "20 min/s" | 50ms           | 1
  steady       | "1 h/s"    | 50ms           | 3
  fast         | "4 h/s"    | 50ms           | 12
  faster       | "12 h/s"   | 50ms           | 36
  fastest      | "2 days/s" | 50ms           | 144
}

// Time stops this long before a flight ends badly, which leaves a last chance to mend it.
const last_call = 60

pub type Mode = paused | asking(until: Int) | running(until: Int)

pub type Throttle {
  pub readonly warp: Warp = :steady,
  pub readonly mode: Mode = :paused,
  // The player has been asked about a crash, and has said yes, since time last stopped.
  pub readonly accepts_crash: Bool = false,
}

pub fn Throttle.new() -> Throttle { Throttle {} }

pub fn Throttle.is_running(self) -> Bool { @mode is :running(_) }

pub fn Throttle.shift(edit self, by: Int) {
  if Warp.all.get(Int(@warp) + by) is some(warp) { @warp = warp }
}

pub fn Throttle.pause(edit self) {
  claim @mode == :paused and not @accepts_crash

  (@mode, @accepts_crash) = (:paused, false)
}

// Starts time, or asks first if there's a crash anywhere ahead.
pub fn Throttle.start(edit self, flight: Flight, cursor: Int) {
  claim not @accepts_crash
  claim @is_running() == (flight.outcome().status != :crashed)

  until = next_stop(flight, cursor)
  @mode = if flight.outcome().status == :crashed { :asking(until) } else { :running(until) }
  @accepts_crash = false
}

pub fn Throttle.say_yes(edit self) {
  if @mode is :asking(until) { (@mode, @accepts_crash) = (:running(until), true) }
}

// Returns how many minutes to fly at this beat, and pauses if they reach the stop.
pub fn Throttle.beat(edit self, flight: Flight) -> Size {
  claim if flight.outcome().status == :crashed and not old @accepts_crash { result == 0 }
  claim if not (old self).is_running() { result == 0 }

  :running(until) = @mode else return 0
  is_allowed = flight.outcome().status != :crashed or @accepts_crash
  minutes = if is_allowed { (until - flight.now).clamp(0, @warp.minutes) } else { 0 }
  if minutes == 0 or flight.now + minutes == until { @pause() }
  minutes
}

// A finished plan is flown to its end. Otherwise time stops wherever the player is likely to want
// to plan some more, once the burns have run out.
fn next_stop(flight: Flight, cursor: Int) -> Int {
  if flight.outcome().status == :delivered { return flight.end() }
  planned_to = flight.burns_ahead().last() else flight.now
  stops = forecast.marks(flight)
      .map(mark => if mark.event is :burn(_) { mark.minute + 1 } else { mark.minute })
    + [cursor, flight.end() - last_call]
  stops.filter(minute => minute > planned_to).min() else flight.end()
}
