// A job being flown. There's one path, worked out from the plan to the job's very end. The part
// after `now` is the forecast, and flying only moves `now` along it, so the two can't disagree.
import ./craft { Burn }
import ./job { Job, State, is_alongside }
import ./sky { yard }
import ./tug { Mass }

// The burns, by the minute at which each one fires.
pub type Plan = Map<Int, Burn>

// The path starts at the Yard, each minute follows from the one before, and it stops by the
// deadline.
pub spec fn follows_plan(job: Job, plan: Plan, path: [State]) -> Bool {
  path.size > 0
    and identical(path[0], job.launch())
    and every minute in 0..path.size - 1 {
      path[minute].status == :under_way
        and job.step(path[minute], minute, plan.get(minute)) returns _
        and identical(path[minute + 1], job.step(path[minute], minute, plan.get(minute)))
    }
    and every minute, state in path {
      if state.status == :under_way { minute < job.deadline }
    }
}

pub type Flight {
  pub readonly job: Job,
  pub readonly plan: Plan,
  pub readonly path: Frozen<List<State>>,
  pub readonly now: Size,
}
  claim @now < @path.size
  claim follows_plan(@job, @plan, @path.value)

  // The forecast goes on until the job is over, so no crash can lie beyond it.
  claim @path.value[@path.size - 1].status != :under_way

// Other claims read a flight through these functions.
pub proof fn a_flight_is_read_from_its_path(flight: Flight) {
  claim identical(flight.state(), flight.path.value[flight.now])
  claim identical(flight.outcome(), flight.path.value[flight.end()])
  claim flight.end() == flight.path.size - 1
  claim flight.is_over() == (flight.state().status != :under_way)
}

pub proof fn no_flight_outlasts_its_deadline(flight: Flight) {
  claim flight.end() <= flight.job.deadline
}

pub proof fn fuel_never_goes_up(flight: Flight, earlier: Int, later: Int) {
  require 0 <= earlier <= later <= flight.end()

  claim flight.at(later).fuel <= flight.at(earlier).fuel <= flight.job.fuel

  if later > 0 {
    fuel_never_goes_up(flight, min(earlier, later - 1), later - 1)
  }
}

// Nothing is in tow at the start. After that a derelict is picked up just when the tug comes
// alongside it, and is never dropped.
pub proof fn a_derelict_is_towed_from_its_catch_on(flight: Flight, index: Int, minute: Int) {
  require 0 <= index < flight.job.derelicts.size
  require 0 < minute <= flight.end(), flight.at(minute).status != :crashed

  claim not flight.at(0).in_tow[index]
  claim flight.at(minute).in_tow[index]
    == (flight.at(minute - 1).in_tow[index]
      or is_alongside(flight.at(minute).craft, flight.job.derelicts[index].orbit))
}

// A flyby counts from the first minute in the moon's sphere, and is never lost.
pub proof fn a_flyby_counts_from_its_first_minute_on(flight: Flight, minute: Int) {
  require 0 <= minute <= flight.end(), flight.at(minute).status != :crashed

  claim flight.path.value[minute].has_flown_by
    == any earlier in 1..=minute { flight.job.flyby == flight.path.value[earlier].craft.body }

  if minute > 0 { a_flyby_counts_from_its_first_minute_on(flight, minute - 1) }
}

pub proof fn a_delivery_brings_everything_home(flight: Flight, minute: Int) {
  require 0 <= minute <= flight.end(), flight.at(minute).status == :delivered

  claim 0 < minute == flight.end() and is_alongside(flight.at(minute).craft, yard)
  claim every index in 0..flight.job.derelicts.size { flight.at(minute).in_tow[index] }
}

// So it can't matter how fast time ran, or which plans were tried along the way.
pub proof fn the_job_and_the_plan_decide_the_path(one: Flight, other: Flight) {
  require identical(one.job, other.job), identical(one.plan, other.plan)

  claim identical(one.path.value, other.path.value)

  paths_agree_until(one, other, min(one.end(), other.end()))
}

proof fn paths_agree_until(one: Flight, other: Flight, last: Int) {
  require identical(one.job, other.job), identical(one.plan, other.plan)
  require 0 <= last <= min(one.end(), other.end())

  claim every minute in 0..=last { identical(one.path.value[minute], other.path.value[minute]) }

  if last > 0 { paths_agree_until(one, other, last - 1) }
}

fn finish_path(job: Job, plan: Plan, take path: List<State>) -> List<State> {
  proved require follows_plan(job, plan, path)

  claim follows_plan(job, plan, result) and result[result.size - 1].status != :under_way
  claim result.size >= path.size and identical(result[..path.size], path[..])

  var longer = path
  while longer[longer.size - 1].status == :under_way {
    minute = longer.size - 1
    longer.push(job.step(longer[minute], minute, plan.get(minute)))
  }

  longer
}

pub fn Flight.new(take job: Job, take plan: Plan = Map()) -> Flight {
  claim identical(result.job, job) and identical(result.plan, plan) and result.now == 0

  Flight { job, plan, path: Frozen.of(finish_path(job, plan, [job.launch()])), now: 0 }
}

// The minute at which the job ends, if the plan stays as it is.
pub fn Flight.end(self) -> Size { @path.size - 1 }

pub fn Flight.at(self, minute: Int) -> State { @path.value[minute] }
pub fn Flight.state(self) -> State { @at(@now) }
pub fn Flight.outcome(self) -> State { @at(@end()) }
pub fn Flight.is_over(self) -> Bool { @now == @end() }
pub fn Flight.burned(self) -> Mass { @job.fuel - @state().fuel }
pub fn Flight.burned_by_the_end(self) -> Mass { @job.fuel - @outcome().fuel }

pub fn Flight.fly(edit self, minutes: Size) {
  claim @now == min(old @now + minutes, @end())
  claim identical(self, Flight { ..old self, now: @now })

  @now = min(@now + minutes, @end())
}

// Goes back along the same path to the last burn that has fired, or to the start if none has.
pub fn Flight.rewind(edit self) {
  claim identical(self, Flight { ..old self, now: @now })
  claim @now == 0 or (@now < old @now and @plan.has(@now))
  claim every minute in @now + 1..old @now { not @plan.has(minute) }

  @now = @plan.keys().filter(minute => 0 <= minute < @now).max() else 0
}

// Whether this plan has just the burns that have fired so far.
pub fn Flight.shares_past_with(self, plan: Plan) -> Bool {
  claim result == every minute in 0..@now { plan.get(minute) == @plan.get(minute) }

  for minute in 0..@now {
    if plan.get(minute) != @plan.get(minute) { return false }
  }

  true
}

pub fn Flight.replan(edit self, plan: Plan) {
  require @shares_past_with(plan)

  claim identical(@plan, plan) and identical(@job, old @job) and @now == old @now
  claim every minute in 0..=@now { identical(@path.value[minute], (old @path.value)[minute]) }

  path = finish_path(@job, plan, copy @path.value[..@now + 1])
  self = Flight { job: @job, plan, path: Frozen.of(path), now: @now }
}

// The minutes of the burns that are still to fire, in order.
pub fn Flight.burns_ahead(self) -> List<Int> {
  @plan.keys().filter(minute => @now <= minute < @end()).sorted()
}

pub type Flyby = made | planned | missed

// How the job's flyby stands, or none if it doesn't have one.
pub fn Flight.flyby(self) -> Flyby? {
  claim (result is none) == (@job.flyby is none)
  claim if result is some(flyby) { (flyby == :made) == @path.value[@now].has_flown_by }

  if @job.flyby is none { return none }
  if @state().has_flown_by { :made } else if @outcome().has_flown_by { :planned } else { :missed }
}
