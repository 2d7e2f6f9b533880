// A job that's known to be possible. The only way to make one is to fly its route first.
import json { Json }
import ./flight { Flight, Plan }
import ./job { Job }
import ./tug { Mass }

// Only an edited save gets near this.
pub const max_credits = 1_000_000_000_000_000
pub type Credits = Int where 0 <= it <= max_credits

// `bonus` is for the job's flyby.
pub data Pay { fee: Credits, bonus: Credits = 0 }
pub Pay is Json

// Whether flying this route, by the rules that the player flies by, does the whole job.
pub fn is_done_by(job: Job, route: Plan) -> Bool {
  outcome = Flight.new(job, route).outcome()
  outcome.status == :delivered
    and not outcome.has_run_dry
    and (job.flyby is none or outcome.has_flown_by)
}

// Whether this route delivers too, but without ever entering the sphere of the flyby's moon.
pub fn is_done_without_flyby(job: Job, route: Plan) -> Bool {
  flown = Flight.new(job, route)
  flown.outcome().status == :delivered
    and not flown.outcome().has_run_dry
    and flown.path.value.all(state => job.flyby != state.craft.body)
}

pub type Contract { pub readonly job: Job, pub readonly route: Plan, pub readonly pay: Pay }
  claim is_done_by(@job, @route)
  claim @job.fuel <= @job.tug.tank.capacity

pub fn Contract.certify(job: Job, route: Plan, pay: Pay) -> Contract? {
  claim (result is not none) == (job.fuel <= job.tug.tank.capacity and is_done_by(job, route))
  claim if result is some(contract) {
    identical(contract.job, job) and identical(contract.route, route) and contract.pay == pay
  }

  if job.fuel > job.tug.tank.capacity or not is_done_by(job, route) { return none }
  Contract { job, route, pay }
}

// The route, ready to be watched.
pub fn Contract.demonstration(self) -> Flight {
  claim identical(result.job, @job) and identical(result.plan, @route)
  claim result.now == 0 and result.outcome().status == :delivered
  claim result.end() <= @job.deadline and not result.outcome().has_run_dry
  claim @job.flyby is none or result.outcome().has_flown_by

  Flight.new(@job, @route)
}

// The least fuel with which the route does the job, or none if a full tank isn't enough. More fuel
// makes the tug heavier, but never by so much that it runs out sooner.
pub fn least_fuel(job: Job, route: Plan) -> Mass? {
  var too_little = -1, enough = Int(job.tug.tank.capacity)
  if not is_done_by(Job { ..job, fuel: enough }, route) { return none }
  while enough - too_little > 1 {
    fuel = (too_little + enough) / 2
    if is_done_by(Job { ..job, fuel }, route) { enough = fuel } else { too_little = fuel }
  }

  enough
}
