// What's kept of the jobs that have been settled.
import json { Json }
import ./contract { Contract }
import ./flight { Flight, Plan }
import ./tug { Mass }

pub const max_entries = 50

// Where a job is in the logbook, when it has just been settled.
pub const newest = 0

pub table Ending | title: Str {
  delivered      | "delivered"
  crashed        | "crashed"
  overdue        | "overdue"
  given_up       | "given up"
}

pub Ending is Json

// What a job came to. `total` is its statement's, and `route_fuel` is what the Yard's route burns.
pub data Record { ending: Ending, total: Int, fuel: Mass, route_fuel: Mass }
pub Record is Json

// `plan` is the whole plan that the job ended with, whether or not its burns fired.
pub data Entry { contract: Contract, plan: Plan, record: Record, best: Mass? }

// Newest first. The entries are shared, since the whole career is copied for each key and beat.
pub type Logbook = List<Frozen<Entry>> where it.size <= max_entries

// How a flight has ended, if it goes no further.
pub fn ending_of(flight: Flight) -> Ending {
  match flight.state().status {
    :delivered => :delivered
    :crashed => :crashed
    :overdue => :overdue
    :under_way => :given_up
  }
}

// The fuel that a flight has burned, if it has done what a best takes.
pub fn score(flight: Flight) -> Mass? {
  spec so_far = flight.path.value[flight.now]
  claim (result is not none)
    == (so_far.status == :delivered and (flight.job.flyby is none or so_far.has_flown_by))
  claim if result is some(fuel) { fuel == flight.job.fuel - so_far.fuel }

  if ending_of(flight) != :delivered or flight.flyby() == :missed { return none }
  flight.burned()
}

pub fn Entry.new(contract: Contract, flight: Flight, total: Int) -> Entry {
  record = Record {
    ending: ending_of(flight),
    total,
    fuel: flight.burned(),
    route_fuel: contract.demonstration().burned_by_the_end(),
  }

  Entry { contract, plan: flight.plan, record, best: score(flight) }
}

// A flight in the simulator, of the job at this place in the logbook. `is_taken_over` says that
// it began as the Yard's route, and `is_new_best` that it has just ended, and has set one.
pub data Run { entry: Size, flight: Flight, is_taken_over: Bool = false, is_new_best: Bool = false }

pub spec fn Run.belongs_to(self, entries: [Frozen<Entry>]) -> Bool {
  @entry < entries.size and identical(@flight.job, entries[@entry].contract.job)
}

// The best that this run sets, if it sets one.
pub fn Run.improvement_on(self, best: Mass?) -> Mass? {
  if @is_taken_over { return none }
  fuel = try score(@flight)
  if best is some(least) and least <= fuel { none } else { fuel }
}
