// Turns a career into JSON and back. A flight is saved as its burns and its minute, and flown again
// when it's read, so a file can't put the tug anywhere that it couldn't be. So is each logged
// route.
import json { Json }
import ./books { Books }
import ./career { Career }
import ./contract { Contract, Pay }
import ./flight { Flight, Plan }
import ./job { Job }
import ./logbook { Entry, Logbook, Record, Run, max_entries }
import ./tug { Mass }

data SavedMission { job: Job, route: Plan, pay: Pay, plan: Plan, now: Size, is_given_up: Bool }
data SavedEntry { job: Job, route: Plan, pay: Pay, plan: Plan, record: Record, best: Mass? }
type SavedLogbook = List<SavedEntry> where it.size <= max_entries
data SavedRun { entry: Size, plan: Plan, now: Size, is_taken_over: Bool, is_new_best: Bool }
data Saved { books: Books, mission: SavedMission?, logbook: SavedLogbook = [], run: SavedRun? }

Saved is Json {
  is_saved = true
  omits_defaults = true
}

// The JSON is well formed, but no play could have led to it: a route doesn't do its job, a flight
// is past its end, a run has no entry, or the career couldn't have signed for its job.
pub data ImpossibleCareer {}

ImpossibleCareer is Shown {
  fn text(self) -> LogLine { "it has a job that couldn't have been signed and flown" }
}

// Whatever the player was doing, they get the same career back, down to the last bit of its path.
pub proof fn a_career_reads_back(career: Career) {
  claim identical(decode(encode(career).bytes), career)
}

spec fn SavedEntry.describes(self, entry: Entry) -> Bool {
  identical(@job, entry.contract.job)
    and identical(@route, entry.contract.route)
    and @pay == entry.contract.pay
    and identical(@plan, entry.plan)
    and @record == entry.record
    and @best == entry.best
}

spec fn describes_logbook(saved: [SavedEntry], entries: [Frozen<Entry>]) -> Bool {
  saved.size == entries.size
    and every index, entry in saved { entry.describes(entries[index].value) }
}

spec fn SavedRun.describes(self, run: Run) -> Bool {
  @entry == run.entry
    and identical(@plan, run.flight.plan)
    and @now == run.flight.now
    and @is_taken_over == run.is_taken_over
    and @is_new_best == run.is_new_best
}

spec fn describes_run(saved: SavedRun?, run: Run?) -> Bool {
  kept = saved else return run is none
  run is some(current) and kept.describes(current)
}

spec fn Saved.describes(self, career: Career) -> Bool {
  if not describes_logbook(@logbook, career.logbook) or not describes_run(@run, career.run) {
    return false
  }

  mission = @mission else return @books == career.books and career.mission is none
  @books == career.books
    and career.mission is some(current)
    and identical(mission.job, current.contract.job)
    and identical(mission.route, current.contract.route)
    and mission.pay == current.contract.pay
    and identical(mission.plan, current.flight.plan)
    and mission.now == current.flight.now
    and mission.is_given_up == current.is_given_up
}

proof fn what_is_saved_is_enough(saved: Saved, one: Career, other: Career) {
  require saved.describes(one), saved.describes(other)

  claim identical(one, other)

  if one.mission is some(first) and other.mission is some(second) {
    flight.the_job_and_the_plan_decide_the_path(first.flight, second.flight)
  }

  if one.run is some(first) and other.run is some(second) {
    flight.the_job_and_the_plan_decide_the_path(first.flight, second.flight)
  }
}

proof fn a_copy_is_the_same(read: Saved, written: Saved) {
  require json.is_copy(read, written)

  claim identical(read, written)

  maps_go_by_entries()
}

pub fn encode(career: Career) -> Text {
  claim json.means_as_saved(result, Saved.of(career))

  json.encode(Saved.of(career)) + "\n"
}

pub fn decode(bytes: [u8]) -> Career {
  claim every original: Career {
    if is_utf8(bytes) and json.means_as_saved(bytes, Saved.of(original)) {
      succeeds and identical(result, original)
    }
  }

  saved = json.decode_saved<Saved>(bytes)
  prove every original: Career {
    if is_utf8(bytes) and json.means_as_saved(bytes, Saved.of(original)) {
      saved.describes(original)
    }
  } by {
    if is_utf8(bytes) and json.means_as_saved(bytes, Saved.of(original)) {
      a_copy_is_the_same(saved, Saved.of(original))
    }
  }

  saved.career()
}

fn Saved.of(career: Career) -> Saved {
  claim result.describes(career)

  mission = career.mission.map(current => SavedMission {
    job: current.contract.job,
    route: current.contract.route,
    pay: current.contract.pay,
    plan: current.flight.plan,
    now: current.flight.now,
    is_given_up: current.is_given_up,
  })

  entries = career.logbook.map(entry => SavedEntry {
    job: entry.contract.job,
    route: entry.contract.route,
    pay: entry.contract.pay,
    plan: entry.plan,
    record: entry.record,
    best: entry.best,
  })

  run = career.run.map(current => SavedRun {
    entry: current.entry,
    plan: current.flight.plan,
    now: current.flight.now,
    is_taken_over: current.is_taken_over,
    is_new_best: current.is_new_best,
  })

  Saved { books: career.books, mission, logbook: entries, run }
}

fn read_logbook(saved: SavedLogbook) -> Logbook {
  claim every original: Logbook {
    if describes_logbook(saved, original) { succeeds and identical(result, original) }
  }

  var entries = List<Frozen<Entry>>()
  for entry in saved {
    contract = Contract.certify(entry.job, entry.route, entry.pay) else fail ImpossibleCareer {}
    entries.push(Frozen.of(Entry {
      contract,
      plan: entry.plan,
      record: entry.record,
      best: entry.best,
    }))
  }

  entries
}

fn SavedRun.run(self, entries: Logbook) -> Run {
  claim if succeeds { result.belongs_to(entries) and @describes(result) }
  claim every original: Run {
    if @describes(original) and original.belongs_to(entries) { succeeds }
  }

  logged = entries.get(@entry) else fail ImpossibleCareer {}
  var again = Flight.new(logged.contract.job, @plan)
  prove every original: Run {
    if @describes(original) and original.belongs_to(entries) {
      original.flight.end() == again.end()
    }
  } by {
    if @describes(original) and original.belongs_to(entries) {
      flight.the_job_and_the_plan_decide_the_path(original.flight, again)
    }
  }

  again.fly(@now)
  if again.now != @now { fail ImpossibleCareer {} }
  Run { entry: @entry, flight: again, is_taken_over: @is_taken_over, is_new_best: @is_new_best }
}

fn Saved.career(self) -> Career {
  claim every original: Career {
    if @describes(original) { succeeds and identical(result, original) }
  }

  entries = read_logbook(@logbook)
  run: Run? = if @run is some(saved) { saved.run(entries) } else { none }
  var career = Career.new(@books, entries, run)
  if @mission is some(mission) {
    signed = Contract.certify(mission.job, mission.route, mission.pay) else fail ImpossibleCareer {}
    if not career.can_sign(signed) { fail ImpossibleCareer {} }
    career.sign(signed)
    career.replan(mission.plan)
    prove every original: Career {
      if @describes(original) and original.mission is some(was) and career.mission is some(again) {
        was.flight.end() == again.flight.end()
      }
    } by {
      if @describes(original) and original.mission is some(was) and career.mission is some(again) {
        flight.the_job_and_the_plan_decide_the_path(was.flight, again.flight)
      }
    }

    career.fly(mission.now)
    if mission.is_given_up { career.give_up() }
    if career.mission?.flight.now != mission.now { fail ImpossibleCareer {} }
  }

  prove every original: Career {
    if @describes(original) { identical(career, original) }
  } by {
    if @describes(original) { what_is_saved_is_enough(self, career, original) }
  }

  career
}
