// What the simulator does to a career. It has a flight of its own, and can only lower a best.
part of career

pub fn Career.start_run(edit self, entry: Size) {
  require @mission is none, entry < @logbook.size

  claim @run is some(started)
    and started.entry == entry
    and identical(started.flight.plan, @logbook[entry].plan)
    and started.flight.now == 0
    and not started.is_taken_over

  logged = @logbook[entry]
  @run = Run { entry, flight: Flight.new(logged.contract.job, logged.plan) }
}

// Starts a run partway along the Yard's route.
pub fn Career.take_over(edit self, entry: Size, minute: Size) {
  require @mission is none, entry < @logbook.size

  claim @run is some(started)
    and started.entry == entry
    and started.is_taken_over
    and identical(started.flight.plan, @logbook[entry].contract.route)
    and started.flight.now == min(minute, started.flight.end())

  var route = @logbook[entry].contract.demonstration()
  route.fly(minute)
  @run = Run { entry, flight: route, is_taken_over: true }
}

pub fn Career.fly_run(edit self, minutes: Size) {
  // The tug goes that far along the path that was forecast.
  claim old @run is some(was)
    and @run is some(current)
    and identical(current, Run { ..was, flight: current.flight, is_new_best: current.is_new_best })
    and identical(current.flight.plan, was.flight.plan)
    and identical(current.flight.path, was.flight.path)
    and current.flight.now == min(was.flight.now + minutes, was.flight.end())

  // It's a new best just when it counts, and burned less than any delivery before it.
  claim if @run is some(current) {
    best = (old @logbook)[current.entry].best
    current.is_new_best
      == (not current.is_taken_over
        and logbook.score(current.flight) is some(fuel)
        and not (best is some(least) and least <= fuel))
  }

  // That's recorded at once, and nothing else in the logbook changes.
  claim @logbook.size == old @logbook.size
  claim if @run is some(current) {
    every index, was in old @logbook {
      is_beaten = index == current.entry and current.is_new_best
      best = if is_beaten { logbook.score(current.flight) } else { was.best }
      identical(@logbook[index].value, Entry { ..was.value, best })
    }
  }

  edit current = @run else panic("only a run can be flown")
  current.flight.fly(minutes)
  best = current.improvement_on(@logbook[current.entry].best)
  current.is_new_best = best is not none
  if current.is_new_best {
    @logbook[current.entry].edit_value(entry => { entry.best = best })
  }
}

pub fn Career.replan_run(edit self, plan: Plan) {
  // The flight gets just this plan, and its past stays as it was.
  claim old @run is some(was)
    and @run is some(current)
    and identical(current, Run { ..was, flight: current.flight })
    and identical(current.flight.plan, plan)
    and current.flight.now == was.flight.now
    and every minute in 0..=was.flight.now {
      identical(current.flight.path.value[minute], was.flight.path.value[minute])
    }

  edit current = @run else panic("only a run has a plan")

  // allow(slow-guard): the check is cheaper than the forecast that follows it.
  current.flight.replan(plan)
}

pub fn Career.rewind_run(edit self) {
  // The plan and the whole path stay as they were, so flying on takes the same way again.
  claim old @run is some(was)
    and @run is some(current)
    and identical(current, Run { ..was, flight: current.flight, is_new_best: false })
    and identical(current.flight.plan, was.flight.plan)
    and identical(current.flight.path, was.flight.path)

  // The tug goes back to the last burn that had fired, or to the start if none had.
  claim if old @run is some(was) and @run is some(current) {
    (plan, now) = (was.flight.plan, current.flight.now)
    (now == 0 or (now < was.flight.now and plan.has(now)))
      and every minute in now + 1..was.flight.now { not plan.has(minute) }
  }

  edit current = @run else panic("only a run can be rewound")
  current.flight.rewind()
  current.is_new_best = false
}

pub fn Career.drop_run(edit self) {
  claim @run is none

  @run = none
}
