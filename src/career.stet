// All that's kept of a player's game: the books, the current job, the past ones and any run. Only
// the methods here and in practice.stet can change it.
part practice

import ./board { Board }
import ./books { Books, credits_per_kg, is_interest }
import ./contract { Contract, Credits }
import ./flight { Flight, Plan }
import ./logbook { Entry, Logbook, Run, max_entries, newest }
import ./mission { Mission }
import ./shop { Part, Refusal, upgrade }
import ./sky { minutes_per_day }

pub type Career {
  pub readonly books: Books,
  pub readonly mission: Mission?,
  pub readonly logbook: Logbook,
  pub readonly run: Run?,
}
  // The job being flown is the one that was certified, and it was certified for this tug.
  claim if @mission is some(current) {
    identical(current.flight.job, current.contract.job)
      and current.contract.job.tug == @books.tug
      and current.contract.job.start == @books.clock
  }

  // There's room in the books to settle it.
  claim if @mission is some(current) { @books.limit_on_signing(current.contract) is none }

  // The simulator flies a logged job just as it was signed, and never during a real one.
  claim if @run is some(current) { current.belongs_to(@logbook) and @mission is none }

  // The calendar never goes back, so a job that has left the board stays off it.
  claim every method { @books.clock >= old @books.clock }

  // Nothing else moves the tug or changes its path.
  claim every method except [sign, fly, replan, give_up, settle] {
    identical(@mission, old @mission)
  }

  // Nothing else changes the books. So the simulator leaves them alone, and with them the board.
  claim every method except [settle, wait_a_day, repay, buy] { @books == old @books }

  // Nothing else writes in the logbook.
  claim every method except [settle, fly_run] { identical(@logbook, old @logbook) }

  // Whatever is tried in the simulator, no entry is lost, and no best is lost or made worse.
  claim every method except [settle] {
    @logbook.size == old @logbook.size and every index, was in old @logbook {
      if was.best is some(least) { @logbook[index].best is some(best) and best <= least }
    }
  }

pub fn Career.new(books: Books, logbook: Logbook = [], run: Run? = none) -> Career {
  proved require if run is some(current) { current.belongs_to(logbook) }

  claim result.books == books and result.mission is none
  claim identical(result.logbook, logbook) and identical(result.run, run)

  Career { books, mission: none, logbook, run }
}

pub fn Career.board(self) -> Board {
  claim every offer in result.offers {
    @can_sign(offer.contract)
      or @mission is not none
      or @run is not none
      or @books.limit_on_signing(offer.contract) is not none
  }

  board.post(@books.seed, @books.clock, @books.deliveries, @books.tug)
}

pub fn Career.can_sign(self, contract: Contract) -> Bool {
  @mission is none
    and @run is none
    and contract.job.tug == @books.tug
    and contract.job.start == @books.clock
    and @books.limit_on_signing(contract) is none
}

pub fn Career.sign(edit self, contract: Contract) {
  require @can_sign(contract)

  claim @books == old @books
  claim @mission is some(signed)
    and identical(signed.contract, contract)
    and signed.flight.plan.is_empty()
    and signed.flight.now == 0
    and not signed.is_given_up

  @mission = Mission { contract, flight: Flight.new(contract.job) }
}

pub fn Career.fly(edit self, minutes: Size) {
  claim @books == old @books

  // The tug goes that far along the path that was forecast, and nothing else changes.
  claim old @mission is some(was)
    and @mission is some(current)
    and identical(current, Mission { ..was, flight: current.flight })
    and identical(current.flight.plan, was.flight.plan)
    and identical(current.flight.path, was.flight.path)
    and current.flight.now == min(was.flight.now + minutes, was.flight.end())

  edit current = @mission else panic("only a mission can be flown")
  current.flight.fly(minutes)
}

pub fn Career.replan(edit self, plan: Plan) {
  claim @books == old @books

  // The flight gets just this plan, and its past stays as it was.
  claim old @mission is some(was)
    and @mission is some(current)
    and identical(current, Mission { ..was, flight: current.flight })
    and identical(current.flight.plan, plan)
    and current.flight.now == was.flight.now
    and every minute in 0..=was.flight.now {
      identical(current.flight.path.value[minute], was.flight.path.value[minute])
    }

  edit current = @mission else panic("only a mission has a plan")

  // allow(slow-guard): the check is cheaper than the forecast that follows it.
  current.flight.replan(plan)
}

pub fn Career.give_up(edit self) {
  claim @books == old @books
  claim old @mission is some(was)
    and @mission is some(current)
    and identical(current, Mission { ..was, is_given_up: true })

  edit current = @mission else panic("only a mission can be given up")
  current.is_given_up = true
}

// Ends the mission where it is, books its statement, and logs it.
pub fn Career.settle(edit self) {
  claim @mission is none and @books.tug == old @books.tug
  claim if old @mission is some(ended) {
    bill = ended.statement(old @books)
    balance = old @books.cash + bill.fee + bill.bonus - bill.fuel - bill.penalty - bill.interest
    @books.cash == max(balance, 0) and @books.debt == old @books.debt + max(-balance, 0)
  }

  // A contract can only be signed at its start, so this one can't be tried or paid again.
  claim if old @mission is some(ended) {
    @books.clock == old @books.clock + max(ended.flight.now, 1)
  }

  claim if old @mission is some(ended) {
    @books.deliveries
      == old @books.deliveries + if ended.flight.state().status == :delivered { 1 } else { 0 }
  }

  // The logbook gains one entry, at the front, and loses only what was its fiftieth.
  claim @logbook.size == min(old @logbook.size + 1, 50)
  claim every index in 1..@logbook.size { identical(@logbook[index], (old @logbook)[index - 1]) }

  // That entry is for this job, and has what was really booked.
  claim if old @mission is some(ended) {
    entry = @logbook[0].value
    identical(entry.contract, ended.contract)
      and identical(entry.plan, ended.flight.plan)
      and entry.record.total == @books.worth() - old @books.worth()
      and entry.record.fuel * credits_per_kg == ended.statement(old @books).fuel
      and (entry.record.ending == :delivered) == (@books.deliveries > old @books.deliveries)
      and (entry.record.ending == :crashed) == (ended.flight.state().status == :crashed)
      and (entry.record.ending == :overdue) == (ended.flight.state().status == :overdue)
      and entry.best == logbook.score(ended.flight)
  }

  ended = @mission.take() else panic("only a mission can be settled")
  total = ended.book(edit @books)
  @logbook.truncate(max_entries - 1)
  @logbook.insert(newest, Frozen.of(Entry.new(ended.contract, ended.flight, total)))
}

// Lets a day go by, which brings other offers.
pub fn Career.wait_a_day(edit self) {
  require @mission is none, @books.limit_on_waiting() is none

  claim never panics
  claim @books.worth() == old @books.worth() - (old @books).daily_interest()
  claim is_interest(
    old @books.cash - old @books.debt - (@books.cash - @books.debt),
    old @books.debt,
    minutes_per_day,
  )
  claim @books == Books {
    ..old @books,
    cash: @books.cash,
    debt: @books.debt,
    clock: old @books.clock + minutes_per_day,
  }

  @books.add(-@books.daily_interest())
  @books.clock += minutes_per_day
}

pub fn Career.repay(edit self, most: Credits) {
  claim old @books.debt - @books.debt == min(most, min(old @books.cash, old @books.debt))
  claim old @books.cash - @books.cash == old @books.debt - @books.debt
  claim @books == Books { ..old @books, cash: @books.cash, debt: @books.debt }

  amount = min(most, min(@books.cash, @books.debt))
  @books.cash -= amount
  @books.debt -= amount
}

pub fn Career.buy(edit self, part: Part) {
  require @mission is none

  claim if fails { @books == old @books }
  claim if upgrade(old @books.tug, part) is some((tug, price)) and price <= old @books.cash {
    succeeds and @books == Books { ..old @books, tug, cash: old @books.cash - price }
  } else {
    fails
  }

  (tug, price) = upgrade(@books.tug, part) else fail Refusal.has_the_best
  if price > @books.cash { fail Refusal.too_dear }
  @books = Books { ..@books, tug, cash: @books.cash - price }
}
