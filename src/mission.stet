// A job that has been signed, and what it comes to.
import ./books { Books, credits_per_kg, is_interest, repair_fee, rescue_fee }
import ./contract { Contract, Credits }
import ./flight { Flight }

// A contract that the player has signed, and their flight of it.
pub data Mission { contract: Contract, flight: Flight, is_given_up: Bool = false }

pub fn Mission.is_over(self) -> Bool { @is_given_up or @flight.is_over() }

// What a mission comes to, if it ends now.
pub data Statement {
  fee: Credits,
  bonus: Credits,
  fuel: Credits,
  penalty: Credits,
  interest: Credits,
}

pub fn Statement.total(self) -> Int {
  // The debrief shows this, so it has to be just what `Career.settle` claims to book.
  claim result == @fee + @bonus - @fuel - @penalty - @interest

  @fee + @bonus - @fuel - @penalty - @interest
}

pub fn Mission.is_delivered(self) -> Bool { @flight.state().status == :delivered }

pub fn Mission.statement(self, books: Books) -> Statement {
  claim result.fee == if @flight.state().status == :delivered { @contract.pay.fee } else { 0 }

  // It's all for what has happened so far, and never for what's only planned.
  spec so_far = @flight.path.value[@flight.now]
  claim result.bonus
    == if so_far.status == :delivered and so_far.has_flown_by { @contract.pay.bonus } else { 0 }
  claim result.fuel == (@flight.job.fuel - so_far.fuel) * credits_per_kg
  claim result.penalty
    == if so_far.status == :delivered {
      0
    } else if so_far.status == :crashed {
      repair_fee
    } else {
      rescue_fee
    }

  claim is_interest(result.interest, books.debt, @flight.now)

  state = @flight.state()
  is_paid = @is_delivered()
  Statement {
    fee: if is_paid { @contract.pay.fee } else { 0 },
    bonus: if is_paid and state.has_flown_by { @contract.pay.bonus } else { 0 },
    fuel: (@flight.job.fuel - state.fuel) * credits_per_kg,
    penalty: match state.status {
      :delivered => 0
      :crashed => repair_fee
      :overdue | :under_way => rescue_fee
    },
    interest: books.interest(@flight.now),
  }
}

// Whatever is said of the flyby at any minute comes true, if that plan is flown to delivery.
pub proof fn the_bonus_is_as_foretold(earlier: Flight, ended: Mission, books: Books) {
  require identical(earlier.job, ended.flight.job), identical(earlier.plan, ended.flight.plan)
  require ended.is_delivered()

  claim if earlier.flyby() is some(flyby) {
    ended.statement(books).bonus == if flyby == :missed { 0 } else { ended.contract.pay.bonus }
  }

  flight.the_job_and_the_plan_decide_the_path(earlier, ended.flight)
  flight.a_flyby_counts_from_its_first_minute_on(earlier, earlier.now)
  flight.a_flyby_counts_from_its_first_minute_on(earlier, earlier.end())
}

// Enters the mission in the books, and returns its statement's total.
pub fn Mission.book(self, edit books: Books) -> Int {
  proved require identical(@flight.job, @contract.job)
  proved require books.limit_on_signing(@contract) is none

  // However a job ends, no number passes its limit.
  claim never panics

  total = @statement(books).total()
  books.add(total)

  // If no time went by, the same board would be posted again.
  books.clock += max(@flight.now, 1)
  if @is_delivered() { books.deliveries += 1 }
  total
}
