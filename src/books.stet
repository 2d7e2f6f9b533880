// The player's calendar, money and tug, what things cost, and the limits on those numbers.
import json { Json }
import ./contract { Contract, Credits, max_credits }
import ./sky { Time, max_time, minutes_per_day }
import ./tug { Tug }

pub const loan = 60_000
const first_cash = 1000

pub const credits_per_kg = 1

// Each day costs a 500th of what's owed. It's charged on no more than the loan, so that a run of
// bad luck can't snowball.
const interest_days = 500

pub const rescue_fee = 500
pub const repair_fee = 2500

const max_deliveries = 1_000_000_000_000
type Count = Int where 0 <= it <= max_deliveries

// Where a career stands between jobs.
pub data Books {
  seed: Int,
  clock: Time = 0,
  cash: Credits = first_cash,
  debt: Credits = loan,
  tug: Tug = Tug {},
  deliveries: Count = 0,
}

pub Books is Json

pub fn Books.worth(self) -> Int { @cash - @debt }

pub fn Books.daily_interest(self) -> Credits { @interest(minutes_per_day) }

// A 500th a day of the debt or the loan, whichever is less, rounded up to a whole credit.
pub spec fn is_interest(amount: Int, debt: Int, minutes: Int) -> Bool {
  (amount - 1) * 500 * 24 * 60 < min(debt, loan) * minutes <= amount * 500 * 24 * 60
}

pub fn Books.interest(self, minutes: Size) -> Credits {
  (min(@debt, loan) * minutes).ceil_div(interest_days * minutes_per_day)
}

// What cash can't cover joins the debt.
pub fn Books.add(edit self, amount: Int) {
  claim @worth() == old @worth() + amount

  balance = @cash + amount
  (@cash, @debt) = (max(balance, 0), @debt + max(-balance, 0))
}

pub table Limit | title: Str {
  calendar      | "the calendar"
  cash          | "your cash"
  debt          | "your debt"
  deliveries    | "your deliveries"
}

// The limit that these minutes would pass, with their interest and this bill.
fn Books.limit_on_spending(self, minutes: Size, bill: Size) -> Limit? {
  if @clock + minutes > max_time { return :calendar }
  if bill + @interest(minutes) - @worth() > max_credits { :debt } else { none }
}

pub fn Books.limit_on_waiting(self) -> Limit? { @limit_on_spending(minutes_per_day, 0) }

// The limit that this job could pass, at its best or its worst. It's refused before it's signed,
// since afterward it has to be settled.
pub fn Books.limit_on_signing(self, contract: Contract) -> Limit? {
  if @deliveries == max_deliveries { return :deliveries }
  if @cash + contract.pay.fee + contract.pay.bonus > max_credits { return :cash }
  @limit_on_spending(contract.job.deadline, contract.job.fuel * credits_per_kg + repair_fee)
}
