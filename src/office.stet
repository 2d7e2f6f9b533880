// The screen between jobs: the board of contracts, the parts shop and the loan.
import extra/term_ui as ui
import ./board { Board, Offer }
import ./books { Books, credits_per_kg, rescue_fee }
import ./career { Career }
import ./chart
import ./contract { Contract, Credits, Pay }
import ./question { ask }
import ./shop { Part }
import ./show { caution, faint, good, heading }
import ./widgets

const installment = 1000

type Question = sign(Offer) | wait

// `notice` answers the last key that changed something, or tried to.
pub type Office { board: Board, selected: Size = 0, notice: Text = "", asking: Question? = none }

pub fn Office.new(career: Career) -> Office { Office { board: career.board() } }

const columns = [
  ui.TableColumn { title: "Job" },
  ui.TableColumn { title: "Tow", width: :fixed(10), align: :right },
  ui.TableColumn { title: "Fuel", width: :fixed(9), align: :right },
  ui.TableColumn { title: "Due in", width: :fixed(10), align: :right },
  ui.TableColumn { title: "Pays", width: :fixed(18), align: :right },
]

fn cell(offer: Offer, column: Size) -> Text {
  job = offer.contract.job
  match column {
    0 => offer.kind.title
    1 => show.kg(job.derelicts.sum(derelict => derelict.mass))
    2 => show.kg(job.fuel)
    3 => show.duration(job.deadline)
    else => pay_text(offer.contract.pay)
  }
}

fn pay_text(pay: Pay) -> Text {
  if pay.bonus == 0 { return show.credits(pay.fee) }
  "{pay.fee.with_commas()} + {show.credits(pay.bonus)}"
}

// Draws the office and handles its keys. The player has signed for a job if the career then has
// one.
pub fn Office.run(edit self, edit career: Career) {
  claim Career.sign called or identical(career.mission, old career.mission)

  books = career.books
  owed = if books.debt == 0 { "the tug is yours" } else { "owed {show.credits(books.debt)}" }
  widgets.bar("The Yard, day {show.day(books.clock)}", "cash {show.credits(books.cash)}   {owed}")
  offers = @board.offers
  @selected = ui.table_list(
    "offers",
    columns,
    offers.size,
    @selected,
    height: :fixed(6),
    (row, column) => {
      ui.label(cell(offers[row], column), align: columns[column].align)
    },
  )
  ui.separator()
  ui.row(height: :fill, gap: 1, () => {
    ui.column(width: :fixed(46), () => {
      if offers.get(@selected) is some(offer) {
        details(offer.contract)
      } else if books.limit_on_waiting() == :calendar {
        ui.text("There are no jobs. The calendar ends today.")
      } else {
        ui.text("No route was found today. Press n and then y to wait a day.")
      }

      ui.spacer()
      shop(books)
    })

    if offers.get(@selected) is some(offer) {
      ui.canvas((edit frame) => chart.draw_job(edit frame, offer.contract.job))
    }
  })

  @draw_notice(books)
  widgets.key_row([
    ("↑ ↓", "choose"),
    ("Enter", "sign"),
    ("e t", "buy"),
    ("p P", "repay"),
    ("n", "wait a day"),
    ("l", "log"),
    ("?", "help"),
    ("q", "quit"),
  ])

  if ui.is_pressed(:enter) and offers.get(@selected) is some(offer) {
    @ask_or_refuse(:sign(offer), books)
  }

  if widgets.is_typed("e") { @buy(edit career, :engine) }
  if widgets.is_typed("t") { @buy(edit career, :tank) }
  if widgets.is_typed("p") { @repay(edit career, installment) }
  if widgets.is_typed("P") { @repay(edit career, books.cash) }
  if widgets.is_typed("n") { @ask_or_refuse(:wait, books) }
  match @asking else return {
    :sign(offer) => @ask_about_signing(edit career, offer)
    :wait => @ask_about_waiting(edit career)
  }
}

fn Office.ask_or_refuse(edit self, step: Question, books: Books) {
  (verb, limit) = match step {
    :sign(offer) => ("sign", books.limit_on_signing(offer.contract))
    :wait => ("wait", books.limit_on_waiting())
  }

  if limit is some(passed) {
    @notice = "You can't {verb}: {passed.title} could go past the game's limit."
  } else {
    @asking = step
  }
}

fn Office.ask_about_signing(edit self, edit career: Career, offer: Offer) {
  answer = ask("Sign for this job?", yes: "sign", no: "back to the board", () => draw_terms(offer))
  if answer is not none { @asking = none }
  if answer == :yes { career.sign(offer.contract) }
}

fn Office.ask_about_waiting(edit self, edit career: Career) {
  interest = show.credits(career.books.daily_interest())
  answer = ask("Wait a day?", yes: "wait", no: "back to the board", () => {
    ui.text("A day costs {interest} in interest.\nThese jobs will go.", style: caution)
  })

  if answer is not none { @asking = none }
  if answer == :yes {
    career.wait_a_day()
    self = Office { board: career.board(), notice: "A day goes by, at {interest} in interest." }
  }
}

// What the player is told before they sign.
fn draw_terms(offer: Offer) {
  ui.label(offer.kind.title, style: heading)
  draw_tasks(offer.contract)
  ui.label("Pays {pay_text(offer.contract.pay)}")
  ui.text(
    "Giving up costs {show.credits(rescue_fee)}, on top of any fuel and interest.",
    style: caution,
  )
}

fn draw_tasks(contract: Contract) {
  job = contract.job
  for derelict in job.derelicts {
    ui.label("{derelict.name.pad_end(11)} {show.kg(derelict.mass)}, {show.orbit(derelict.orbit)}")
  }

  if job.flyby is some(moon) {
    bonus = show.credits(contract.pay.bonus)
    ui.label("Optional flyby of {moon.title}: {bonus} bonus", style: good)
  }
}

fn details(contract: Contract) {
  draw_tasks(contract)
  ui.text(
    "A route of {contract.route.size} burns has been flown on paper with this tug. Fuel is billed afterward, at {credits_per_kg} cr for each kg burned.",
    style: faint,
  )
}

fn shop(books: Books) {
  tug = books.tug
  ui.label(
    "Engine: {tug.engine.title}, exhaust {(tug.engine.exhaust / 10).with_commas()} m/s",
    style: heading,
  )
  if tug.engine.next() is some(next) {
    saving = 100 - 100 * tug.engine.exhaust / next.exhaust
    for_sale(books, "e  {next.title}, about {saving}% thriftier", next.price)
  }

  ui.label("Tank: {tug.tank.title}, holds {show.kg(tug.tank.capacity)}", style: heading)
  if tug.tank.next() is some(next) {
    for_sale(books, "t  {next.title}, holds {show.kg(next.capacity)}", next.price)
  }
}

fn for_sale(books: Books, text: Str, price: Int) {
  ui.label(
    " {text.pad_end(33)}{show.credits(price).pad_start(10)}",
    style: if price <= books.cash { good } else { faint },
  )
}

fn Office.draw_notice(self, books: Books) {
  if not @notice.is_empty() { return ui.label(@notice, style: caution) }
  if @board.out_of_reach.first() is some(kind) {
    ui.label("With a better engine or tank, you'd also be offered: {kind.title}.", style: show.hint)
  } else if books.debt > 0 {
    ui.label(
      "The loan on the tug costs {show.credits(books.daily_interest())} a day. Pay it off, and she's yours.",
      style: show.hint,
    )
  } else {
    ui.label("You owe nobody anything. Deliveries so far: {books.deliveries}.", style: good)
  }
}

fn Office.buy(edit self, edit career: Career, part: Part) {
  career.buy(part) catch refusal {
    @notice = match refusal {
      :has_the_best => "There's no better {part.name}."
      :too_dear => "You don't have the cash for that {part.name}."
    }

    return
  }

  // A board has one job of a kind, and a new part doesn't change which.
  kind = @board.offers.get(@selected)?.kind
  posted = career.board()
  self = Office {
    board: posted,
    selected: posted.offers.find_where(offer => kind == offer.kind) else 0,
    notice: "The new {part.name} is fitted, and the routes have been flown again with it.",
  }
}

fn Office.repay(edit self, edit career: Career, most: Credits) {
  owed = career.books.debt
  career.repay(most)
  @notice = if career.books.debt == 0 {
    "The loan is paid off. The tug is yours!"
  } else {
    "You repay {show.credits(owed - career.books.debt)}."
  }
}
