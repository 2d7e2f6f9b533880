import ./board { Kind }
import ./keyboard { down }
import ./samples { sexton_books }
import ./screens { squeezed }
import ./tug { Tug }

type Visit { career: Career, office: Office, session: ui.Session, chosen: Contract? = none }

fn visit(books: Books) -> Visit {
  career = Career.new(books)
  Visit { career, office: Office.new(career), session: ui.Session.new((80, 24)) }
}

// Returns the screen after these keys.
fn Visit.press(edit self, keys: Str) -> Text {
  @session.send_keys(keys)
  frame = @session.render((edit provider) => with ui.View = edit provider {
    if @office.run(edit @career) is some(offer) { @chosen = offer.contract }
  })

  frame.text()
}

test "the board lists the offers, and Enter chooses the selected one" {
  var at = visit(Books { seed: 1 })
  screen = at.press(down)
  second = at.office.board.offers[1].contract
  for part in ["Above the Yard", "Below the Yard", "owed 60,000 cr", second.job.derelicts[0].name] {
    expect screen.contains(part)
  }

  expect at.chosen is none
  _ = at.press("\r")
  expect at.chosen == second
}

test "an offer's row gives the terms that it was certified on" {
  var at = visit(Books { seed: 1 })
  row = at.press("").lines().first_where(line => line.contains("Above the Yard")) else ""
  offered = at.office.board.offers[0].contract
  terms = [
    show.kg(offered.job.derelicts[0].mass),
    show.kg(offered.job.fuel),
    show.duration(offered.job.deadline),
    show.credits(offered.pay.fee),
  ]
  expect squeezed(row).ends_with(terms[..].join(" "))
}

test "the board says that a flyby is optional" {
  var at = visit(sexton_books)
  expect at.press("{down}{down}").contains("Optional flyby of Pell: 4,000 cr bonus")
  expect at.press("{down}{down}").contains("Optional flyby of Brume: 6,000 cr bonus")
}

test "a new part brings the jobs that were out of reach, certified for the new tug" {
  var at = visit(Books { seed: 1, cash: 2500, deliveries: 4 })
  expect at.press("").contains("you'd also be offered")
  before = at.office.board.out_of_reach.size
  expect at.press("e").contains("You don't have the cash for that engine")
  expect at.press("t\r").contains("Tank: Barrel")
  expect at.office.board.out_of_reach.size < before
  expect at.chosen is some(contract) and at.career.can_sign(contract)
}

// A better engine or tank brings harder jobs to this board, which push the easiest off it.
const crowded = Books {
  seed: 1,
  cash: 30_000,
  deliveries: 8,
  tug: Tug { engine: :heron, tank: :barrel },
}

fn Visit.row_of(self, kind: Kind) -> Int? {
  @office.board.offers.find_where(offer => offer.kind == kind)
}

test "a job stays selected when a new tank moves it, and the first is if it leaves the board" {
  var at = visit(crowded)
  kind = each(Kind.pair, Kind.low_orbit)
  row = at.row_of(kind) else panic("it isn't offered")
  _ = at.press(down.repeat(row) + "t")
  expect at.row_of(kind) != row and (at.row_of(kind) is none) == (kind == :low_orbit)
  expect at.office.selected == (at.row_of(kind) else 0)
}

test "whatever is done in the office, Enter gives the selected job if it's there, or else the first" {
  set_time_limit(120s)
  var at = visit(crowded)
  row = each(1, 4)
  _ = at.press(down.repeat(row))
  wanted = at.office.board.offers[row].contract.job.derelicts
  at.session.send_event(
    each(at.session.active_events().filter(event => event is :key(:char(_), _)))
  )
  _ = at.press("y\r")  // The y answers the question about waiting, if that's open.
  contracts = at.office.board.offers.map(offer => offer.contract)
  expect at.chosen
    == (contracts.first_where(each => each.job.derelicts == wanted) else contracts[0])
}

test "the loan is repaid by the thousand, or with all the cash" {
  var at = visit(Books { seed: 1, cash: 70_000 })
  expect at.press("p").contains("cash 69,000 cr   owed 59,000 cr")
  expect at.press("P").contains("cash 10,000 cr   the tug is yours")
}

test "waiting moves the calendar" {
  var at = visit(Books { seed: 1 })
  expect at.press("ny").contains("day 2")
}

test "whatever is done in the office, every offer on the board can still be signed" {
  var at = visit(Books { seed: 1, cash: 20_000 })
  _ = at.press(each("e", "t", "p", "P", "ny"))
  expect at.office.board.offers.size == 2
  expect at.office.board.offers.all(offer => at.career.can_sign(offer.contract))
}

test "an empty board can't be signed" {
  var at = visit(Books { seed: 1 })
  at.office.board = Board {}
  expect at.press("\r").contains("No route was found") and at.chosen is none
}
