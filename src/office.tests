import ./board { Kind }
import ./games { Game, new_game }
import ./keyboard { down, escape }
import ./samples { sexton_books }
import ./screens { squeezed }
import ./sky { max_time, minutes_per_day }
import ./tug { Tug }

// Signs for the selected job, and returns it.
fn Game.sign(edit self) -> Contract? {
  _ = @press("\ry")
  @app.career.mission?.contract
}

test "the board lists the offers, and Enter chooses the selected one" {
  var playing = new_game()
  screen = playing.press(down)
  second = playing.app.career.board().offers[1].contract
  for part in ["Above the Yard", "Below the Yard", "owed 60,000 cr", second.job.derelicts[0].name] {
    expect screen.contains(part)
  }

  expect not screen.contains("Sign for this job?")
  expect playing.sign() == second
}

test "an offer's row gives the terms that it was certified on" {
  var playing = new_game()
  row = playing.press("").lines().first_where(line => line.contains("Above the Yard")) else ""
  offered = playing.app.career.board().offers[0].contract
  terms = [
    show.kg(offered.job.derelicts[0].mass),
    show.kg(offered.job.fuel),
    show.duration(offered.job.deadline),
    show.credits(offered.pay.fee),
  ]
  expect squeezed(row).ends_with(terms[..].join(" "))
}

test "the board says that a flyby is optional" {
  var playing = new_game(sexton_books)
  expect playing.press("{down}{down}").contains("Optional flyby of Pell: 4,000 cr bonus")
  expect playing.press("{down}{down}").contains("Optional flyby of Brume: 6,000 cr bonus")
}

test "a new part brings the jobs that were out of reach, certified for the new tug" {
  var playing = new_game(Books { seed: 1, cash: 2500, deliveries: 4 })
  expect playing.press("").contains("you'd also be offered")
  before = playing.app.career.board().out_of_reach.size
  expect playing.press("e").contains("You don't have the cash for that engine")
  expect playing.press("t").contains("Tank: Barrel")
  expect playing.app.career.board().out_of_reach.size < before
  expect playing.sign() is some(contract) and contract.job.tug.tank == :barrel
}

// A better engine or tank brings harder jobs to this board, which push the easiest off it.
const crowded = Books {
  seed: 1,
  cash: 30_000,
  deliveries: 8,
  tug: Tug { engine: :heron, tank: :barrel },
}

test "a job stays selected when a new tank moves it, and the first is if it leaves the board" {
  var playing = new_game(crowded)
  kind = each(Kind.pair, Kind.low_orbit)
  row = playing.app.career.board().offers.find_where(offer => offer.kind == kind)
    else panic("it isn't offered")
  _ = playing.press(down.repeat(row) + "t")
  offers = playing.app.career.board().offers
  moved_to = offers.find_where(offer => offer.kind == kind)
  expect moved_to != row and (moved_to is none) == (kind == :low_orbit)
  expect playing.sign() == offers[moved_to else 0].contract
}

test "whatever is done in the office, Enter gives the selected job if it's there, or else the first" {
  set_time_limit(120s)
  var opened = new_game(crowded)
  _ = opened.press("")
  offers = opened.app.career.board().offers
  for row in [1, 4] {
    wanted = offers[row].contract.job.derelicts
    for key in opened.session.active_events().filter(event => event is :key(:char(_), _)) {
      var playing = copy opened
      _ = playing.press(down.repeat(row))
      playing.session.send_event(key)

      // The y answers the question about waiting, and Esc closes the help or the logbook.
      _ = playing.press("y" + escape)
      contracts = playing.app.career.board().offers.map(offer => offer.contract)
      expect playing.sign()
        == (contracts.first_where(each => each.job.derelicts == wanted) else contracts[0])
    }
  }
}

test "the loan is repaid by the thousand, or with all the cash" {
  var playing = new_game(Books { seed: 1, cash: 70_000 })
  expect playing.press("p").contains("cash 69,000 cr   owed 59,000 cr")
  expect playing.press("P").contains("cash 10,000 cr   the tug is yours")
}

test "the best tug has nothing to buy, and once it's paid off a day costs nothing" {
  tug = Tug { engine: :comet, tank: :reservoir }
  var playing = new_game(Books { seed: 1, cash: 700, debt: 500, tug })
  expect playing.press("e").contains("There's no better engine.")
  expect playing.press("t").contains("There's no better tank.")
  paid = playing.press("p")
  expect paid.contains("The loan is paid off. The tug is yours!") and paid.contains("cash 200 cr")
  later = playing.press("ny")
  expect later.contains("day 2") and later.contains("cash 200 cr")

  var again = playing.restarted()
  expect again.press("").contains("You owe nobody anything. Deliveries so far: 0.")
}

test "waiting moves the calendar" {
  var playing = new_game()
  expect playing.press("ny").contains("day 2")
}

test "whatever is done in the office, every offer on the board can still be signed" {
  var playing = new_game(Books { seed: 1, cash: 20_000 })
  _ = playing.press(each("e", "t", "p", "P", "ny"))
  offers = playing.app.career.board().offers
  expect offers.size == 2
  row = each(0, 1)
  _ = playing.press(down.repeat(row))
  expect playing.sign() == offers[row].contract
}

test "an empty board can't be signed" {
  var playing = new_game(Books { seed: 1, clock: max_time - minutes_per_day })
  expect playing.press("\r").contains("No route was found") and playing.sign() is none
}
