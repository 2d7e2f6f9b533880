// Careers whose numbers are at their limits, in the whole game.
import sim
import ./books { Books }
import ./career { Career }
import ./games { Game, game, new_game }
import ./samples { sample_career }
import ./save_format

const last_minute = 1_000_000_000_000
const most_credits = 1_000_000_000_000_000
const most_deliveries = 1_000_000_000_000

fn opened(books: Books) -> Game { new_game(books).restarted() }

// Flies the Yard's route for the job that has been signed, up to its debrief.
fn Game.delivered(self) -> Game {
  var career = @app.career
  signed = career.mission?.contract else panic("it has a job")
  career.replan(signed.route)
  career.fly(signed.job.deadline)
  game(career)
}

test "a day is waited, unless that would pass a limit" {
  (books, limit) = each<(Books, Str?)>(
    (Books { seed: 1, clock: last_minute }, "the calendar"),
    (Books { seed: 1, clock: last_minute - 1439 }, "the calendar"),
    (Books { seed: 1, clock: last_minute - 1440 }, none),
    (Books { seed: 1, cash: 0, debt: most_credits }, "your debt"),
    (Books { seed: 1, cash: 119, debt: most_credits }, "your debt"),
    (Books { seed: 1, cash: 0, debt: most_credits - 120 }, none),
    (Books { seed: 1, cash: most_credits }, none),
    (Books { seed: 1, deliveries: most_deliveries }, none),
  )
  var playing = opened(books)
  screen = playing.press("ny")
  if limit is some(passed) {
    expect screen.contains("You can't wait: {passed} could go past the game's limit.")
    expect playing.app.career.books == books
  } else {
    expect screen.contains("A day goes by") and playing.app.career.books.clock == books.clock + 1440
  }

  expect playing.restarted().app.career == playing.app.career
}

// Osprey 3 pays 2,900 cr. It can cost 1,020 cr of fuel, 2,500 of repairs and 290 of interest.
test "a job isn't signed if settling it could pass a limit" {
  (books, limit) = each(
    (Books { seed: 1, clock: last_minute - 2000 }, "the calendar"),
    (Books { seed: 1, cash: 0, debt: most_credits }, "your debt"),
    (Books { seed: 1, cash: 3809, debt: most_credits }, "your debt"),
    (Books { seed: 1, cash: most_credits }, "your cash"),
    (Books { seed: 1, cash: most_credits - 2899 }, "your cash"),
    (Books { seed: 1, deliveries: most_deliveries }, "your deliveries"),
  )
  var playing = opened(books)
  expect playing.press("\ry").contains("You can't sign: {limit} could go past the game's limit.")
  expect playing.app.career == Career.new(books)
}

test "a job that only just has room can be given up or delivered" {
  books = each(
    Books { seed: 1, clock: last_minute - 10_000 },
    Books { seed: 1, cash: 3810, debt: most_credits },
    Books { seed: 1, cash: most_credits - 2900 },
    Books { seed: 1, deliveries: most_deliveries - 1 },
  )
  var playing = opened(books)
  _ = playing.press("\ry")
  is_delivered = each(false, true)
  if is_delivered { playing = playing.delivered() } else { _ = playing.press("gy") }
  expect playing.press("\r").contains("Enter sign") and playing.app.career.logbook.size == 1
  expect playing.app.career.books.deliveries == books.deliveries + if is_delivered { 1 } else { 0 }
  expect playing.restarted().app.career == playing.app.career
}

test "the calendar's last minute has no jobs, and says why" {
  var playing = opened(Books { seed: 1, clock: last_minute })
  expect playing.press("\ry").contains("There are no jobs. The calendar ends today.")
}

test "a save whose job was signed with no room to settle it is refused" {
  (from, to) = each(
    (`"cash":1000,"debt":60000`, "\"cash\":0,\"debt\":{most_credits}"),
    (`"cash":1000`, "\"cash\":{most_credits}"),
    (`"deliveries":0`, "\"deliveries\":{most_deliveries}"),
  )
  expect save_format.decode(
    save_format.encode(sample_career()).replace(from, to)
  ) fails save_format.ImpossibleCareer {}
}

type Step = wait | repay | buy | give_up | deliver

test "however near its limits a career is, a step works or is refused, and it opens again" (
  seed: Int,
  minutes_left: u16,
  cash: u16,
  room: u16,
  steps: List<Step>,
) {
  var playing = opened(Books {
    seed,
    clock: sim.one_of([0, last_minute - Int(minutes_left)]),
    cash: sim.one_of([Int(cash), most_credits - Int(cash)]),
    debt: sim.one_of([60_000, most_credits - Int(room)]),
  })

  for step in steps.first_items(3) {
    before = playing.app.career
    var screen = playing.press(match step {
      :wait => "ny"
      :repay => "p"
      :buy => "t"
      :give_up | :deliver => "\ry"
    })

    if playing.app.career.mission is not none {
      playing = playing.restarted()
      if step == :deliver { playing = playing.delivered() } else { _ = playing.press("gy") }
      screen = playing.press("\r")
    }

    expect playing.app.career.mission is none
    if playing.app.career == before and step is :wait | :give_up | :deliver {
      expect ["the game's limit", "No route was found", "no jobs"].any(why => screen.contains(why))
    }

    expect playing.restarted().app.career == playing.app.career
  }
}
