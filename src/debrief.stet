// The screen after a mission: how it ended, and what it comes to.
import extra/term_ui as ui
import ./books { Books }
import ./mission { Mission }
import ./show { danger, good, heading }
import ./widgets

fn headline(mission: Mission) -> Text {
  (state, time) = (mission.flight.state(), show.duration(mission.flight.now))
  match state.status {
    :delivered => "Delivered in {time}, with {show.kg(state.fuel)} of fuel to spare."
    :crashed =>
      "The tug hit {state.craft.body.title} at {time}. The Yard has hammered her straight."
    :overdue => "The deadline passed at {time}, and the client has gone elsewhere."
    :under_way => "You gave up at {time}, and the Yard has fetched you home."
  }
}

fn comparison(mission: Mission) -> Text {
  route = mission.contract.demonstration()
  fuel = show.kg(route.burned_by_the_end())
  "The Yard's own route takes {show.duration(route.end())} and burns {fuel}. Press r to watch it."
}

pub fn draw(mission: Mission, books: Books) {
  statement = mission.statement(books)
  widgets.bar(
    show.names(mission.flight.job),
    if mission.is_delivered() { "delivered" } else { "failed" },
  )
  ui.column(height: :fill, gap: 1, padding: (3, 1), () => {
    ui.text(headline(mission), style: if mission.is_delivered() { good } else { danger })
    ui.column(() => {
      entries = [
        ("Fee", Int(statement.fee)),
        ("Flyby bonus", Int(statement.bonus)),
        ("Fuel burned", -statement.fuel),
        ("Rescue and repairs", -statement.penalty),
        ("Interest on the loan", -statement.interest),
      ]
      for (title, amount) in entries {
        if amount != 0 { widgets.figure(title, show.credits(amount)) }
      }

      widgets.rule_off()
      widgets.figure("Total", show.credits(statement.total()), heading)
    })

    if statement.total() < -books.cash { ui.text("What your cash can't cover goes on the loan.") }
    ui.text(comparison(mission), style: show.hint)
  })

  widgets.key_row([
    ("r", "watch the route"),
    ("f", "fly it again"),
    ("Enter", "back to the Yard"),
    ("q", "quit"),
  ])
}
