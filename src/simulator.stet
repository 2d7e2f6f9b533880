// The screens of a run: the cockpit while it's under way, and its result once it has ended.
import extra/term_ui as ui
import ./career { Career }
import ./cockpit { Cockpit, WayOut }
import ./flight { Flight }
import ./logbook { Entry, Run }
import ./show { danger, good }
import ./widgets { is_backspace, key_row }

pub type Simulator { cockpit: Cockpit }

const leaving = WayOut {
  title: "Leave the simulator?",
  warning: "Leaving costs nothing. This run is dropped.",
  action: "leave",
}

pub fn Simulator.new(career: Career) -> Simulator {
  Simulator { cockpit: Cockpit.new(run_of(career).flight) }
}

fn run_of(career: Career) -> read Run { career.run else panic("the simulator has a run") }

// A long title is cut short at its end, so the warning comes first.
fn title(flight: Flight) -> Text { "SIMULATOR  {show.names(flight.job)}" }

pub fn Simulator.pause(edit self) { @cockpit.pause() }

// Draws the simulator and handles its keys. Returns true when the player leaves it.
pub fn Simulator.run(edit self, edit career: Career) -> Bool {
  proved require career.run is not none

  claim career.run is not none

  if is_backspace() {
    career.rewind_run()
    @cockpit.follow_back(run_of(career).flight)
  }

  run = run_of(career)
  if run.flight.is_over() {
    draw_result(run, career.logbook[run.entry].value)
    return ui.is_pressed(:enter)
  }

  request = @cockpit.run(run.flight, title(run.flight), leaving)
  key_row([("Backspace", "rewind to the last burn"), ("g", "leave the simulator")])
  match request else return false {
    :replan(plan) => career.replan_run(plan)
    :fly(minutes) => career.fly_run(minutes)
    :leave => return true
  }

  false
}

fn headline(flight: Flight) -> Text {
  (state, time) = (flight.state(), show.duration(flight.now))
  match state.status {
    :delivered => "Delivered at {time}, with {show.kg(state.fuel)} of fuel to spare."
    :crashed => "The tug hit {state.craft.body.title} at {time}."
    :overdue => "The deadline passed at {time}."
    :under_way => panic("this run has ended")
  }
}

fn verdict(run: Run) -> Str {
  if run.is_new_best {
    "That's a new best!"
  } else if run.is_taken_over {
    "No new best: a run that took over the Yard's route never counts."
  } else if run.flight.state().status != :delivered {
    "No new best: only a delivery counts."
  } else if run.flight.flyby() == :missed {
    "No new best: it missed the flyby."
  } else {
    "No new best: that takes less fuel."
  }
}

fn draw_result(run: Run, entry: Entry) {
  ending = logbook.ending_of(run.flight)
  widgets.bar(title(run.flight), ending.title)
  ui.column(height: :fill, gap: 1, padding: (3, 1), () => {
    ui.text(headline(run.flight), style: if ending == :delivered { good } else { danger })
    ui.column(() => {
      widgets.figure("This run burned", show.kg(run.flight.burned()))
      widgets.figure("The Yard's route burns", show.kg(entry.record.route_fuel))
      widgets.figure("Your best", show.best(entry.best))
    })

    ui.text(verdict(run), style: if run.is_new_best { good } else { show.hint })
  })

  key_row([("Backspace", "rewind"), ("Enter", "to the logbook"), ("?", "help"), ("q", "quit")])
}
