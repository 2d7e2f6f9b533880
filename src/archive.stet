// The logbook's screen, and those that it leads to.
import extra/term_ui as ui
import ./career { Career }
import ./logbook { Entry, Logbook }
import ./replay { Replay }
import ./show
import ./simulator { Simulator }
import ./widgets { is_typed, key_row }

type View = entries | replay(Replay) | simulator(Simulator)

pub type Archive { selected: Size = 0, view: View = :entries }

pub spec fn Archive.suits(self, career: Career) -> Bool {
  career.mission is none and (@view is :simulator(_)) == (career.run is not none)
}

// Opens in the simulator if the career has a run, and otherwise on the newest entry.
pub fn Archive.new(career: Career) -> Archive {
  claim career.mission is not none or result.suits(career)

  run = career.run else return Archive {}
  Archive { selected: run.entry, view: :simulator(Simulator.new(career)) }
}

pub fn Archive.is_at_the_entries(self) -> Bool { @view is :entries }

pub fn Archive.pause(edit self) {
  match edit @view {
    :entries => {}
    :replay(playing) => playing.pause()
    :simulator(flying) => flying.pause()
  }
}

// Draws the screen and handles its keys. Returns true when the player goes back to the board.
pub fn Archive.run(edit self, edit career: Career) -> Bool {
  proved require @suits(career)

  claim @suits(career) and not (result and career.run is not none)

  match edit @view {
    :entries => return @run_entries(edit career)
    :replay(playing) => match playing.run() else return false {
      :back => @view = :entries
      :take_over(minute) => {
        career.take_over(@selected, minute)
        self = Archive.new(career)
      }
    }
    :simulator(flying) => if flying.run(edit career) {
      career.drop_run()
      @view = :entries
    }
  }

  false
}

fn Archive.run_entries(edit self, edit career: Career) -> Bool {
  @selected = choose_entry(career.logbook, @selected)
  key_row([
    ("↑ ↓", "choose"),
    ("f", "fly it again"),
    ("r", "watch the route"),
    ("Esc", "back"),
    ("?", "help"),
    ("q", "quit"),
  ])
  if ui.is_pressed(:escape) { return true }
  entry = career.logbook.get(@selected) else return false
  if is_typed("r") {
    @view = :replay(Replay.new(entry.contract))
  } else if is_typed("f") {
    career.start_run(@selected)
    self = Archive.new(career)
  }

  false
}

const columns = [
  ui.TableColumn { title: "Day", width: :fixed(5), align: :right },
  ui.TableColumn { title: "Derelicts" },
  ui.TableColumn { title: "Ended", width: :fixed(9) },
  ui.TableColumn { title: "Total", width: :fixed(10), align: :right },
  ui.TableColumn { title: "Burned", width: :fixed(9), align: :right },
  ui.TableColumn { title: "The Yard's", width: :fixed(10), align: :right },
  ui.TableColumn { title: "Best", width: :fixed(9), align: :right },
]

// Each derelict has a line of its own, since three names don't fit beside the rest.
fn cell(entry: Entry, column: Size) -> List<Text> {
  (job, record) = (entry.contract.job, entry.record)
  match column {
    0 => ["{show.day(job.start)}"]
    1 => job.derelicts.map(derelict => derelict.name)
    2 => [record.ending.title]
    3 => [show.credits(record.total)]
    4 => [show.kg(record.fuel)]
    5 => [show.kg(record.route_fuel)]
    else => [show.best(entry.best)]
  }
}

// Draws the logbook, and returns which entry is now selected.
fn choose_entry(entries: Logbook, selected: Size) -> Size {
  if entries.is_empty() {
    widgets.bar("Logbook", "no jobs")
    ui.column(height: :fill, padding: (3, 1), () => {
      ui.text("The logbook is empty. Each job is entered here when it's settled.")
    })

    return 0
  }

  widgets.bar("Logbook", "{selected + 1} of {entries.size}, newest first")
  ui.table_list("entries", columns, entries.size, selected, (row, column) => {
    lines = cell(entries[row].value, column)
    ui.column(() => {
      for line in lines { ui.label(line, align: columns[column].align) }
    })
  })
}
