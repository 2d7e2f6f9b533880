// salvage [FOLDER]
//
// Runs the game on the terminal until the player quits. The career is kept in FOLDER, by
// career_file.stet, which is asked to save it every second and at the end.
import cli
import file_changes { Snapshot }
import io
import screen_io { ScreenIo }
import settings
import terminal
import extra/term_ui as ui
import ./app { App }
import ./books { Books }
import ./career { Career }
import ./career_file { CareerFile, claim_folder }
import ./save_format
import ./show

// Salvage Among the Moons: catch derelict satellites, and tow them home on barely enough fuel.
data Options {
  folder: cli.File?,  // where the career is kept (default: ~/.local/share/salvage)
  seed: Int?,         // what a new career's jobs are drawn from
}

Options is cli.Cli { folder as "FOLDER" }

// How long the program has to finish after a signal such as SIGTERM.
const time_to_stop = 5s

const save_interval = 1s

// Nothing is saved without the lock, or over a file that couldn't be read.
claim before Snapshot.replace_if_unchanged(_, _, _, _) {
  claim_folder returned _ and CareerFile.load returned _
}

claim never uses files except [files.read, claim_folder, Snapshot.replace_if_unchanged]
claim never uses Snapshot.replace_if_unchanged except [CareerFile.save]

type Failure { message: LogLine }

// `warning` says why the last save failed.
type State { app: App, file: CareerFile, warning: Text = "" }

fn choose_folder(options: Options) -> Path {
  options.folder?.path()
    else settings.path("XDG_DATA_HOME/salvage")
    else settings.path("HOME/.local/share/salvage")
    else fail settings.invalid("HOME", "it isn't set, so name a folder for the career")
}

// Play goes on if a save fails, with a warning, and the save is tried again.
fn State.autosave(edit self) {
  if ui.every("save", save_interval) {
    @warning = ""
    @file.save(@app.career) catch e { @warning = "Not saved: {e}" }
  }

  if not @warning.is_empty() { ui.label(@warning, style: show.danger) }
}

fn play(options: Options) -> ui.Ending {
  // A career that was found is the one that's played.
  claim before App.new(played) {
    last CareerFile.load returned found and (found is none or identical(found, played))
  }

  folder = choose_folder(options)
  _lock = claim_folder(folder)
  var file = CareerFile.new(folder)
  career = file.load() else Career.new(Books { seed: options.seed else Random.below(1 << 32) })
  var state = State { app: App.new(career), file }
  (ending, received) = terminal.full_screen(time_to_stop, screen => with ScreenIo = screen.io() {
    ui.run(edit state, ui.Options { uses_mouse: false }, (edit draft, edit provider) => {
      with ui.View = edit provider {
        draft.app.run()
        draft.autosave()
      }
    })
  }) catch e {
    fail Failure { message: "can't use the terminal: {e}" }
  }

  // If a signal stopped the program, it exits by that signal once main has returned.
  if received is some(signal) { Signals.exit_with_signal(signal) }

  state.file.save(state.app.career) catch e {
    Console.print(save_format.encode(state.app.career))
    fail Failure { message: "can't save the career, so it's printed above: {e}" }
  }

  ending
}

pub fn main() -> u8 {
  options = cli.read<Options>("salvage") catch e { return cli.report(e) }
  ending = play(options) catch e {
    return match e {
      Failure(failure) => io.report(1, "salvage: {failure.message}")
      career_file.CantOpen(refusal) => io.report(1, "salvage: {refusal.message}")
      io.Error(error) => io.report(1, "salvage: {error}")
      settings.Invalid(error) => io.report(2, "salvage: {error}")
    }
  }

  match ending {
    :quit => 0
    :interrupted => 130  // as a shell reports Ctrl-C
  }
}
