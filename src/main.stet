// salvage [FOLDER]
//
// Runs the game on the terminal until the player quits, and keeps the career in FOLDER.
import cli
import io
import screen_io { ScreenIo }
import settings
import terminal
import extra/term_ui as ui
import ./app { App }
import ./career { Books, Career }
import ./save
import ./show

// Salvage Among the Moons: catch derelict satellites, and tow them home on barely enough fuel.
data Options {
  folder: cli.File?,  // where the career is kept (default: ~/.local/share/salvage)
  seed: Int?,         // what a new career's jobs are drawn from
}

Options is cli.Cli { folder as "FOLDER" }

// How long the program has to finish after a signal such as SIGTERM.
const time_to_stop = 5s

const save_interval = 1s

// Nothing is saved without the lock, or over a file that couldn't be read.
claim before io.save(_, _, _) { claim_folder returned _ and load returned _ }
claim never uses files except [files.read, claim_folder, io.save]

type Failure { message: LogLine }

// `saved` is what the last save wrote, if it succeeded. If not, `warning` says why.
type State { app: App, saved: Text? = none, warning: Text = "" }

fn choose_folder(options: Options) -> Path {
  options.folder?.path()
    else settings.path("XDG_DATA_HOME/salvage")
    else settings.path("HOME/.local/share/salvage")
    else fail settings.invalid("HOME", "it isn't set, so name a folder for the career")
}

// Two games on one career would each undo the other's work.
fn claim_folder(folder: Path) -> io.Lock {
  claim if succeeds { io.lock(_, _, false) returned _ }  // The lock isn't a shared one.

  io.make_folders(folder)
  io.lock("{folder}/", 0s) catch io.Error { reason: :busy, .. } {
    fail Failure { message: "this career is already open in another window" }
  }
}

fn load(file: Path) -> Career? {
  // Only a file that isn't there counts as no career.
  claim if succeeds and result is none { io.read(file, _) failed io.Error { reason: :missing, .. } }
  claim if succeeds and result is some(career) {
    io.read(file, _) returned _ and last save.decode returned found and identical(found, career)
  }

  bytes = io.read(file) catch io.Error { reason: :missing, .. } { return none }
  save.decode(bytes) catch e {
    fail Failure {
      message: "can't read the career in {file.display()}, so it's been left alone: {e}",
    }
  }
}

fn State.save_changes(edit self, file: Path) {
  // It succeeds only if it has just written this career to the file, or has just found it there.
  claim if succeeds {
    wanted = save.encode(@app.career)
    (any io.save(path, written, _) returned _ { path == file and written == wanted.bytes })
      or (any io.read(path, _) returned held { path == file and held == wanted.bytes })
  }

  text = save.encode(@app.career)
  found = io.read(file) catch io.Error { reason: :missing, .. } { [] }
  if @saved != text or found != text.bytes {
    @saved = none  // A save that fails may still have replaced the file.
    io.save(file, text)
  }

  (@saved, @warning) = (text, "")
}

// Play goes on if the disk fails, with a warning, and the save is tried again.
fn State.autosave(edit self, file: Path) {
  if ui.every("save", save_interval) {
    @save_changes(file) catch e { @warning = "Not saved: {e}" }
  }

  if not @warning.is_empty() { ui.label(@warning, style: show.danger) }
}

fn play(options: Options) -> ui.Ending {
  // A career that was found is the one that's played.
  claim before App.new(played) {
    last load returned found and (found is none or identical(found, played))
  }

  folder = choose_folder(options)
  _lock = claim_folder(folder)
  file: Path = "{folder}/career.json"
  career = load(file) else Career.new(Books { seed: options.seed else Random.below(1 << 32) })
  var state = State { app: App.new(career) }
  (ending, received) = terminal.full_screen(time_to_stop, screen => with ScreenIo = screen.io() {
    ui.run(edit state, ui.Options { uses_mouse: false }, (edit draft, edit provider) => {
      with ui.View = edit provider {
        draft.app.run()
        draft.autosave(file)
      }
    })
  }) catch e {
    fail Failure { message: "can't use the terminal: {e}" }
  }

  // If a signal stopped the program, it exits by that signal once main has returned.
  if received is some(signal) { Signals.exit_with_signal(signal) }

  state.save_changes(file) catch e {
    Console.print(save.encode(state.app.career))
    fail Failure { message: "can't save the career, so it's printed above: {e}" }
  }

  ending
}

fn main() -> u8 {
  options = cli.read<Options>("salvage") catch e { return cli.report(e) }
  ending = play(options) catch e {
    return match e {
      Failure(failure) => io.report(1, "salvage: {failure.message}")
      io.Error(error) => io.report(1, "salvage: {error}")
      settings.Invalid(error) => io.report(2, "salvage: {error}")
    }
  }

  match ending {
    :quit => 0
    :interrupted => 130  // as a shell reports Ctrl-C
  }
}
