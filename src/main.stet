// salvage [FOLDER]
//
// Runs the game on the terminal until the player quits, and keeps the career in FOLDER.
import cli
import file_changes { Snapshot }
import io
import screen_io { ScreenIo }
import settings
import terminal
import extra/term_ui as ui
import ./app { App }
import ./books { Books }
import ./career { Career }
import ./save_format
import ./show

// Salvage Among the Moons: catch derelict satellites, and tow them home on barely enough fuel.
data Options {
  folder: cli.File?,  // where the career is kept (default: ~/.local/share/salvage)
  seed: Int?,         // what a new career's jobs are drawn from
}

Options is cli.Cli { folder as "FOLDER" }

// How long the program has to finish after a signal such as SIGTERM.
const time_to_stop = 5s

const save_interval = 1s

// Nothing is saved without the lock, or over a file that couldn't be read.
claim before Snapshot.replace_if_unchanged(_, _, _, _) {
  claim_folder returned _ and CareerFile.load returned _
}

claim never uses files except [files.read, claim_folder, Snapshot.replace_if_unchanged]
claim never uses Snapshot.replace_if_unchanged except [CareerFile.save]

type Failure { message: LogLine }

type CareerFile {
  path: Path,
  // What this game last read or wrote.
  own: List<u8> = [],
  // What a failed save may have left in the file, until the game has looked.
  attempted: List<u8>? = none,
  // The last write succeeded, so it would outlast a power cut.
  is_synced: Bool = false,
}

data ChangedByAnother {}

ChangedByAnother is Shown {
  fn text(self) -> LogLine { "something else changed the file, so it's been left alone" }
}

// `warning` says why the last save failed.
type State { app: App, file: CareerFile, warning: Text = "" }

fn choose_folder(options: Options) -> Path {
  options.folder?.path()
    else settings.path("XDG_DATA_HOME/salvage")
    else settings.path("HOME/.local/share/salvage")
    else fail settings.invalid("HOME", "it isn't set, so name a folder for the career")
}

// Two games on one career would each undo the other's work.
fn claim_folder(folder: Path) -> io.Lock {
  claim if succeeds { io.lock(_, _, false) returned _ }  // The lock isn't a shared one.

  io.make_folders(folder)
  io.lock("{folder}/", 0s) catch io.Error { reason: :busy, .. } {
    fail Failure { message: "this career is already open in another window" }
  }
}

fn CareerFile.load(edit self) -> Career? {
  // Only a file that isn't there counts as no career.
  claim if succeeds and result is none {
    io.read(@path, _) failed io.Error { reason: :missing, .. }
  }

  claim if succeeds and result is some(career) {
    io.read(@path, _) returned _
      and last save_format.decode returned found
      and identical(found, career)
  }

  @own = io.read(@path) catch io.Error { reason: :missing, .. } { return none }
  save_format.decode(@own) catch e {
    fail Failure {
      message: "can't read the career in {@path.display()}, so it's been left alone: {e}",
    }
  }
}

// Reads the file, and fails if it holds anything that isn't this game's.
fn CareerFile.look(edit self) -> Snapshot {
  // Reading a pipe would freeze the game.
  if io.stat(@path) is some(found) and found.kind != :file { fail ChangedByAnother {} }

  seen = file_changes.snapshot(
    @path,
    max(@own.size, @attempted?.size else 0),
  ) catch io.Error { reason: :too_large, .. } {
    fail ChangedByAnother {}
  }

  if seen.bytes is some(found) and not found.is_empty() {
    if found != @own and found != @attempted { fail ChangedByAnother {} }
    @own = found
  }

  @attempted = none
  seen
}

fn CareerFile.save(edit self, career: Career) {
  // It succeeds only if it has just written this career to the file, or has just found it there.
  claim if succeeds {
    wanted = save_format.encode(career)
    (any Snapshot.replace_if_unchanged(_, path, written, _) returned _ {
      path == @path and written == wanted.bytes
    })
      or (any file_changes.snapshot(path, _) returned held {
        path == @path and held.bytes is some(found) and found == wanted.bytes
      })
  }

  // It replaces only what it has just read, and only if that's nothing or is this game's.
  claim before Snapshot.replace_if_unchanged(replaced, path, _, _) {
    last file_changes.snapshot(path, _) returned held
      and held.bytes == replaced.bytes
      and if held.bytes is some(found) {
        found.is_empty() or found == old @own or found == old @attempted
      }
  }

  bytes = save_format.encode(career).into_bytes()
  seen = @look()
  if @is_synced and seen.bytes == bytes { return }

  (@attempted, @is_synced) = (bytes, false)
  seen.replace_if_unchanged(@path, bytes) catch e {
    _ = @look()  // A save that fails may still have replaced the file.
    fail e
  }

  (@own, @attempted, @is_synced) = (bytes, none, true)
}

// Play goes on if a save fails, with a warning, and the save is tried again.
fn State.autosave(edit self) {
  if ui.every("save", save_interval) {
    @warning = ""
    @file.save(@app.career) catch e { @warning = "Not saved: {e}" }
  }

  if not @warning.is_empty() { ui.label(@warning, style: show.danger) }
}

fn play(options: Options) -> ui.Ending {
  // A career that was found is the one that's played.
  claim before App.new(played) {
    last CareerFile.load returned found and (found is none or identical(found, played))
  }

  folder = choose_folder(options)
  _lock = claim_folder(folder)
  var file = CareerFile { path: "{folder}/career.json" }
  career = file.load() else Career.new(Books { seed: options.seed else Random.below(1 << 32) })
  var state = State { app: App.new(career), file }
  (ending, received) = terminal.full_screen(time_to_stop, screen => with ScreenIo = screen.io() {
    ui.run(edit state, ui.Options { uses_mouse: false }, (edit draft, edit provider) => {
      with ui.View = edit provider {
        draft.app.run()
        draft.autosave()
      }
    })
  }) catch e {
    fail Failure { message: "can't use the terminal: {e}" }
  }

  // If a signal stopped the program, it exits by that signal once main has returned.
  if received is some(signal) { Signals.exit_with_signal(signal) }

  state.file.save(state.app.career) catch e {
    Console.print(save_format.encode(state.app.career))
    fail Failure { message: "can't save the career, so it's printed above: {e}" }
  }

  ending
}

fn main() -> u8 {
  options = cli.read<Options>("salvage") catch e { return cli.report(e) }
  ending = play(options) catch e {
    return match e {
      Failure(failure) => io.report(1, "salvage: {failure.message}")
      io.Error(error) => io.report(1, "salvage: {error}")
      settings.Invalid(error) => io.report(2, "salvage: {error}")
    }
  }

  match ending {
    :quit => 0
    :interrupted => 130  // as a shell reports Ctrl-C
  }
}
