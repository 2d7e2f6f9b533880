// Keeps the career in career.json, which other programs may change at any time. A game takes the
// folder with `claim_folder`, loads the file once, and then saves whenever main.stet says to.
import file_changes { Snapshot }
import io
import ./career { Career }
import ./save_format

// A save may replace only bytes that are this game's own, and these fields say which those are.
//
// Usually that's just `own`. But a write that fails may or may not have replaced the file, so from
// the start of a write until the file has been seen again, `attempted` is the game's too.
// `reconcile` then finds out which of them is there, and keeps that as `own`.
//
// Finding the right bytes there doesn't show that they'd outlast a power cut, since a failed write
// may have left them. So a save skips its write only if `is_synced` is set as well.
pub type CareerFile {
  path: Path,
  // What this game last read or wrote.
  own: List<u8> = [],
  // What a write that's under way, or has failed, may have left in the file.
  attempted: List<u8>? = none,
  // This game has written the file, and its last write succeeded.
  is_synced: Bool = false,
}

pub fn CareerFile.new(folder: Path) -> CareerFile { CareerFile { path: "{folder}/career.json" } }

// Why the game can't start on this career.
pub data CantOpen { message: LogLine }

pub data ChangedByAnother {}

ChangedByAnother is Shown {
  fn text(self) -> LogLine { "something else changed the file, so it's been left alone" }
}

// Two games on one career would each undo the other's work.
pub fn claim_folder(folder: Path) -> io.Lock {
  claim if succeeds { io.lock(_, _, false) returned _ }  // The lock isn't a shared one.

  io.make_folders(folder)
  io.lock("{folder}/", 0s) catch io.Error { reason: :busy, .. } {
    fail CantOpen { message: "this career is already open in another window" }
  }
}

pub fn CareerFile.load(edit self) -> Career? {
  // Only a file that isn't there counts as no career.
  claim if succeeds and result is none {
    io.read(@path, _) failed io.Error { reason: :missing, .. }
  }

  claim if succeeds and result is some(career) {
    io.read(@path, _) returned _
      and last save_format.decode returned found
      and identical(found, career)
  }

  @own = io.read(@path) catch io.Error { reason: :missing, .. } { return none }
  save_format.decode(@own) catch e {
    fail CantOpen {
      message: "can't read the career in {@path.display()}, so it's been left alone: {e}",
    }
  }
}

// Reads the file, and brings `own` and `attempted` into line with it. If it holds anything that
// isn't this game's, this fails and leaves them as they were.
fn CareerFile.reconcile(edit self) -> Snapshot {
  // Reading a pipe would freeze the game.
  if io.stat(@path) is some(found) and found.kind != :file { fail ChangedByAnother {} }

  seen = file_changes.snapshot(
    @path,
    max(@own.size, @attempted?.size else 0),
  ) catch io.Error { reason: :too_large, .. } {
    fail ChangedByAnother {}
  }

  if seen.bytes is some(found) and not found.is_empty() {
    if found != @own and found != @attempted { fail ChangedByAnother {} }
    @own = found
  }

  @attempted = none
  seen
}

pub fn CareerFile.save(edit self, career: Career) {
  // It succeeds only if it has just written this career to the file, or has just found it there.
  claim if succeeds {
    wanted = save_format.encode(career)
    (any Snapshot.replace_if_unchanged(_, path, written, _) returned _ {
      path == @path and written == wanted.bytes
    })
      or (any file_changes.snapshot(path, _) returned held {
        path == @path and held.bytes is some(found) and found == wanted.bytes
      })
  }

  // It replaces only what it has just read, and only if that's nothing or is this game's.
  claim before Snapshot.replace_if_unchanged(replaced, path, _, _) {
    last file_changes.snapshot(path, _) returned held
      and held.bytes == replaced.bytes
      and if held.bytes is some(found) {
        found.is_empty() or found == old @own or found == old @attempted
      }
  }

  bytes = save_format.encode(career).into_bytes()
  seen = @reconcile()
  if @is_synced and seen.bytes == bytes { return }

  (@attempted, @is_synced) = (bytes, false)
  seen.replace_if_unchanged(@path, bytes) catch e {
    _ = @reconcile()  // A save that fails may still have replaced the file.
    fail e
  }

  (@own, @attempted, @is_synced) = (bytes, none, true)
}
