// Some of these tests save to a fake disk, and the rest run the whole program.
import system { FakeDisk }
import server/scenarios {
  HostProcess, becomes_true, main_host, power_loss, read_file, remove_file, run_command,
  set_disk_fault, wait, write_file,
}
import ./books { Books }
import ./machine { file, on_a_machine, press, quit, screen, start_game }
import ./samples

test "a second game on the same career is refused" with scenarios {
  on_a_machine(() => {
    first = start_game()
    second = run_command("game", has_terminal: true)
    expect second.exit_code == 1
    press(first, "p", "owed 59,000 cr")
    expect quit(first) == 0
    _ = start_game("owed 59,000 cr")
  })
}

test "whatever fails during a save, the career is the old one or the new one" with scenarios {
  on_a_machine(() => {
    game = start_game()
    wait(2s)
    exit_code = simulate(() => {
      game.type_text("p")
      wait(2s)
      quit(game)
    })

    game.signal(:kill)
    power_loss()
    shown = screen(start_game())
    is_repaid = shown.contains("cash 0 cr   owed 59,000 cr")
    expect is_repaid or (exit_code != 0 and shown.contains("cash 1,000 cr   owed 60,000 cr"))
  })
}

test "a career that's cut short, impossible or from a later version is left alone" with scenarios {
  whole = save_format.encode(samples.sample_career())
  damaged = each(
    "",
    copy whole[..whole.size / 2],
    whole.replace(`"fuel":1400`, `"fuel":900`),
    whole.replace(`"seed"`, `"crew":2,"seed"`),
  )
  on_a_machine(() => {
    write_file(file, damaged)
    result = run_command("game", has_terminal: true)
    expect result.exit_code == 1 and read_file(file) == damaged
  })
}

test "a file that isn't a career is left alone" with scenarios {
  on_a_machine(() => {
    write_file(file, "shopping list")
    result = run_command("game")
    expect result.exit_code == 1 and result.stderr.contains("left alone")
    expect read_file(file) == "shopping list"
  })
}

test "a full disk is reported, and the save is tried again" with scenarios {
  on_a_machine(() => {
    game = start_game()
    set_disk_fault(:full)
    press(game, "p", "Not saved")
    set_disk_fault(:ok)
    expect becomes_true(3s, () => not screen(game).contains("Not saved"))
    expect (read_file(file) else "").contains(`"debt":59000`)
  })
}

test "a career that can't be saved at the end is printed" with scenarios {
  on_a_machine(() => {
    game = start_game()
    set_disk_fault(:full)
    press(game, "p", "Not saved")
    expect quit(game) == 1 and game.terminal_output().contains(`"debt":59000`)
  })
}

test "an undo is saved, though the save before it failed after it had replaced the file"
    with scenarios {
  on_a_machine(() => {
    game = start_game()
    press(game, "\ry", "no burn here")
    wait(2s)

    // The new file is synced and renamed, and then the sync of its folder fails.
    set_disk_fault(:error_after(1))
    press(game, "w", "Not saved")
    press(game, "u", "no burn here")
    set_disk_fault(:ok)
    expect quit(game) == 0
    expect screen(start_game("due in")).contains("no burn here")
  })
}

const max_changes = 6  // that one save makes

test "whatever failed before, a save that succeeds leaves this career on the disk for good"
    with Fs, Disk, FileInfo, FileControl = FakeDisk.new() {
  io.make_folders("game")
  careers = [0, 1].map(minutes => {
    var career = samples.sample_career()
    career.fly(minutes)
    career
  })

  // Either career is saved each time. Any one of the save's changes to the disk may fail, or none.
  var kept = CareerFile { path: file }, career = careers[0], is_saved = false
  for _ in 0..3 {
    career = careers[each(0, 1)]
    passing = each(0..=max_changes)
    (Fs.failing_changes, is_saved) = ([passing], true)
    kept.save(career) catch _ { is_saved = false }
    expect is_saved or passing < max_changes
    if is_saved { expect io.read_text(file) == save_format.encode(career) }
  }

  Fs.failing_changes = []
  Disk.restart(0)  // The power fails, and all that wasn't synced is lost.
  if is_saved { expect io.read_text(file) == save_format.encode(career) }
}

// A new career, once it has repaid 1,000 cr and had time to save that.
fn start_and_repay() -> HostProcess {
  game = start_game()
  press(game, "p", "owed 59,000 cr")
  wait(2s)
  game
}

const repaid = Books { seed: 1, cash: 0, debt: 59_000 }

fn text_of(books: Books) -> Text { save_format.encode(Career.new(books)) }

fn has_printed(game: HostProcess, books: Books) -> Bool {
  game.terminal_output().contains(text_of(books).trim())
}

fn remove_folder() {
  remove_file(file)
  main_host().edit_disk(disk => disk.folders.retain((path, _) => not path.ends_with("game")))
}

test "a file that's emptied or deleted is written again, with no key and at the end"
    with scenarios {
  on_a_machine(() => {
    game = start_and_repay()
    write_file(file, "")
    wait(2s)
    expect read_file(file) == text_of(repaid)

    remove_file(file)
    expect quit(game) == 0
    _ = start_game("cash 0 cr   owed 59,000 cr")
  })
}

test "a career whose folder has been deleted is printed" with scenarios {
  on_a_machine(() => {
    game = start_and_repay()
    remove_folder()
    expect quit(game) == 1 and has_printed(game, repaid)
  })
}

const changed = "Not saved: something else changed the file"
const a_day_later = Books { seed: 1, clock: 1440, cash: 0, debt: 59_118 }

test "a file that something else put there is left alone, until it's deleted" with scenarios {
  theirs = each(text_of(Books { seed: 1, cash: 30_000, deliveries: 6 }), "hello")
  on_a_machine(() => {
    game = start_and_repay()
    write_file(file, theirs)
    expect becomes_true(2s, () => screen(game).contains(changed))
    press(game, "ny", "day 2")
    if each(false, true) {
      expect quit(game) == 1 and has_printed(game, a_day_later) and read_file(file) == theirs
    } else {
      remove_file(file)
      expect becomes_true(2s, () => not screen(game).contains("Not saved"))
      expect quit(game) == 0
      _ = start_game("owed 59,118 cr")
    }
  })
}

test "a second game that gets into a copy of the folder keeps its play" with scenarios {
  on_a_machine(() => {
    first = start_game()
    wait(2s)
    backup = read_file(file) else panic("it has been saved")
    remove_folder()
    write_file(file, backup)

    second = start_game()
    press(second, "nyny", "day 3")
    expect quit(second) == 0
    press(first, "p", "owed 59,000 cr")
    expect quit(first) == 1 and has_printed(first, repaid)
    expect read_file(file) == text_of(Books { seed: 1, clock: 2880, cash: 760 })
  })
}

test "a file that's put there while a slow save is under way is left alone" with scenarios {
  on_a_machine(() => {
    game = start_game()
    wait(2s)
    set_disk_fault(:slow(3s))
    press(game, "p", "owed 59,000 cr")
    wait(2s)
    write_file(file, "hello")
    set_disk_fault(:ok)
    expect becomes_true(5s, () => screen(game).contains(changed))
    expect quit(game) == 1 and has_printed(game, repaid) and read_file(file) == "hello"
  })
}

test "a save that a signal cuts short isn't taken for another's change" with scenarios {
  on_a_machine(() => {
    game = start_game()
    wait(2s)
    set_disk_fault(:slow(500ms))
    press(game, "p", "owed 59,000 cr")
    wait(250ms * each(0..9))
    game.signal(:term)
    expect game.wait_for_exit(5s) is not none
    expect not has_printed(game, repaid) and read_file(file) == text_of(repaid)
  })
}

const max_calls = 40  // that one save makes

test "a failed save isn't taken for another's change, even if the file can't then be read"
    with Fs, Disk, FileInfo, FileControl = FakeDisk.new() {
  io.make_folders("game")
  var kept = CareerFile { path: file }
  for cash in 0..2 {
    passing = each(0..=max_calls)
    Fs.failing_calls = [passing] + List.filled(max_calls, 0)
    kept.save(Career.new(Books { seed: 1, cash })) catch _ { expect passing < max_calls }
  }

  Fs.failing_calls = []
  kept.save(Career.new(repaid))
  expect io.read_text(file) == text_of(repaid)
}

// What the player or another program may do while a game is open. In a `failing_save`, the disk
// fails once, after that many calls. A `restore` puts back the career of so many moves ago.
type Event =
  | repay
  | save
  | failing_save(calls: u8)
  | empty
  | delete
  | restore(moves: u8)
  | overwrite(List<u8>)

fn contents() -> List<u8> {
  io.read(file) catch io.Error { reason: :missing, .. } { [] }
}

test "whatever happens to the file, a save keeps what isn't its own, and else writes or fails" (
  events: List<Event>,
) with Fs, Disk, FileInfo, FileControl = FakeDisk.new() {
  io.make_folders("game")
  var career = Career.new(Books { seed: 1 }), last_written = List<u8>()
  var kept = CareerFile { path: file }, backups: List<Text> = [save_format.encode(career)]
  for event in events + [:save] {
    match event {
      :repay => {
        career.repay(1)
        backups.insert(0, save_format.encode(career))
      }
      :empty => io.save(file, "")
      :delete => io.remove(file)
      :restore(moves) => io.save(file, backups[moves % backups.size])
      :overwrite(bytes) => io.save(file, bytes)
      :save | :failing_save(_) => {
        before = contents()
        var is_saved = true
        if event is :failing_save(calls) { Fs.failing_calls = [calls % max_calls] }
        kept.save(career) catch _ { is_saved = false }
        Fs.failing_calls = []
        if not before.is_empty() and before != last_written {
          expect not is_saved and contents() == before
        } else {
          expect if is_saved { contents() == backups[0].bytes } else { event != :save }
          if contents() != before { last_written = contents() }
        }
      }
    }
  }
}
