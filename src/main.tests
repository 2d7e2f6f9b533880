// The command line, the terminal, and the ways that the program ends.
import server/scenarios { becomes_true, power_loss, read_file, run_command, start_command, wait }
import ./keyboard { ctrl_c }
import ./machine { file, on_a_machine, press, quit, screen, start_game }

test "a flight carries on where it was left, however the program ends" with scenarios {
  on_a_machine(() => {
    game = start_game()
    press(game, "\rywww. ", "now 1h01")
    press(game, "w", "fwd 10.0")
    before = screen(game)
    match each("quit", "interrupt", "terminate", "power") {
      "quit" => expect quit(game) == 0
      "interrupt" => {
        game.type_text(ctrl_c)
        expect game.wait_for_exit(3s) == 130
      }
      "terminate" => {
        game.signal(:term)
        expect game.wait_for_exit(3s) is not none
      }
      else => {
        wait(2s)
        power_loss()
      }
    }

    expect screen(start_game("due in")) == before
  })
}

test "a run and its logbook carry on where they were left, after q or a power cut" with scenarios {
  on_a_machine(() => {
    game = start_game()
    press(game, "\rywww.gyf ", "now 1h01")
    press(game, "w", "fwd 10.0")
    before = screen(game)
    if each(false, true) {
      expect quit(game) == 0
    } else {
      wait(2s)
      power_loss()
    }

    again = start_game("SIMULATOR")
    expect screen(again) == before
    press(again, "gy", "given up")
  })
}

test "the career is saved while a dialog is open" with scenarios {
  on_a_machine(() => {
    press(start_game(), "p?", "CATCHING")
    wait(2s)
    power_loss()
    _ = start_game("owed 59,000 cr")
  })
}

test "q saves and quits from the question about a crash, and doesn't answer it" with scenarios {
  on_a_machine(() => {
    game = start_game()
    press(game, "\ry3" + "s".repeat(40) + " ", "Fly it anyway?")
    expect quit(game) == 0

    again = start_game("now 0h00")
    expect screen(again).contains("fwd -400.0")
    press(again, " ", "Fly it anyway?")
  })
}

test "q saves and quits from the help and the other questions, and answers none" with scenarios {
  (keys, dialog, next_time) = each(
    ("p?", "CATCHING", "owed 59,000 cr"),
    ("\ryw?", "Keys in flight", "fwd 10.0"),
    ("\rywg", "Give up this job?", "fwd 10.0"),
    ("\rygyfwg", "Leave the simulator?", "fwd 10.0"),
    ("p\r", "Sign for this job?", "owed 59,000 cr"),
    ("pn", "Wait a day?", "owed 59,000 cr"),
  )
  on_a_machine(() => {
    game = start_game()
    press(game, keys, dialog)
    expect quit(game) == 0
    _ = start_game(next_time)
  })
}

test "with no folder named, the career is kept in the user's data folder" with scenarios {
  (settings, kept) = each(
    (["HOME=/ann", "LANG=C"], "/ann/.local/share/salvage/career.json"),
    (["HOME=/ann", "XDG_DATA_HOME=/data"], "/data/salvage/career.json"),
  )
  scenarios.run(main, autostart: false, settings: settings, () => {
    game = start_command("", has_terminal: true)
    press(game, "p", "owed 59,000 cr")
    expect quit(game) == 0 and (read_file(kept) else "").contains(`"debt":59000`)
  })
}

test "with no folder named and no home, it asks for a folder" with scenarios {
  on_a_machine(() => {
    result = run_command("", has_terminal: true)
    expect result.exit_code == 2 and result.stderr.contains("name a folder for the career")
  })
}

test "a seed is only for a new career" with scenarios {
  on_a_machine(() => {
    game = start_game()
    press(game, "\ry", "due in")
    before = screen(game)
    expect quit(game) == 0

    again = start_command("game --seed 2", has_terminal: true)
    expect becomes_true(3s, () => screen(again) == before) and before.contains("Osprey 3")
    expect quit(again) == 0 and save_format.decode(read_file(file) else "").books.seed == 1
  })
}

test "it says so if there's no terminal" with scenarios {
  on_a_machine(() => {
    result = run_command("game")
    expect result.exit_code == 1 and result.stderr.contains("can't use the terminal")
  })
}
