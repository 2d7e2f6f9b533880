// The real main on a simulated machine, for the tests that start, stop and disturb it.
import extra/tui
import server/scenarios { HostProcess, becomes_true, start_command }
import ./main

pub const file = "game/career.json"

pub fn on_a_machine(scene: fn()) { scenarios.run(main.main, autostart: false, scene) }

pub fn screen(game: HostProcess) -> Text {
  var pane = tui.Pane.new(80, 24, 0)
  _ = pane.push(game.terminal_output().bytes)
  pane.frame(0).text()
}

// Types the keys, and waits for the screen to show the text.
pub fn press(game: HostProcess, keys: Str, expected: Str) {
  game.type_text(keys)
  expect becomes_true(3s, () => screen(game).contains(expected))
}

pub fn start_game(first_screen: Str = "Above the Yard") -> HostProcess {
  game = start_command("game --seed 1", has_terminal: true)
  expect becomes_true(3s, () => screen(game).contains(first_screen))
  game
}

pub fn quit(game: HostProcess) -> Int? {
  game.type_text("q")
  game.wait_for_exit(3s)
}
