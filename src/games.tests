// The whole game on a screen of 80 by 24, for the tests that press its keys.
import extra/term_ui as ui
import extra/tui { Frame }
import ./app { App }
import ./books { Books }
import ./career { Career }
import ./flight { Flight, Plan }
import ./samples { sample_career, settled_career }
import ./save_format
import ./screens { rows_on }

pub data Game { app: App, session: ui.Session }

pub fn game(career: Career) -> Game {
  Game { app: App.new(career), session: ui.Session.new((80, 24)) }
}

pub fn new_game(books: Books = Books { seed: 1 }) -> Game { game(Career.new(books)) }

pub fn game_with_plan(plan: Plan) -> Game {
  var career = sample_career()
  career.replan(plan)
  game(career)
}

// A new career that has signed for Osprey 3, and has these burns planned.
pub fn osprey(plan: Plan) -> Game {
  var career = Career.new(Books { seed: 1 })
  career.sign(career.board().offers[0].contract)
  career.replan(plan)
  game(career)
}

// A real job or a run in the simulator, at 0h00 of this plan.
pub fn job_or_run(plan: Plan) -> Game {
  if each(true, false) { return game_with_plan(plan) }
  var playing = game(settled_career(plan, 0))
  _ = playing.press("lf")
  playing
}

// The flight of the real job, or else of the simulator's run.
pub fn Game.flight(self) -> Flight {
  @app.career.mission?.flight else @app.career.run?.flight else panic("something is being flown")
}

// Returns the screen after these keys.
pub fn Game.press(edit self, keys: Str) -> Text {
  @session.send_keys(keys)
  @frame().text()
}

fn Game.frame(edit self) -> Frame {
  @session.render((edit provider) => with ui.View = edit provider { @app.run() })
}

// The selected row of a list, squeezed. The top bar is highlighted too, and is left out.
pub fn Game.selection(edit self) -> Text { rows_on(ui.highlighted_text(@frame()))[1..].join(" ") }

// Lets real time go by, and draws the screen after each beat.
pub fn Game.beat(edit self, beats: Int, length: Duration = 50ms) {
  for _ in 0..beats {
    @session.advance(length)
    _ = @frame()
  }
}

// Presses keys that start time, and returns the screen once it has stopped.
pub fn Game.fly(edit self, keys: Str) -> Text {
  var screen = @press(keys)
  while screen.contains("▶") {
    @session.advance(50ms)
    screen = @press("")
  }

  screen
}

// The same game, after quitting and starting again.
pub fn Game.restarted(self) -> Game { game(save_format.decode(save_format.encode(@app.career))) }
