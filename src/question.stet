// The one way to ask the player before a step that can't be taken back.
//
// A question belongs to the screen that asks it, which remembers that it's open and acts on the
// answer. The office asks about signing and waiting, and the cockpit about leaving a flight and
// about flying into a crash or the deadline.
import extra/term_ui as ui

pub type Answer = yes | no

// Draws the question over the screen, whose keys do nothing meanwhile. `yes` and `no` say what each
// answer does. Returns none until the player has answered.
pub fn ask(title: Str, yes: Str, no: Str, draw_details: fn()) -> Answer? {
  // Nothing but y says yes.
  claim if result == :yes { ui.is_pressed(:char('y')) returned true }

  var answer: Answer? = none
  ui.dialog(title, title, () => {
    draw_details()
    if ui.is_pressed(:char('y'), help: yes) { answer = :yes }
    if ui.is_pressed(:char('n'), help: no) or ui.is_pressed(:escape) { answer = :no }
    ui.key_help()
  })

  answer
}
