// The pieces that the screens share.
import extra/term_ui as ui
import extra/tui { Style }
import ./show { Span, faint, heading, plain }

// Whether any of these keys was pressed.
pub fn is_typed(keys: Str) -> Bool { keys.chars.any(key => ui.is_pressed(:char(key))) }

// Some terminals send Ctrl-H for this key.
pub fn is_backspace() -> Bool {
  ui.is_pressed(:backspace) or ui.is_pressed(:char('h'), mods: :ctrl)
}

// The screen's top row.
pub fn bar(title: Str, status: Str) {
  ui.canvas(height: :fixed(1), (edit frame) => {
    frame.put(0, 0, " {title}".pad_end(frame.columns), Style { reverse: true, bold: true })
    frame.put(frame.columns - status.char_count() - 2, 0, " {status} ", Style { reverse: true })
  })
}

// A row of keys, each with what it does.
pub fn key_row(keys: [(Str, Str)]) {
  spans = keys.flat_map(((key, action)) => [
    Span { text: key, style: heading },
    Span { text: " {action}  ", style: faint },
  ])
  ui.canvas(height: :fixed(1), (edit frame) => frame.put_row(0, 0, spans))
}

const name_width = 24
const amount_width = 14

// A row of the table that ends a job or a run.
pub fn figure(name: Str, amount: Str, style: Style = plain) {
  ui.label("{name.pad_end(name_width)}{amount.pad_start(amount_width)}", style: style)
}

// The line above such a table's total.
pub fn rule_off() { ui.label("─".repeat(name_width + amount_width)) }
