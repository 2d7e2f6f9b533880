// Reads a screen's text, for the tests.

// The text with single spaces, so that a test needn't count its padding.
pub fn squeezed(text: Str) -> Text { text.words().list().join(" ") }

// The rows that have anything on them, squeezed.
pub fn rows_on(screen: Str) -> List<Text> {
  screen.lines().map(squeezed).filter(row => not row.is_empty())
}

// The rows of the open dialog, squeezed.
pub fn dialog_on(screen: Str) -> List<Text> {
  screen.lines().filter_map(row => row.split_text("│").get(1).map(squeezed))
}

// The rows of a debrief that end in an amount. The last is the total.
pub fn amounts_on(debrief: Str) -> List<Text> {
  rows_on(debrief).filter(row => row.ends_with(" cr"))
}
