// What a terminal sends for the keys that the tests press.
import ./craft { Burn }

pub const up = "\x1b[A"
pub const down = "\x1b[B"
pub const right = "\x1b[C"
pub const left = "\x1b[D"
pub const home = "\x1b[H"
pub const escape = "\x1b"
pub const backspace = "\x7f"
pub const ctrl_c = "\x03"
pub const ctrl_h = "\x08"

// The keys that add this much, in steps of `coarse`, 10 and 1.
fn steps(amount: Int, coarse: Int, more: Str, less: Str) -> Text {
  (key, size) = (if amount < 0 { less } else { more }, amount.abs())
  "3{key.repeat(size / coarse)}2{key.repeat(size % coarse / 10)}1{key.repeat(size % 10)}"
}

// The keys that move the cursor on by this many minutes, if no burn is in the way.
pub fn ahead(minutes: Int) -> Text { steps(minutes, 60, right, left) }

// The keys that add this burn at the cursor.
pub fn keys_for(burn: Burn) -> Text {
  steps(burn.forward, 100, "w", "s") + steps(burn.outward, 100, "d", "a")
}
