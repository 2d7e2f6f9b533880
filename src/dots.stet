// A picture made of Braille dots, with symbols and labels on top. A cell has two dots across and
// four down, which makes them about square. Places are in dots from the middle, with y going up.
import vectors { vec2 }
import extra/tui { Color, Frame, Style }
import ./sky { Vector }

const space = Color.numbered(16)
const first_braille = 0x2800
const dot_bits: [[u8; 2]; 4] = [[0x01, 0x08], [0x02, 0x10], [0x04, 0x20], [0x40, 0x80]]

data Cell { dots: u8 = 0, color: Color = :usual, has_text: Bool = false }
data Writing { column: Int, row: Int, text: Text, style: Style }

pub type Picture { columns: Size, rows: Size, cells: List<Cell>, writings: List<Writing> = [] }

pub fn Picture.new(columns: Size, rows: Size) -> Picture {
  Picture { columns, rows, cells: List.filled(columns * rows, Cell {}) }
}

// The top right corner.
pub fn Picture.corner(self) -> Vector { vec2(F64(@columns), F64(@rows * 2)) }

// Counts dots from the top left. It's none for a place outside the picture.
fn Picture.locate(self, place: Vector) -> (Int, Int)? {
  x = try (@corner().x + place.x).floor().to_int()
  y = try (@corner().y - place.y).floor().to_int()
  if 0 <= x < @columns * 2 and 0 <= y < @rows * 4 { (x, y) } else { none }
}

// A cell has only one color, so a dot of another color replaces what was there.
pub fn Picture.dot(edit self, place: Vector, color: Color) {
  (x, y) = @locate(place) else return
  edit cell = @cells[y / 4 * @columns + x / 2]
  if cell.color != color { (cell.dots, cell.color) = (0, color) }
  cell.dots |= dot_bits[y % 4][x % 2]
}

// Draws a dotted line through these places.
pub fn Picture.trail(edit self, places: [Vector], spacing: F64, color: Color) {
  var to_next_dot = 0.0
  for index in 1..places.size {
    (from, to) = (places[index - 1], places[index])
    (low, high, corner) = (from.min(to), from.max(to), @corner())
    if low.x > corner.x or low.y > corner.y or high.x < -corner.x or high.y < -corner.y { continue }

    length = (to - from).length()
    while to_next_dot < length {
      @dot(from.mix(to, to_next_dot / length), color)
      to_next_dot += spacing
    }

    to_next_dot -= length
  }
}

// Fills a disc, in bands of these colors.
pub fn Picture.disc(edit self, center: Vector, radius: F64, bands: [Color]) {
  for row in 0..@rows {
    top = @corner().y - F64(row * 4)
    if (top - 2.0 - center.y).abs() > radius + 2.0 { continue }
    band = ((center.y + radius - top + 2.0) / (2.0 * radius) * F64(bands.size)).to_int_clamped(
      0,
      bands.size - 1,
    )
    for x in 0..@columns * 2 {
      for y in 0..4 {
        place = vec2(F64(x) + 0.5 - @corner().x, top - F64(y) - 0.5)
        if (place - center).length_squared() <= radius * radius { @dot(place, bands[band]) }
      }
    }
  }
}

// The nearest place that's in the picture, in the same direction from the middle.
pub fn Picture.pull_inside(self, place: Vector) -> Vector {
  place / max(1.0, place.over(@corner() - 0.5).max_abs_component())
}

// Writes a symbol at a place, unless there's one there already, and its label beside it if there's
// room. So write the most important first.
pub fn Picture.mark(edit self, place: Vector, symbol: Str, label: Str, style: Style) {
  (x, y) = @locate(place) else return
  (column, row) = (x / 2, y / 4)
  _ = @write(column, row, symbol, style)
  if label.is_empty() { return }
  width = label.char_count()
  _ = @write(column + 1, row, " {label}", style)
    or @write(column - 1 - width, row, "{label} ", style)
    or @write(column + 1, row + 1, label, style)
    or @write(column - width, row - 1, label, style)
}

// Writes text that's centered on a place, if there's room.
pub fn Picture.caption(edit self, place: Vector, text: Str, style: Style) {
  (x, y) = @locate(place) else return
  _ = @write(x / 2 - text.char_count() / 2, y / 4, text, style)
}

// Returns false if the text doesn't fit, or would cover other text.
pub fn Picture.write(edit self, column: Int, row: Int, text: Str, style: Style) -> Bool {
  end = column + text.char_count()
  if column < 0 or end > @columns or row < 0 or row >= @rows { return false }
  edit covered = @cells[row * @columns + column..row * @columns + end]
  if covered.any(cell => cell.has_text) { return false }
  for edit cell in covered { cell.has_text = true }
  @writings.push(Writing { column, row, text, style })
  true
}

pub fn Picture.paint(self, edit frame: Frame) {
  for index, cell in @cells {
    glyph = Char.of(first_braille + u32(cell.dots)) else panic("all of Braille is valid")
    text = if cell.dots == 0 { " " } else { "{glyph}" }
    frame.put(index % @columns, index / @columns, text, Style {
      color: cell.color,
      background: space,
    })
  }

  for writing in @writings {
    frame.put(writing.column, writing.row, writing.text, Style {
      ..writing.style,
      background: space,
    })
  }
}
