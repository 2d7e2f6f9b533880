fn Picture.lines(self) -> List<Text> {
  var frame = Frame.new((@columns, @rows))
  @paint(edit frame)
  frame.text().lines().map(line => "{line.trim_end()}")
}

test "dots of one color share a cell, and another color replaces them" {
  var picture = Picture.new(1, 1)
  picture.dot(vec2(-0.5, 1.5), :red)
  picture.dot(vec2(0.5, -1.5), :red)
  expect picture.lines() == ["⢁"]
  picture.dot(vec2(0.5, 1.5), :blue)
  expect picture.lines() == ["⠈"]
}

test "a trail keeps its spacing across corners and edges" {
  var picture = Picture.new(4, 1)
  picture.trail([vec2(-7.5, 1.5), vec2(-0.5, 1.5), vec2(99.0, 1.5)], 4.0, :red)
  expect picture.lines() == ["⠁ ⠁"]
}

test "a disc is round" {
  var picture = Picture.new(4, 2)
  picture.disc(vec2(0.0, 0.0), 4.0, [:red, :blue])
  expect picture.lines() == ["⣴⣿⣿⣦", "⠻⣿⣿⠟"]
}

test "a label makes way for what was written first" {
  var picture = Picture.new(12, 1)
  picture.mark(vec2(4.0, 0.0), "A", "", Style {})
  picture.mark(vec2(0.0, 0.0), "B", "bee", Style {})
  picture.mark(vec2(4.0, 0.0), "C", "", Style {})
  expect picture.lines() == ["  bee B A"]
}

test "any place can be drawn, and a finite one can be pulled inside" (x: F64, y: F64) {
  var picture = Picture.new(5, 3)
  picture.dot(vec2(x, y), :red)
  picture.mark(vec2(x, y), "A", "label", Style {})
  if vec2(x, y).is_finite() {
    expect picture.locate(picture.pull_inside(vec2(x, y))) is not none
  }
}
