import ./camera { Camera }
import ./craft { Burn }
import ./samples { crashing_plan, sample_job, sample_route }

fn map_of(flight: Flight, cursor: Int, shot: Shot? = none, size: (Int, Int) = (50, 20)) -> Text {
  var frame = Frame.new(size)
  target = forecast.targets(flight.job, flight.at(cursor))[0]
  draw(edit frame, flight, cursor, target, shot else Camera.new().shot(flight, cursor, target))
  frame.text()
}

test "the map names what's there, and marks the tug, its burns and its closest approach" {
  map = map_of(Flight.new(sample_job(), Map.of_pairs([(100, Burn { forward: 1695 })])), 200)
  for part in ["Ondra", "Yard", "Relay 7", "▲", "△", "◆", "×", "○", " km"] {
    expect map.contains(part)
  }

  expect not map.contains("CRASH")
}

test "a derelict in tow is off its orbit" {
  expect not map_of(Flight.new(sample_job(), sample_route()), 600).contains("Relay 7")
}

test "a crash is on the map, wherever the camera points" {
  shot = Shot {
    body: each(Body.all),
    center: vec2(0.0, 0.0),
    reach: each(200.0, 9000.0, 204_800.0),
  }

  expect map_of(Flight.new(sample_job(), crashing_plan()), 0, shot).contains("CRASH")
}

// On a map of 100 by 50 cells with this shot, a cell is 250 km wide and 500 km high.
const whole_trip = Shot { body: planet, center: vec2(0.0, 0.0), reach: 12_500.0 }

fn cell_of(state: State) -> (Int, Int) {
  place = state.craft.seen_from(planet).position
  (
    (50.0 + place.x / 250.0).floor().to_int_clamped(),
    (25.0 - place.y / 500.0).floor().to_int_clamped(),
  )
}

// The cells of that map that pass a test.
fn cells_where(flight: Flight, is_wanted: fn(Char, Color) -> Bool) -> Set<(Int, Int)> {
  var frame = Frame.new((100, 50)), found = Set<(Int, Int)>()
  draw(edit frame, flight, flight.now, :home, whole_trip)
  for row, spans in frame.runs() {
    var column = 0
    for span in spans {
      for glyph in span.text.chars {
        if is_wanted(glyph, span.style.color) { found.add((column, row)) }
        column += 1
      }
    }
  }

  found
}

fn touches(cell: (Int, Int), cells: Set<(Int, Int)>) -> Bool {
  [-1, 0, 1].any(across => [-1, 0, 1].any(down => cells.has((cell.0 + across, cell.1 + down))))
}

fn is_braille(glyph: Char) -> Bool { glyph is '⠁'..='⣿' }

// Whether each cell of the path has dots beside it, or is under a symbol or a label.
fn is_drawn(flight: Flight, path: Set<(Int, Int)>, dotted: Set<(Int, Int)>) -> Bool {
  lettered = cells_where(flight, (glyph, color) => not is_braille(glyph) and color != :usual)
  path.all(cell => touches(cell, dotted) or lettered.has(cell))
}

test "the path on the map is the one that the tug will fly, all of it and no more" {
  var flight = Flight.new(sample_job(), each(sample_route(), crashing_plan()))
  flight.fly(each(0, 100))
  ahead = Set.of(flight.path.value[flight.now..].map(state => cell_of(state)))
  dotted = cells_where(
    flight,
    (glyph, color) => is_braille(glyph) and [path_color, laden_color].has(color),
  )
  expect dotted.all(cell => touches(cell, ahead))
  expect is_drawn(flight, ahead, dotted)
}

test "a crash is marked where it happens" {
  flight = Flight.new(sample_job(), crashing_plan())
  expect cells_where(flight, (glyph, _) => glyph == 'X').keys() == [cell_of(flight.outcome())]
}

test "a path that crashes beyond the horizon is drawn on to its crash" {
  // These burns reach Pell's orbit, and the moon makes the tug crash some laps later. After the
  // second, it first throws the tug well off the lap that's drawn anyway.
  plan = Map.of_pairs([(60, Burn { forward: each(2300, 2320) })])
  flight = Flight.new(Job { ..sample_job(), deadline: 20_000 }, plan)
  expect flight.outcome().status == :crashed and forecast.horizon(flight, 0) < flight.end() - 500
  dotted = cells_where(
    flight,
    (glyph, color) => is_braille(glyph) and [path_color, doomed_color].has(color),
  )
  in_view = flight.path.value.filter(state => {
    state.craft.body == planet and state.craft.motion.position.length() < whole_trip.reach
  })

  expect is_drawn(flight, Set.of(in_view.map(state => cell_of(state))), dotted)
}

test "any burn can be drawn at any size" (burn: Burn, columns: u8, rows: u8, body: Body) {
  flight = Flight.new(sample_job(), Map.of_pairs([(3, burn)]))
  shot = Shot { body, center: vec2(0.0, 0.0), reach: each(200.0, 204_800.0) }
  map = map_of(flight, 0, shot, (columns % 60, rows % 20))
  if columns % 60 > 0 and rows % 20 > 0 {
    expect map.contains("X") == (flight.outcome().status == :crashed)
  }
}
