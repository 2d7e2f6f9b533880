import ./camera { Camera }
import ./craft { Burn }
import ./samples { crashing_plan, sample_job, sample_route }

fn map_of(flight: Flight, cursor: Int, shot: Shot? = none, size: (Int, Int) = (50, 20)) -> Text {
  var frame = Frame.new(size)
  target = forecast.targets(flight.job, flight.at(cursor))[0]
  draw(edit frame, flight, cursor, target, shot else Camera.new().shot(flight, cursor, target))
  frame.text()
}

test "the map names what's there, and marks the tug, its burns and its closest approach" {
  map = map_of(Flight.new(sample_job(), Map.of_pairs([(100, Burn { forward: 1695 })])), 200)
  for part in ["Ondra", "Yard", "Relay 7", "▲", "△", "◆", "×", "○", " km"] {
    expect map.contains(part)
  }

  expect not map.contains("CRASH")
}

test "a derelict in tow is off its orbit" {
  expect not map_of(Flight.new(sample_job(), sample_route()), 600).contains("Relay 7")
}

test "a crash is on the map, wherever the camera points" {
  shot = Shot {
    body: each(Body.all),
    center: vec2(0.0, 0.0),
    reach: each(200.0, 9000.0, 204_800.0),
  }

  expect map_of(Flight.new(sample_job(), crashing_plan()), 0, shot).contains("CRASH")
}

test "any burn can be drawn at any size" (burn: Burn, columns: u8, rows: u8, body: Body) {
  flight = Flight.new(sample_job(), Map.of_pairs([(3, burn)]))
  shot = Shot { body, center: vec2(0.0, 0.0), reach: each(200.0, 204_800.0) }
  map = map_of(flight, 0, shot, (columns % 60, rows % 20))
  if columns % 60 > 0 and rows % 20 > 0 {
    expect map.contains("X") == (flight.outcome().status == :crashed)
  }
}
