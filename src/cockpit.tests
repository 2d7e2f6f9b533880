import ./craft { Burn }
import ./keyboard { down, up }
import ./samples { crashing_plan, sample_job, sample_route }

type Rig { flight: Flight, cockpit: Cockpit, session: ui.Session }

fn rig(plan: Plan = Map()) -> Rig {
  flight = Flight.new(sample_job(), plan)
  Rig { flight, cockpit: Cockpit.new(flight), session: ui.Session.new((80, 24)) }
}

fn show_rig(edit cockpit: Cockpit, edit flight: Flight) {
  cockpit.draw(flight, "Test")
  cockpit.draw_advice(flight)
  cockpit.draw_planning_keys()
  if (cockpit.watch(flight) else cockpit.plan(flight)) is some(request) {
    match request {
      :replan(plan) => flight.replan(plan)
      :fly(minutes) => {
        flight.fly(minutes)
        cockpit.follow(flight)
      }
    }
  }
}

// Returns the screen after these keys.
fn Rig.press(edit self, keys: Str) -> Text {
  @session.send_keys(keys)
  @session
    .render((edit provider) => with ui.View = edit provider {
      show_rig(edit @cockpit, edit @flight)
    })
    .text()
}

fn Rig.wait(edit self, beats: Int) {
  for _ in 0..beats {
    @session.advance(50ms)
    _ = @press("")
  }
}

test "keys place and nudge a burn, by the chosen step" {
  var at = rig()
  screen = at.press("www.2sd..1a,")
  expect at.flight.plan == Map.of_pairs([(79, Burn { forward: 290, outward: 9 })])
  expect screen.contains("fwd 29.0 out 0.9 m/s") and screen.contains("step: 0.1 m/s, 1 min")
  expect at.press("x").contains("no burn here") and at.press("u").contains("fwd 29.0")
}

test "a key that can't be obeyed says why, until the next key" {
  var at = rig()
  expect at.press("x").contains("There's no burn at the cursor")
  expect not at.press("z").contains("There's no burn at the cursor")
}

test "Space runs time at the chosen speed, and stops it" {
  var at = rig(sample_route())
  expect at.press("> ").contains("▶ 4 h/s")
  at.wait(10)
  expect at.press(" ").contains("paused (4 h/s)   now 2h00")
  at.wait(10)
  expect at.flight.now == 120
}

test "an edit or a move of the cursor stops time" {
  var at = rig(sample_route())
  _ = at.press(" ")
  at.wait(2)
  expect at.press(each("w", "b", "]", "\t")).contains("paused")
}

test "a crash is shown, and flown only after a yes" {
  var at = rig(crashing_plan())
  screen = at.press("")
  expect screen.contains("X CRASH") and screen.contains("CRASH into Ondra at")
  expect at.press("  ").contains("Fly it anyway?")
  at.wait(5)
  expect not at.press("n").contains("Fly it anyway?")
  at.wait(5)
  expect at.flight.now == 0

  _ = at.press(" y")
  at.wait(5)
  expect at.flight.now == 15
}

test "an edit after a yes is asked about afresh, and the question gives the new crash" {
  var at = rig(crashing_plan())
  expect at.press(" ").contains("This path hits Ondra in 2h38.")
  _ = at.press("y")
  at.wait(5)
  _ = at.press("s")
  at.wait(5)
  expect at.press(" ").contains("This path hits Ondra in {show.duration(at.flight.end() - 15)}.")
  at.wait(5)
  expect at.flight.now == 15 and at.flight.end() != 158
}

test "the plan can't be changed behind the question" {
  var at = rig(crashing_plan())
  expect at.press(" wsadbmoxu.,\t").contains("Fly it anyway?") and at.flight.plan == crashing_plan()
}

test "just the paths that crash are marked and asked about, however far off the crash is" (
  minute: u16,
  forward: i16,
  outward: i16,
) {
  var at =
    rig(Map.of_pairs([(minute % 3000, Burn { forward: forward % 9000, outward: outward % 9000 })]))
  is_doomed = at.flight.outcome().status == :crashed
  screen = at.press("")

  // on the map, the list and the advice
  expect screen.count("CRASH") == if is_doomed { 3 } else { 0 }
  expect at.press(" ").contains("Fly it anyway?") == is_doomed
}

test "undo doesn't reach back past when time last ran" {
  var at = rig()
  _ = at.press("w ")
  at.wait(1)
  expect at.press("u").contains("There's nothing to undo") and at.flight.now == 1
  expect at.flight.plan == Map.of_pairs([(0, Burn { forward: 100 })])
}

test "zooming changes the scale, and z puts it back" {
  var at = rig()
  before = at.press("")
  expect at.press(each("+", "-", "v", up, down)) != before and at.press("z") == before
}
