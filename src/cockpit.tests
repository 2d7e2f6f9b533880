import ./craft { Burn }
import ./samples { crashing_plan, sample_job, sample_route }

type Rig { flight: Flight, cockpit: Cockpit, session: ui.Session }

fn rig(plan: Plan = Map()) -> Rig {
  flight = Flight.new(sample_job(), plan)
  Rig { flight, cockpit: Cockpit.new(flight), session: ui.Session.new((80, 24)) }
}

fn show_rig(edit cockpit: Cockpit, edit flight: Flight) {
  cockpit.draw(flight, "Test")
  cockpit.draw_advice(flight)
  cockpit.draw_planning_keys()
  if (cockpit.watch(flight) else cockpit.plan(flight)) is some(request) {
    match request {
      :replan(plan) => flight.replan(plan)
      :fly(minutes) => {
        flight.fly(minutes)
        cockpit.follow(flight)
      }
    }
  }
}

// Returns the screen after these keys.
fn Rig.press(edit self, keys: Str) -> Text {
  @session.send_keys(keys)
  @session
    .render((edit provider) => with ui.View = edit provider {
      show_rig(edit @cockpit, edit @flight)
    })
    .text()
}

fn Rig.wait(edit self, beats: Int) {
  for _ in 0..beats {
    @session.advance(50ms)
    _ = @press("")
  }
}

test "keys place and nudge a burn, by the chosen step" {
  var at = rig()
  screen = at.press("www.2sd..1a,")
  expect at.flight.plan == Map.of_pairs([(79, Burn { forward: 290, outward: 9 })])
  expect screen.contains("fwd 29.0 out 0.9 m/s") and screen.contains("step: 0.1 m/s, 1 min")
  expect at.press("x").contains("no burn here") and at.press("u").contains("fwd 29.0")
}

test "a key that can't be obeyed says why, until the next key" {
  var at = rig()
  expect at.press("x").contains("There's no burn at the cursor")
  expect not at.press("z").contains("There's no burn at the cursor")
}

test "Space runs time at the chosen speed, and stops it" {
  var at = rig(sample_route())
  expect at.press("> ").contains("▶ 4 h/s")
  at.wait(10)
  expect at.press(" ").contains("paused (4 h/s)   now 2h00")
  at.wait(10)
  expect at.flight.now == 120
}

test "an edit or a move of the cursor stops time" {
  var at = rig(sample_route())
  _ = at.press(" ")
  at.wait(2)
  expect at.press(each("w", "b", "]", "\t")).contains("paused")
}

test "a crash is shown, and flown only after a yes" {
  var at = rig(crashing_plan())
  screen = at.press("")
  expect screen.contains("X CRASH") and screen.contains("CRASH into Ondra at")
  expect at.press("  ").contains("Fly it anyway?")
  at.wait(5)
  expect not at.press("n").contains("Fly it anyway?")
  at.wait(5)
  expect at.flight.now == 0

  _ = at.press(" y")
  at.wait(5)
  expect at.flight.now == 15
}

test "zooming changes the scale, and z puts it back" {
  var at = rig()
  before = at.press("")
  expect at.press(each("+", "-", "v", "\x1b[A", "\x1b[B")) != before and at.press("z") == before
}
