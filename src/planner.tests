import ./samples { crashing_plan, sample_job, sample_route }

type Desk { flight: Flight, planner: Planner = Planner.new() }

fn desk(plan: Plan = Map()) -> Desk { Desk { flight: Flight.new(sample_job(), plan) } }

fn Desk.apply(edit self, change: Edit) { @flight.replan(@planner.apply(@flight, change)) }
fn Desk.undo(edit self) { @flight.replan(@planner.undo()) }

test "a transfer and a matching burn catch the derelict" {
  var at = desk()
  at.apply(:push(17, 0))
  at.apply(:slide(1))
  expect at.flight.plan == Map.of_pairs([(60, Burn { forward: 1700 })]) and at.planner.cursor == 60

  at.planner.go_to_closest_approach(at.flight)
  at.apply(:match_target)
  expect at.flight.outcome().in_tow[0]

  at.planner.move(at.flight, 1)
  expect at.planner.target(at.flight) == :home
}

test "the step sets how far a nudge goes" {
  var at = desk()
  at.planner.step = each(Step.all)
  at.apply(:push(-1, 1))
  at.apply(:slide(1))
  size = at.planner.step.strength
  expect at.flight.plan
    == Map.of_pairs([(at.planner.step.minutes, Burn { forward: -size, outward: size })])
}

test "undo takes back a run of nudges, or any other edit" {
  var at = desk()
  at.apply(:place)
  at.apply(:push(1, 0))
  at.apply(:slide(1))
  at.apply(:remove)
  at.undo()
  expect at.flight.plan == Map.of_pairs([(60, Burn { forward: 100 })])
  at.undo()
  expect at.flight.plan == Map.of_pairs([(0, Burn {})]) and at.planner.cursor == 0
  at.undo()
  expect at.undo() fails :nothing_to_undo
}

test "a burn can't slide into the past or onto another" {
  var at = desk(Map.of_pairs([(30, Burn {}), (90, Burn {})]))
  at.flight.fly(10)
  at.planner.next_burn(at.flight)
  expect at.apply(:slide(1)) fails :in_the_way
  at.apply(:slide(-1))
  expect at.flight.burns_ahead() == [10, 90]
}

test "a burn can slide past the crash that it causes" {
  var at = desk(crashing_plan())
  at.planner.next_burn(at.flight)
  at.apply(:slide(10))
  expect at.flight.burns_ahead() == [660]
}

test "edits need a burn, and some path" {
  var at = desk()
  expect at.apply(each(:remove, :slide(1))) fails :no_burn
  expect at.apply(:push(1001, 0)) fails :too_strong
  at.planner.move_to(at.flight, 99_999)
  expect at.apply(:place) fails :path_ends
}

test "the cursor stops at burns, and goes from event to event" {
  var at = desk(sample_route()), stops = List<Int>()
  at.planner.move_to(at.flight, 30)
  at.planner.move(at.flight, 1)
  expect at.planner.cursor == 60
  for _ in 0..6 {
    at.planner.go_to_event(at.flight, 1)
    stops.push(at.planner.cursor)
  }

  expect stops == [499, 500, 619, 1058, 1059, 1059]
  at.planner.next_burn(at.flight)
  expect at.planner.cursor == 60
}

test "targets go around, and back to whatever the job needs next" {
  var at = desk(sample_route())
  at.planner.next_target(at.flight)
  expect at.planner.target(at.flight) == :home
  for _ in 0..4 { at.planner.next_target(at.flight) }
  expect at.planner.target(at.flight) == :derelict(0)
  at.planner.move_to(at.flight, 600)
  expect at.planner.target(at.flight) == :home
}
