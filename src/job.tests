import vectors { vec2 }
import ./sky { Degrees, Motion }
import ./tug { Tank }

const derelict = Derelict {
  name: "Relay 1",
  mass: 4000,
  orbit: Orbit { body: :ondra, radius: 8000 },
}

const job = Job { start: 0, deadline: 1000, tug: Tug {}, fuel: 1000, derelicts: [derelict] }

// A tug beside the thing on this orbit: so many km ahead, and so many m/s faster.
fn beside(orbit: Orbit, ahead: F64, faster: F64) -> State {
  craft = Craft.on(orbit, 0)
  offset = Motion { position: vec2(0.0, ahead), velocity: vec2(0.0, faster / 1000.0) }
  State { craft: Craft { ..craft, motion: craft.motion + offset }, fuel: 1000 }
}

fn towing(state: State) -> State { State { ..state, in_tow: [true, false, false] } }

test "a catch needs both position and speed" {
  expect job.step(beside(derelict.orbit, 99.0, 9.0), 0, none).in_tow[0]
  expect not job.step(beside(derelict.orbit, 101.0, 0.0), 0, none).in_tow[0]
  expect not job.step(beside(derelict.orbit, 0.0, 11.0), 0, none).in_tow[0]
}

test "a catch is made from any side, all around any orbit" (
  orbit: Orbit,
  time: Time,
  side: Degrees,
) {
  toward = sky.direction(F64(side).to_radians())
  (km, metres_per_second, is_caught) =
    each((99.9, 9.9, true), (100.1, 0.0, false), (0.0, 10.1, false))
  offset = Motion { position: toward * km, velocity: toward * (metres_per_second / 1000.0) }
  craft = Craft { time, body: orbit.body, motion: orbit.motion_at(time) + offset }
  body = each(Body.all)
  expect is_alongside(Craft { time, body, motion: craft.seen_from(body) }, orbit) == is_caught
}

test "a catch can be made across the edge of a moon's sphere" {
  // The derelict passes 50 km outside Pell's sphere, and the tug is 40 km inside it.
  outward = sky.direction(Body.pell.phase)
  orbit = Orbit.circle_through(:ondra, outward * 16_250.0, 0) else panic("it's in range")
  outside = Craft.on(orbit, 0).seen_from(:pell)
  inside = Motion { ..outside, position: outside.position - outward * 90.0 }
  expect orbit.is_stable() and inside.position.length() < Body.pell.sphere
  expect is_alongside(Craft { time: 0, body: :pell, motion: inside }, orbit)
}

test "the Yard takes delivery only of every derelict, from a tug that has matched it" {
  pair = Job { ..job, derelicts: [derelict, derelict] }
  expect job.step(towing(job.launch()), 0, none).status == :delivered
  expect job.step(job.launch(), 0, none).status == :under_way
  expect pair.step(towing(job.launch()), 0, none).status == :under_way
  expect job.step(towing(beside(yard, 0.0, 11.0)), 0, none).status == :under_way
  expect job.step(towing(beside(yard, 101.0, 0.0)), 0, none).status == :under_way
}

test "a delivery at the deadline counts, and anything else then is overdue" {
  expect job.step(towing(job.launch()), 999, none).status == :delivered
  expect job.step(job.launch(), 998, none).status == :under_way
  expect job.step(job.launch(), 999, none).status == :overdue
}

test "a derelict's mass makes the same burn dearer" {
  burn = Burn { forward: 2000 }
  expect job.step(job.launch(), 0, burn).fuel == 1000 - 345
  expect job.step(towing(job.launch()), 0, burn).fuel == 1000 - 621
}

test "each derelict in tow is paid for, and no other" {
  masses = [1000, 2000, 4000]
  three = Job { ..job, derelicts: masses[..].map(mass => Derelict { ..derelict, mass }) }
  (in_tow, mass, cost) = each(
    ([false, false, false], 5000, 345),
    ([true, false, false], 6000, 414),
    ([false, true, false], 7000, 483),
    ([false, false, true], 9000, 621),
    ([true, true, true], 12_000, 828),
  )
  state = State { ..three.launch(), in_tow }
  expect three.mass(state) == mass
  expect three.step(state, 0, Burn { forward: 2000 }).fuel == 1000 - cost
}

test "a bigger tank makes the same burn dearer" {
  (tank, mass, cost) = each(
    (Tank.flask, 5000, 345),
    (Tank.barrel, 5150, 356),
    (Tank.cistern, 5350, 369),
    (Tank.reservoir, 5700, 394),
  )
  fitted = Job { ..job, tug: Tug { tank } }
  expect fitted.mass(fitted.launch()) == mass
  expect fitted.step(fitted.launch(), 0, Burn { forward: 2000 }).fuel == 1000 - cost
}

test "a burn stops when the fuel runs out" {
  dry = job.step(job.launch(), 0, Burn { forward: 20_000 })
  exact = job.step(job.launch(), 0, Burn { forward: job.strength_left(job.launch()) })
  expect dry.fuel == 0 and dry.has_run_dry and not exact.has_run_dry
  expect (dry.craft.motion - exact.craft.motion).velocity.length() < 1e-9
  expect job.step(dry, 1, Burn { forward: 100 }).craft == job.step(dry, 1, none).craft
}

test "only the named moon counts as the flyby" {
  at_pell = beside(Orbit { body: :pell, radius: 900 }, 0.0, 0.0)
  expect Job { ..job, flyby: :pell }.step(at_pell, 0, none).has_flown_by
  expect not Job { ..job, flyby: :brume }.step(at_pell, 0, none).has_flown_by
  expect not job.step(at_pell, 0, none).has_flown_by
}

test "the ground ends the job" {
  expect job.step(beside(Orbit { body: :pell, radius: 240 }, 0.0, 0.0), 0, none).status == :crashed
}
