// A job, and the rules for one minute of flying it. The forecast, the flight and the check on a
// contract's route all come from `step`.
import json { Json }
import ./craft { Burn, Craft }
import ./sky { Band, Body, Motion, Orbit, Time, Vector, minutes_per_day, yard }
import ./triangle
import ./tug { Mass, Tug, hull_mass }

// The grapple catches anything that's this near and this slow, and so does the Yard's dock.
pub const reach = 100.0            // km
pub const max_catch_speed = 0.010  // km/s

pub const max_derelicts = 3

// In minutes after the tug leaves the Yard. The longest jobs allow about two weeks.
pub type Deadline = Int where 1 <= it <= 100 * minutes_per_day

pub data Derelict { name: Text, mass: Mass, orbit: Orbit }
pub Derelict is Json

type Derelicts = List<Derelict> where 1 <= it.size <= max_derelicts

// The tug leaves the Yard at `start` with `fuel` in its tank. The client pays a bonus if it passes
// through the sphere of the moon `flyby`.
pub data Job {
  start: Time,
  deadline: Deadline,
  tug: Tug,
  fuel: Mass,
  derelicts: Derelicts,
  flyby: Body? = none,
}

pub Job is Json

pub type Status = under_way | delivered | crashed | overdue

// Everything about the tug at the start of a minute, before any burn that's planned for it.
pub data State {
  craft: Craft,
  fuel: Mass,
  in_tow: [Bool; max_derelicts] = [false; max_derelicts],
  has_flown_by: Bool = false,
  has_run_dry: Bool = false,  // A burn was cut short.
  status: Status = :under_way,
}

pub fn Job.launch(self) -> State {
  claim identical(result.craft, Craft.on(yard, @start)) and result.fuel == @fuel
  claim not result.in_tow.has(true) and not result.has_flown_by and not result.has_run_dry
  claim result.status == :under_way
  claim never panics

  State { craft: Craft.on(yard, @start), fuel: @fuel }
}

// The hull, the tank, the fuel in it and every derelict in tow.
pub spec fn Job.weighs(self, state: State) -> Int {
  hull_mass
    + @tug.tank.empty_mass
    + state.fuel
    + @towed(state, 0)
    + @towed(state, 1)
    + @towed(state, 2)
}

pub spec fn Job.towed(self, state: State, index: Int) -> Int {
  if 0 <= index < @derelicts.size and state.in_tow[index] { @derelicts[index].mass } else { 0 }
}

// The mass that a burn has to move.
pub fn Job.mass(self, state: State) -> Size {
  claim result == @weighs(state)
  claim result >= @tug.dry_mass() + state.fuel

  var mass = Int(@tug.dry_mass()) + state.fuel
  for index, derelict in @derelicts {
    if state.in_tow[index] { mass += derelict.mass }
  }

  mass
}

// The strongest burn that the fuel on board would pay for.
pub fn Job.strength_left(self, state: State) -> Size {
  @tug.engine.strength_from(state.fuel, @mass(state))
}

pub fn Job.has_all_in_tow(self, state: State) -> Bool {
  state.in_tow[..@derelicts.size].all(is_in_tow => is_in_tow)
}

// The help's 100 km and 10 m/s. They're written out, so that a slip in the constants is caught.
pub spec fn is_near_and_slow(offset: Motion) -> Bool {
  offset.position.length() <= 100.0 and offset.velocity.length() <= 0.010
}

// Whether a place is too high or too low to be in reach of anything in the band. The margin is
// wide, so that it's easy to prove.
fn is_far_from(place: Vector, band: Band) -> Bool {
  distance = place.length()
  distance < band.low - 3.0 * reach or distance > band.high + 3.0 * reach
}

proof fn nothing_in_reach_is_far(place: Vector, other: Vector, band: Band) {
  require -2e6 <= band.low <= 2e6, 0.0 <= band.high <= 1.9e6

  claim if band.has(other) and (place - other).length() <= reach {
    not is_far_from(place, band)
  } by {
    triangle.near_places_are_about_as_high(place, other)
  }
}

pub fn is_alongside(craft: Craft, orbit: Orbit) -> Bool {
  spec other = Craft.on(orbit, craft.time).seen_from(craft.body).position
  spec band = orbit.band_around(craft.body)
  claim if result { is_near_and_slow(craft.offset_from(orbit)) }

  // That a thing on an orbit stays within its band is tested in craft.tests.
  claim if craft.offset_from(orbit) returns gap and is_near_and_slow(gap) and band.has(other) {
    result
  }

  proof nothing_in_reach_is_far(craft.motion.position, other, band)

  // This saves solving the orbit in most minutes.
  if is_far_from(craft.motion.position, orbit.band_around(craft.body)) { return false }
  offset = craft.offset_from(orbit)
  offset.position.length() <= reach and offset.velocity.length() <= max_catch_speed
}

// If there isn't enough fuel, the burn goes as far as the fuel does.
fn Job.fire(self, state: State, burn: Burn) -> State {
  cost = @tug.engine.fuel_for(burn.size(), @mass(state))
  if cost <= state.fuel {
    return State { ..state, craft: state.craft.after_burn(burn), fuel: state.fuel - cost }
  }

  share = F64(@strength_left(state)) / F64(burn.size())
  State { ..state, craft: state.craft.after_burn(burn, share), fuel: 0, has_run_dry: true }
}

// The craft just after the burn, if there is one.
pub spec fn Job.pushed(self, state: State, burn: Burn?) -> Craft {
  planned = burn else return state.craft
  (engine, mass) = (@tug.engine, @weighs(state))
  if engine.fuel_for(planned.size(), mass) <= state.fuel { return state.craft.after_burn(planned) }
  state.craft.after_burn(planned, F64(engine.strength_from(state.fuel, mass)) / F64(planned.size()))
}

// Fires the burn that's planned for `minute`, if there is one, and flies to the next minute.
pub fn Job.step(self, state: State, minute: Int, burn: Burn?) -> State {
  // Fuel never comes from nowhere, coasting takes none, and a burn takes some.
  claim result.fuel <= state.fuel
  claim if burn is none { result.fuel == state.fuel }
  claim if burn is some(planned) and planned != Burn {} and state.fuel > 0 {
    result.fuel < state.fuel
  }

  // A burn is charged for moving all that the tug weighs, and runs dry just when that's too much.
  claim if burn is some(planned) {
    cost = @tug.engine.fuel_for(planned.size(), @weighs(state))
    result.fuel == max(state.fuel - cost, 0)
      and result.has_run_dry == (state.has_run_dry or cost > state.fuel)
  } else {
    result.has_run_dry == state.has_run_dry
  }

  // Unless the tug has crashed, it tows what it had and whatever it's now alongside.
  claim if result.status != :crashed {
    every index, derelict in @derelicts {
      result.in_tow[index] == (state.in_tow[index] or is_alongside(result.craft, derelict.orbit))
    }
  }

  claim if result.status != :crashed {
    (result.status == :delivered)
      == (is_alongside(result.craft, yard)
        and every index in 0..@derelicts.size { result.in_tow[index] })
  }

  claim if result.status != :crashed {
    result.has_flown_by == (state.has_flown_by or @flyby == result.craft.body)
  }

  claim if result.status == :under_way { minute + 1 < @deadline }
  claim if result.status == :overdue { minute + 1 >= @deadline }

  // The tug gets the whole burn if it can pay, and otherwise the share that it does pay for. Then
  // it coasts, and has crashed just when it meets the ground.
  claim identical((result.craft, result.status == :crashed), @pushed(state, burn).coast())

  var next = if burn is some(planned) { @fire(state, planned) } else { state }
  (craft, has_crashed) = next.craft.coast()
  next.craft = craft
  if has_crashed { return State { ..next, status: :crashed } }

  if @flyby == craft.body { next.has_flown_by = true }
  for index, derelict in @derelicts {
    if not next.in_tow[index] and is_alongside(craft, derelict.orbit) { next.in_tow[index] = true }
  }

  next.status = if @has_all_in_tow(next) and is_alongside(craft, yard) {
    :delivered
  } else if minute + 1 >= @deadline {
    :overdue
  } else {
    :under_way
  }

  next
}
