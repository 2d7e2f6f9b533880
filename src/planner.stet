// The cursor that moves along the path, and the edits that are made at it.
import ./craft { Burn, Strength }
import ./flight { Flight, Plan }
import ./forecast { Target }

// How much one key press changes.
pub table Step | strength: Int | minutes: Int | title: Str {
  fine         | 1             | 1            | "0.1 m/s, 1 min"
  medium       | 10            | 10           | "1 m/s, 10 min"
  coarse       | 100           | 60           | "10 m/s, 1 hour"
}

// The numbers are in steps.
pub type Edit =
  | place
  | push(forward: Int, outward: Int)
  | slide(Int)
  | match_target
  | circle
  | remove

// Why an edit wasn't made.
pub table Refusal | message: Str {
  path_ends       | "The path ends here. Move the cursor back."
  no_burn         | "There's no burn at the cursor. Tab finds the next one."
  in_the_way      | "Another burn is at that minute."
  too_strong      | "No tug could make that burn."
  nothing_to_undo | "There's nothing to undo."
}

data Version { plan: Plan, cursor: Int }

pub type Planner {
  pub readonly cursor: Int = 0,
  pub step: Step = :coarse,
  chosen: Target? = none,
  earlier: List<Version> = [],
  // A run of nudges to one burn is undone all at once.
  is_nudging: Bool = false,
}

pub fn Planner.new() -> Planner { Planner {} }

// What was planned before can't be brought back once time has moved.
pub fn Planner.forget_edits(edit self) { (@earlier, @is_nudging) = ([], false) }

// The target that the player chose, or else the next thing that the job needs.
pub fn Planner.target(self, flight: Flight) -> Target {
  targets = forecast.targets(flight.job, flight.at(@cursor))
  if @chosen is some(chosen) and targets.has(chosen) { chosen } else { targets[0] }
}

pub fn Planner.next_target(edit self, flight: Flight) {
  targets = forecast.targets(flight.job, flight.at(@cursor))
  next = (targets.find(@target(flight)) else panic("the target is one of these")) + 1
  @chosen = targets.get(next)
}

pub fn Planner.move_to(edit self, flight: Flight, minute: Int) {
  claim flight.now <= @cursor <= flight.end()

  (@cursor, @is_nudging) = (minute.clamp(flight.now, flight.end()), false)
}

// Goes to the nearest of these minutes in that direction, if there is one.
fn Planner.move_among(edit self, flight: Flight, minutes: [Int], direction: Int) {
  nearest = minutes
    .filter(minute => (minute - @cursor).sign() == direction)
    .min_by(minute => (minute - @cursor).abs())
  if nearest is some(minute) { @move_to(flight, minute) }
}

// Moves by one step, but stops at a burn on the way.
pub fn Planner.move(edit self, flight: Flight, direction: Int) {
  @move_among(flight, flight.burns_ahead() + [@cursor + direction * @step.minutes], direction)
}

// Goes to the next or previous thing of note.
pub fn Planner.go_to_event(edit self, flight: Flight, direction: Int) {
  minutes = forecast.marks(flight).map(mark => mark.minute)
    + forecast.turns(flight, forecast.horizon(flight, @cursor)).map(turn => turn.minute)
    + [flight.now]
  @move_among(flight, minutes, direction)
}

pub fn Planner.next_burn(edit self, flight: Flight) {
  burns = flight.burns_ahead()
  if (burns.first_where(minute => minute > @cursor) else burns.first()) is some(minute) {
    @move_to(flight, minute)
  }
}

pub fn Planner.go_to_closest_approach(edit self, flight: Flight) {
  @move_to(flight, forecast.closest_approach(flight, @target(flight), @cursor).minute)
}

// Returns the plan after this edit, for the caller to give to the flight.
pub fn Planner.apply(edit self, flight: Flight, change: Edit) -> Plan {
  edited = @edited(flight, change)
  is_nudge = change is :push(_, _) | :slide(_)
  if not (is_nudge and @is_nudging) {
    @earlier.push(Version { plan: flight.plan, cursor: @cursor })
  }

  (@cursor, @is_nudging) = (edited.cursor, is_nudge)
  edited.plan
}

// Returns the plan from before the last edit.
pub fn Planner.undo(edit self) -> Plan {
  version = @earlier.pop() else fail Refusal.nothing_to_undo
  (@cursor, @is_nudging) = (version.cursor, false)
  version.plan
}

fn Planner.edited(self, flight: Flight, change: Edit) -> Version {
  if @cursor == flight.end() { fail Refusal.path_ends }
  var plan = flight.plan, cursor = @cursor
  craft = flight.at(cursor).craft
  present = plan.swap_remove(cursor)
  burn = present else Burn {}
  match change {
    :place => plan[cursor] = burn
    :push(forward, outward) => plan[cursor] = Burn {
      forward: @pushed(burn.forward, forward),
      outward: @pushed(burn.outward, outward),
    }
    :slide(steps) => {
      if present is none { fail Refusal.no_burn }

      // Without this burn, the path may end sooner or later than it does now.
      last = Flight.new(flight.job, plan).end() - 1
      cursor = (cursor + steps * @step.minutes).clamp(flight.now, last)
      if plan.has(cursor) { fail Refusal.in_the_way }
      plan[cursor] = burn
    }
    :match_target => {
      other = @target(flight).at(flight.job, craft.time)
      plan[cursor] = craft.matching_burn(other) else fail Refusal.too_strong
    }
    :circle => plan[cursor] = craft.circling_burn() else fail Refusal.too_strong
    :remove => if present is none { fail Refusal.no_burn }
  }

  Version { plan, cursor }
}

fn Planner.pushed(self, strength: Strength, steps: Int) -> Strength {
  Strength.of(strength + steps * @step.strength) else fail Refusal.too_strong
}
