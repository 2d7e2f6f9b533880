// The screen for flying, and its keys. A real job and a run in the simulator both use all of it, by
// `Cockpit.run`. A route that's being watched only uses the parts that look around and run time.
import extra/term_ui as ui
import ./camera { Camera }
import ./chart
import ./flight { Flight, Plan }
import ./instruments
import ./planner { Edit, Planner, Refusal, Step }
import ./question { ask }
import ./show { Span, caution, danger }
import ./throttle { Throttle }
import ./widgets { is_typed, key_row }

// Why the last key did nothing, or less than it was asked to.
type Notice = edit_refused(Refusal) | cant_rewind | nowhere_to_jump | stopped_short

fn Notice.message(self) -> Str {
  match self {
    :edit_refused(refusal) => refusal.message
    :cant_rewind => "Only the simulator can rewind."
    :nowhere_to_jump => "Move the cursor ahead first, and j jumps to it."
    :stopped_short =>
      "Stopped an hour before the end, for a last chance. Press j and then y to go on."
  }
}

pub type Cockpit {
  pub readonly planner: Planner,
  pub readonly throttle: Throttle = Throttle.new(),
  camera: Camera = Camera.new(),
  notice: Notice? = none,
  // The question that g asks is open. The one about a crash or the deadline is kept in the
  // throttle's mode instead, since its yes has to hold for one path, and only until time stops.
  is_asking_to_leave: Bool = false,
}
  // A jump that's waiting for a yes can't be left beyond the cursor.
  claim if @throttle.leg() is some(leg) and leg.is_jump { leg.until <= @planner.cursor }

pub fn Cockpit.new(flight: Flight) -> Cockpit {
  var fresh = Planner.new()
  fresh.move_to(flight, flight.now)
  Cockpit { planner: fresh }
}

// What the cockpit wants done to the flight.
pub type Request = fly(Size) | replan(Plan) | leave

// The words of the question that g asks.
pub data WayOut { title: Text, warning: Text, action: Text }

// Draws the cockpit of a flight that the player plans, and handles its keys.
pub fn Cockpit.run(edit self, flight: Flight, title: Str, way_out: WayOut) -> Request? {
  @draw(flight, title)
  @draw_notice_or(instruments.advice(flight, @planner.cursor, @planner.target(flight)))
  @draw_planning_keys()
  if @ask_about_leaving(way_out) { return :leave }
  @watch(flight) else @plan(flight)
}

pub fn Cockpit.pause(edit self) { @throttle.pause() }

// Call this once the flight has been rewound. The edits that could be undone still can be, since
// they were all to burns that are ahead.
pub fn Cockpit.follow_back(edit self, flight: Flight) {
  claim @throttle.mode == :paused and @planner.cursor == flight.now

  @throttle.pause()
  @planner.move_to(flight, flight.now)
}

pub fn Cockpit.refuse_to_rewind(edit self) { @notice = :cant_rewind }

pub fn Cockpit.toggle_time(edit self, flight: Flight) {
  if @throttle.is_running() { @throttle.pause() } else { @throttle.start(flight, @planner.cursor) }
}

// While time runs, the cursor counts as on the tug, even before the first beat has put it there.
fn Cockpit.start_jump(edit self, flight: Flight) {
  if @throttle.is_running() or @planner.cursor <= flight.now {
    @notice = :nowhere_to_jump
  } else {
    @throttle.start(flight, @planner.cursor, is_jump: true)
  }
}

// Draws everything but the rows of keys.
pub fn Cockpit.draw(self, flight: Flight, title: Str) {
  (cursor, target) = (@planner.cursor, @planner.target(flight))
  @top_bar(flight, title)
  ui.row(height: :fill, gap: 1, () => {
    ui.canvas((edit frame) => {
      chart.draw(edit frame, flight, cursor, target, @camera.shot(flight, cursor, target))
    })

    ui.canvas(width: :fixed(instruments.width), (edit frame) => {
      for row, span in instruments.readings(flight, cursor, target, frame.rows) {
        frame.put(0, row, span.text, span.style)
      }
    })
  })
}

fn Cockpit.top_bar(self, flight: Flight, title: Str) {
  time = if @throttle.is_running() {
    "▶ {@throttle.warp.title}"
  } else {
    "paused ({@throttle.warp.title})"
  }

  left = show.duration(flight.job.deadline - flight.now)
  widgets.bar(title, "{time}   now {show.duration(flight.now)}   due in {left}")
}

pub fn Cockpit.draw_notice_or(self, usual: Span) {
  span = if @notice is some(notice) {
    Span { text: notice.message(), style: caution }
  } else {
    usual
  }

  ui.label(span.text, style: span.style)
}

// Handles the keys that look around and run time.
pub fn Cockpit.watch(edit self, flight: Flight) -> Request? {
  // A jump never goes past the cursor, and leaves time stopped.
  claim if Cockpit.jump called and result is some(:fly(minutes)) {
    (minutes == 0 or flight.now + minutes <= @planner.cursor) and @throttle.mode == :paused
  }

  ui.intercept_keys(_ => {
    @notice = none
    false
  })

  @look(flight)
  if is_typed(" ") { @toggle_time(flight) }
  if is_typed("j") { @start_jump(flight) }
  if is_typed(">") { @throttle.shift(1) }
  if is_typed("<") { @throttle.shift(-1) }
  if @throttle.mode is :asking(_) { @ask_about_ending(flight) }
  if @throttle.is_jumping() { return :fly(@jump(flight)) }
  if @throttle.is_running() and ui.every("time", @throttle.warp.beat) {
    return :fly(@run_time(flight))
  }

  none
}

// Returns the minutes of the whole jump. The cursor stays where it is.
fn Cockpit.jump(edit self, flight: Flight) -> Size {
  proved require @throttle.is_jumping()

  minutes = @throttle.beat(flight)
  @planner.forget_edits()
  if flight.now + minutes < @planner.cursor { @notice = :stopped_short }
  minutes
}

// Returns the minutes of one beat. The cursor goes along with the tug.
fn Cockpit.run_time(edit self, flight: Flight) -> Size {
  proved require @throttle.mode is :running(leg) and not leg.is_jump

  minutes = @throttle.beat(flight)
  @planner.forget_edits()
  @planner.move_to(flight, flight.now + minutes)
  minutes
}

fn Cockpit.look(edit self, flight: Flight) {
  (cursor, target) = (@planner.cursor, @planner.target(flight))
  if is_typed("+=") or ui.is_pressed(:up) { @camera.zoom_out(-1, flight, cursor, target) }
  if is_typed("-") or ui.is_pressed(:down) { @camera.zoom_out(1, flight, cursor, target) }
  if is_typed("v") { @camera.next_focus() }
  if is_typed("z") { @camera = Camera.new() }
  if is_typed("t") { @planner.next_target(flight) }
  if is_typed("1") { @planner.step = Step.fine }
  if is_typed("2") { @planner.step = Step.medium }
  if is_typed("3") { @planner.step = Step.coarse }

  if ui.is_pressed(:left) { @planner.move(flight, -1) }
  if ui.is_pressed(:right) { @planner.move(flight, 1) }
  if is_typed("[") { @planner.go_to_event(flight, -1) }
  if is_typed("]") { @planner.go_to_event(flight, 1) }
  if is_typed("c") { @planner.go_to_closest_approach(flight) }
  if ui.is_pressed(:tab) { @planner.next_burn(flight) }
  if @planner.cursor != cursor { @throttle.pause() }
}

fn Cockpit.ask_about_ending(edit self, flight: Flight) {
  (end, left) = (flight.outcome(), show.duration(flight.end() - flight.now))
  (title, warning) = if end.status == :crashed {
    ("Crash ahead", "This path hits {end.craft.body.title} in {left}.")
  } else {
    ("Deadline ahead", "This plan runs into the deadline in {left}.\nThe job will be lost.")
  }

  answer = ask(title, yes: "fly", no: "keep planning", () => {
    ui.text(warning, style: danger)
    ui.label("Fly it anyway?")
  })

  if answer == :yes { @throttle.say_yes() }
  if answer == :no { @throttle.pause() }
}

// Handles g, which stops time and asks about leaving the flight. Returns true at a yes.
fn Cockpit.ask_about_leaving(edit self, way_out: WayOut) -> Bool {
  if is_typed("g") {
    @throttle.pause()
    @is_asking_to_leave = true
  }

  if not @is_asking_to_leave { return false }
  answer = ask(way_out.title, yes: way_out.action, no: "keep flying", () => {
    ui.text(way_out.warning, style: caution)
  })

  if answer is not none { @is_asking_to_leave = false }
  answer == :yes
}

const edit_keys: List<(Char, Edit)> = [
  ('b', :place),
  ('w', :push(1, 0)),
  ('s', :push(-1, 0)),
  ('d', :push(0, 1)),
  ('a', :push(0, -1)),
  (',', :slide(-1)),
  ('.', :slide(1)),
  ('m', :match_target),
  ('o', :circle),
  ('x', :remove),
]

// Handles the keys that change the plan. Each stops time, so that the player sees the new path
// before the tug takes it.
fn Cockpit.plan(edit self, flight: Flight) -> Request? {
  claim if result is some(request) { request is :replan(_) and @throttle.mode == :paused }

  plan = edited_plan(edit @planner, flight) catch refusal {
    @notice = :edit_refused(refusal)
    return none
  }

  if plan is not none { @throttle.pause() }
  :replan(try plan)
}

fn edited_plan(edit planner: Planner, flight: Flight) -> Plan? {
  for (key, change) in edit_keys {
    if ui.is_pressed(:char(key)) { return planner.apply(flight, change) }
  }

  if is_typed("u") { planner.undo() } else { none }
}

fn Cockpit.draw_planning_keys(self) {
  key_row([
    ("w s", "forward"),
    ("a d", "out"),
    (", .", "slide"),
    ("m", "match"),
    ("x", "remove"),
    ("1 2 3", "step: {@planner.step.title}"),
  ])
  key_row([
    ("← → []", "cursor"),
    ("j", "jump"),
    ("c", "closest"),
    ("↑ ↓", "zoom"),
    ("Space", "fly"),
    ("< >", "speed"),
    ("?", "help"),
    ("q", "quit"),
  ])
}
