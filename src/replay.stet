// Shows the route that a contract was certified with. It's a flight of its own, and can't be
// edited.
import extra/term_ui as ui
import ./cockpit { Cockpit }
import ./contract { Contract }
import ./flight { Flight }
import ./show { Span, good }
import ./widgets { is_typed, key_row }

pub type Replay { flight: Flight, cockpit: Cockpit }

pub fn Replay.new(contract: Contract) -> Replay { Replay.of(contract.demonstration()) }

fn Replay.of(flight: Flight) -> Replay {
  var cockpit = Cockpit.new(flight)
  cockpit.toggle_time(flight)
  Replay { flight, cockpit }
}

pub fn Replay.pause(edit self) { @cockpit.pause() }

pub type Exit = back | take_over(minute: Size)

// Draws the replay and handles its keys. Returns how the player leaves it, when they do.
pub fn Replay.run(edit self) -> Exit? {
  @cockpit.draw(@flight, "The Yard's route")
  verb = if @flight.is_over() { "Delivered" } else { "This route delivers" }
  spare = show.kg(@flight.outcome().fuel)
  summary = "{verb} at {show.duration(@flight.end())}, with {spare} to spare."
  @cockpit.draw_notice_or(Span { text: summary, style: good })
  key_row([
    ("Space", "pause"),
    ("< >", "speed"),
    ("← → []", "cursor"),
    ("j", "jump"),
    ("↑ ↓", "zoom"),
  ])
  key_row([("r", "again"), ("f", "take over the controls in the simulator"), ("Enter", "back")])
  if @cockpit.watch(@flight) is some(:fly(minutes)) { @flight.fly(minutes) }
  if is_typed("r") { self = Replay.of(Flight.new(@flight.job, @flight.plan)) }
  if is_typed("f") { return :take_over(@flight.now) }
  if ui.is_pressed(:enter) or ui.is_pressed(:escape) { :back } else { none }
}
