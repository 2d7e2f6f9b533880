// The pages that ? shows. Each fits on a screen of 80 by 24.
import extra/term_ui as ui

pub type Page = keys | lessons | logbook

const keys = """
  PLAN                                LOOK
  ← →    move the cursor              ↑ ↓ + -  zoom
  [ ]    to the last or next event    v        look at the cursor, or a body
  c      to the closest approach      z        fit the map to the path again
  Tab    to the next burn             t        choose another target
  b      place an empty burn
  w s    burn forward or backward     FLY
  d a    burn outward or inward       Space    run or stop time
  , .    slide it earlier or later    j        jump straight to the cursor
  1 2 3  small, medium or big steps   < >      slower or faster
  m      match the target's speed     g        give up, and see a route
  o      make the orbit a circle      q        save and quit
  x u    remove the burn, or undo     Backspace  rewind, in the simulator
  Space and j ask before you fly toward a crash, or run into the deadline.

  The map shows the sky as it will be at the cursor's time.
  ▲ the tug now    △ the cursor    ◆ a burn    X a crash    ⌂ the Yard
  ■ a derelict     × the closest approach      ○ the target at that time
  """

const lessons = """
  CATCHING  Come within 100 km of a derelict, at under 10 m/s, and the
  grapple does the rest. Dock at the Yard in the same way, with all in tow.

  CROSSING  A forward burn raises the far side of your orbit, and a backward
  one lowers it. Just touch the target's orbit, slide the burn until × is
  in reach, and press c and then m. Use smaller steps as you get closer.

  WAITING A LAP  If the orbits touch but you're early or late, burn where
  they touch. A bigger lap takes longer, so resize it until you meet.

  MOONS  Inside its dotted ring, only the moon pulls. To stay, pass low and
  counterclockwise, and brake at the low point. To go home, leave against
  the moon's motion. Passing behind a moon throws you outward for free.

  FUEL  Whatever you tow makes each burn dearer, so save most of the tank
  for the way home. Planning is free, and time only runs when you say.

  NEW JOBS  On the board, n and then y waits a day, which costs its interest.
  """

const logbook = """
  THE LOGBOOK has the last 50 jobs that you've settled.
  l          open it, from the board
  ↑ ↓        choose an entry
  r          watch the Yard's route
  Esc        go back to the board

  THE SIMULATOR flies one again, just as you signed it, and costs nothing.
  f          on an entry or the debrief, start with your own plan
  f          while watching a route, take over its controls
  Backspace  rewind to the last burn that has fired
  g          drop the run, and go to the logbook

  YOUR BEST is the least fuel that you've burned in delivering a job, for
  real or in the simulator. If it has a flyby, you have to make that too.
  A run that took over the Yard's route never counts.
  """

// Returns the page to show next, or none to close it.
pub fn run(page: Page) -> Page? {
  (title, text, other) = match page {
    :keys => ("Keys in flight", keys, Page.lessons)
    :lessons => ("How to fly", lessons, Page.logbook)
    :logbook => ("Logbook and simulator", logbook, Page.keys)
  }

  var next: Page? = page
  ui.dialog("help", title, width: :fixed(80), gap: 1, () => {
    ui.text(text)
    if ui.is_pressed(:char('?'), help: "next page") { next = other }
    if ui.is_pressed(:enter, help: "close") or ui.is_pressed(:escape) { next = none }
    ui.key_help()
  })

  next
}
