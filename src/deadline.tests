// The last hour before the deadline, in the whole game.
import sim
import ./career { Career }
import ./flight { Plan }
import ./games { game, job_or_run, osprey }
import ./keyboard { backspace, escape, right }
import ./samples { crashing_plan, sample_career }
import ./save_format
import ./screens { amounts_on, dialog_on }

const question = "The job will be lost."

test "a second j asks before the deadline passes, in a job and in the simulator" {
  var playing = osprey(Map())
  for ending in ["the client has gone elsewhere", "only a delivery counts"] {
    stopped = playing.press("]j")
    expect stopped.contains("now 2d 9h00") and dialog_on(stopped).is_empty()

    asking = playing.press("j")
    expect dialog_on(asking) == [
      "This plan runs into the deadline in 1h00.",
      question,
      "Fly it anyway?",
      "y fly n keep planning",
    ]
    expect playing.press("jj  \r{backspace}") == asking
    playing.beat(5)

    declined = playing.press("n")
    expect declined.contains("paused (1 h/s)   now 2d 9h00") and dialog_on(declined).is_empty()
    expect declined.contains("CURSOR 2d 10h00")

    ended = playing.press("jy")
    expect ended.contains("The deadline passed at 2d 10h00") and ended.contains(ending)
    if playing.app.career.run is none { expect amounts_on(ended).last() == "Total -790 cr" }
    _ = playing.press("f")
  }
}

test "a Space that comes just after time has stopped itself asks, and again after a restart" {
  var playing = osprey(Map())
  stopped = playing.fly(">>> ")
  expect stopped.contains("now 2d 9h00") and dialog_on(stopped).is_empty()
  expect playing.fly(" ").contains(question)

  var again = playing.restarted()
  expect again.press("").contains("now 2d 9h00") and dialog_on(again.press("")).is_empty()
  expect again.press(" ").contains(question)
}

test "n or Esc changes nothing, and a yes to the deadline holds only until time stops" {
  var playing = job_or_run(Map())
  _ = playing.fly(">>> ")
  (before, career) = (playing.press("<<<2" + right), playing.app.career)
  expect playing.press(each(" ", "j")).contains(question)
  expect playing.press(each("n", escape)) == before and playing.app.career == career

  expect playing.press("jy").contains("paused (1 h/s)   now 2d 1h10")
  expect playing.press(right + "j").contains(question)
  expect playing.press("n y").contains("▶")
  playing.beat(1)
  expect playing.press(" ").contains("paused (1 h/s)   now 2d 1h13")
  expect playing.press(" ").contains(question)
}

// The career as it opens at this minute of this plan, once its save has been given this deadline.
fn with_deadline(career: Career, deadline: Int, plan: Plan, minute: Size) -> Career {
  signed = career.mission?.contract.job.deadline else panic("it has a job")
  var changed = save_format.decode(
    save_format.encode(career).replace("\"deadline\":{signed}", "\"deadline\":{deadline}")
  )
  changed.replan(plan)
  changed.fly(minute)
  changed
}

test "a plan that delivers in the last hour isn't asked about" {
  signed = osprey(Map()).app.career
  route = signed.mission?.contract.route else panic("it has a job")
  var playing = game(with_deadline(signed, each(1830, 1812), route, 1800))
  debrief = playing.fly(each(" ", "\t" + right + "j"))
  expect debrief.contains("Delivered in 1d 6h12") and amounts_on(debrief).last() == "Total 1,986 cr"
}

test "a plan that crashes in the last hour is asked about once, as a crash" {
  plan = Map.of_pairs(crashing_plan().map((minute, burn) => (minute + 1000, burn)))
  var playing = game(with_deadline(sample_career(), 1170, plan, 1120))
  asking = playing.press(" ")
  expect asking.contains("This path hits Ondra") and not asking.contains(question)
  expect playing.fly("y").contains("The tug hit Ondra")
}

test "the help says that the deadline is asked about" {
  var playing = osprey(Map())
  expect playing.press("?").contains("before you fly toward a crash, or run into the deadline.")
}

// The keys that start, stop or answer for time, or move the cursor or the plan under it.
const keys: List<Text> = [" ", "j", "y", "n", escape, "]", right, "<", "w", "u", "g", backspace]

test "whatever is pressed, no deadline passes unless y has been pressed to a question about it" (
  choices: List<u8>,
) {
  var playing = job_or_run(Map()), has_said_yes = false
  var screen = playing.fly(sim.one_of([">>>", ">>> ", "]]]j"]))
  for choice in choices.first_items(20) {
    key = keys[choice % keys.size]
    if key == "y" and dialog_on(screen).any(row => row.contains("deadline")) { has_said_yes = true }
    _ = playing.press(key)
    playing.beat(choice / 128)
    screen = playing.press("")
    if screen.contains("The deadline passed") { expect has_said_yes }
    if not screen.contains("due in") { break }
    if screen.contains("paused") { has_said_yes = false }
  }
}
