// The whole state of the program, and the moves between its screens.
import extra/term_ui as ui
import ./archive { Archive }
import ./books { rescue_fee }
import ./career { Career }
import ./cockpit { Cockpit, WayOut }
import ./debrief
import ./help
import ./logbook { newest }
import ./mission { Mission }
import ./office { Office }
import ./question
import ./replay { Replay }
import ./show
import ./throttle { Throttle }
import ./widgets { is_backspace, is_typed }

// The last three are about the career's mission. The archive keeps the office as it was left, if
// that's where the player came from.
type Screen =
  | office(Office)
  | archive(Archive, behind: Office?)
  | flying(Cockpit)
  | debrief
  | replay(Replay)

pub type App { pub readonly career: Career, screen: Screen, help_page: help.Page? = none }
  claim suits(@screen, @career)

spec fn suits(screen: Screen, career: Career) -> Bool {
  match screen {
    :office(_) => career.mission is none and career.run is none
    :archive(visit, _) => visit.suits(career)
    :flying(_) => career.mission is some(mission) and not mission.is_over()
    :debrief | :replay(_) => career.mission is some(mission) and mission.is_over()
  }
}

pub fn App.new(career: Career) -> App { App { career, screen: screen_for(career) } }

fn screen_for(career: Career) -> Screen {
  claim suits(result, career)

  if career.run is not none { return :archive(Archive.new(career), none) }
  mission = career.mission else return :office(Office.new(career))
  if mission.is_over() { :debrief } else { :flying(Cockpit.new(mission.flight)) }
}

fn mission_of(career: Career) -> read Mission {
  career.mission else panic("this screen has a mission")
}

// Draws the screen and handles its keys. This runs several times for each event, so the state may
// change only in answer to a key or a timer.
pub fn App.run(edit self) {
  // The tug flies only the minutes that the throttle has just given out for its own flight.
  claim Career.fly.calls.size <= 1
  claim before Career.fly(career, minutes) {
    career.mission is some(mission)
      and last Throttle.beat(_, flight) returned allowed
      and allowed == minutes
      and identical(flight, mission.flight)
  }

  // So does the simulator's, and only until its run is over.
  claim Career.fly_run.calls.size <= 1
  claim before Career.fly_run(career, minutes) {
    career.run is some(run)
      and not run.flight.is_over()
      and last Throttle.beat(_, flight) returned allowed
      and allowed == minutes
      and identical(flight, run.flight)
  }

  // Nothing that's done in the logbook or the simulator changes the books.
  claim if old @screen is :archive(_, _) { @career.books == old @career.books }

  // Each of these takes a yes to the question that was just asked, which only y gives.
  claim before Throttle.say_yes(_) { last question.ask returned :yes }
  claim before Career.sign(_, _) { last question.ask returned :yes }
  claim before Career.give_up(_) { last question.ask returned :yes }
  claim before Career.wait_a_day(_) { last question.ask returned :yes }

  // A yes waits just one day.
  claim Career.wait_a_day.calls.size <= 1

  // The job that's signed is the one that the question is about.
  claim before Career.sign(_, contract) {
    last office.draw_terms(asked) returned _ and identical(asked.contract, contract)
  }

  // A job that's over isn't flown any further, and one that isn't can't be settled.
  claim before Career.fly(career, _) { career.mission is some(mission) and not mission.is_over() }
  claim before Career.settle(career) { career.mission is some(mission) and mission.is_over() }

  // The career is never started afresh.
  claim Career.new never called

  is_done = match edit @screen {
    :office(desk) => {
      desk.run(edit @career)
      has_signed = @career.mission is not none
      if not has_signed and is_typed("l") { @screen = :archive(Archive.new(@career), desk) }
      has_signed
    }
    :archive(visit, behind) => {
      if visit.run(edit @career) { @screen = :office(behind else Office.new(@career)) }
      false
    }
    :flying(cockpit) => run_flight(edit cockpit, edit @career)
    :debrief => {
      @run_debrief()
      false
    }
    :replay(playing) => {
      exit = playing.run()
      if exit is some(:take_over(minute)) {
        @career.settle()
        @career.take_over(newest, minute)
      }

      exit is not none
    }
  }

  if is_done { @screen = screen_for(@career) }
  quit_at_q()
  if is_typed("?") { @open_help() }
  if @help_page is some(page) { @help_page = help.run(page) }
}

// An open dialog would keep an ordinary shortcut from getting the key.
fn quit_at_q() {
  ui.intercept_keys(event => {
    is_q = event is :key(:char('q'), :plain)
    if is_q { ui.quit() }
    is_q
  })
}

fn App.open_help(edit self) {
  match edit @screen {
    :flying(cockpit) => cockpit.pause()
    :replay(playing) => playing.pause()
    :archive(visit, _) => visit.pause()
    :office(_) | :debrief => {}
  }

  @help_page = match @screen {
    :office(_) => :lessons
    :archive(visit, _) if visit.is_at_the_entries() => :logbook
    else => :keys
  }
}

const giving_up = WayOut {
  title: "Give up this job?",
  warning: "The Yard will fetch you for {show.credits(rescue_fee)}, and show you a route that works.",
  action: "give up",
}

// Returns true when it's time for another screen.
fn run_flight(edit cockpit: Cockpit, edit career: Career) -> Bool {
  proved require career.mission is some(mission) and not mission.is_over()

  claim career.mission is some(mission) and result == mission.is_over()

  if is_backspace() { cockpit.refuse_to_rewind() }
  flight = mission_of(career).flight
  match cockpit.run(flight, show.names(flight.job), giving_up) else return false {
    :replan(plan) => career.replan(plan)
    :fly(minutes) => career.fly(minutes)
    :leave => career.give_up()
  }

  mission_of(career).is_over()
}

fn App.run_debrief(edit self) {
  proved require @screen is :debrief

  mission = mission_of(@career)
  debrief.draw(mission, @career.books)
  if is_typed("r") { @screen = :replay(Replay.new(mission.contract)) }
  is_flown_again = is_typed("f")
  if is_flown_again or ui.is_pressed(:enter) {
    @career.settle()
    if is_flown_again { @career.start_run(newest) }
    @screen = screen_for(@career)
  }
}
