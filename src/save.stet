// The saved form of a career. A flight is saved as its burns and its minute, and flown again when
// it's read, so a file can't put the tug anywhere that it couldn't be.
import json { Json }
import ./career { Books, Career }
import ./contract { Contract, Pay }
import ./flight { Plan }
import ./job { Job }

data SavedMission { job: Job, route: Plan, pay: Pay, plan: Plan, now: Size, is_given_up: Bool }
data Saved { books: Books, mission: SavedMission? }
Saved is Json { is_saved = true }

pub data ImpossibleMission {}

ImpossibleMission is Shown {
  fn text(self) -> LogLine { "its job isn't one that could have been signed and flown" }
}

pub fn encode(career: Career) -> Text {
  mission = career.mission.map(current => SavedMission {
    job: current.contract.job,
    route: current.contract.route,
    pay: current.contract.pay,
    plan: current.flight.plan,
    now: current.flight.now,
    is_given_up: current.is_given_up,
  })

  json.encode(Saved { books: career.books, mission }) + "\n"
}

pub fn decode(bytes: [u8]) -> Career {
  saved = json.decode_saved<Saved>(bytes)
  var career = Career.new(saved.books)
  if saved.mission is some(mission) {
    signed = Contract.certify(mission.job, mission.route, mission.pay)
      else fail ImpossibleMission {}
    if not career.can_sign(signed) { fail ImpossibleMission {} }
    career.sign(signed)
    career.replan(mission.plan)
    career.fly(mission.now)
    if mission.is_given_up { career.give_up() }
    if career.mission?.flight.now != mission.now { fail ImpossibleMission {} }
  }

  career
}
