import ./craft { Burn }
import ./flight { Plan }
import ./samples { crashing_plan, sample_job, sample_route }

fn rows_for(plan: Plan, cursor: Int, rows: Int = 20) -> List<Text> {
  readings(Flight.new(sample_job(), plan), cursor, :derelict(0), rows).map(span => span.text)
}

fn advice_for(plan: Plan, cursor: Int, target: Target = :derelict(0)) -> Text {
  advice(Flight.new(sample_job(), plan), cursor, target).text
}

fn sample_burns(count: Int) -> Plan {
  Map.of_pairs(sample_route().map((minute, burn) => (minute, burn)).first_items(count))
}

test "the readings for a finished plan" {
  expect rows_for(sample_route(), 60) == [
    "FUEL ███▒▒▒▒▒▒▒▒▒▒▒ 1,400 kg",
    " leaves 215 kg, 117 m/s",
    "CURSOR 1h00, 5,400 kg",
    " Ondra 3,500 km",
    " orbit 3,500 to 8,502 km",
    " ◆ fwd 169.5 out 0.0 m/s",
    "TARGET Relay 7",
    " Ondra 8,500 km",
    " × 29 km at 8h20",
    "   29 ahead, 2 above",
    "   passing at 2 m/s",
    "AHEAD",
    "     1h00 burn 169.5 m/s",
    "     8h19 burn 142.2 m/s",
    "     8h20 catch Relay 7",
    "    10h19 burn 142.2 m/s",
    "    17h38 burn 169.5 m/s",
    "    17h39 deliver",
  ]
}

test "a crash stays in the list, however many burns come first" {
  var plan = crashing_plan()
  for minute in 0..40 { plan[minute] = Burn {} }
  rows = rows_for(plan, 20, 16)
  expect rows.size == 16 and rows[15].ends_with("CRASH into Ondra")
  expect rows.any(row => row.contains("0h20 burn"))
}

test "a burn that can't be paid for is pointed out" {
  plan = Map.of_pairs([(5, Burn { forward: 20_000 })])
  expect rows_for(plan, 0).has("     0h05 burn, out of fuel")
  expect advice_for(plan, 0).contains("fuel runs out")
}

test "the advice leads through a first job" {
  expect advice_for(Map(), 0).starts_with("Press w")
  expect advice_for(Map.of_pairs([(0, Burn { forward: 1700 })]), 0).contains("Slide")
  expect advice_for(sample_burns(2), 600, :home).starts_with("Press s")
  expect advice_for(sample_burns(1), 60).contains("Press c")
  expect advice_for(sample_burns(1), 499).contains("Press m")
  expect advice_for(sample_burns(2), 499).starts_with("This plan catches Relay 7")
  expect advice_for(sample_route(), 0).starts_with("This plan delivers at 17h39, with 215 kg")
  expect advice_for(crashing_plan(), 0).starts_with("CRASH into Ondra at ")
  expect advice_for(Map(), 0, :moon(:pell)).starts_with("Stretch the path out to Pell")
}
