test "interest follows the debt, up to the size of the loan" {
  expect Books { seed: 0, debt: 0 }.daily_interest() == 0
  expect Books { seed: 0, debt: 30_000 }.daily_interest() == 60
  expect Books { seed: 0, debt: 900_000 }.daily_interest() == 120
}
