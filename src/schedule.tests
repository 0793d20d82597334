import ./samples { date, monthly_contract, new_allowance, new_price, span }

fn schedule_with(amendments: [Amendment]) -> Schedule {
  Schedule(Contract { ..monthly_contract("north", "Acme", 3), amendments })
}

test "each term lasts until a later amendment gives that term again" {
  schedule = schedule_with([
    Amendment { ..new_price("01-20", 0.3), monthly_allowance: Pages { black: 7, color: 0 } },
    new_price("01-05", 0.2),
    new_price("01-15", 0),
    new_allowance("01-10", 100),
  ])
  days = ["01-04", "01-05", "01-14", "01-15", "01-19", "01-20", "12-31"]
  expect days.map(day => schedule.price_on(date(day).day_number()).color)
    == [0.1, 0.2, 0.2, 0, 0, 0.3, 0.3]
  expect schedule.page_days(:color, span("01-01", "02-01")) == 10 * 100
  expect schedule.page_days(:color, span("01-12", "01-17")) == 5 * 100
  expect schedule.page_days(:black, span("01-01", "02-01")) == 12 * 7
}

test "an empty or repeated amendment is refused even after the last period" {
  late = new_price("12-01", 0.2)
  expect schedule_with([Amendment { date: late.date }]) fails :empty_amendment("north", _)
  expect schedule_with([late, new_price("02-01", 0.2), late]) fails :repeated_amendment("north", _)
}
