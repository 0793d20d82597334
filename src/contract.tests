import ./records { Change }
import ./samples { added, date, monthly_contract, moved, replaced, retired, span }

fn north() -> Contract { monthly_contract("north", "Acme", 3) }

fn black_allowances(contract: Contract, changes: [Change]) -> List<Count> {
  stints = history.replay(changes)
  periods_of(contract)
    .map(period => allowance_for(contract, Schedule(contract), stints, :black, period))
}

test "periods that start on the 31st return to it after February" {
  expect periods_of(Contract { ..north(), start: date("01-31") })
    == [span("01-31", "02-28"), span("02-28", "03-31"), span("03-31", "04-30")]
}

test "a contract can't outlast the calendar" {
  expect periods_of(Contract { ..north(), periods: Int.max_value() }) fails :contract_too_long(
    "north"
  )
  expect periods_of(Contract {
    ..north(),
    months_per_period: Int.max_value(),
  }) fails :contract_too_long("north")
}

test "a machine adds its allowance only for its days in the group" {
  leaves = each(retired("03-11", "A"), moved("03-11", "A", "south", "Sales"))
  expect black_allowances(north(), [added("02-15", "A", "north", "Sales", 310), leaves])
    == [0, 155, 100]
}

test "a quarter has three months of the contract's allowance and the machines'" {
  quarterly = Contract {
    ..north(),
    months_per_period: 3,
    monthly_allowance: pages.Pages { black: 10, color: 0 },
  }

  expect black_allowances(quarterly, [added("04-01", "A", "north", "Sales", 100)]) == [30, 330, 330]
}

test "a replacement on any day leaves the allowance as it was, to the page" {
  swapped = replaced("02-{each(1..=28).zero_pad(2)}", "A", "B")
  expect black_allowances(north(), [added("01-01", "A", "north", "Sales", 101), swapped])
    == [101, 101, 101]
}

test "an allowance that can't be counted is refused" {
  changes = [
    added("01-01", "A", "north", "Sales", Int.max_value()),
    added("01-01", "B", "north", "Sales", 1),
  ]
  expect black_allowances(north(), changes) fails :too_large
}
