// Short ways to write records in tests. A date such as "02-15" is in 2026.
import json
import time { Date }
import ./calendar { Span }
import ./pages { Count, Pages }
import ./records {
  Addition, Amendment, Change, Contract, Correction, Factor, Machine, Move, Name, Positive, Price,
  Prices, Reading, Records, Replacement, Resize, Retirement,
}

pub fn date(month_and_day: Text) -> Date {
  Date.read("2026-{month_and_day}") else panic("not a date")
}

pub fn span(from: Text, until: Text) -> Span {
  Span { from: date(from).day_number(), until: date(until).day_number() }
}

pub fn added(
  on: Text,
  serial: Name,
  group: Name,
  department: Name,
  black: Count = 0,
  color: Count = 0,
) -> Change {
  :added(Addition {
    date: date(on),
    serial,
    group,
    department,
    monthly_allowance: Pages { black, color },
  })
}

pub fn moved(on: Text, serial: Name, group: Name, department: Name) -> Change {
  :moved(Move { date: date(on), serial, group, department })
}

pub fn retired(on: Text, serial: Name) -> Change { :retired(Retirement { date: date(on), serial }) }

pub fn replaced(on: Text, serial: Name, by: Name, collected: Text? = none) -> Change {
  :replaced(Replacement { date: date(on), serial, by, collected: collected.map(day => date(day)) })
}

pub fn resized(on: Text, serial: Name, black: Count = 0, color: Count = 0) -> Change {
  :resized(Resize { date: date(on), serial, monthly_allowance: Pages { black, color } })
}

pub fn reading(on: Text, black: Count, color: Count) -> Reading {
  Reading { date: date(on), black, color }
}

// Monthly from January 1. An extra page costs a cent in black, and ten in color.
pub fn monthly_contract(group: Name, customer: Name, periods: Positive) -> Contract {
  Contract {
    group,
    customer,
    start: date("01-01"),
    periods,
    overage_price: Prices { black: 0.01, color: 0.1 },
  }
}

// The price of a black page stays at a cent.
pub fn new_price(on: Text, color: Price) -> Amendment {
  Amendment { date: date(on), overage_price: Prices { black: 0.01, color } }
}

pub fn new_allowance(on: Text, color: Count) -> Amendment {
  Amendment { date: date(on), monthly_allowance: Pages { black: 0, color } }
}

pub fn with_periods(periods: Positive, take supplied: Records) -> Records {
  for edit terms in supplied.contracts { terms.periods = periods }
  supplied
}

pub const demo_json: Str = embed "../demo/records.json"
const swap_json: Str = embed "../demo/collection.json"

// A, whose model miscounts, moves from Acme's north to Birch's south on February 1, and B replaces
// it on March 16. C prints in north until it's retired on March 1.
pub fn the_demo() -> Records {
  json.decode_strict<Records>(demo_json) catch _ { panic("the demo is valid") }
}

// The demo with two differences. Its contracts are out of order, with south first. And C is never
// retired, so its allowance lasts through March, and it's unread on April 1.
pub fn untidy_demo() -> Records {
  var supplied = the_demo()
  supplied.contracts.reverse()
  supplied.history.retain(change => change is not :retired(_))
  supplied
}

// N replaces Acme's M on January 22, and inherits its allowance of 100 color pages. M prints 10
// color pages a day until it's collected on February 11.
pub fn the_swap() -> Records {
  json.decode_strict<Records>(swap_json) catch _ { panic("the swap is valid") }
}

// Half of M's color pages were really black.
pub fn corrected_swap() -> Records {
  Records { ..the_swap(), corrections: [Correction { model: "CX", factor: 0.5 }] }
}

// The corrected swap as it was resettled after one month, and with another factor after two.
pub fn swap_in_january() -> Records { with_periods(1, corrected_swap()) }

pub fn swap_through_february() -> Records {
  var supplied = with_periods(2, corrected_swap())
  supplied.corrections[0].factor = 0.25
  supplied
}

// M's black counts were typed as color, and its color counts as black.
pub fn swap_with_kinds_exchanged() -> Records {
  var supplied = the_swap()
  for edit counters in supplied.machines[0].readings {
    swap(edit counters.black, edit counters.color)
  }

  supplied
}

// The first contract's customer is spelled ACME.
pub fn respelled(take supplied: Records) -> Records {
  supplied.contracts[0].customer = "ACME"
  supplied
}

// The swap, but the allowance is the group's own, so it stays whatever happens to the machines.
pub fn swap_with_group_allowance(collected: Text? = "02-11") -> Records {
  var supplied = the_swap()
  supplied.contracts[0].monthly_allowance = Pages { black: 0, color: 100 }
  supplied.history = [added("01-01", "M", "north", "Sales"), replaced("01-22", "M", "N", collected)]
  supplied
}

// Acme's one machine, M, prints 1,000 black pages in January, which use up that allowance. Its
// color allowance is 100.
pub fn one_month(factor: Factor, color: Count = 200, department: Name = "Sales") -> Records {
  Records {
    contracts: [monthly_contract("north", "Acme", 1)],
    machines: [
      Machine {
        serial: "M",
        model: "CX",
        readings: [reading("01-01", 0, 0), reading("02-01", 1000, color)],
      },
    ],
    history: [added("01-01", "M", "north", department, 1000, 100)],
    corrections: [Correction { model: "CX", factor }],
  }
}

// Birch is just like Acme, but prints 100 color pages.
pub fn one_month_with_birch(factor: Factor) -> Records {
  var both = one_month(factor)
  both.contracts.push(monthly_contract("south", "Birch", 1))
  both.machines.push(Machine { ..one_month(factor, 100).machines[0], serial: "N" })
  both.history.push(added("01-01", "N", "south", "Sales", 1000, 100))
  both
}

// Acme's one machine, M, counts these color pages in January, February and March. Its allowance is
// 1,000 black pages and 100 color ones.
pub fn three_months(color: [Count; 3] = [0, 0, 0]) -> Records {
  readings = List.filled_by(4, done => reading("0{done + 1}-01", 0, color[..done].sum()))
  Records {
    contracts: [monthly_contract("north", "Acme", 3)],
    machines: [Machine { serial: "M", model: "CX", readings }],
    history: [added("01-01", "M", "north", "Sales", 1000, 100)],
  }
}

// A quarter of M's color pages were really black, and their price rises twice.
pub fn two_price_rises() -> Records {
  var supplied = three_months([200, 200, 200])
  supplied.contracts[0].amendments = [new_price("03-01", 0.15), new_price("01-15", 0.12)]
  supplied.corrections = [Correction { model: "CX", factor: 0.25 }]
  supplied
}

// Acme has two machines, and each prints `black` pages at a cent apiece.
pub fn two_machines(black: Count, second_group: Name) -> Records {
  readings: List<Reading> = [reading("01-01", 0, 0), reading("02-01", black, 0)]
  Records {
    contracts: [monthly_contract("north", "Acme", 1), monthly_contract("south", "Acme", 1)],
    machines: [
      Machine { serial: "A", model: "CX", readings },
      Machine { serial: "B", model: "CX", readings },
    ],
    history: [added("01-01", "A", "north", "Sales"), added("01-01", "B", second_group, "Sales")],
  }
}
