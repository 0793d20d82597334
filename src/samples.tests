// Short ways to write records in tests. A date such as "02-15" is in 2026.
import time { Date }
import ./calendar { Span }
import ./pages { Count, Pages }
import ./records {
  Addition, Amendment, Change, Contract, Correction, Factor, Machine, Move, Name, Positive, Price,
  Prices, Reading, Records, Replacement, Resize, Retirement,
}

pub fn date(month_and_day: Text) -> Date {
  Date.read("2026-{month_and_day}") else panic("not a date")
}

pub fn span(from: Text, until: Text) -> Span {
  Span { from: date(from).day_number(), until: date(until).day_number() }
}

pub fn added(
  on: Text,
  serial: Name,
  group: Name,
  department: Name,
  black: Count = 0,
  color: Count = 0,
) -> Change {
  :added(Addition {
    date: date(on),
    serial,
    group,
    department,
    monthly_allowance: Pages { black, color },
  })
}

pub fn moved(on: Text, serial: Name, group: Name, department: Name) -> Change {
  :moved(Move { date: date(on), serial, group, department })
}

pub fn retired(on: Text, serial: Name) -> Change { :retired(Retirement { date: date(on), serial }) }

pub fn replaced(on: Text, serial: Name, by: Name, collected: Text? = none) -> Change {
  :replaced(Replacement { date: date(on), serial, by, collected: collected.map(day => date(day)) })
}

pub fn resized(on: Text, serial: Name, black: Count = 0, color: Count = 0) -> Change {
  :resized(Resize { date: date(on), serial, monthly_allowance: Pages { black, color } })
}

pub fn reading(on: Text, black: Count, color: Count) -> Reading {
  Reading { date: date(on), black, color }
}

// Monthly from January 1. An extra page costs a cent in black, and ten in color.
pub fn monthly_contract(group: Name, customer: Name, periods: Positive) -> Contract {
  Contract {
    group,
    customer,
    start: date("01-01"),
    periods,
    overage_price: Prices { black: 0.01, color: 0.1 },
  }
}

// The price of a black page stays at a cent.
pub fn new_price(on: Text, color: Price) -> Amendment {
  Amendment { date: date(on), overage_price: Prices { black: 0.01, color } }
}

pub fn new_allowance(on: Text, color: Count) -> Amendment {
  Amendment { date: date(on), monthly_allowance: Pages { black: 0, color } }
}

// A, whose model miscounts, moves from Acme to Birch on February 1. B replaces it on March 16.
pub fn two_customers() -> Records {
  Records {
    contracts: [monthly_contract("south", "Birch", 3), monthly_contract("north", "Acme", 3)],
    machines: [
      Machine {
        serial: "A",
        model: "CX",
        readings: [
          reading("01-01", 0, 0),
          reading("02-01", 500, 200),
          reading("03-01", 1500, 600),
          reading("03-16", 2000, 800),
        ],
      },
      Machine {
        serial: "B",
        model: "DX",
        readings: [reading("03-16", 7, 7), reading("04-01", 507, 107)],
      },
      Machine {
        serial: "C",
        model: "DX",
        readings: [reading("01-01", 0, 0), reading("02-01", 0, 100), reading("03-01", 0, 300)],
      },
    ],
    history: [
      added("01-01", "A", "north", "Sales", 1000, 200),
      added("01-01", "C", "north", "Design", 0, 100),
      moved("02-01", "A", "south", "Legal"),
      replaced("03-16", "A", "B"),
    ],
    corrections: [Correction { model: "CX", factor: 0.25 }],
  }
}

// Acme's one machine, M, prints 1,000 black pages in January, which use up that allowance. Its
// color allowance is 100.
pub fn one_month(factor: Factor, color: Count = 200, department: Name = "Sales") -> Records {
  Records {
    contracts: [monthly_contract("north", "Acme", 1)],
    machines: [
      Machine {
        serial: "M",
        model: "CX",
        readings: [reading("01-01", 0, 0), reading("02-01", 1000, color)],
      },
    ],
    history: [added("01-01", "M", "north", department, 1000, 100)],
    corrections: [Correction { model: "CX", factor }],
  }
}

// Birch is just like Acme, but prints 100 color pages.
pub fn one_month_with_birch(factor: Factor) -> Records {
  var both = one_month(factor)
  both.contracts.push(monthly_contract("south", "Birch", 1))
  both.machines.push(Machine { ..one_month(factor, 100).machines[0], serial: "N" })
  both.history.push(added("01-01", "N", "south", "Sales", 1000, 100))
  both
}

// Acme's one machine, M, counts these color pages in January, February and March. Its allowance is
// 1,000 black pages and 100 color ones.
pub fn three_months(color: [Count; 3] = [0, 0, 0]) -> Records {
  readings = List.filled_by(4, done => reading("0{done + 1}-01", 0, color[..done].sum()))
  Records {
    contracts: [monthly_contract("north", "Acme", 3)],
    machines: [Machine { serial: "M", model: "CX", readings }],
    history: [added("01-01", "M", "north", "Sales", 1000, 100)],
  }
}

// A quarter of M's color pages were really black, and their price rises twice.
pub fn two_price_rises() -> Records {
  var supplied = three_months([200, 200, 200])
  supplied.contracts[0].amendments = [new_price("03-01", 0.15), new_price("01-15", 0.12)]
  supplied.corrections = [Correction { model: "CX", factor: 0.25 }]
  supplied
}

// N replaces M on January 22, and M prints 10 color pages a day until February 11. Neither has an
// allowance, and the group's own is 100 color pages.
pub fn late_collection(collected: Text? = "02-11") -> Records {
  Records {
    contracts: [
      Contract {
        ..monthly_contract("north", "Acme", 3),
        monthly_allowance: Pages { black: 0, color: 100 },
      },
    ],
    machines: [
      Machine {
        serial: "M",
        model: "CX",
        readings: [reading("01-01", 0, 0), reading("01-22", 0, 210), reading("02-11", 0, 410)],
      },
      Machine {
        serial: "N",
        model: "DX",
        readings: [
          reading("01-22", 0, 0),
          reading("02-01", 0, 50),
          reading("03-01", 0, 200),
          reading("04-01", 0, 300),
        ],
      },
    ],
    history: [added("01-01", "M", "north", "Sales"), replaced("01-22", "M", "N", collected)],
  }
}
