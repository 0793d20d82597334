// Short ways to write records in tests. A date such as "02-15" is in 2026.
import time { Date }
import ./calendar { Span }
import ./pages { Count, Pages }
import ./records {
  Addition, Change, Contract, Move, Name, Positive, Prices, Reading, Replacement, Retirement,
}

pub fn date(month_and_day: Text) -> Date {
  Date.read("2026-{month_and_day}") else panic("not a date")
}

pub fn span(from: Text, until: Text) -> Span {
  Span { from: date(from).day_number(), until: date(until).day_number() }
}

pub fn added(
  on: Text,
  serial: Name,
  group: Name,
  department: Name,
  black: Count = 0,
  color: Count = 0,
) -> Change {
  :added(Addition {
    date: date(on),
    serial,
    group,
    department,
    monthly_allowance: Pages { black, color },
  })
}

pub fn moved(on: Text, serial: Name, group: Name, department: Name) -> Change {
  :moved(Move { date: date(on), serial, group, department })
}

pub fn retired(on: Text, serial: Name) -> Change { :retired(Retirement { date: date(on), serial }) }

pub fn replaced(on: Text, serial: Name, by: Name) -> Change {
  :replaced(Replacement { date: date(on), serial, by })
}

pub fn reading(on: Text, black: Count, color: Count) -> Reading {
  Reading { date: date(on), black, color }
}

// Monthly from January 1. An extra page costs a cent in black, and ten in color.
pub fn monthly_contract(group: Name, customer: Name, periods: Positive) -> Contract {
  Contract {
    group,
    customer,
    start: date("01-01"),
    periods,
    overage_price: Prices { black: 0.01, color: 0.1 },
  }
}
