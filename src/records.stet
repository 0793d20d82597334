// What the manufacturer supplies. Whatever has a date happens at the start of that day.
import json { Json }
import time { Date }
import ./pages { Count, Kind, no_pages, Pages }

// Names and serial numbers are compared exactly.
pub type Name = Text where not it.is_blank(), "can't be blank"

pub type Millionths = Decimal(6)
pub type Positive = Int where it >= 1

// What one page costs, in a currency with 100 cents to the unit.
pub type Price = Millionths where it >= 0
pub data Prices { black: Price, color: Price }

pub fn Prices.of_kind(self, kind: Kind) -> Price {
  match kind {
    :black => @black
    :color => @color
  }
}

// The terms of one group. `periods` is how many billing periods to settle. `monthly_allowance` is
// the group's own, and comes on top of what its machines bring. The amendments may be in any order.
// `carry_periods` is how many more periods an allowance lasts. Without it, pages never expire.
pub data Contract {
  group: Name,
  customer: Name,
  start: Date,
  periods: Positive,
  months_per_period: Positive = 1,
  monthly_allowance: Pages = no_pages,
  overage_price: Prices,
  amendments: List<Amendment> = [],
  carry_periods: Count? = none,
}

// It gives one term or both. Each replaces the earlier one, until a later amendment gives it again.
pub data Amendment { date: Date, overage_price: Prices? = none, monthly_allowance: Pages? = none }

// The readings may be in any order.
pub data Machine { serial: Name, model: Name, readings: List<Reading> }

// What a machine's counters showed. They count up over its whole life.
pub data Reading { date: Date, black: Count, color: Count }

// The share of the pages counted as color that were really black.
pub type Factor = Millionths where 0 <= it <= 1

// Every machine of a model miscounted. `until` is the day of the fix. A date that's left out sets
// no bound.
pub data Correction { model: Name, factor: Factor, from: Date? = none, until: Date? = none }

// An entry in the machines' history.
pub type Change =
  | added(Addition)
  | moved(Move)
  | retired(Retirement)
  | replaced(Replacement)
  | resized(Resize)

pub Change is Json { tag = :member("type") }

// A machine enters service, and brings an allowance to its group.
pub data Addition {
  date: Date,
  serial: Name,
  group: Name,
  department: Name,
  monthly_allowance: Pages,
}

// A machine changes its group, its department or both, and takes its allowance along.
pub data Move { date: Date, serial: Name, group: Name, department: Name }

// A machine leaves service, and its allowance ends.
pub data Retirement { date: Date, serial: Name }

// A swap under warranty. The machine `by` takes over the group, department and allowance. The
// old one stays in service, with no allowance, until it's `collected`. Without that, it leaves at
// once.
pub data Replacement { date: Date, serial: Name, by: Name, collected: Date? = none }

// A machine gets this allowance in place of its old one, and keeps its group and department.
pub data Resize { date: Date, serial: Name, monthly_allowance: Pages }

pub fn Change.date(self) -> Date {
  match self {
    :added(addition) => addition.date
    :moved(move) => move.date
    :retired(retirement) => retirement.date
    :replaced(replacement) => replacement.date
    :resized(resize) => resize.date
  }
}

pub data Records is Json {
  contracts: List<Contract>,
  machines: List<Machine>,
  history: List<Change>,
  corrections: List<Correction> = [],
}
