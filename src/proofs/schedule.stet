// Shows that applying the amendments in order of date gives the terms that are in force.
part of schedule

spec fn terms_after(contract: Contract, amendments: [Amendment]) -> Terms {
  last = amendments.last() else return Terms {
    from: start_of_time,
    overage_price: contract.overage_price,
    monthly_allowance: contract.monthly_allowance,
  }

  before = terms_after(contract, amendments[..amendments.size - 1])
  Terms {
    from: last.date.day_number(),
    overage_price: last.overage_price else before.overage_price,
    monthly_allowance: last.monthly_allowance else before.monthly_allowance,
  }
}

// The first `done` of the amendments, and no others, have taken effect by that day.
spec fn have_taken_effect(ordered: [Amendment], done: Int, day: Int) -> Bool {
  0 <= done <= ordered.size
    and are_in_date_order(ordered)
    and every at, amendment in ordered { (at < done) == (amendment.date.day_number() <= day) }
}

// Looks back from `at` for the last amendment that gave a price.
proof fn last_price_stays(contract: Contract, ordered: [Amendment], done: Int, day: Int, at: Int) {
  require is_permutation(ordered, contract.amendments), have_taken_effect(ordered, done, day)
  require 0 <= at <= done, every later in at..done { ordered[later].overage_price is none }
  claim terms_after(contract, ordered[..at]).overage_price == price_in_force(contract, day)
  decreases at

  if at == 0 { return }
  if ordered[at - 1].overage_price is none {
    last_price_stays(contract, ordered, done, day, at - 1)
  }
}

proof fn last_allowance_stays(
  contract: Contract,
  ordered: [Amendment],
  done: Int,
  day: Int,
  at: Int,
) {
  require is_permutation(ordered, contract.amendments), have_taken_effect(ordered, done, day)
  require 0 <= at <= done, every later in at..done { ordered[later].monthly_allowance is none }
  claim terms_after(contract, ordered[..at]).monthly_allowance == allowance_in_force(contract, day)
  decreases at

  if at == 0 { return }
  if ordered[at - 1].monthly_allowance is none {
    last_allowance_stays(contract, ordered, done, day, at - 1)
  }
}

proof fn steady_days_add_up(
  contract: Contract,
  kind: Kind,
  start: Int,
  from: Int,
  until: Int,
  monthly: Int,
) {
  require start <= from <= until
  require every day in from..until { allowance_in_force(contract, day).of_kind(kind) == monthly }
  claim own_days(contract, kind, start, until)
    == own_days(contract, kind, start, from) + monthly * (until - from)
  decreases until - from

  if from < until {
    steady_days_add_up(contract, kind, start, from, until - 1, monthly)
  }
}

// Amendments never reach back. Contracts that differ only in those dated after a day have the same
// terms on that day.
pub proof fn later_amendments_change_nothing(contract: Contract, amended: Contract, day: Day) {
  require amended == Contract { ..contract, amendments: amended.amendments }
  require has_valid_amendments(contract)
  require every amendment: Amendment {
    day < amendment.date.day_number()
      or contract.amendments.has(amendment) == amended.amendments.has(amendment)
  }

  claim price_in_force(amended, day) == price_in_force(contract, day)
  claim allowance_in_force(amended, day) == allowance_in_force(contract, day)
}
