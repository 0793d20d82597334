// A group's billing periods, and the allowance for each.
import time { Date }
import ./calendar { are_in_order, Day, Span }
import ./history { allowance_days, Stint }
import ./pages { Count, Kind }
import ./records { Contract, Positive }
import ./refusal { Refusal }
import ./schedule { own_days, Schedule }

// Each period is measured from the contract's start, so one that starts on the 31st returns to the
// 31st after a shorter month.
fn start_of_period(contract: Contract, number: Int) -> Day? {
  months = try number.checked_mul(contract.months_per_period)
  contract.start.plus_months(months)?.day_number()
}

spec fn is_months_after(start: Date, months: Int, day: Day) -> Bool {
  0 <= months <= Int.max_value() and start.plus_months(months)?.day_number() == day
}

// These are the days of the contract's period with this number, counting from 0.
pub spec fn is_period(contract: Contract, number: Int, days: Span) -> Bool {
  is_months_after(contract.start, number * contract.months_per_period, days.from)
    and is_months_after(contract.start, (number + 1) * contract.months_per_period, days.until)
}

pub spec fn are_periods_of(contract: Contract, periods: [Span]) -> Bool {
  periods.size == contract.periods
    and are_in_order(periods)
    and every number, days in periods { is_period(contract, number, days) }
}

// The contract has a period with this number, and that period has the day.
pub spec fn is_in_period(contract: Contract, number: Int, day: Day) -> Bool {
  0 <= number < contract.periods
    and any days: Span { is_period(contract, number, days) and days.has(day) }
}

// A number of periods for each group, from the start of its contract.
pub data Extent { by_group: Map<Text, Positive> }

pub const no_periods = Extent { by_group: Map() }

// It has all of the contracts' periods, and no others.
pub spec fn Extent.is_of(self, contracts: [Contract]) -> Bool {
  (every terms in contracts { @by_group.has(terms.group) }) and every group, periods in @by_group {
    any terms in contracts { terms.group == group and terms.periods == periods }
  }
}

pub fn extent_of(contracts: [Contract]) -> Extent {
  claim result.is_of(contracts)

  Extent { by_group: Map.of(contracts, terms => (terms.group, terms.periods)) }
}

pub fn Extent.periods_in(self, group: Text) -> Count { @by_group.get(group) else 0 }

pub fn periods_of(contract: Contract) -> List<Span> {
  claim if succeeds { are_periods_of(contract, result) }

  var periods = List<Span>(), from = contract.start.day_number()
  for next in 1..=contract.periods {
    until = start_of_period(contract, next) else fail Refusal.contract_too_long(contract.group)
    periods.push(Span { from, until })
    from = until
  }

  periods
}

// `page_days` is the machines' monthly allowances, added up over each day of the period.
pub spec fn is_allowance(
  allowance: Int,
  contract: Contract,
  kind: Kind,
  period: Span,
  page_days: Int,
) -> Bool {
  own = own_days(contract, kind, period.from, period.until)
  period.length() > 0
    and allowance == contract.months_per_period * (own + page_days) / period.length()
}

// Returns the contract's own allowances and the machines', each for the share of the period that
// the group had it. It's rounded down once for the whole group. Rounding for each machine would
// let a replacement change it.
pub fn allowance_for(
  contract: Contract,
  schedule: Schedule,
  stints: [Stint],
  kind: Kind,
  period: Span,
) -> Count {
  require period.length() > 0
  proved require schedule.contract == contract
  claim if succeeds {
    is_allowance(
      result,
      contract,
      kind,
      period,
      allowance_days(stints, contract.group, kind, period),
    )
  }

  var page_days = schedule.page_days(kind, period)
  for at, stint in stints {
    invariant page_days
      == own_days(contract, kind, period.from, period.until)
        + allowance_days(stints[..at], contract.group, kind, period)

    if stint.posting.group != contract.group { continue }
    monthly = i128(stint.posting.monthly_allowance.of_kind(kind))
    page_days += monthly * stint.days.days_shared_with(period)
  }

  months = contract.months_per_period
  allowance = page_days.mul_div(months, period.length(), :floor) else fail Refusal.too_large
  Count.of(allowance) else fail Refusal.too_large
}
