// Applies a contract's amendments, to find its price and its own allowance on each day.
part proofs/schedule

import ./calendar { Day, end_of_time, Span, start_of_time }
import ./pages { Kind, Pages }
import ./records { Amendment, Contract, Prices }
import ./refusal { Refusal }

// The latest of the amendments that have taken effect by that day.
spec fn latest_by(day: Int, amendments: [Amendment]) -> Amendment? {
  claim if result is some(latest) { amendments.has(latest) and latest.date.day_number() <= day }
  claim every other in amendments {
    if other.date.day_number() <= day {
      result is some(latest) and other.date.day_number() <= latest.date.day_number()
    }
  }

  amendments
    .filter(amendment => amendment.date.day_number() <= day)
    .max_by(amendment => amendment.date.day_number())
}

pub spec fn price_in_force(contract: Contract, day: Int) -> Prices {
  repricings = contract.amendments.filter(amendment => amendment.overage_price is not none)
  latest_by(day, repricings)?.overage_price else contract.overage_price
}

spec fn allowance_in_force(contract: Contract, day: Int) -> Pages {
  grants = contract.amendments.filter(amendment => amendment.monthly_allowance is not none)
  latest_by(day, grants)?.monthly_allowance else contract.monthly_allowance
}

// The group's own monthly allowance, added up over each of the days.
pub spec fn own_days(contract: Contract, kind: Kind, from: Int, until: Int) -> Int {
  range_list(from, until).sum(day => allowance_in_force(contract, day).of_kind(kind))
}

// These are in force until the next ones begin.
data Terms { from: Day, overage_price: Prices, monthly_allowance: Pages }

spec fn Terms.are_in_force(self, contract: Contract, day: Int) -> Bool {
  @overage_price == price_in_force(contract, day)
    and @monthly_allowance == allowance_in_force(contract, day)
}

// The terms as they were signed, and then as each amendment left them, in order of date.
pub type Schedule { pub readonly contract: ProofOnly<Contract>, versions: List<Terms> }
  claim @versions.size > 0 and @versions[0].from == start_of_time
  claim every at, terms in @versions {
    every day: Day {
      if terms.from <= day and (at + 1 == @versions.size or day < @versions[at + 1].from) {
        terms.are_in_force(@contract, day)
      }
    }
  }

spec fn has_valid_amendments(contract: Contract) -> Bool {
  contract.amendments.all_distinct(amendment => amendment.date)
    and every amendment in contract.amendments {
      contract.start <= amendment.date
        and (amendment.overage_price is not none or amendment.monthly_allowance is not none)
    }
}

spec fn are_in_date_order(amendments: [Amendment]) -> Bool {
  every later in 0..amendments.size {
    every earlier in 0..later {
      amendments[earlier].date.day_number() < amendments[later].date.day_number()
    }
  }
}

// Two amendments of one date are refused, since their order in the records mustn't matter.
fn checked_amendments(contract: Contract) -> List<Amendment> {
  claim succeeds == has_valid_amendments(contract)
  claim if succeeds {
    is_permutation(result, contract.amendments) and are_in_date_order(result)
  }

  amendments = contract.amendments.sorted_by(amendment => amendment.date.day_number())
  for at, amendment in amendments {
    date = amendment.date
    if date < contract.start { fail Refusal.early_amendment(contract.group, date) }
    if amendment.overage_price is none and amendment.monthly_allowance is none {
      fail Refusal.empty_amendment(contract.group, date)
    }

    if at > 0 and amendments[at - 1].date == date {
      fail Refusal.repeated_amendment(contract.group, date)
    }
  }

  amendments
}

pub fn Schedule.new(contract: Contract) -> Schedule {
  claim succeeds == has_valid_amendments(contract)
  claim if succeeds { result.contract == contract }

  var terms = Terms {
    from: start_of_time,
    overage_price: contract.overage_price,
    monthly_allowance: contract.monthly_allowance,
  }

  var versions: List<Terms> = [terms]
  amendments = checked_amendments(contract)
  for at, amendment in amendments {
    invariant versions.size == at + 1 and terms == terms_after(contract, amendments[..at])
    invariant every done, version in versions {
      version == terms_after(contract, amendments[..done])
    }

    terms = Terms {
      from: amendment.date.day_number(),
      overage_price: amendment.overage_price else terms.overage_price,
      monthly_allowance: amendment.monthly_allowance else terms.monthly_allowance,
    }

    versions.push(terms)
  }

  prove every done, version in versions {
    every day: Day {
      if version.from <= day and (done + 1 == versions.size or day < versions[done + 1].from) {
        version.are_in_force(contract, day)
      }
    }
  } by {
    last_price_stays(contract, amendments, done, day, done)
    last_allowance_stays(contract, amendments, done, day, done)
  }

  Schedule { contract: proof_only(contract), versions }
}

fn Schedule.version_on(self, day: Day) -> Size {
  @versions.partition_point(terms => terms.from <= day) - 1
}

pub fn Schedule.price_on(self, day: Day) -> Prices {
  claim result == price_in_force(@contract, day)

  @versions[@version_on(day)].overage_price
}

// Adds up the group's own monthly allowance over each of the days.
pub fn Schedule.page_days(self, kind: Kind, days: Span) -> i128 {
  claim result == own_days(@contract, kind, days.from, days.until)

  var page_days: i128 = 0, from = days.from
  while from < days.until {
    at = @version_on(from)
    until = min(days.until, @versions.get(at + 1)?.from else end_of_time)
    monthly = @versions[at].monthly_allowance.of_kind(kind)
    proof steady_days_add_up(@contract, kind, days.from, from, until, monthly)
    page_days += i128(monthly) * (until - from)
    from = until
  }

  page_days
}
