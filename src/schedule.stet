// Applies a contract's amendments, to find its price and its own allowance on each day.
import ./calendar { Day, end_of_time, Span, start_of_time }
import ./pages { Kind, Pages }
import ./records { Amendment, Contract, Prices }
import ./refusal { Refusal }

// The latest of the amendments that have taken effect by that day.
spec fn latest_by(day: Int, amendments: [Amendment]) -> Amendment? {
  amendments
    .filter(amendment => amendment.date.day_number() <= day)
    .max_by(amendment => amendment.date.day_number())
}

pub spec fn price_in_force(contract: Contract, day: Int) -> Prices {
  repricings = contract.amendments.filter(amendment => amendment.overage_price is not none)
  latest_by(day, repricings)?.overage_price else contract.overage_price
}

spec fn allowance_in_force(contract: Contract, day: Int) -> Pages {
  grants = contract.amendments.filter(amendment => amendment.monthly_allowance is not none)
  latest_by(day, grants)?.monthly_allowance else contract.monthly_allowance
}

// The group's own monthly allowance, added up over each of the days.
pub spec fn own_days(contract: Contract, kind: Kind, from: Int, until: Int) -> Int {
  range_list(from, until).sum(day => allowance_in_force(contract, day).of_kind(kind))
}

// These are in force until the next ones begin.
data Terms { from: Day, overage_price: Prices, monthly_allowance: Pages }

// The terms as they were signed, and then as each amendment left them, in order of date.
pub type Schedule { versions: List<Terms> }

// Two amendments of one date are refused, since their order in the records mustn't matter.
fn checked_amendments(contract: Contract) -> List<Amendment> {
  amendments = contract.amendments.sorted_by(amendment => amendment.date.day_number())
  for at, amendment in amendments {
    date = amendment.date
    if date < contract.start { fail Refusal.early_amendment(contract.group, date) }
    if amendment.overage_price is none and amendment.monthly_allowance is none {
      fail Refusal.empty_amendment(contract.group, date)
    }

    if at > 0 and amendments[at - 1].date == date {
      fail Refusal.repeated_amendment(contract.group, date)
    }
  }

  amendments
}

pub fn Schedule.new(contract: Contract) -> Schedule {
  var terms = Terms {
    from: start_of_time,
    overage_price: contract.overage_price,
    monthly_allowance: contract.monthly_allowance,
  }

  var versions: List<Terms> = [terms]
  for amendment in checked_amendments(contract) {
    terms = Terms {
      from: amendment.date.day_number(),
      overage_price: amendment.overage_price else terms.overage_price,
      monthly_allowance: amendment.monthly_allowance else terms.monthly_allowance,
    }

    versions.push(terms)
  }

  Schedule { versions }
}

fn Schedule.version_on(self, day: Day) -> Size {
  @versions.partition_point(terms => terms.from <= day) - 1
}

pub fn Schedule.price_on(self, day: Day) -> Prices { @versions[@version_on(day)].overage_price }

// Adds up the group's own monthly allowance over each of the days.
pub fn Schedule.page_days(self, kind: Kind, days: Span) -> i128 {
  var page_days: i128 = 0, from = days.from
  while from < days.until {
    at = @version_on(from)
    until = min(days.until, @versions.get(at + 1)?.from else end_of_time)
    page_days += i128(@versions[at].monthly_allowance.of_kind(kind)) * (until - from)
    from = until
  }

  page_days
}
