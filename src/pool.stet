// A group's prepaid pages of one kind, from one billing period to the next.
part proofs/pool

import json { Json }
import ./pages { Count }
import ./refusal { Refusal }

// What one period adds to a pool, and what it draws.
pub data Activity { allowance: Count, used: Count }

// One period of a pool. `overage` is the pages that weren't prepaid, and are charged for.
// `expired` has a default so that a settlement that was saved without it still opens.
pub type Balance {
  pub readonly brought_forward: Count,
  pub readonly allowance: Count,
  pub readonly used: Count,
  pub readonly overage: Count,
  pub readonly expired: Count = 0,
  pub readonly carried_forward: Count,
}
  // Every prepaid page is used once, expires, or is carried forward.
  claim @brought_forward + @allowance + @overage == @used + @expired + @carried_forward
  // Nobody pays for extra pages while prepaid ones are left.
  claim @overage == 0 or (@expired == 0 and @carried_forward == 0)

pub Balance is Json

// `lasting` is the sum of the allowances that outlast this period. The oldest pages are used first,
// so those that are left are always the newest, and only the ones beyond that sum are due to
// expire.
fn draw(brought_forward: Count, activity: Activity, lasting: i128) -> Balance {
  Activity { allowance, used } = activity
  prepaid = brought_forward.checked_add(allowance) else fail Refusal.too_large
  covered = min(prepaid, used)
  left = prepaid - covered
  carried_forward = Int(min(i128(left), lasting))
  Balance {
    brought_forward,
    allowance,
    used,
    overage: used - covered,
    expired: left - carried_forward,
    carried_forward,
  }
}

// Returns the balance of each period in turn.
pub fn carry_forward(periods: [Activity], carry_periods: Count?) -> List<Balance> {
  claim if periods.sum(period => period.allowance) <= Int.max_value() { succeeds }
  claim if succeeds {
    result.size == periods.size and accounts_for(result, periods)
  }

  claim if succeeds { expire_when_due(result, carry_periods) }
  claim if succeeds {
    every at, balance in result {
      balance.is_within_allowances(periods[..at + 1], carry_periods)
    }
  }

  // Over a whole contract, the pages that were paid for are those printed, expired or still left.
  claim if succeeds {
    periods.sum(period => period.allowance) + result.sum(balance => balance.overage)
      == periods.sum(period => period.used)
        + result.sum(balance => balance.expired)
        + left_after(result)
  }

  var balances = List<Balance>(), unused: Count = 0, lasting: i128 = 0
  for at, activity in periods {
    invariant unused == left_after(balances) and unused <= lasting
    invariant every done, earlier in balances {
      earlier.is_within_allowances(periods[..done + 1], carry_periods)
    }

    invariant lasting
      == periods[oldest_lasting(at, carry_periods)..at].sum(period => period.allowance)
    invariant unused == unused_by_period(periods[..at], carry_periods).sum()
    invariant every done, earlier in balances {
      earlier.carried_forward == unused_by_period(periods[..done + 1], carry_periods).sum()
    }

    invariant unused <= periods[..at].sum(period => period.allowance)
    invariant periods[..at].sum(period => period.allowance)
        + balances.sum(balance => balance.overage)
      == periods[..at].sum(period => period.used)
        + balances.sum(balance => balance.expired)
        + unused

    lasting += activity.allowance
    if carry_periods is some(carry) and carry <= at { lasting -= periods[at - carry].allowance }
    balance = draw(unused, activity, lasting)
    proof newest_pages_are_left(periods[..at + 1], carry_periods)
    unused = balance.carried_forward
    balances.push(balance)
  }

  prove activities_of(balances) == periods
  balances
}

spec fn left_after(balances: [Balance]) -> Int { balances.last()?.carried_forward else 0 }

// Each balance has its own period's figures, and begins with what the one before it left.
spec fn accounts_for(balances: [Balance], periods: [Activity]) -> Bool {
  balances.size <= periods.size and every at, balance in balances {
    balance.allowance == periods[at].allowance
      and balance.used == periods[at].used
      and balance.brought_forward == left_after(balances[..at])
  }
}

// The last of the periods draws no more than the allowances that are still good, and loses no more
// than the one that's due.
spec fn Balance.is_within_allowances(self, periods: [Activity], carry_periods: Count?) -> Bool {
  due = periods.size - 1 - (carry_periods else periods.size)
  if due < 0 { return @expired == 0 }
  @used - @overage <= periods[due..].sum(period => period.allowance)
    and @expired <= periods[due].allowance
}

// `unused` has what's left of each period's allowance, oldest first. Each is drawn on only for the
// pages that the older ones don't cover.
spec fn after_printing(unused: [Int], printed: Int) -> [Int] {
  claim result.size == unused.size

  newest = unused.last() else return []
  older = unused[..unused.size - 1]
  after_printing(older, printed) + [max(0, newest - max(0, printed - older.sum()))]
}

// What's left of each period's allowance when the last of them has ended. An allowance expires at
// the end of the period that's `carry_periods` after its own.
spec fn unused_by_period(periods: [Activity], carry_periods: Count?) -> [Int] {
  claim result.size == periods.size

  last = periods.last() else return []
  now = periods.size - 1
  left =
    after_printing(unused_by_period(periods[..now], carry_periods) + [last.allowance], last.used)
  if carry_periods is some(carry) and carry <= now {
    left.with_item_at(now - carry, 0)
  } else {
    left
  }
}

spec fn activities_of(balances: [Balance]) -> [Activity] {
  balances.map(balance => Activity { allowance: balance.allowance, used: balance.used })
}

// Each period carries forward just the pages that are neither used nor due to expire. With the
// claims on Balance, that also decides its expired pages and its extra ones.
pub spec fn expire_when_due(balances: [Balance], carry_periods: Count?) -> Bool {
  opaque

  every at, balance in balances {
    balance.carried_forward
      == unused_by_period(activities_of(balances)[..at + 1], carry_periods).sum()
  }
}
