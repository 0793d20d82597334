// A group's prepaid pages of one kind, from one billing period to the next.
import json { Json }
import ./pages { Count }
import ./refusal { Refusal }

// What one period adds to a pool, and what it draws.
pub data Activity { allowance: Count, used: Count }

// One period of a pool. `overage` is the pages that weren't prepaid, and are charged for.
// `expired` has a default so that a settlement that was saved without it still opens.
pub type Balance {
  pub readonly brought_forward: Count,
  pub readonly allowance: Count,
  pub readonly used: Count,
  pub readonly overage: Count,
  pub readonly expired: Count = 0,
  pub readonly carried_forward: Count,
}
  // Every prepaid page is used once, expires, or is carried forward.
  claim @brought_forward + @allowance + @overage == @used + @expired + @carried_forward
  // Nobody pays for extra pages while prepaid ones are left.
  claim @overage == 0 or (@expired == 0 and @carried_forward == 0)

pub Balance is Json

// `lasting` is the sum of the allowances that outlast this period. The oldest pages are used first,
// so those that are left are always the newest, and only the ones beyond that sum are due to
// expire.
fn draw(brought_forward: Count, activity: Activity, lasting: i128) -> Balance {
  Activity { allowance, used } = activity
  prepaid = brought_forward.checked_add(allowance) else fail Refusal.too_large
  covered = min(prepaid, used)
  left = prepaid - covered
  carried_forward = Int(min(i128(left), lasting))
  Balance {
    brought_forward,
    allowance,
    used,
    overage: used - covered,
    expired: left - carried_forward,
    carried_forward,
  }
}

// Returns the balance of each period in turn.
pub fn carry_forward(periods: [Activity], carry_periods: Count?) -> List<Balance> {
  claim if periods.sum(period => period.allowance) <= Int.max_value() { succeeds }
  claim if succeeds {
    result.size == periods.size and accounts_for(result, periods)
  }

  // Over a whole contract, the pages that were paid for are those printed, expired or still left.
  claim if succeeds {
    periods.sum(period => period.allowance) + result.sum(balance => balance.overage)
      == periods.sum(period => period.used)
        + result.sum(balance => balance.expired)
        + left_after(result)
  }

  var balances = List<Balance>(), unused: Count = 0, lasting: i128 = 0
  for at, activity in periods {
    invariant unused == left_after(balances)
    invariant unused <= periods[..at].sum(period => period.allowance)
    invariant periods[..at].sum(period => period.allowance)
        + balances.sum(balance => balance.overage)
      == periods[..at].sum(period => period.used)
        + balances.sum(balance => balance.expired)
        + unused

    lasting += activity.allowance
    if carry_periods is some(carry) and carry <= at { lasting -= periods[at - carry].allowance }
    balance = draw(unused, activity, lasting)
    unused = balance.carried_forward
    balances.push(balance)
  }

  balances
}

spec fn left_after(balances: [Balance]) -> Int { balances.last()?.carried_forward else 0 }

// Each balance has its own period's figures, and begins with what the one before it left.
spec fn accounts_for(balances: [Balance], periods: [Activity]) -> Bool {
  balances.size <= periods.size and every at, balance in balances {
    balance.allowance == periods[at].allowance
      and balance.used == periods[at].used
      and balance.brought_forward == left_after(balances[..at])
  }
}
