// Resettles the pooled page allowances of leased printers. This is the module to import.
import json { Json }
import time { Date }
import ./credit
import ./records
import ./refusal
import ./settlement

pub type Records = records.Records
pub type Refusal = refusal.Refusal
pub type Settlement = settlement.Settlement
pub type Credit = credit.Credit

// There's a credit for every customer, in order of name, even if it's zero.
pub data Resettlement is Json { credits: List<Credit>, billed: Settlement, rebuilt: Settlement }

fn credits_between(billed: Settlement, rebuilt: Settlement) -> List<Credit> {
  before = billed.groups.group_by(statement => statement.customer)
  after = rebuilt.groups.group_by(statement => statement.customer)
  var customers = (before.keys() + after.keys()).sorted()
  customers.dedup()
  customers.map(
    customer => Credit(customer, before.get(customer) else [], after.get(customer) else [])
  )
}

// Rebuilds each group's allowance, usage and charges from one set of records.
pub fn settle(supplied: Records) -> Settlement { settlement.settle(supplied) }

fn periods_by_group(settled: Settlement) -> Map<Text, List<(Date, Date)>> {
  Map.of(
    settled.groups,
    statement => (
      statement.group,
      statement.periods.map(period => (period.first_day, period.last_day)),
    ),
  )
}

// A period that only one side has would be refunded in full, or would use up a credit.
fn check_same_periods(billed: Settlement, rebuilt: Settlement) {
  before = periods_by_group(billed)
  after = periods_by_group(rebuilt)
  for group in before.keys() + after.keys() {
    if before.get(group) != after.get(group) { fail Refusal.different_periods(group) }
  }
}

// Credits customers for whatever differs between two settlements of the same periods, such as a
// move that was recorded late or a factor that was revised.
pub fn compare(take billed: Settlement, take rebuilt: Settlement) -> Resettlement {
  check_same_periods(billed, rebuilt)
  Resettlement { credits: credits_between(billed, rebuilt), billed, rebuilt }
}

// Credits customers who were billed by these records, but without the corrections.
pub fn resettle(latest: Records) -> Resettlement {
  compare(settle(Records { ..latest, corrections: [] }), settle(latest))
}
