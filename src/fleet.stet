// Resettles the pooled page allowances of leased printers. This is the module to import.
import json { Json }
import ./credit
import ./records
import ./refusal
import ./settlement { settle }

pub type Records = records.Records
pub type Refusal = refusal.Refusal
pub type Settlement = settlement.Settlement
pub type Credit = credit.Credit

// There's a credit for every customer, in order of name, even if it's zero.
pub data Resettlement is Json { credits: List<Credit>, billed: Settlement, rebuilt: Settlement }

fn credits_between(billed: Settlement, rebuilt: Settlement) -> List<Credit> {
  before = billed.groups.group_by(statement => statement.customer)
  after = rebuilt.groups.group_by(statement => statement.customer)
  var customers = (before.keys() + after.keys()).sorted()
  customers.dedup()
  customers.map(
    customer => Credit(customer, before.get(customer) else [], after.get(customer) else [])
  )
}

// Credits customers who were billed by these records, but without the corrections.
pub fn resettle(latest: Records) -> Resettlement {
  billed = settle(Records { ..latest, corrections: [] })
  rebuilt = settle(latest)
  Resettlement { credits: credits_between(billed, rebuilt), billed, rebuilt }
}
