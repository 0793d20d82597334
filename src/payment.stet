// Works out what customers have paid. Credits are always paid out and shortfalls are never
// collected, so a customer has paid the lowest of their totals in the settlements so far.
import ./bill { Money }
import ./credit { Credit }
import ./ledger { Statement }
import ./refusal { Refusal }
import ./settlement { Settlement }

// A customer's part of one settlement. The original invoices are at position 0.
data Paid { position: Size, total: Money, statements: List<Statement> }

// A customer who isn't listed has had no group, and so a total of zero, in every settlement.
pub type Payments { last_position: Size, by_customer: Map<Text, Paid> }

fn total_of(statements: [Statement]) -> Money {
  var total: Money = 0
  for statement in statements {
    for period in statement.periods {
      total = total.checked_add(period.black.charge) else fail Refusal.too_large
      total = total.checked_add(period.color.charge) else fail Refusal.too_large
    }
  }

  total
}

fn totals_in(settled: Settlement, position: Size) -> Map<Text, Paid> {
  var totals = Map<Text, Paid>()
  for customer, statements in take settled.groups.group_by(statement => statement.customer) {
    totals[customer] = Paid { position, total: total_of(statements), statements }
  }

  totals
}

fn nothing_at(position: Size) -> Paid { Paid { position, total: 0, statements: [] } }

// The original invoices were paid in full.
pub fn Payments.new(invoices: Settlement) -> Payments {
  Payments { last_position: 0, by_customer: totals_in(invoices, 0) }
}

// Takes in the next settlement. On a tie, it replaces the earlier one.
pub fn Payments.revise(edit self, settled: Settlement) {
  position = @last_position + 1
  totals = totals_in(settled, position)
  for customer, _ in totals {
    if not @by_customer.has(customer) { @by_customer[customer] = nothing_at(@last_position) }
  }

  for customer, edit paid in @by_customer {
    next = totals.get(customer) else nothing_at(position)
    if next.total <= paid.total { paid = next }
  }

  @last_position = position
}

// Everyone who has had a group in any of the settlements.
pub fn Payments.customers(self) -> List<Text> { @by_customer.keys() }

// `rebuilt` is the statements of the customer's groups in the new settlement.
pub fn Payments.credit_for(self, customer: Text, rebuilt: [Statement]) -> Credit {
  paid = @by_customer.get(customer) else nothing_at(@last_position)
  credit.credit_for(customer, paid.position, paid.statements, rebuilt)
}
