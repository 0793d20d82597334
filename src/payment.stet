// Works out what customers have paid, and so what they're owed. Credits are always paid out and
// shortfalls are never collected, so a customer has paid the lowest of their totals so far.
part proofs/payment

import ./bill { Money }
import ./credit { cents_charged, Credit }
import ./ledger { Statement }
import ./names { in_either }
import ./refusal { Refusal }
import ./settlement { Settlement }

// One version of the charges for every period so far. It's the original invoices,
// or a later settlement's statements with the invoices for the periods that it lacks. So unlike a
// Settlement, it has more than one statement for a group that has gained periods.
pub type Billing = List<Statement>

spec fn statements_for(customer: Text, statements: [Statement]) -> [Statement] {
  statements.filter(statement => statement.customer == customer)
}

spec fn cents_in(billing: [Statement], customer: Text) -> Int {
  cents_charged(statements_for(customer, billing))
}

// No billing charged the customer less than this one, and each later one charged them more.
spec fn is_paid_under(position: Int, customer: Text, billings: [Billing]) -> Bool {
  0 <= position < billings.size and every at, other in billings {
    paid = cents_in(billings[position], customer)
    if at <= position {
      paid <= cents_in(other, customer)
    } else {
      paid < cents_in(other, customer)
    }
  }
}

// All of the credit's billed figures come from the billing that the customer paid.
spec fn is_since(owed: Credit, earlier: [Billing], rebuilt: [Statement]) -> Bool {
  is_paid_under(owed.paid_under, owed.customer, earlier)
    and owed.is_between(statements_for(owed.customer, earlier[owed.paid_under]), rebuilt)
}

// A customer's part of one billing. The original invoices are at position 0.
data Paid { position: Size, total: Money, statements: List<Statement> }

spec fn Paid.is_from(self, billing: [Statement], customer: Text) -> Bool {
  identical(@statements, statements_for(customer, billing))
    and @total.units == cents_in(billing, customer)
}

spec fn Paid.is_lowest(self, customer: Text, billings: [Billing]) -> Bool {
  is_paid_under(@position, customer, billings) and @is_from(billings[@position], customer)
}

fn Paid.plus(self, more: Paid) -> Paid {
  Paid {
    position: @position,
    total: @total.checked_add(more.total) else fail Refusal.too_large,
    statements: @statements + more.statements,
  }
}

// A customer who isn't listed has had no group, and so a total of zero, in every billing.
pub type Payments {
  last_position: Size,
  by_customer: Map<Text, Paid>,
  pub readonly billings: ProofOnly<List<Billing>>,
}
  claim @billings.size == @last_position + 1
  claim every customer, paid in @by_customer { paid.is_lowest(customer, @billings) }
  claim every billing in @billings {
    every statement in billing { @by_customer.has(statement.customer) }
  }

fn total_charged(statements: [Statement]) -> Money {
  claim if succeeds { result.units == cents_charged(statements) }

  var total: Money = 0
  for statement in statements {
    for period in statement.periods {
      total = total.checked_add(period.black.charge) else fail Refusal.too_large
      total = total.checked_add(period.color.charge) else fail Refusal.too_large
    }
  }

  total
}

fn paid_by_customer(billing: [Statement], position: Size) -> Map<Text, Paid> {
  claim if succeeds {
    every customer, paid in result {
      paid.position == position and paid.is_from(billing, customer)
    }
  }

  claim if succeeds {
    every statement in billing { result.has(statement.customer) }
  }

  var totals = Map<Text, Paid>()
  for customer, statements in take billing.group_by(statement => statement.customer) {
    totals[customer] = Paid { position, total: total_charged(statements), statements }
  }

  totals
}

fn nothing_at(position: Size) -> Paid { Paid { position, total: 0, statements: [] } }

// The original invoices were paid in full.
pub fn Payments.new(invoices: [Statement]) -> Payments {
  claim if succeeds { identical(result.billings, [invoices]) }

  Payments {
    last_position: 0,
    by_customer: paid_by_customer(invoices, 0),
    billings: proof_only([invoices]),
  }
}

pub spec fn each_with(billings: [Billing], added: [Statement]) -> [Billing] {
  billings.map(billing => billing + added)
}

// Takes in the original invoices for periods that no billing has had.
pub fn Payments.add_invoices(edit self, added: [Statement]) {
  claim if succeeds { identical(@billings, each_with(old @billings, added)) }

  var raised = Map<Text, Paid>()
  totals = paid_by_customer(added, @last_position)
  for customer, more in totals {
    invariant every name, paid in raised { paid.is_lowest(name, each_with(@billings, added)) }
    invariant every name, _ in totals { _rest.has(name) or raised.has(name) }

    paid = @by_customer.get(customer) else nothing_at(@last_position)
    prove paid.is_lowest(customer, @billings)
    proof lowest_stays_lowest(paid.position, customer, @billings, added)
    raised[customer] = paid.plus(more)
  }

  prove every name, paid in @by_customer {
    if not raised.has(name) { paid.is_lowest(name, each_with(@billings, added)) }
  } by {
    prove statements_for(name, added).size == 0
    lowest_stays_lowest(paid.position, name, @billings, added)
  }

  for customer, paid in raised {
    invariant every name, entry in @by_customer {
      _rest.has(name) or entry.is_lowest(name, each_with(@billings, added))
    }

    @by_customer[customer] = paid
  }

  @billings = proof_only(each_with(@billings, added))
}

// Takes in the next billing. On a tie, it replaces the earlier one.
pub fn Payments.revise(edit self, billing: [Statement]) {
  claim if succeeds { identical(@billings, old @billings + [billing]) }

  position = @last_position + 1
  totals = paid_by_customer(billing, position)
  for customer, _ in totals {
    invariant every name, paid in @by_customer { paid.is_lowest(name, @billings) }

    if not @by_customer.has(customer) { @by_customer[customer] = nothing_at(@last_position) }
  }

  for customer, edit paid in @by_customer {
    invariant every name, entry in @by_customer {
      if _rest.has(name) {
        entry.is_lowest(name, @billings)
      } else {
        entry.is_lowest(name, @billings + [billing])
      }
    }

    next = totals.get(customer) else nothing_at(position)
    prove next.position == position and next.is_from(billing, customer)
    if next.total <= paid.total { paid = next }
  }

  @last_position = position
  @billings = proof_only(@billings + [billing])
}

// Everyone who has had a group in any of the billings.
fn Payments.customers(self) -> List<Text> {
  claim every billing in @billings {
    every statement in billing { result.has(statement.customer) }
  }

  @by_customer.keys()
}

// `rebuilt` is the statements of the customer's groups in the new settlement.
fn Payments.credit_for(self, customer: Text, rebuilt: [Statement]) -> Credit {
  claim if succeeds {
    result.customer == customer and is_since(result, @billings, rebuilt)
  }

  paid = @by_customer.get(customer) else nothing_at(@last_position)
  credit.credit_for(customer, paid.position, paid.statements, rebuilt)
}

spec fn covers(credits: [Credit], statements: [Statement]) -> Bool {
  every statement in statements {
    any owed in credits { owed.customer == statement.customer }
  }
}

// Each customer on either side has one credit, which comes from their own groups and no others.
pub spec fn credits_each_customer(
  credits: [Credit],
  billed: Settlement,
  rebuilt: Settlement,
) -> Bool {
  credits.all_distinct(owed => owed.customer)
    and covers(credits, billed.groups)
    and covers(credits, rebuilt.groups)
    and every owed in credits {
      owed.is_between(
        statements_for(owed.customer, billed.groups),
        statements_for(owed.customer, rebuilt.groups),
      )
    }
}

// Each customer in any of the billings has one credit, for the fall from what they had paid.
pub spec fn credits_since(credits: [Credit], earlier: [Billing], rebuilt: Settlement) -> Bool {
  credits.all_distinct(owed => owed.customer)
    and (every billing in earlier { covers(credits, billing) })
    and covers(credits, rebuilt.groups)
    and every owed in credits {
      is_since(owed, earlier, statements_for(owed.customer, rebuilt.groups))
    }
}

// The credits are in order of customer.
pub fn Payments.credits(self, rebuilt: Settlement) -> List<Credit> {
  claim if succeeds { credits_since(result, @billings, rebuilt) }

  after = rebuilt.groups.group_by(statement => statement.customer)
  prove every name: Text {
    identical(after.get(name) else [], statements_for(name, rebuilt.groups))
  }

  customers = in_either(@customers(), after.keys())
  prove every statement in rebuilt.groups { customers.has(statement.customer) }
  customers.map(customer => @credit_for(customer, after.get(customer) else []))
}

// One resettlement: the original invoices for the periods that it added, and its own settlement.
pub spec data Round { added: List<Statement>, settled: Settlement }

// The original invoices, and then each round's settlement with the invoices for what it lacks.
pub spec fn billings_after(rounds: [Round]) -> [Billing] {
  claim result.size == rounds.size + 1

  last = rounds.last() else return [[]]
  each_with(billings_after(rounds[..rounds.size - 1]), last.added) + [last.settled.groups]
}
