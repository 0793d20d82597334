// Works out what customers have paid. Credits are always paid out and shortfalls are never
// collected, so a customer has paid the lowest of their totals in the settlements so far. Here a
// settlement is a list of statements, and a group that has gained periods has more than one.
part proofs/payment

import ./bill { Money }
import ./credit { cents_charged, Credit }
import ./ledger { Statement }
import ./refusal { Refusal }
import ./settlement { Settlement }

pub spec fn statements_for(customer: Text, settled: [Statement]) -> [Statement] {
  settled.filter(statement => statement.customer == customer)
}

spec fn cents_in(settled: [Statement], customer: Text) -> Int {
  cents_charged(statements_for(customer, settled))
}

// No settlement charged the customer less than this one, and each later one charged them more.
spec fn is_paid_under(position: Int, customer: Text, settlements: [List<Statement>]) -> Bool {
  0 <= position < settlements.size and every at, other in settlements {
    paid = cents_in(settlements[position], customer)
    if at <= position {
      paid <= cents_in(other, customer)
    } else {
      paid < cents_in(other, customer)
    }
  }
}

// All of the credit's billed figures come from the settlement that the customer paid.
pub spec fn is_since(owed: Credit, earlier: [List<Statement>], rebuilt: [Statement]) -> Bool {
  is_paid_under(owed.paid_under, owed.customer, earlier)
    and owed.is_between(statements_for(owed.customer, earlier[owed.paid_under]), rebuilt)
}

// A customer's part of one settlement. The original invoices are at position 0.
data Paid { position: Size, total: Money, statements: List<Statement> }

spec fn Paid.is_from(self, settled: [Statement], customer: Text) -> Bool {
  identical(@statements, statements_for(customer, settled))
    and @total.units == cents_in(settled, customer)
}

spec fn Paid.is_lowest(self, customer: Text, settlements: [List<Statement>]) -> Bool {
  is_paid_under(@position, customer, settlements) and @is_from(settlements[@position], customer)
}

fn Paid.plus(self, more: Paid) -> Paid {
  Paid {
    position: @position,
    total: @total.checked_add(more.total) else fail Refusal.too_large,
    statements: @statements + more.statements,
  }
}

// A customer who isn't listed has had no group, and so a total of zero, in every settlement.
pub type Payments {
  last_position: Size,
  by_customer: Map<Text, Paid>,
  pub readonly settlements: ProofOnly<List<List<Statement>>>,
}
  claim @settlements.size == @last_position + 1
  claim every customer, paid in @by_customer { paid.is_lowest(customer, @settlements) }
  claim every settled in @settlements {
    every statement in settled { @by_customer.has(statement.customer) }
  }

fn total_of(statements: [Statement]) -> Money {
  claim if succeeds { result.units == cents_charged(statements) }

  var total: Money = 0
  for statement in statements {
    for period in statement.periods {
      total = total.checked_add(period.black.charge) else fail Refusal.too_large
      total = total.checked_add(period.color.charge) else fail Refusal.too_large
    }
  }

  total
}

fn totals_in(settled: [Statement], position: Size) -> Map<Text, Paid> {
  claim if succeeds {
    every customer, paid in result {
      paid.position == position and paid.is_from(settled, customer)
    }
  }

  claim if succeeds {
    every statement in settled { result.has(statement.customer) }
  }

  var totals = Map<Text, Paid>()
  for customer, statements in take settled.group_by(statement => statement.customer) {
    totals[customer] = Paid { position, total: total_of(statements), statements }
  }

  totals
}

fn nothing_at(position: Size) -> Paid { Paid { position, total: 0, statements: [] } }

// The original invoices were paid in full.
pub fn Payments.new(invoices: [Statement]) -> Payments {
  claim if succeeds { identical(result.settlements, [invoices]) }

  Payments {
    last_position: 0,
    by_customer: totals_in(invoices, 0),
    settlements: proof_only([invoices]),
  }
}

pub spec fn each_with(settlements: [List<Statement>], added: [Statement]) -> [List<Statement>] {
  settlements.map(settled => settled + added)
}

// Takes in the original invoices for periods that no settlement has had.
pub fn Payments.add_invoices(edit self, added: [Statement]) {
  claim if succeeds { identical(@settlements, each_with(old @settlements, added)) }

  var raised = Map<Text, Paid>()
  totals = totals_in(added, @last_position)
  for customer, more in totals {
    invariant every name, paid in raised { paid.is_lowest(name, each_with(@settlements, added)) }
    invariant every name, _ in totals { _rest.has(name) or raised.has(name) }

    paid = @by_customer.get(customer) else nothing_at(@last_position)
    prove paid.is_lowest(customer, @settlements)
    proof lowest_stays_lowest(paid.position, customer, @settlements, added)
    raised[customer] = paid.plus(more)
  }

  prove every name, paid in @by_customer {
    if not raised.has(name) { paid.is_lowest(name, each_with(@settlements, added)) }
  } by {
    prove statements_for(name, added).size == 0
    lowest_stays_lowest(paid.position, name, @settlements, added)
  }

  for customer, paid in raised {
    invariant every name, entry in @by_customer {
      _rest.has(name) or entry.is_lowest(name, each_with(@settlements, added))
    }

    @by_customer[customer] = paid
  }

  @settlements = proof_only(each_with(@settlements, added))
}

// Takes in the next settlement. On a tie, it replaces the earlier one.
pub fn Payments.revise(edit self, settled: [Statement]) {
  claim if succeeds { identical(@settlements, old @settlements + [settled]) }

  position = @last_position + 1
  totals = totals_in(settled, position)
  for customer, _ in totals {
    invariant every name, paid in @by_customer { paid.is_lowest(name, @settlements) }

    if not @by_customer.has(customer) { @by_customer[customer] = nothing_at(@last_position) }
  }

  for customer, edit paid in @by_customer {
    invariant every name, entry in @by_customer {
      if _rest.has(name) {
        entry.is_lowest(name, @settlements)
      } else {
        entry.is_lowest(name, @settlements + [settled])
      }
    }

    next = totals.get(customer) else nothing_at(position)
    prove next.position == position and next.is_from(settled, customer)
    if next.total <= paid.total { paid = next }
  }

  @last_position = position
  @settlements = proof_only(@settlements + [settled])
}

// Everyone who has had a group in any of the settlements.
pub fn Payments.customers(self) -> List<Text> {
  claim every settled in @settlements {
    every statement in settled { result.has(statement.customer) }
  }

  @by_customer.keys()
}

// `rebuilt` is the statements of the customer's groups in the new settlement.
pub fn Payments.credit_for(self, customer: Text, rebuilt: [Statement]) -> Credit {
  claim if succeeds {
    result.customer == customer and is_since(result, @settlements, rebuilt)
  }

  paid = @by_customer.get(customer) else nothing_at(@last_position)
  credit.credit_for(customer, paid.position, paid.statements, rebuilt)
}

// One resettlement: the original invoices for the periods that it added, and its own settlement.
pub spec data Round { added: List<Statement>, settled: Settlement }

// The original invoices, and then each round's settlement with the invoices for what it lacks.
pub spec fn settlements_after(rounds: [Round]) -> [List<Statement>] {
  claim result.size == rounds.size + 1

  last = rounds.last() else return [[]]
  each_with(settlements_after(rounds[..rounds.size - 1]), last.added) + [last.settled.groups]
}
