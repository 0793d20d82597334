// Shows that what customers have paid stays right as periods are added and records are revised.
part of payment

// Every settlement gains the same charges, so a customer's lowest is still the same one.
proof fn lowest_stays_lowest(
  position: Int,
  customer: Text,
  settlements: [List<Statement>],
  added: [Statement],
) {
  require is_paid_under(position, customer, settlements)
  claim is_paid_under(position, customer, each_with(settlements, added))
  claim every at, settled in settlements {
    cents_in(each_with(settlements, added)[at], customer)
      == cents_in(settled, customer) + cents_in(added, customer)
  }

  claim identical(
    statements_for(customer, each_with(settlements, added)[position]),
    statements_for(customer, settlements[position]) + statements_for(customer, added),
  )
}

// However often the records are revised or periods are added, a customer's credits add up to their
// original invoices less their lowest settlement. `paid_out` has their credit from each round.
pub proof fn credits_add_up(customer: Text, paid_out: [Credit], rounds: [Round]) {
  require rounds.size == paid_out.size
  require every at, owed in paid_out {
    earlier = each_with(settlements_after(rounds[..at]), rounds[at].added)
    owed.customer == customer
      and is_since(owed, earlier, statements_for(customer, rounds[at].settled.groups))
  }

  spec invoiced = rounds.sum(round => cents_in(round.added, customer))
  spec kept = invoiced - paid_out.sum(owed => owed.credit.units)
  claim every settled in settlements_after(rounds) { kept <= cents_in(settled, customer) }
  claim any settled in settlements_after(rounds) { kept == cents_in(settled, customer) }

  owed = paid_out.last() else return
  last = rounds.size - 1
  credits_add_up(customer, paid_out[..last], rounds[..last])
  prove owed.rebuilt.units == cents_in(rounds[last].settled.groups, customer)
}
