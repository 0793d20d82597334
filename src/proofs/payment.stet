// Shows that what customers have paid stays right as periods are added and records are revised.
part of payment

// Every billing gains the same charges, so a customer's lowest is still the same one.
proof fn lowest_stays_lowest(
  position: Int,
  customer: Text,
  billings: [Billing],
  added: [Statement],
) {
  require is_paid_under(position, customer, billings)
  claim is_paid_under(position, customer, each_with(billings, added))
  claim every at, billing in billings {
    cents_in(each_with(billings, added)[at], customer)
      == cents_in(billing, customer) + cents_in(added, customer)
  }

  claim identical(
    statements_for(customer, each_with(billings, added)[position]),
    statements_for(customer, billings[position]) + statements_for(customer, added),
  )
}

// However often the records are revised or periods are added, a customer's credits add up to their
// original invoices less their lowest billing. `paid_out` has their credit from each round.
pub proof fn credits_add_up(customer: Text, paid_out: [Credit], rounds: [Round]) {
  require rounds.size == paid_out.size
  require every at, owed in paid_out {
    earlier = each_with(billings_after(rounds[..at]), rounds[at].added)
    owed.customer == customer
      and is_since(owed, earlier, statements_for(customer, rounds[at].settled.groups))
  }

  spec invoiced = rounds.sum(round => cents_in(round.added, customer))
  spec kept = invoiced - paid_out.sum(owed => owed.credit.units)
  claim every billing in billings_after(rounds) { kept <= cents_in(billing, customer) }
  claim any billing in billings_after(rounds) { kept == cents_in(billing, customer) }

  owed = paid_out.last() else return
  last = rounds.size - 1
  credits_add_up(customer, paid_out[..last], rounds[..last])
  prove owed.rebuilt.units == cents_in(rounds[last].settled.groups, customer)
}
