// Finds the groups whose customer differs between two settlements.
import ./ledger { Statement }

// `billed` and `rebuilt` are the customer's name on each side.
pub data Reassignment { group: Text, billed: Text, rebuilt: Text }

// A group is listed, once and with both of its customers, exactly if they differ.
pub spec fn are_reassignments(
  listed: [Reassignment],
  billed: [Statement],
  rebuilt: [Statement],
) -> Bool {
  listed.all_distinct(entry => entry.group) and every entry: Reassignment {
    listed.has(entry)
      == (entry.billed != entry.rebuilt
        and is_customer_of(entry.billed, entry.group, billed)
        and is_customer_of(entry.rebuilt, entry.group, rebuilt))
  }
}

spec fn is_customer_of(customer: Text, group: Text, statements: [Statement]) -> Bool {
  any statement in statements { statement.group == group and statement.customer == customer }
}

// Both sides have the same groups. The result is in the order of `rebuilt`.
pub fn reassigned(billed: [Statement], rebuilt: [Statement]) -> List<Reassignment> {
  claim if billed.all_distinct(was => was.group) and rebuilt.all_distinct(now => now.group) {
    are_reassignments(result, billed, rebuilt)
  }

  billed_to: Map<Text, Text> = Map.of(billed, was => (was.group, was.customer))
  groups = rebuilt.map(now => Reassignment {
    group: now.group,
    billed: billed_to[now.group],
    rebuilt: now.customer,
  })

  groups.filter(listed => listed.billed != listed.rebuilt)
}
