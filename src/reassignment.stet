// Finds the groups whose customer differs between two settlements.
import ./ledger { Statement }

// `billed` and `rebuilt` are the customer's name on each side.
pub data Reassignment { group: Text, billed: Text, rebuilt: Text }

// Both sides have the same groups. The result is in the order of `rebuilt`.
pub fn reassigned(billed: [Statement], rebuilt: [Statement]) -> List<Reassignment> {
  billed_to: Map<Text, Text> = Map.of(billed, was => (was.group, was.customer))
  groups = rebuilt.map(now => Reassignment {
    group: now.group,
    billed: billed_to[now.group],
    rebuilt: now.customer,
  })

  groups.filter(listed => listed.billed != listed.rebuilt)
}
