// Joins what's proved of each step into the claim on `rebuild`.
part of settlement

proof fn statements_follow_records(
  groups: [Statement],
  ledgers: Map<Text, Ledger>,
  stints: [Stint],
  contracts: [Contract],
  changes: [Change],
  runs: [Run],
) {
  require hold(ledgers, contracts, runs), contracts.all_distinct(terms => terms.group)
  require history.have_granted_allowance(stints, changes)
  require groups.size == ledgers.size
  require every _, ledger in ledgers {
    any statement in groups { ledger.is_stated_by(statement, stints) }
  }

  claim are_statements_for(groups, contracts, changes, runs)
}
