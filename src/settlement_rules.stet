// What it means for a settlement to be right, in terms of the records. `settle` claims this.
part of settlement

spec fn in_group(group: Text, runs: [Run]) -> [Run] {
  runs.filter(run => run.posting.group == group)
}

// The statement follows the contract, has the pages of the runs in its group, and has the allowance
// that the contract and the history grant it.
spec fn is_statement_for(
  statement: Statement,
  terms: Contract,
  changes: [Change],
  runs: [Run],
) -> Bool {
  statement.follows(terms)
    and statement.accounts_for(in_group(terms.group, runs))
    and every period in statement.periods {
      every kind: Kind {
        page_days = history.granted_days(changes, terms.group, kind, period.days())
        is_allowance(period.bill(kind).pages.allowance, terms, kind, period.days(), page_days)
      }
    }
}

// There's one statement for each contract, and no other.
spec fn are_statements_for(
  groups: [Statement],
  contracts: [Contract],
  changes: [Change],
  runs: [Run],
) -> Bool {
  opaque

  groups.size == contracts.size
    and contracts.all_distinct(terms => terms.group)
    and every terms in contracts {
      any statement in groups { is_statement_for(statement, terms, changes, runs) }
    }
}

// Each machine's runs, in the order that the records list the machines.
spec data Printed { by_machine: List<List<Run>> }

spec fn joined(by_machine: [List<Run>]) -> [Run] { by_machine.flat_map(runs => runs) }

spec fn is_settled_by(
  groups: [Statement],
  records: Records,
  changes: [Change],
  printed: Printed,
) -> Bool {
  are_statements_for(groups, records.contracts, changes, joined(printed.by_machine))
}
