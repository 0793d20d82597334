// What it means for a settlement to be right, in terms of the records. `rebuild` claims this.
part of settlement

spec fn in_group(group: Text, runs: [Run]) -> [Run] {
  runs.filter(run => run.posting.group == group)
}

// The statement follows the contract, has the pages of the runs in its group, and has the allowance
// that the contract and the history grant it.
spec fn is_statement_for(
  statement: Statement,
  terms: Contract,
  changes: [Change],
  runs: [Run],
) -> Bool {
  statement.follows(terms)
    and statement.accounts_for(in_group(terms.group, runs))
    and every period in statement.periods {
      every kind: Kind {
        page_days = history.granted_days(changes, terms.group, kind, period.days())
        is_allowance(period.bill(kind).pages.allowance, terms, kind, period.days(), page_days)
      }
    }
}

// There's one statement for each contract, and no other.
spec fn are_statements_for(
  groups: [Statement],
  contracts: [Contract],
  changes: [Change],
  runs: [Run],
) -> Bool {
  opaque

  groups.size == contracts.size
    and contracts.all_distinct(terms => terms.group)
    and every terms in contracts {
      any statement in groups { is_statement_for(statement, terms, changes, runs) }
    }
}

// Each machine's runs, in the order that the records list the machines.
pub spec data Printed { by_machine: List<List<Run>> }

spec fn joined(by_machine: [List<Run>]) -> [Run] { by_machine.flat_map(runs => runs) }

spec fn MachineTotal.adds_up(self, runs: [Run]) -> Bool {
  every kind: Kind {
    @counted.of_kind(kind) == runs.sum(run => run.counted.of_kind(kind))
      and @corrected.of_kind(kind) == runs.sum(run => run.corrected.of_kind(kind))
  }
}

// Reclassifying never changes a machine's total.
spec fn MachineTotal.keeps_its_pages(self) -> Bool {
  @corrected.black + @corrected.color == @counted.black + @counted.color
}

pub spec fn is_settled_by(
  settled: Settlement,
  records: Records,
  changes: [Change],
  printed: Printed,
) -> Bool {
  printed.by_machine.size == records.machines.size
    and settled.machines.size == records.machines.size
    and (every at, machine in records.machines {
      runs = printed.by_machine[at]
      are_runs_of(runs, machine, records, changes)
        and any total in settled.machines { total.serial == machine.serial and total.adds_up(runs) }
    })
    and are_statements_for(settled.groups, records.contracts, changes, joined(printed.by_machine))
}

// `changes` is the records' history, in order of date.
pub spec fn Settlement.follows(self, records: Records, changes: [Change]) -> Bool {
  opaque

  lists_each_once(records.machines, changes)
    and history.wait_for_collections(changes)
    and any printed: Printed { is_settled_by(self, records, changes, printed) }
}

pub spec fn is_settlement_of(settled: Settlement, records: Records) -> Bool {
  settled.follows(records, changes_in(records))
}
