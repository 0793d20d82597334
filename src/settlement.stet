// Settles one set of records: every group's allowance, usage and charges, period by period.
part settlement_rules, proofs/settlement

import time { Date }
import ./basis { are_runs_of, Basis, lists_each_once, stints_in_group }
import ./calendar { Span }
import ./contract { is_allowance }
import ./history { allowance_days, changes_in, Stint }
import ./ledger { Ledger, Statement }
import ./pages { Kind, Pages }
import ./records { Change, Contract, Machine, Records }
import ./usage { Run }

// A machine's pages, from its first reading to its last.
pub data MachineTotal { serial: Text, counted: Pages, corrected: Pages, last_read: Date? }

// Groups are in order of name, and machines in order of serial number.
pub data Settlement { groups: List<Statement>, machines: List<MachineTotal> }

fn total_for(machine: Machine, runs: [Run]) -> MachineTotal {
  claim if succeeds { result.serial == machine.serial and result.adds_up(runs) }
  claim if succeeds and usage.are_corrected(runs) { result.keeps_its_pages() }

  MachineTotal {
    serial: machine.serial,
    counted: pages.add_up(runs.map(run => run.counted)),
    corrected: pages.add_up(runs.map(run => run.corrected)),
    last_read: machine.readings.max_by(reading => reading.date)?.date,
  }
}

// Each contract has a ledger, which holds those of the runs that were in its group.
spec fn hold(ledgers: Map<Text, Ledger>, contracts: [Contract], runs: [Run]) -> Bool {
  ledgers.size == contracts.size and every at, entry in ledgers.entry_list() {
    entry.key == contracts[at].group
      and entry.value.contract == contracts[at]
      and entry.value.posted == in_group(entry.key, runs)
  }
}

// Each ledger has gained the runs of its own group, and no others.
spec fn have_gained(before: Map<Text, Ledger>, after: Map<Text, Ledger>, runs: [Run]) -> Bool {
  after.size == before.size and every at, was in before.entry_list() {
    now = after.entry_list()[at]
    now.key == was.key
      and now.value.contract == was.value.contract
      and now.value.posted == was.value.posted + in_group(was.key, runs)
  }
}

fn post(edit ledgers: Map<Text, Ledger>, runs: [Run]) {
  claim if succeeds { have_gained(old ledgers, ledgers, runs) }

  for run in runs { ledgers[run.posting.group].post(run) }
}

fn statements(ledgers: Map<Text, Ledger>, basis: Basis) -> List<Statement> {
  spec stints = basis.stints
  claim if succeeds {
    result.size == ledgers.size and every _, ledger in ledgers {
      any statement in result { ledger.is_stated_by(statement, stints) }
    }
  }

  prove every group: Text, kind: Kind, days: Span {
    allowance_days(stints_in_group(group, stints), group, kind, days)
      == allowance_days(stints, group, kind, days)
  }

  var groups = List<Statement>()
  for _, ledger in ledgers {
    statement = ledger.statement(basis.stints_in(ledger.contract.group))
    prove ledger.is_stated_by(statement, stints)
    groups.push(statement)
  }

  groups.sort_by(statement => statement.group[..])
  groups
}

// A settlement that's under way. The machines are entered one at a time, in the records' order.
pub type Draft {
  ledgers: Map<Text, Ledger>,
  totals: List<MachineTotal>,
  pub readonly by_machine: ProofOnly<List<List<Run>>>,
}

// The draft has the runs of this many of the records' machines, and nothing else.
pub spec fn Draft.has_entered(self, done: Int, records: Records) -> Bool {
  @by_machine.size == done
    and @totals.size == done
    and done <= records.machines.size
    and hold(@ledgers, records.contracts, joined(@by_machine))
    and every at, total in @totals {
      are_runs_of(@by_machine[at], records.machines[at], records, changes_in(records))
        and total.serial == records.machines[at].serial
        and total.adds_up(@by_machine[at])
        and total.keeps_its_pages()
    }
}

pub fn Draft.new(basis: Basis) -> Draft {
  claim result.has_entered(0, basis.records)

  contracts = basis.records.contracts
  Draft {
    ledgers: Map.of(contracts, terms => (terms.group, Ledger(terms, basis.periods[terms.group]))),
    totals: [],
    by_machine: proof_only([]),
  }
}

// Takes the runs of the machine at this index in the records.
pub fn Draft.enter(edit self, basis: Basis, at: Size, runs: [Run]) {
  spec records = basis.records
  proved require at < records.machines.size and @has_entered(at, records)
  proved require are_runs_of(runs, records.machines[at], records, changes_in(records))
  claim if succeeds { @has_entered(at + 1, records) }
  claim if succeeds { identical(@by_machine, old @by_machine + [runs]) }

  post(edit @ledgers, runs)
  @totals.push(total_for(basis.records.machines[at], runs))
  @by_machine = proof_only(@by_machine + [runs])
}

pub fn Draft.finish(take self, basis: Basis) -> Settlement {
  spec records = basis.records
  spec printed = Printed { by_machine: old @by_machine }
  proved require @has_entered(records.machines.size, records)
  claim if succeeds { is_settled_by(result, records, changes_in(records), printed) }
  claim if succeeds { is_settlement_of(result, records) }
  claim if succeeds {
    every total in result.machines { total.keeps_its_pages() }
  }

  groups = statements(@ledgers, basis)
  proof statements_follow_records(
    groups,
    @ledgers,
    basis.stints,
    records.contracts,
    changes_in(records),
    joined(@by_machine),
  )

  @totals.sort_by(total => total.serial[..])
  Settlement { groups, machines: take @totals }
}

pub fn rebuild(basis: Basis) -> Settlement {
  claim if succeeds { is_settlement_of(result, basis.records) }
  claim if succeeds {
    every total in result.machines { total.keeps_its_pages() }
  }

  var draft = Draft(basis)
  for at, machine in basis.records.machines { draft.enter(basis, at, basis.runs_of(machine)) }

  draft.finish(basis)
}
