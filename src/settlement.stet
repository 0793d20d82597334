// Settles one set of records: every group's allowance, usage and charges, period by period.
part settlement_rules, proofs/settlement

import time { Date }
import ./basis { are_runs_of, Basis, lists_each_once }
import ./calendar { are_in_order, Span }
import ./contract { Extent, is_allowance, is_in_period }
import ./counts { Counts, Place }
import ./history { allowance_days, changes_in, Stint }
import ./ledger { Ledger, Statement }
import ./pages { Kind, Pages }
import ./records { Change, Contract, Machine, Records }
import ./usage { Run }

// A machine's pages, from its first reading to its last.
pub data MachineTotal { serial: Text, counted: Pages, corrected: Pages, last_read: Date? }

// Groups are in order of name, and machines in order of serial number.
pub data Settlement { groups: List<Statement>, machines: List<MachineTotal> }

// `settled_pages` has each machine's pages in the periods that were asked for, by serial number.
pub data Outcome { settlement: Settlement, settled_pages: Map<Text, Counts> }

fn total_for(machine: Machine, runs: [Run]) -> MachineTotal {
  claim if succeeds { result.serial == machine.serial and result.adds_up(runs) }
  claim if succeeds and usage.are_corrected(runs) {
    result.corrected.black + result.corrected.color == result.counted.black + result.counted.color
  }

  MachineTotal {
    serial: machine.serial,
    counted: pages.add_up(runs.map(run => run.counted)),
    corrected: pages.add_up(runs.map(run => run.corrected)),
    last_read: machine.readings.max_by(reading => reading.date)?.date,
  }
}

// Each contract has a ledger, which holds those of the runs that were in its group.
spec fn hold(ledgers: Map<Text, Ledger>, contracts: [Contract], runs: [Run]) -> Bool {
  ledgers.size == contracts.size and every at, entry in ledgers.entry_list() {
    entry.key == contracts[at].group
      and entry.value.contract == contracts[at]
      and entry.value.posted == in_group(entry.key, runs)
  }
}

fn open_ledgers(basis: Basis) -> Map<Text, Ledger> {
  claim hold(result, basis.records.contracts, [])

  Map.of(basis.records.contracts, terms => (terms.group, Ledger(terms, basis.periods[terms.group])))
}

// Each ledger has gained the runs of its own group, and no others.
spec fn have_gained(before: Map<Text, Ledger>, after: Map<Text, Ledger>, runs: [Run]) -> Bool {
  after.size == before.size and every at, was in before.entry_list() {
    now = after.entry_list()[at]
    now.key == was.key
      and now.value.contract == was.value.contract
      and now.value.posted == was.value.posted + in_group(was.key, runs)
  }
}

// Returns the pages that are in the compared periods.
fn post(edit ledgers: Map<Text, Ledger>, runs: [Run], compared: Extent) -> Counts {
  spec contracts = (old ledgers).values().map(ledger => ledger.contract)
  proved require every group, ledger in ledgers { ledger.contract.group == group }
  proved require are_in_order(runs.map(run => run.days))
  claim if succeeds { have_gained(old ledgers, ledgers, runs) }
  claim if succeeds { are_settled_in(result, runs, contracts, compared) }

  var settled = Counts()
  for at, run in runs {
    invariant are_settled_in(settled, runs[..at], contracts, compared)

    group = run.posting.group
    period = ledgers[group].post(run) else continue
    prove is_at(run, Place { group, period }, contracts, compared)
      == (period < compared.periods_in(group))
    prove every place: Place {
      if is_at(run, place, contracts, compared) { place == Place { group, period } }
    }

    if period < compared.periods_in(group) { settled.add(group, period, run.counted) }
  }

  settled
}

fn statements(ledgers: Map<Text, Ledger>, stints: [Stint]) -> List<Statement> {
  claim if succeeds {
    result.size == ledgers.size and every _, ledger in ledgers {
      any statement in result { ledger.is_stated_by(statement, stints) }
    }
  }

  by_group = stints.group_by(stint => stint.posting.group)
  prove every group: Text {
    identical(by_group.get(group) else [], stints.filter(stint => stint.posting.group == group))
  }

  prove every group: Text, kind: Kind, days: Span {
    allowance_days(by_group.get(group) else [], group, kind, days)
      == allowance_days(stints, group, kind, days)
  }

  var groups = List<Statement>()
  for _, ledger in ledgers {
    statement = ledger.statement(by_group.get(ledger.contract.group) else [])
    prove ledger.is_stated_by(statement, stints)
    groups.push(statement)
  }

  groups.sort_by(statement => statement.group[..])
  groups
}

// Each machine's pages take room, so they're kept only for the periods that will be compared.
pub fn rebuild(basis: Basis, compared: Extent = Extent {}) -> Outcome {
  claim if succeeds { is_settlement_of(result.settlement, basis.records) }

  claim if succeeds { result.counts_settled_pages(basis.records, compared) }

  // Reclassifying never changes a machine's total.
  claim if succeeds {
    every total in result.settlement.machines {
      total.corrected.black + total.corrected.color == total.counted.black + total.counted.color
    }
  }

  records = basis.records
  spec changes = changes_in(records)
  var ledgers = open_ledgers(basis), machines = List<MachineTotal>()
  var settled_pages = Map<Text, Counts>()
  spec var by_machine: List<List<Run>> = []
  for at, machine in records.machines {
    invariant hold(ledgers, records.contracts, joined(by_machine))
    invariant by_machine.size == at and machines.size == at
    invariant every done in 0..at {
      are_runs_of(by_machine[done], records.machines[done], records, changes)
    }

    invariant every done, total in machines {
      total.serial == records.machines[done].serial and total.adds_up(by_machine[done])
    }

    invariant every total in machines {
      total.corrected.black + total.corrected.color == total.counted.black + total.counted.color
    }

    invariant has_settled_pages(
      settled_pages,
      records.machines[..at],
      by_machine,
      records.contracts,
      compared,
    )

    runs = basis.runs_of(machine)
    prove identical(ledgers.values().map(ledger => ledger.contract), records.contracts)
    settled_pages[machine.serial] = post(edit ledgers, runs, compared)
    machines.push(total_for(machine, runs))
    spec by_machine += [runs]
  }

  groups = statements(ledgers, basis.stints)
  machines.sort_by(machine => machine.serial[..])
  settled = Settlement { groups, machines }
  proof statements_follow_records(
    settled.groups,
    ledgers,
    basis.stints,
    records.contracts,
    changes,
    joined(by_machine),
  )
  prove is_settled_by(settled, records, changes, Printed { by_machine })
  Outcome { settlement: settled, settled_pages }
}
