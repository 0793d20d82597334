// Settles one set of records: every group's allowance, usage and charges, period by period.
part settlement_rules, proofs/settlement

import time { Date }
import ./calendar { are_in_order, Day, end_of_time, Span, start_of_time }
import ./contract {
  are_periods_of, Extent, has_periods_of, is_allowance, is_in_period, periods_by_group,
}
import ./correction { Fault, faults_of, is_factor_on }
import ./counts { Counts, Place }
import ./history { allowance_days, posting_on, Stint }
import ./ledger { Ledger, Statement }
import ./pages { Kind, Pages }
import ./records { Change, Contract, Correction, Machine, Records }
import ./refusal { Refusal }
import ./usage { Run }

// A machine's pages, from its first reading to its last.
pub data MachineTotal { serial: Text, counted: Pages, corrected: Pages, last_read: Date? }

// Groups are in order of name, and machines in order of serial number.
pub data Settlement { groups: List<Statement>, machines: List<MachineTotal> }

// `settled_pages` has each machine's pages in the periods that were asked for, by serial number.
pub data Outcome { settlement: Settlement, settled_pages: Map<Text, Counts> }

// A name that's misspelled or repeated would silently drop pages or count them twice.
fn check_names(records: Records, stints: [Stint]) {
  claim if succeeds { records.contracts.all_distinct(terms => terms.group) }
  claim if succeeds { records.machines.all_distinct(machine => machine.serial) }
  claim if succeeds {
    every stint in stints {
      (any terms in records.contracts { terms.group == stint.posting.group })
        and any machine in records.machines { machine.serial == stint.serial }
    }
  }

  var groups = Set<Text>(), serials = Set<Text>(), models = Set<Text>()
  for contract in records.contracts {
    if groups.has(contract.group) { fail Refusal.repeated_group(contract.group) }
    groups.add(contract.group)
  }

  for machine in records.machines {
    if serials.has(machine.serial) { fail Refusal.repeated_machine(machine.serial) }
    serials.add(machine.serial)
    models.add(machine.model)
  }

  prove every group in groups {
    any terms in records.contracts { terms.group == group }
  }

  prove every serial in serials {
    any machine in records.machines { machine.serial == serial }
  }

  for stint in stints {
    if not groups.has(stint.posting.group) { fail Refusal.unknown_group(stint.posting.group) }
    if not serials.has(stint.serial) { fail Refusal.unknown_machine(stint.serial) }
  }

  for correction in records.corrections {
    if not models.has(correction.model) { fail Refusal.unknown_model(correction.model) }
  }
}

spec fn are_faults_for(faults: [Fault], corrections: [Correction]) -> Bool {
  are_in_order(faults.map(fault => fault.days)) and every day: Day {
    if day < end_of_time {
      is_factor_on(corrections, day, correction.factor_on(faults, day))
    }
  }
}

fn faults_by_model(corrections: [Correction]) -> Map<Text, List<Fault>> {
  claim if succeeds {
    every model: Text {
      are_faults_for(result.get(model) else [], corrections_for(model, corrections))
    }
  }

  by_model = corrections.group_by(listed => listed.model)
  prove every model: Text {
    identical(by_model.get(model) else [], corrections_for(model, corrections))
  }

  var faults = Map<Text, List<Fault>>()
  for model, listed in by_model { faults[model] = faults_of(model, listed) }
  faults
}

fn total_for(machine: Machine, runs: [Run]) -> MachineTotal {
  claim if succeeds { result.serial == machine.serial and result.adds_up(runs) }
  claim if succeeds and usage.are_corrected(runs) {
    result.corrected.black + result.corrected.color == result.counted.black + result.counted.color
  }

  MachineTotal {
    serial: machine.serial,
    counted: pages.add_up(runs.map(run => run.counted)),
    corrected: pages.add_up(runs.map(run => run.corrected)),
    last_read: machine.readings.max_by(reading => reading.date)?.date,
  }
}

// Each contract has a ledger, which holds those of the runs that were in its group.
spec fn hold(ledgers: Map<Text, Ledger>, contracts: [Contract], runs: [Run]) -> Bool {
  ledgers.size == contracts.size and every at, entry in ledgers.entry_list() {
    entry.key == contracts[at].group
      and entry.value.contract == contracts[at]
      and entry.value.posted == in_group(entry.key, runs)
  }
}

fn open_ledgers(contracts: [Contract], periods: Map<Text, List<Span>>) -> Map<Text, Ledger> {
  proved require has_periods_of(periods, contracts)
  proved require contracts.all_distinct(terms => terms.group)
  claim hold(result, contracts, [])

  Map.of(contracts, terms => (terms.group, Ledger(terms, periods[terms.group])))
}

// Each ledger has gained the runs of its own group, and no others.
spec fn have_gained(before: Map<Text, Ledger>, after: Map<Text, Ledger>, runs: [Run]) -> Bool {
  after.size == before.size and every at, was in before.entry_list() {
    now = after.entry_list()[at]
    now.key == was.key
      and now.value.contract == was.value.contract
      and now.value.posted == was.value.posted + in_group(was.key, runs)
  }
}

// Returns the pages that are in the compared periods.
fn post(edit ledgers: Map<Text, Ledger>, runs: [Run], compared: Extent) -> Counts {
  spec contracts = (old ledgers).values().map(ledger => ledger.contract)
  proved require every group, ledger in ledgers { ledger.contract.group == group }
  proved require are_in_order(runs.map(run => run.days))
  claim if succeeds { have_gained(old ledgers, ledgers, runs) }
  claim if succeeds { are_settled_in(result, runs, contracts, compared) }

  var settled = Counts()
  for at, run in runs {
    invariant are_settled_in(settled, runs[..at], contracts, compared)

    group = run.posting.group
    period = ledgers[group].post(run) else continue
    prove is_at(run, Place { group, period }, contracts, compared)
      == (period < compared.periods_in(group))
    prove every place: Place {
      if is_at(run, place, contracts, compared) { place == Place { group, period } }
    }

    if period < compared.periods_in(group) { settled.add(group, period, run.counted) }
  }

  settled
}

fn statements(ledgers: Map<Text, Ledger>, stints: [Stint]) -> List<Statement> {
  claim if succeeds {
    result.size == ledgers.size and every _, ledger in ledgers {
      any statement in result { ledger.is_stated_by(statement, stints) }
    }
  }

  by_group = stints.group_by(stint => stint.posting.group)
  prove every group: Text {
    identical(by_group.get(group) else [], stints.filter(stint => stint.posting.group == group))
  }

  prove every group: Text, kind: Kind, days: Span {
    allowance_days(by_group.get(group) else [], group, kind, days)
      == allowance_days(stints, group, kind, days)
  }

  var groups = List<Statement>()
  for _, ledger in ledgers {
    statement = ledger.statement(by_group.get(ledger.contract.group) else [])
    prove ledger.is_stated_by(statement, stints)
    groups.push(statement)
  }

  groups.sort_by(statement => statement.group[..])
  groups
}

// Each machine's pages take room, so they're kept only for the periods that will be compared.
pub fn rebuild(records: Records, compared: Extent = Extent {}) -> Outcome {
  claim if succeeds {
    result.settlement.follows(records, history.in_date_order(records.history))
  }

  claim if succeeds {
    result.counts_settled_pages(records, history.in_date_order(records.history), compared)
  }

  // Reclassifying never changes a machine's total.
  claim if succeeds {
    every total in result.settlement.machines {
      total.corrected.black + total.corrected.color == total.counted.black + total.counted.color
    }
  }

  stints = history.replay(records.history)
  spec changes = history.in_date_order(records.history)
  check_names(records, stints)
  prove lists_each_once(records.machines, changes)

  periods = periods_by_group(records.contracts)
  faults = faults_by_model(records.corrections)
  var ledgers = open_ledgers(records.contracts, periods), machines = List<MachineTotal>()
  var settled_pages = Map<Text, Counts>()
  stints_by_serial = stints.group_by(stint => stint.serial)
  prove every serial: Text {
    identical(stints_by_serial.get(serial) else [], stints.filter(stint => stint.serial == serial))
  }

  spec var by_machine: List<List<Run>> = []
  for at, machine in records.machines {
    invariant hold(ledgers, records.contracts, joined(by_machine))
    invariant by_machine.size == at and machines.size == at
    invariant every done in 0..at {
      are_runs_of(by_machine[done], records.machines[done], records, changes)
    }

    invariant every done, total in machines {
      total.serial == records.machines[done].serial and total.adds_up(by_machine[done])
    }

    invariant every total in machines {
      total.corrected.black + total.corrected.color == total.counted.black + total.counted.color
    }

    invariant has_settled_pages(
      settled_pages,
      records.machines[..at],
      by_machine,
      records.contracts,
      compared,
    )

    served = stints_by_serial.get(machine.serial) else []
    own_faults = faults.get(machine.model) else []
    runs = usage.runs_of(machine, served, periods, own_faults)
    proof runs_follow_records(runs, machine, records, changes, stints, served, periods, own_faults)
    prove identical(ledgers.values().map(ledger => ledger.contract), records.contracts)
    settled_pages[machine.serial] = post(edit ledgers, runs, compared)
    machines.push(total_for(machine, runs))
    spec by_machine += [runs]
  }

  groups = statements(ledgers, stints)
  machines.sort_by(machine => machine.serial[..])
  settled = Settlement { groups, machines }
  proof statements_follow_records(
    settled.groups,
    ledgers,
    stints,
    records.contracts,
    changes,
    joined(by_machine),
  )
  prove is_settled_by(settled, records, changes, Printed { by_machine })
  Outcome { settlement: settled, settled_pages }
}
