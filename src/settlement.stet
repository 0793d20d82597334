// Settles one set of records: every group's allowance, usage and charges, period by period.
part settlement_rules, proofs/settlement

import time { Date }
import ./calendar { Span }
import ./contract { are_periods_of, is_allowance, periods_of }
import ./correction { Fault, faults_of }
import ./history { allowance_days, Stint }
import ./ledger { Ledger, Statement }
import ./pages { Kind, Pages }
import ./records { Change, Contract, Machine, Records }
import ./refusal { Refusal }
import ./usage { Run }

// A machine's pages, from its first reading to its last.
pub data MachineTotal { serial: Text, counted: Pages, corrected: Pages, last_read: Date? }

// Groups are in order of name, and machines in order of serial number.
pub data Settlement { groups: List<Statement>, machines: List<MachineTotal> }

// A name that's misspelled or repeated would silently drop pages or count them twice.
fn check_names(records: Records, stints: [Stint]) {
  claim if succeeds { records.contracts.all_distinct(terms => terms.group) }

  var groups = Set<Text>(), serials = Set<Text>(), models = Set<Text>()
  for contract in records.contracts {
    if groups.has(contract.group) { fail Refusal.repeated_group(contract.group) }
    groups.add(contract.group)
  }

  for machine in records.machines {
    if serials.has(machine.serial) { fail Refusal.repeated_machine(machine.serial) }
    serials.add(machine.serial)
    models.add(machine.model)
  }

  for stint in stints {
    if not groups.has(stint.posting.group) { fail Refusal.unknown_group(stint.posting.group) }
    if not serials.has(stint.serial) { fail Refusal.unknown_machine(stint.serial) }
  }

  for correction in records.corrections {
    if not models.has(correction.model) { fail Refusal.unknown_model(correction.model) }
  }
}

fn total_for(machine: Machine, runs: [Run]) -> MachineTotal {
  MachineTotal {
    serial: machine.serial,
    counted: pages.add_up(runs.map(run => run.counted)),
    corrected: pages.add_up(runs.map(run => run.corrected)),
    last_read: machine.readings.max_by(reading => reading.date)?.date,
  }
}

fn periods_by_group(contracts: [Contract]) -> Map<Text, List<Span>> {
  proved require contracts.all_distinct(terms => terms.group)
  claim if succeeds { has_periods_of(result, contracts) }

  Map.of(contracts, terms => (terms.group, periods_of(terms)))
}

spec fn has_periods_of(periods: Map<Text, List<Span>>, contracts: [Contract]) -> Bool {
  every terms in contracts {
    periods.get(terms.group) is some(spans) and are_periods_of(terms, spans)
  }
}

// Each contract has a ledger, which holds those of the runs that were in its group.
spec fn hold(ledgers: Map<Text, Ledger>, contracts: [Contract], runs: [Run]) -> Bool {
  ledgers.size == contracts.size and every at, entry in ledgers.entry_list() {
    entry.key == contracts[at].group
      and entry.value.contract == contracts[at]
      and entry.value.posted == in_group(entry.key, runs)
  }
}

fn open_ledgers(contracts: [Contract], periods: Map<Text, List<Span>>) -> Map<Text, Ledger> {
  proved require has_periods_of(periods, contracts)
  proved require contracts.all_distinct(terms => terms.group)
  claim hold(result, contracts, [])

  Map.of(contracts, terms => (terms.group, Ledger(terms, periods[terms.group])))
}

// Each ledger has gained the runs of its own group, and no others.
spec fn have_gained(before: Map<Text, Ledger>, after: Map<Text, Ledger>, runs: [Run]) -> Bool {
  after.size == before.size and every at, was in before.entry_list() {
    now = after.entry_list()[at]
    now.key == was.key
      and now.value.contract == was.value.contract
      and now.value.posted == was.value.posted + in_group(was.key, runs)
  }
}

fn post(edit ledgers: Map<Text, Ledger>, runs: [Run]) {
  claim if succeeds { have_gained(old ledgers, ledgers, runs) }

  for at, run in runs {
    invariant have_gained(old ledgers, ledgers, runs[..at])

    ledgers[run.posting.group].post(run)
  }
}

fn statements(ledgers: Map<Text, Ledger>, stints: [Stint]) -> List<Statement> {
  claim if succeeds {
    result.size == ledgers.size and every _, ledger in ledgers {
      any statement in result { ledger.is_stated_by(statement, stints) }
    }
  }

  by_group = stints.group_by(stint => stint.posting.group)
  prove every group: Text {
    identical(by_group.get(group) else [], stints.filter(stint => stint.posting.group == group))
  }

  prove every group: Text, kind: Kind, days: Span {
    allowance_days(by_group.get(group) else [], group, kind, days)
      == allowance_days(stints, group, kind, days)
  }

  var groups = List<Statement>()
  for _, ledger in ledgers {
    statement = ledger.statement(by_group.get(ledger.contract.group) else [])
    prove ledger.is_stated_by(statement, stints)
    groups.push(statement)
  }

  prove every _, ledger in ledgers {
    any statement in groups { ledger.is_stated_by(statement, stints) }
  }

  groups.sort_by(statement => statement.group[..])
  groups
}

pub fn settle(records: Records) -> Settlement {
  claim if succeeds {
    changes = history.in_date_order(records.history)
    any found: Printed { is_settled_by(result.groups, records, changes, found) }
  }

  stints = history.replay(records.history)
  check_names(records, stints)

  periods = periods_by_group(records.contracts)
  var faults = Map<Text, List<Fault>>()
  for model, corrections in records.corrections.group_by(correction => correction.model) {
    faults[model] = faults_of(model, corrections)
  }

  var ledgers = open_ledgers(records.contracts, periods)
  var machines = List<MachineTotal>()
  stints_by_serial = stints.group_by(stint => stint.serial)
  spec var by_machine: List<List<Run>> = []
  for machine in records.machines {
    invariant hold(ledgers, records.contracts, joined(by_machine))

    served = stints_by_serial.get(machine.serial) else []
    runs = usage.runs_of(machine, served, periods, faults.get(machine.model) else [])
    post(edit ledgers, runs)
    spec by_machine += [runs]

    machines.push(total_for(machine, runs))
  }

  groups = statements(ledgers, stints)
  spec printed = Printed { by_machine }
  proof statements_follow_records(
    groups,
    ledgers,
    stints,
    records.contracts,
    history.in_date_order(records.history),
    joined(printed.by_machine),
  )
  prove is_settled_by(groups, records, history.in_date_order(records.history), printed)
  machines.sort_by(machine => machine.serial[..])
  Settlement { groups, machines }
}
