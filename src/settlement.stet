// Settles one set of records: every group's allowance, usage and charges, period by period.
import time { Date }
import ./calendar { Span }
import ./contract { are_periods_of, periods_of }
import ./correction { Fault, faults_of }
import ./history { Stint }
import ./ledger { Ledger, Statement }
import ./pages { Pages }
import ./records { Contract, Machine, Records }
import ./refusal { Refusal }
import ./usage { Run }

// A machine's pages, from its first reading to its last.
pub data MachineTotal { serial: Text, counted: Pages, corrected: Pages, last_read: Date? }

// Groups are in order of name, and machines in order of serial number.
pub data Settlement { groups: List<Statement>, machines: List<MachineTotal> }

// A name that's misspelled or repeated would silently drop pages or count them twice.
fn check_names(records: Records, stints: [Stint]) {
  claim if succeeds { records.contracts.all_distinct(terms => terms.group) }

  var groups = Set<Text>(), serials = Set<Text>(), models = Set<Text>()
  for contract in records.contracts {
    if groups.has(contract.group) { fail Refusal.repeated_group(contract.group) }
    groups.add(contract.group)
  }

  for machine in records.machines {
    if serials.has(machine.serial) { fail Refusal.repeated_machine(machine.serial) }
    serials.add(machine.serial)
    models.add(machine.model)
  }

  for stint in stints {
    if not groups.has(stint.posting.group) { fail Refusal.unknown_group(stint.posting.group) }
    if not serials.has(stint.serial) { fail Refusal.unknown_machine(stint.serial) }
  }

  for correction in records.corrections {
    if not models.has(correction.model) { fail Refusal.unknown_model(correction.model) }
  }
}

fn total_for(machine: Machine, runs: [Run]) -> MachineTotal {
  MachineTotal {
    serial: machine.serial,
    counted: pages.add_up(runs.map(run => run.counted)),
    corrected: pages.add_up(runs.map(run => run.corrected)),
    last_read: machine.readings.max_by(reading => reading.date)?.date,
  }
}

fn periods_by_group(contracts: [Contract]) -> Map<Text, List<Span>> {
  proved require contracts.all_distinct(terms => terms.group)
  claim if succeeds { has_periods_of(result, contracts) }

  Map.of(contracts, terms => (terms.group, periods_of(terms)))
}

spec fn has_periods_of(periods: Map<Text, List<Span>>, contracts: [Contract]) -> Bool {
  every terms in contracts {
    periods.get(terms.group) is some(spans) and are_periods_of(terms, spans)
  }
}

fn open_ledgers(contracts: [Contract], periods: Map<Text, List<Span>>) -> Map<Text, Ledger> {
  proved require has_periods_of(periods, contracts)

  Map.of(contracts, terms => (terms.group, Ledger(terms, periods[terms.group])))
}

fn post(edit ledgers: Map<Text, Ledger>, run: Run) { ledgers[run.posting.group].post(run) }

pub fn settle(records: Records) -> Settlement {
  stints = history.replay(records.history)
  check_names(records, stints)

  periods = periods_by_group(records.contracts)
  var faults = Map<Text, List<Fault>>()
  for model, corrections in records.corrections.group_by(correction => correction.model) {
    faults[model] = faults_of(model, corrections)
  }

  var ledgers = open_ledgers(records.contracts, periods)
  var machines = List<MachineTotal>()
  stints_by_serial = stints.group_by(stint => stint.serial)
  for machine in records.machines {
    served = stints_by_serial.get(machine.serial) else []
    runs = usage.runs_of(machine, served, periods, faults.get(machine.model) else [])
    for run in runs { post(edit ledgers, run) }

    machines.push(total_for(machine, runs))
  }

  stints_by_group = stints.group_by(stint => stint.posting.group)
  var groups = ledgers.map((group, ledger) => ledger.statement(stints_by_group.get(group) else []))
  groups.sort_by(statement => statement.group[..])
  machines.sort_by(machine => machine.serial[..])
  Settlement { groups, machines }
}
