// Checks one set of records, and works out what settling them starts from: where each machine was,
// each group's periods and each model's faults.
part proofs/basis

import ./calendar { are_in_order, Day, end_of_time, Span }
import ./contract { are_periods_of, is_in_period, periods_of }
import ./correction { Fault, faults_of, is_factor_on }
import ./history { changes_in, posting_on, Stint }
import ./records { Change, Contract, Correction, Machine, Records }
import ./refusal { Refusal }
import ./usage { Run }

// `periods` are by group, and `faults` by model.
pub type Basis {
  pub readonly records: read Records,
  pub readonly stints: ProofOnly<List<Stint>>,
  pub readonly periods: Map<Text, List<Span>>,
  stints_by_serial: Map<Text, List<Stint>>,
  stints_by_group: Map<Text, List<Stint>>,
  faults: Map<Text, List<Fault>>,
}
  claim history.never_overlap(@stints)
  claim history.match_history(@stints, changes_in(@records))
  claim history.have_granted_allowance(@stints, changes_in(@records))
  claim history.wait_for_collections(changes_in(@records))
  claim lists_each_once(@records.machines, changes_in(@records))
  claim @records.contracts.all_distinct(terms => terms.group)
  claim every stint in @stints {
    any terms in @records.contracts { terms.group == stint.posting.group }
  }
  claim has_periods_of(@periods, @records.contracts)
  claim every serial: Text {
    identical(
      @stints_by_serial.get(serial) else [],
      @stints.filter(stint => stint.serial == serial),
    )
  }
  claim every group: Text {
    identical(@stints_by_group.get(group) else [], stints_in_group(group, @stints))
  }
  claim every model: Text {
    are_faults_for(@faults.get(model) else [], corrections_for(model, @records.corrections))
  }

pub fn Basis.new(records: Records) -> Basis {
  claim if succeeds { identical(result.records, records) }

  stints = history.replay(records.history)
  check_names(records, stints)
  periods = periods_by_group(records.contracts)
  faults = faults_by_model(records.corrections)
  Basis {
    records,
    stints: proof_only(stints),
    periods,
    stints_by_serial: stints.group_by(stint => stint.serial),
    stints_by_group: into_groups(stints),
    faults,
  }
}

// The number of the group's period that has the day, if there is one.
pub fn Basis.period_on(self, day: Day, group: Text) -> Size? {
  claim every terms in @records.contracts {
    terms.group != group
      or every number: Size { (result == number) == is_in_period(terms, number, day) }
  }

  periods = @periods[group]
  at = periods.partition_point(period => period.until <= day)
  if at < periods.size and periods[at].has(day) { at } else { none }
}

// They're in order of date.
pub fn Basis.stints_of(self, machine: Machine) -> [Stint] {
  claim identical(result, @stints.filter(stint => stint.serial == machine.serial))
  claim usage.follow_each_other(result)

  @stints_by_serial.get(machine.serial) else []
}

pub fn Basis.stints_in(self, group: Text) -> [Stint] {
  claim identical(result, stints_in_group(group, @stints))

  @stints_by_group.get(group) else []
}

// What the machine printed, where and when. A whole fleet's runs are too large to keep.
pub fn Basis.runs_of(self, machine: Machine) -> List<Run> {
  claim if succeeds { are_runs_of(result, machine, @records, changes_in(@records)) }

  served = @stints_of(machine)
  faults = @faults.get(machine.model) else []
  runs = usage.runs_of(machine, served, @periods, faults)
  spec changes = changes_in(@records)
  proof runs_follow_records(runs, machine, @records, changes, @stints, served, @periods, faults)
  runs
}

pub spec fn are_runs_of(
  runs: [Run],
  machine: Machine,
  records: Records,
  changes: [Change],
) -> Bool {
  opaque

  usage.follow_counters(runs, machine)
    and usage.are_corrected(runs)
    and follow_history(runs, machine, changes, records.corrections)
    and every run in runs { fits_a_contract(run, records.contracts) }
}

// On each day of a run, the history has the machine in that group and department, and the
// corrections give its model that factor. Each of its days in service is in a run.
spec fn follow_history(
  runs: [Run],
  machine: Machine,
  changes: [Change],
  corrections: [Correction],
) -> Bool {
  (every run in runs {
    every day: Day {
      if run.days.has(day) {
        posting_on(changes, machine.serial, day) == run.posting
          and is_factor_on(corrections_for(machine.model, corrections), day, run.factor)
      }
    }
  })
    and every day: Day {
      if day < end_of_time and posting_on(changes, machine.serial, day) is not none {
        any run in runs { run.days.has(day) }
      }
    }
}

// The run's group has a contract, and the run lies in one of its periods or in none.
pub spec fn fits_a_contract(run: Run, contracts: [Contract]) -> Bool {
  run.days.length() > 0 and any terms in contracts {
    terms.group == run.posting.group and any periods: List<Span> {
      are_periods_of(terms, periods) and run.days.straddles_none(periods)
    }
  }
}

// No machine that served is left out, and none is counted twice.
pub spec fn lists_each_once(machines: [Machine], changes: [Change]) -> Bool {
  machines.all_distinct(machine => machine.serial)
    and every serial: Text, day: Day, posting: history.Posting {
      if day < end_of_time and posting_on(changes, serial, day) == posting {
        any machine in machines { machine.serial == serial }
      }
    }
}

// A name that's misspelled or repeated would silently drop pages or count them twice.
fn check_names(records: Records, stints: [Stint]) {
  claim if succeeds { records.contracts.all_distinct(terms => terms.group) }
  claim if succeeds { records.machines.all_distinct(machine => machine.serial) }
  claim if succeeds {
    every stint in stints {
      (any terms in records.contracts { terms.group == stint.posting.group })
        and any machine in records.machines { machine.serial == stint.serial }
    }
  }

  var groups = Set<Text>(), serials = Set<Text>(), models = Set<Text>()
  for contract in records.contracts {
    if groups.has(contract.group) { fail Refusal.repeated_group(contract.group) }
    groups.add(contract.group)
  }

  for machine in records.machines {
    if serials.has(machine.serial) { fail Refusal.repeated_machine(machine.serial) }
    serials.add(machine.serial)
    models.add(machine.model)
  }

  prove every group in groups {
    any terms in records.contracts { terms.group == group }
  }

  prove every serial in serials {
    any machine in records.machines { machine.serial == serial }
  }

  for stint in stints {
    if not groups.has(stint.posting.group) { fail Refusal.unknown_group(stint.posting.group) }
    if not serials.has(stint.serial) { fail Refusal.unknown_machine(stint.serial) }
  }

  for correction in records.corrections {
    if not models.has(correction.model) { fail Refusal.unknown_model(correction.model) }
  }
}

pub spec fn stints_in_group(group: Text, stints: [Stint]) -> [Stint] {
  stints.filter(stint => stint.posting.group == group)
}

// Unlike `group_by`, this moves the stints, so that a long history isn't held three times over.
fn into_groups(take stints: List<Stint>) -> Map<Text, List<Stint>> {
  claim every group: Text {
    identical(result.get(group) else [], stints_in_group(group, old stints))
  }

  var by_group = Map<Text, List<Stint>>()
  for at, stint in take stints {
    invariant every group: Text {
      identical(by_group.get(group) else [], stints_in_group(group, (old stints)[..at]))
    }

    edit own = by_group.get_or_insert(stint.posting.group, [])
    own.push(stint)
  }

  by_group
}

pub spec fn has_periods_of(periods: Map<Text, List<Span>>, contracts: [Contract]) -> Bool {
  every terms in contracts {
    periods.get(terms.group) is some(spans) and are_periods_of(terms, spans)
  }
}

fn periods_by_group(contracts: [Contract]) -> Map<Text, List<Span>> {
  proved require contracts.all_distinct(terms => terms.group)
  claim if succeeds { has_periods_of(result, contracts) }

  Map.of(contracts, terms => (terms.group, periods_of(terms)))
}

spec fn corrections_for(model: Text, corrections: [Correction]) -> [Correction] {
  corrections.filter(listed => listed.model == model)
}

spec fn are_faults_for(faults: [Fault], corrections: [Correction]) -> Bool {
  are_in_order(faults.map(fault => fault.days)) and every day: Day {
    if day < end_of_time {
      is_factor_on(corrections, day, correction.factor_on(faults, day))
    }
  }
}

fn faults_by_model(corrections: [Correction]) -> Map<Text, List<Fault>> {
  claim if succeeds {
    every model: Text {
      are_faults_for(result.get(model) else [], corrections_for(model, corrections))
    }
  }

  by_model = corrections.group_by(listed => listed.model)
  prove every model: Text {
    identical(by_model.get(model) else [], corrections_for(model, corrections))
  }

  var faults = Map<Text, List<Fault>>()
  for model, listed in by_model { faults[model] = faults_of(model, listed) }
  faults
}
