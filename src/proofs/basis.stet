// Shows that the runs that come from a machine's stints follow the records.
part of basis

proof fn runs_follow_records(
  runs: [Run],
  machine: Machine,
  records: Records,
  changes: [Change],
  stints: [Stint],
  served: [Stint],
  periods: Map<Text, List<Span>>,
  faults: [Fault],
) {
  require history.never_overlap(stints), history.match_history(stints, changes)
  require every stint in stints {
    any terms in records.contracts { terms.group == stint.posting.group }
  }

  require identical(served, stints.filter(stint => stint.serial == machine.serial))
  require has_periods_of(periods, records.contracts)
  require are_faults_for(faults, corrections_for(machine.model, records.corrections))
  require usage.are_runs_from(runs, machine, served, periods, faults)
  claim are_runs_of(runs, machine, records, changes)

  one_machines_stints_are_in_order(stints, machine.serial)
  prove usage.follow_each_other(served)
  prove every run in runs {
    every day: Day {
      if run.days.has(day) { history.is_posted(stints, machine.serial, day, run.posting) }
    }
  }

  prove every day: Day, posting: history.Posting {
    if history.is_posted(stints, machine.serial, day, posting) {
      any run in runs { run.days.has(day) }
    }
  }

  prove every day: Day {
    if day < end_of_time and posting_on(changes, machine.serial, day) is some(posting) {
      history.is_posted(stints, machine.serial, day, posting)
    }
  }

  prove follow_history(runs, machine, changes, records.corrections)
  prove every run in runs { fits_a_contract(run, records.contracts) }
}

proof fn one_machines_stints_are_in_order(stints: [Stint], serial: Text) {
  require history.never_overlap(stints)
  claim usage.follow_each_other(stints.filter(stint => stint.serial == serial))
}
