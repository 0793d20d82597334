// Shows that a machine's stints, which the code reads, have the days that the rule is about.
part of unread

proof fn stints_give_postings(stints: [Stint], serial: Text, basis: Basis) {
  require identical(stints, basis.stints.filter(stint => stint.serial == serial))

  spec changes = changes_in(basis.records)
  claim every stint in stints {
    every day: Day {
      if stint.days.has(day) { posting_on(changes, serial, day) == stint.posting }
    }
  }

  claim every day: Day {
    if is_in_service(day, serial, changes) {
      any stint in stints { stint.days.has(day) }
    }
  }

  prove every stint in stints {
    every day: Day {
      if stint.days.has(day) { history.is_posted(basis.stints, serial, day, stint.posting) }
    }
  }

  prove every day: Day {
    if day < end_of_time and posting_on(changes, serial, day) is some(posting) {
      history.is_posted(basis.stints, serial, day, posting)
    }
  }
}

proof fn stints_give_days_in_service(stints: [Stint], serial: Text, basis: Basis) {
  require identical(stints, basis.stints.filter(stint => stint.serial == serial))

  spec served = stints.map(stint => stint.days).filter(span => span.length() > 0)
  claim every day: Int {
    covers(served, day) == is_in_service(day, serial, changes_in(basis.records))
  }

  stints_give_postings(stints, serial, basis)
}

proof fn stints_give_settled_days(stints: [Stint], serial: Text, basis: Basis) {
  require identical(stints, basis.stints.filter(stint => stint.serial == serial))

  spec contracts = basis.records.contracts
  claim every day: Int {
    is_settled_day(day, serial, contracts, changes_in(basis.records))
      == any stint in stints { settles(stint, day, basis.periods) }
  }

  stints_give_postings(stints, serial, basis)
  prove every stint in stints {
    every day: Day {
      is_in_term(day, stint.posting.group, contracts)
        == covers(basis.periods.get(stint.posting.group) else [], day)
    }
  } by {
    periods_cover_the_term(stint.posting.group, basis.periods, contracts)
  }
}

proof fn periods_cover_the_term(
  group: Text,
  periods: Map<Text, List<Span>>,
  contracts: [Contract],
) {
  require has_periods_of(periods, contracts), any terms in contracts { terms.group == group }
  claim every day: Day {
    is_in_term(day, group, contracts) == covers(periods.get(group) else [], day)
  }
}
