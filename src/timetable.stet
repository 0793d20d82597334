// Checks that the groups and periods of one settlement line up with those of a later one.
import time { Date }
import ./ledger { Statement }
import ./records { Contract }
import ./refusal { Refusal }
import ./settlement { Settlement }

// Whether a group may gain periods at its end.
pub type Growth = forbidden | allowed

// The later statement begins with the same periods, and has more only if that's allowed.
spec fn is_continued_by(was: Statement, now: Statement, growth: Growth) -> Bool {
  was.periods.size <= now.periods.size
    and (growth == :allowed or was.periods.size == now.periods.size)
    and every at, period in was.periods {
      period.first_day == now.periods[at].first_day and period.last_day == now.periods[at].last_day
    }
}

spec fn is_continued(group: Text, before: Settlement, after: Settlement, growth: Growth) -> Bool {
  any was in before.groups {
    any now in after.groups {
      was.group == group and now.group == group and is_continued_by(was, now, growth)
    }
  }
}

// Both have the same groups, once each, and each group is continued.
pub spec fn line_up(before: Settlement, after: Settlement, growth: Growth) -> Bool {
  before.groups.all_distinct(was => was.group)
    and after.groups.all_distinct(now => now.group)
    and (every was in before.groups { is_continued(was.group, before, after, growth) })
    and every now in after.groups { is_continued(now.group, before, after, growth) }
}

// Each contract's group still has all of the periods that it had.
pub spec fn keep_periods(contracts: [Contract], before: Settlement, after: Settlement) -> Bool {
  every terms in contracts { is_continued(terms.group, before, after, :allowed) }
}

// The first and last days of each group's periods. It's far smaller than its settlement.
pub type Timetable {
  by_group: Map<Text, List<(Date, Date)>>,
  pub readonly settled: ProofOnly<Settlement>,
}
  claim @settled.groups.all_distinct(statement => statement.group)
  claim every statement in @settled.groups { @by_group.get(statement.group) == days_of(statement) }
  claim every group, _ in @by_group {
    any statement in @settled.groups { statement.group == group }
  }

fn days_of(statement: Statement) -> List<(Date, Date)> {
  statement.periods.map(period => (period.first_day, period.last_day))
}

pub fn Timetable.new(settled: Settlement) -> Timetable {
  claim succeeds == settled.groups.all_distinct(statement => statement.group)
  claim if succeeds { identical(result.settled, settled) }

  var by_group = Map<Text, List<(Date, Date)>>()
  for at, statement in settled.groups {
    invariant every group, _ in by_group {
      any earlier in 0..at { settled.groups[earlier].group == group }
    }

    if by_group.has(statement.group) { fail Refusal.repeated_group(statement.group) }
    by_group[statement.group] = days_of(statement)
  }

  Timetable { by_group, settled: proof_only(settled) }
}

fn continues(group: Text, before: Timetable, after: Timetable, growth: Growth) -> Bool {
  claim result == is_continued(group, before.settled, after.settled, growth)

  was = before.by_group.get(group) else return false
  now = after.by_group.get(group) else return false
  match growth {
    :forbidden => now == was
    :allowed => now.first_items(was.size) == was
  }
}

// A billed period that wasn't rebuilt would be refunded in full. One that was only rebuilt would
// use up a credit, so growth is for callers who find its invoices.
pub fn check_line_up(billed: Timetable, rebuilt: Timetable, growth: Growth) {
  claim succeeds == line_up(billed.settled, rebuilt.settled, growth)

  for group in billed.by_group.keys() + rebuilt.by_group.keys() {
    if not continues(group, billed, rebuilt, growth) { fail Refusal.different_periods(group) }
  }
}

// A period that was dropped, and then added again, would be invoiced twice. The refusal names the
// first of the contracts that has lost one.
pub fn check_keep_periods(contracts: [Contract], before: Timetable, after: Timetable) {
  claim succeeds == keep_periods(contracts, before.settled, after.settled)

  for terms in contracts {
    if not continues(terms.group, before, after, :allowed) {
      fail Refusal.lost_periods(terms.group)
    }
  }
}
