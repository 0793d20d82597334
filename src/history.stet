// Replays the machines' history, to find where each one was on each day.
part proofs/history

import time { Date }
import ./calendar { Day, end_of_time, Span, start_of_time }
import ./pages { Kind, no_pages, Pages }
import ./records { Change, Records, Replacement }
import ./refusal { Refusal }

// Where a machine serves, and what it adds to that group's allowance.
pub data Posting { group: Text, department: Text, monthly_allowance: Pages }

// The days that a machine spent in one posting.
pub data Stint { serial: Text, posting: Posting, days: Span }

// No machine is in two places at once: each of its stints ends by the time that the next begins.
pub spec fn never_overlap(stints: [Stint]) -> Bool {
  every later in 0..stints.size {
    every earlier in 0..later {
      stints[earlier].serial != stints[later].serial
        or stints[earlier].days.until <= stints[later].days.from
    }
  }
}

// The stints' monthly allowances, added up over each of the days. A period's allowance is a
// fraction of this.
pub spec fn allowance_days(stints: [Stint], group: Text, kind: Kind, days: Span) -> Int {
  stints.sum(stint => stint.allowance_days(group, kind, days))
}

pub spec fn Stint.allowance_days(self, group: Text, kind: Kind, days: Span) -> Int {
  if @posting.group != group { return 0 }
  @posting.monthly_allowance.of_kind(kind) * days_in_both(@days, days)
}

pub spec fn days_in_both(a: Span, b: Span) -> Int {
  max(0, min(a.until, b.until) - max(a.from, b.from))
}

spec fn is_uncollected(replacement: Replacement, day: Day) -> Bool {
  replacement.collected is some(collected) and day < collected.day_number()
}

// Where the history puts a machine on a day, if it's in service. The changes are in order of date.
pub spec fn posting_on(changes: [Change], serial: Text, day: Day) -> Posting? {
  last = try changes.last()
  earlier = changes[..changes.size - 1]
  before = posting_on(earlier, serial, day)
  if day < last.date().day_number() { return before }

  match last {
    :added(new) if new.serial == serial => Posting {
      group: new.group,
      department: new.department,
      monthly_allowance: new.monthly_allowance,
    }
    :moved(move) if move.serial == serial => Posting {
      ..(try before),
      group: move.group,
      department: move.department,
    }
    :retired(retirement) if retirement.serial == serial => none
    :replaced(replacement) if replacement.serial == serial => if is_uncollected(replacement, day) {
      Posting { ..(try before), monthly_allowance: no_pages }
    } else {
      none
    }
    :replaced(replacement) if replacement.by == serial =>
      posting_on(earlier, replacement.serial, day)
    :resized(resize) if resize.serial == serial => Posting {
      ..(try before),
      monthly_allowance: resize.monthly_allowance,
    }
    else => before
  }
}

// The allowance that the history grants a group, measured as `allowance_days` is.
pub spec fn granted_days(changes: [Change], group: Text, kind: Kind, days: Span) -> Int {
  last = changes.last() else return 0
  earlier = changes[..changes.size - 1]
  granted_days(earlier, group, kind, days) + granted_by(last, earlier, group, kind, days)
}

// What one change adds to that, or takes away. A warranty replacement does neither.
spec fn granted_by(change: Change, earlier: [Change], group: Text, kind: Kind, days: Span) -> Int {
  day = change.date().day_number()
  days_left = days_in_both(Span { from: day, until: end_of_time }, days)
  match change {
    :added(new) => if new.group == group {
      new.monthly_allowance.of_kind(kind) * days_left
    } else {
      0
    }
    :moved(move) => {
      left = posting_on(earlier, move.serial, day) else return 0
      worth = left.monthly_allowance.of_kind(kind) * days_left
      (if move.group == group { worth } else { 0 }) - (if left.group == group { worth } else { 0 })
    }
    :retired(retirement) => {
      left = posting_on(earlier, retirement.serial, day) else return 0
      if left.group == group { -(left.monthly_allowance.of_kind(kind) * days_left) } else { 0 }
    }
    :replaced(_) => 0
    :resized(resize) => {
      before = posting_on(earlier, resize.serial, day) else return 0
      gain = resize.monthly_allowance.of_kind(kind) - before.monthly_allowance.of_kind(kind)
      if before.group == group { gain * days_left } else { 0 }
    }
  }
}

spec fn names(change: Change, serial: Text) -> Bool {
  match change {
    :added(new) => new.serial == serial
    :moved(move) => move.serial == serial
    :retired(retirement) => retirement.serial == serial
    :replaced(replacement) => replacement.serial == serial or replacement.by == serial
    :resized(resize) => resize.serial == serial
  }
}

// No machine is collected before it's replaced, and no change names it in between.
pub spec fn wait_for_collections(changes: [Change]) -> Bool {
  every at, change in changes {
    if change is :replaced(replacement) and replacement.collected is some(collected) {
      replacement.date <= collected and every later in at + 1..changes.size {
        collected <= changes[later].date() or not names(changes[later], replacement.serial)
      }
    }
  }
}

// The history up to `today`. For each machine in service, `current` has the position of its stint,
// which lasts until a later change ends it. One that was replaced and left to be collected is in
// `collections` instead, with the day that its last stint ends.
type Fleet {
  today: Day,
  stints: List<Stint>,
  current: Map<Text, Size>,
  collections: Map<Text, Day>,
}
  claim never_overlap(@stints)
  claim every serial, at in @current {
    at < @stints.size and @stints[at].serial == serial and @stints[at].days.until == end_of_time
  }
  claim every serial, collected in @collections { collected <= @today or not @current.has(serial) }
  claim every at, stint in @stints {
    stint.days.from <= @today
      and (stint.days.until <= @today
        or @current.get(stint.serial) == at
        or @collections.get(stint.serial) == stint.days.until)
  }

spec fn Fleet.posting_of(self, serial: Text) -> Posting? {
  @stints[try @current.get(serial)].posting
}

// The collection is on record, unless its day has come.
spec fn Fleet.expects(self, serial: Text, collected: Day) -> Bool {
  collected <= @today or @collections.get(serial) == collected
}

pub spec fn is_posted(stints: [Stint], serial: Text, day: Day, posting: Posting) -> Bool {
  any stint in stints {
    stint.serial == serial and stint.days.has(day) and stint.posting == posting
  }
}

// The stints put each machine exactly where the history does, on every day.
pub spec fn match_history(stints: [Stint], changes: [Change]) -> Bool {
  every serial: Text, day: Day, posting: Posting {
    is_posted(stints, serial, day, posting)
      == (day < end_of_time and posting_on(changes, serial, day) == posting)
  }
}

pub spec fn have_granted_allowance(stints: [Stint], changes: [Change]) -> Bool {
  every group: Text, kind: Kind, days: Span {
    allowance_days(stints, group, kind, days) == granted_days(changes, group, kind, days)
  }
}

fn Fleet.awaits_collection(self, serial: Text) -> Bool {
  @collections.get(serial) is some(collected) and @today < collected
}

fn Fleet.check_collected(self, serial: Text) {
  if @awaits_collection(serial) {
    fail Refusal.awaiting_collection(serial, Date.from_day_number(@today))
  }
}

fn Fleet.enter_service(edit self, serial: Text, posting: Posting) {
  claim if succeeds {
    every other: Text, day: Day, place: Posting {
      is_posted(@stints, other, day, place)
        == if other == serial and @today <= day {
          day < end_of_time and place == posting
        } else {
          is_posted(old @stints, other, day, place)
        }
    }
  }

  spec stint = Stint { serial, posting, days: Span { from: old @today, until: end_of_time } }
  claim if succeeds {
    every group: Text, kind: Kind, days: Span {
      allowance_days(@stints, group, kind, days)
        == allowance_days(old @stints, group, kind, days) + stint.allowance_days(group, kind, days)
    }
  }

  @check_collected(serial)
  if @current.has(serial) {
    fail Refusal.already_in_service(serial, Date.from_day_number(@today))
  }

  @current[serial] = @stints.size
  @stints.push(Stint { serial, posting, days: Span { from: @today, until: end_of_time } })
}

// Returns the posting that the machine leaves.
fn Fleet.leave_service(edit self, serial: Text) -> Posting {
  claim if succeeds {
    every other: Text, day: Day, place: Posting {
      is_posted(@stints, other, day, place)
        == (is_posted(old @stints, other, day, place) and (other != serial or day < @today))
    }
  }

  claim if succeeds {
    every day: Day {
      if @today <= day < end_of_time { is_posted(old @stints, serial, day, result) }
    }
  }

  claim if succeeds {
    rest = Stint { serial, posting: result, days: Span { from: @today, until: end_of_time } }
    every group: Text, kind: Kind, days: Span {
      allowance_days(@stints, group, kind, days)
        == allowance_days(old @stints, group, kind, days) - rest.allowance_days(group, kind, days)
    }
  }

  @check_collected(serial)
  at = @current.swap_remove(serial)
    else fail Refusal.not_in_service(serial, Date.from_day_number(@today))
  @stints[at].days.until = @today
  @stints[at].posting
}

fn Fleet.replace(edit self, serial: Text, by: Text, collected: Day) {
  claim if (old @current).has(serial)
      and not (old @current).has(by)
      and not (old self).awaits_collection(by)
      and old @today <= collected {
    succeeds
  }

  // The replacement inherits the old machine's allowance.
  claim if succeeds { @posting_of(by) == (old self).posting_of(serial) }

  // It never adds a second one. Every group has the allowance that it had, on any days.
  claim if succeeds {
    every group: Text, kind: Kind, days: Span {
      allowance_days(@stints, group, kind, days) == allowance_days(old @stints, group, kind, days)
    }
  }

  claim if succeeds {
    every other: Text, day: Day, place: Posting {
      is_posted(@stints, other, day, place)
        == if day < @today {
          is_posted(old @stints, other, day, place)
        } else if other == serial {
          day < collected
            and (old self).posting_of(serial) is some(left)
            and place == Posting { ..left, monthly_allowance: no_pages }
        } else {
          is_posted(old @stints, if other == by { serial } else { other }, day, place)
        }
    }
  }

  if collected < @today {
    fail Refusal.early_collection(serial, Date.from_day_number(@today))
  }

  if by == serial {
    fail Refusal.already_in_service(by, Date.from_day_number(@today))
  }

  posting = @leave_service(serial)
  @enter_service(by, posting)
  if @today < collected {
    // The allowance has gone to the new machine, and mustn't be counted twice.
    @stints.push(Stint {
      serial,
      posting: Posting { ..posting, monthly_allowance: no_pages },
      days: Span { from: @today, until: collected },
    })

    @collections[serial] = collected
  }
}

fn Fleet.apply(edit self, change: Change) {
  require @today <= change.date().day_number()
  claim if succeeds {
    every earlier: List<Change> {
      if match_history(old @stints, earlier) { match_history(@stints, earlier + [change]) }
    }
  }

  claim if succeeds {
    every earlier: List<Change> {
      if match_history(old @stints, earlier) {
        every group: Text, kind: Kind, days: Span {
          allowance_days(@stints, group, kind, days)
            == allowance_days(old @stints, group, kind, days)
              + granted_by(change, earlier, group, kind, days)
        }
      }
    }
  }

  claim if succeeds {
    every serial, collected in old @collections {
      collected <= @today or (not names(change, serial) and @collections.get(serial) == collected)
    }
  }

  claim if succeeds
      and change is :replaced(replacement)
      and replacement.collected is some(collected) {
    replacement.date <= collected and @expects(replacement.serial, collected.day_number())
  }

  @today = change.date().day_number()
  match change {
    :added(addition) => {
      records.Addition { serial, group, department, monthly_allowance, .. } = addition
      @enter_service(serial, Posting { group, department, monthly_allowance })
    }
    :moved(move) => {
      posting = @leave_service(move.serial)
      @enter_service(move.serial, Posting {
        ..posting,
        group: move.group,
        department: move.department,
      })
    }
    :retired(retirement) => _ = @leave_service(retirement.serial)
    :replaced(replacement) => {
      collected = replacement.collected else replacement.date
      @replace(replacement.serial, replacement.by, collected.day_number())
    }
    :resized(resize) => {
      posting = @leave_service(resize.serial)
      @enter_service(resize.serial, Posting {
        ..posting,
        monthly_allowance: resize.monthly_allowance,
      })
    }
  }
}

// Changes may come in any order, but those of one day take effect in the order given.
pub fn in_date_order(changes: [Change]) -> List<Change> {
  claim is_permutation(result, changes)
  claim every at in 1..result.size { result[at - 1].date() <= result[at].date() }
  claim keeps_ties(result, changes, (a, b) => a.date().day_number() < b.date().day_number())

  changes.sorted_by(change => change.date().day_number())
}

// The records' history, in the order that it takes effect.
pub spec fn changes_in(supplied: Records) -> [Change] { in_date_order(supplied.history) }

pub fn replay(changes: [Change]) -> List<Stint> {
  claim if succeeds { never_overlap(result) }
  claim if succeeds { match_history(result, in_date_order(changes)) }
  claim if succeeds { have_granted_allowance(result, in_date_order(changes)) }
  claim if succeeds { wait_for_collections(in_date_order(changes)) }

  var fleet = Fleet { today: start_of_time, stints: [], current: Map(), collections: Map() }
  ordered = in_date_order(changes)
  for at, change in ordered {
    invariant match_history(fleet.stints, ordered[..at])
    invariant have_granted_allowance(fleet.stints, ordered[..at])
    invariant wait_for_collections(ordered[..at])
    invariant every done in ordered[..at] {
      if done is :replaced(replacement) and replacement.collected is some(collected) {
        fleet.expects(replacement.serial, collected.day_number())
      }
    }

    fleet.apply(change)
  }

  fleet.stints
}
