// Shows what follows from a history, for resizes and for machines that await collection.
part of history

// A resize, like any other change, leaves the allowance for the days before its date alone.
pub proof fn later_changes_grant_nothing(
  changes: [Change],
  done: Size,
  group: Text,
  kind: Kind,
  days: Span,
) {
  require done <= changes.size
  require every change in changes[done..] { days.until <= change.date().day_number() }
  claim granted_days(changes, group, kind, days) == granted_days(changes[..done], group, kind, days)

  if done < changes.size {
    later_changes_grant_nothing(changes[..changes.size - 1], done, group, kind, days)
  }
}

// Until it's collected, a replaced machine stays where it was, with no allowance, whatever happens
// to the new one.
pub proof fn stays_until_collected(
  changes: [Change],
  at: Size,
  replacement: Replacement,
  day: Day,
) {
  require at < changes.size, changes[at] == :replaced(replacement), wait_for_collections(changes)
  require replacement.date.day_number() <= day, is_uncollected(replacement, day)
  claim if posting_on(changes[..at], replacement.serial, day) is some(left) {
    posting_on(changes, replacement.serial, day) == Posting { ..left, monthly_allowance: no_pages }
  }

  if at + 1 < changes.size {
    stays_until_collected(changes[..changes.size - 1], at, replacement, day)
  }
}

spec fn brings_into_service(change: Change, serial: Text) -> Bool {
  match change {
    :added(new) => new.serial == serial
    :replaced(replacement) => replacement.by == serial
    else => false
  }
}

// Once it's collected, it's in no group, and so has no pages, unless a later change brings it back.
pub proof fn is_gone_once_collected(
  changes: [Change],
  at: Size,
  replacement: Replacement,
  day: Day,
) {
  require at < changes.size, changes[at] == :replaced(replacement)
  require replacement.date.day_number() <= day
  require (replacement.collected else replacement.date).day_number() <= day
  require every later in changes[at + 1..] {
    day < later.date().day_number() or not brings_into_service(later, replacement.serial)
  }

  claim posting_on(changes, replacement.serial, day) is none

  if at + 1 < changes.size {
    is_gone_once_collected(changes[..changes.size - 1], at, replacement, day)
  }
}
