import ../fleet { Resettlement, resettle }
import ./findings { figures, pointed_out }
import ./samples { added, corrected_swap, reading, retired, the_swap, with_periods }

// In the swap, N is retired on February 15, and is added again on this day.
fn after_return_on(day: Text) -> Resettlement {
  var supplied = the_swap()
  supplied.history += [retired("02-15", "N"), added(day, "N", "north", "Sales", 0, 100)]
  resettle(supplied)
}

test "a machine whose readings stop before it's collected is unread" {
  var supplied = corrected_swap()
  _ = supplied.machines[0].readings.pop()
  outcome = resettle(supplied)
  expect figures(outcome) == ["Acme 21.00 11.55 9.45"]
  expect pointed_out(outcome) == ["unread M 2026-02-11"]
}

test "a machine that's still in service is unread only if its readings stop within the periods" {
  var supplied = corrected_swap()
  _ = supplied.machines[1].readings.pop()
  expect pointed_out(resettle(supplied)) == ["unread N 2026-04-01"]
  expect pointed_out(resettle(with_periods(2, supplied))) == []
}

test "a machine that's read only after its workshop pages is unread on the day it left" {
  var supplied = the_swap()
  supplied.machines[0].readings[2] = reading("03-01", 0, 910)
  busy = resettle(supplied)
  expect figures(busy) == ["Acme 91.00 91.00 0.00"] and pointed_out(busy) == ["unread M 2026-02-11"]

  supplied.machines[0].readings[2] = reading("03-01", 0, 210)
  idle = resettle(supplied)
  expect figures(idle) == ["Acme 21.00 21.00 0.00"] and pointed_out(idle) == []
}

test "a spare that's read only before its first day is unread on that day" {
  var supplied = the_swap()
  supplied.machines[1].readings[0] = reading("01-10", 0, 0)
  expect pointed_out(resettle(supplied)) == ["unread N 2026-01-22"]
}

test "a machine that leaves and returns between two readings is unread on both days" {
  var supplied = the_swap()
  supplied.machines[0].readings[2] = reading("04-01", 0, 410)
  supplied.history.push(added("03-01", "M", "north", "Design"))
  expect pointed_out(resettle(supplied)) == ["unread M 2026-02-11", "unread M 2026-03-01"]
}

test "a machine that leaves and returns on the same day isn't unread" {
  outcome = after_return_on("02-15")
  expect figures(outcome) == ["Acme 41.00 41.00 0.00"] and pointed_out(outcome) == []
}

test "a machine that's away for a week loses that week's allowance, and is unread at both ends" {
  outcome = after_return_on("02-22")
  expect outcome.rebuilt.groups[0].periods[1].color.pages.allowance == 75
  expect figures(outcome) == ["Acme 43.50 43.50 0.00"]
  expect pointed_out(outcome) == ["unread N 2026-02-15", "unread N 2026-02-22"]
}
