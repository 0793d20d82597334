import ../fleet { Resettlement, resettle }
import ./findings { figures, pointed_out }
import ./samples { added, retired, the_swap }

// In the swap, N is retired on February 15, and is added again on this day.
fn after_return_on(day: Text) -> Resettlement {
  var supplied = the_swap()
  supplied.history += [retired("02-15", "N"), added(day, "N", "north", "Sales", 0, 100)]
  resettle(supplied)
}

test "a machine that leaves and returns on the same day isn't unread" {
  outcome = after_return_on("02-15")
  expect figures(outcome) == ["Acme 41.00 41.00 0.00"] and pointed_out(outcome) == []
}

test "a machine that's away for a week loses that week's allowance, and is unread at both ends" {
  outcome = after_return_on("02-22")
  expect outcome.rebuilt.groups[0].periods[1].color.pages.allowance == 75
  expect figures(outcome) == ["Acme 43.50 43.50 0.00"]
  expect pointed_out(outcome) == ["unread N 2026-02-15", "unread N 2026-02-22"]
}
