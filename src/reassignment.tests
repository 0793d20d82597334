import ../fleet { resettle_after }
import ./findings { figures, pointed_out }
import ./samples { respelled, the_swap }

test "a respelled customer is still refunded, and their group is reassigned" {
  outcome = resettle_after([the_swap()], respelled(the_swap()))
  expect figures(outcome) == ["ACME 0.00 41.00 0.00 short 41.00", "Acme 41.00 0.00 41.00"]
  expect pointed_out(outcome) == ["reassigned north Acme ACME"]
}
