import random
import ../fleet { resettle }
import ./generators { tangled_records }
import ./model

test "records are refused exactly when they contradict themselves" (seed: u32) {
  var rng = random.new(seed)
  for _ in 0..100 {
    supplied = tangled_records(edit rng)
    if model.are_consistent(supplied) {
      expect resettle(supplied) succeeds
    } else {
      expect resettle(supplied) fails _
    }
  }
}
