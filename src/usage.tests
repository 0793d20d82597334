import ./records { Change }
import ./samples { added, moved, reading, retired, span }

// The two groups' periods end on different days.
fn runs_with(changes: [Change], readings: [Reading], faults: [Fault]) -> List<Run> {
  var periods = Map<Text, List<Span>>()
  periods["north"] = [span("01-01", "02-01"), span("02-01", "03-01")]
  periods["south"] = [span("01-21", "02-21"), span("02-21", "03-21")]
  runs_of(Machine { serial: "A", model: "CX", readings }, history.replay(changes), periods, faults)
}

test "pages are split at a move, at the ends of the right group's periods, and at a fix" {
  runs = runs_with(
    [
      added("01-01", "A", "north", "Sales"),
      moved("02-11", "A", "south", "Legal"),
      retired("03-01", "A"),
    ],
    [reading("03-01", 0, 590), reading("01-01", 0, 0)],
    [Fault { days: span("01-01", "02-15"), factor: 0.5 }],
  )
  expect runs.map(run => "{run.posting.group} {run.counted.color} {run.corrected.color}")
    == ["north 310 155", "north 100 50", "south 40 20", "south 60 60", "south 80 80"]
}

test "a machine that never served a whole day needs no readings" {
  expect runs_with([added("01-05", "A", "north", "Sales"), retired("01-05", "A")], [], [])
    .is_empty()
}
