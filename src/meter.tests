import ./samples { reading, span }

fn counted(readings: [Reading], spans: [Span]) -> List<(Int, Int)> {
  pages_by_span("A", readings, spans).map(pages => (pages.black, pages.color))
}

test "a reading on the day of a move splits the pages exactly" {
  readings = [reading("01-01", 1000, 100), reading("01-11", 1001, 190), reading("01-31", 1300, 190)]
  expect counted(readings, [span("01-01", "01-11"), span("01-11", "02-01")]) == [(1, 90), (299, 0)]
}

test "without one, they're split by days" {
  readings = [reading("01-01", 1000, 100), reading("01-31", 1300, 200)]
  expect counted(readings, [span("01-01", "01-11"), span("01-11", "02-01")])
    == [(100, 33), (200, 67)]
}

test "days out of service get no pages" {
  readings = [reading("01-01", 0, 0), reading("12-01", 300, 0)]
  expect counted(readings, [span("02-01", "02-11"), span("06-01", "06-21")]) == [(100, 0), (200, 0)]
}

test "a repeated reading, or an unchanged one after retirement, adds nothing" {
  readings = [
    reading("01-01", 0, 0),
    reading("02-01", 5, 6),
    reading("02-01", 5, 6),
    reading("03-01", 5, 6),
  ]
  expect counted(readings, [span("01-01", "02-01")]) == [(5, 6)]
}

test "the largest counters are split without overflow" {
  most = Int.max_value()
  readings = [reading("01-01", 0, 0), reading("01-21", most, 0)]
  expect counted(readings, [span("01-01", "01-11"), span("01-11", "01-21")])
    == [(most / 2, 0), (most / 2 + 1, 0)]
}

test "readings that can't be right are refused" {
  january = [span("01-01", "02-01")]
  opening = reading("01-01", 10, 10)
  expect counted([opening, reading("01-01", 11, 10)], january) fails :conflicting_readings("A", _)
  expect counted([opening, reading("01-09", 9, 99)], january) fails :counter_went_back("A", _)
  expect counted([opening, reading("01-09", 99, 9)], january) fails :counter_went_back("A", _)
  expect counted([reading("01-02", 0, 0)], january) fails :no_opening_reading("A", _)
  expect counted([], january) fails :no_opening_reading("A", _)
  expect counted(
    [opening, reading("02-01", 20, 20), reading("03-01", 20, 21)],
    january,
  ) fails :printed_out_of_service("A", _)
}
