import ./samples { date }

fn between(from: Text, until: Text, factor: Factor) -> Correction {
  Correction { model: "CX", factor, from: date(from), until: date(until) }
}

test "a factor is the share of color pages that were really black" {
  counted = Pages { black: 100, color: 1000 }
  expect reclassify([counted, counted, counted], [0.15, 0, 1])
    == [Pages { black: 250, color: 850 }, counted, Pages { black: 1100, color: 0 }]
}

test "small counts don't lose their fractions" {
  corrected =
    reclassify(List.filled(100, Pages { black: 0, color: 1 }), List.filled(100, Factor(0.1)))
  expect corrected.sum(pages => pages.black) == 10
}

test "half a page counts as black" {
  expect reclassify([Pages { black: 0, color: 1 }], [0.5]) == [Pages { black: 1, color: 0 }]
}

expect reclassify([Pages { black: Int.max_value(), color: 1 }], [1]) fails :too_large

test "a correction applies from its first day, and not on the day of the fix" {
  faults = faults_of("CX", [between("02-01", "03-01", 0.2), between("01-10", "02-01", 0.1)])
  days: List<Text> = ["01-09", "01-10", "02-01", "03-01"]
  expect days.map(day => factor_on(faults, date(day).day_number())) == [0, 0.1, 0.2, 0]
}

test "corrections that overlap, or cover no day, are refused" {
  always = Correction { model: "CX", factor: 0.1 }
  expect faults_of("CX", [between("01-01", "01-02", 0.1), always]) fails :overlapping_corrections(
    "CX",
    _,
  )
  expect faults_of("CX", [between("01-02", each("01-01", "01-02"), 0.1)]) fails :empty_correction(
    "CX"
  )
}
