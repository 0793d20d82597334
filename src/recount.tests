import ../fleet { Machine, Prices, Records, resettle_after }
import ./findings { figures, pointed_out }
import ./pages { no_pages, Pages }
import ./samples { added, one_month, reading, swap_with_group_allowance, the_demo, untidy_demo }

test "a machine whose readings were lost is pointed out, and is still refunded" {
  var latest = the_demo()
  latest.machines[0].readings.truncate(1)
  outcome = resettle_after([the_demo()], latest)
  expect figures(outcome) == ["Acme 5.00 0.00 5.00", "Birch 16.50 0.00 16.50"]
  expect pointed_out(outcome) == ["recounted A 2800 0", "unread A 2026-03-16"]
}

test "a reading after the last period doesn't make a machine recounted" {
  var latest = the_demo()
  latest.machines[1].readings.push(reading("05-01", 907, 207))
  outcome = resettle_after([the_demo()], latest)
  expect figures(outcome) == ["Acme 5.00 5.00 0.00", "Birch 16.50 16.50 0.00"]
  expect pointed_out(outcome) == []
  expect outcome.rebuilt.groups.map(statement => statement.unsettled)
    == [no_pages, Pages { black: 400, color: 100 }]
}

test "a collection that's recorded late recounts the old machine" {
  var earlier = swap_with_group_allowance(none)
  earlier.machines[0].readings.truncate(2)
  outcome = resettle_after([earlier], swap_with_group_allowance())
  expect figures(outcome) == ["Acme 21.00 41.00 0.00 short 20.00"]
  expect pointed_out(outcome) == ["recounted M 210 410"]
}

test "a machine that one side lacks has no pages there, and machines are in order of serial" {
  var renamed = one_month(0.25)
  renamed.machines[0].serial = "L"
  renamed.machines.push(Machine { serial: "spare", model: "CX", readings: [] })
  renamed.history = [added("01-01", "L", "north", "Sales", 1000, 100)]
  expect resettle_after([one_month(0.25)], renamed).recounted == [
    Recount { serial: "L", billed: 0, rebuilt: 1200 },
    Recount { serial: "M", billed: 1200, rebuilt: 0 },
  ]
}

test "only the last earlier records count, and black and color count together" {
  var latest = one_month(0.25, 240)
  latest.machines[0].readings[1].black = 960
  expect resettle_after([one_month(0.25, 999), one_month(0.25)], latest).recounted == []
}

// South isn't settled for March, so A's pages then are unsettled only if it's in that group.
test "a move can recount a machine whose readings are the same" {
  var latest = untidy_demo()
  latest.contracts[0].periods = 2
  earlier = Records { ..latest, history: latest.history.filter(change => change is not :moved(_)) }
  expect resettle_after([earlier], latest).recounted == [
    Recount { serial: "A", billed: 2800, rebuilt: 2100 },
    Recount { serial: "B", billed: 600, rebuilt: 0 },
  ]
}

test "black and color pages are recounted even if their sum is too large for an Int" {
  var huge = one_month(0, Int.max_value())
  huge.contracts[0].overage_price = Prices { black: 0, color: 0 }
  huge.machines[0].readings[1].black = Int.max_value()
  expect resettle_after([huge], one_month(0)).recounted[0].billed == u64.max_value() - 1
}
