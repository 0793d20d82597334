import ../fleet { Prices, Records, resettle_after }
import ./findings { figures, pointed_out }
import ./samples {
  corrected_swap, monthly_contract, moved, reading, swap_with_kinds_exchanged, the_demo, the_swap,
  three_months,
}

// M prints 10 pages a day, and spends ten days of January in south.
fn lent_to_south(from: Text, until: Text) -> Records {
  var supplied = three_months([310, 0, 0])
  supplied.contracts.push(monthly_contract("south", "Birch", 1))
  supplied.history += [moved(from, "M", "south", "Legal"), moved(until, "M", "north", "Sales")]
  supplied
}

test "a machine whose black and color counts were exchanged is shifted" {
  outcome = resettle_after([the_swap()], swap_with_kinds_exchanged())
  expect figures(outcome) == ["Acme 41.00 4.10 36.90"]
  expect pointed_out(outcome) == ["shifted M 410"]
}

test "neither a correction nor a move within the group shifts a machine" {
  corrected = resettle_after([the_swap()], corrected_swap())
  expect figures(corrected) == ["Acme 41.00 22.55 18.45"] and pointed_out(corrected) == []

  var latest = the_swap()
  latest.history.push(moved("02-01", "N", "north", "Design"))
  outcome = resettle_after([the_swap()], latest)
  expect figures(outcome) == ["Acme 41.00 41.00 0.00"] and pointed_out(outcome) == []
}

test "a lost middle reading shifts pages between periods" {
  var latest = the_demo()
  _ = latest.machines[0].readings.remove(1)
  outcome = resettle_after([the_demo()], latest)
  expect figures(outcome) == ["Acme 5.00 13.60 0.00 short 8.60", "Birch 16.50 6.40 10.10"]
  expect pointed_out(outcome) == ["shifted A 403"]
}

test "a lost move shifts the machine's pages and its replacement's" {
  var latest = the_demo()
  latest.history.retain(change => change is not :moved(_))
  outcome = resettle_after([the_demo()], latest)
  expect figures(outcome) == ["Acme 5.00 20.00 0.00 short 15.00", "Birch 16.50 0.00 16.50"]
  expect pointed_out(outcome) == ["shifted A 2100", "shifted B 600"]
}

test "a machine that's in a group twice in one period has one count there" {
  earlier = [lent_to_south("01-11", "01-21")]
  expect resettle_after(earlier, lent_to_south("01-01", "01-11")).shifted == []
  expect resettle_after(earlier, lent_to_south("01-02", "01-13")).shifted
    == [Shift { serial: "M", pages: 10 }]
}

test "shifted pages are added up even if their sum is too large for an Int" {
  most = Int.max_value()
  var earlier = three_months()
  earlier.contracts[0].overage_price = Prices { black: 0, color: 0 }
  earlier.machines[0].readings[3] = reading("04-01", most, most)
  var latest = copy earlier
  latest.machines[0].readings[2] = reading("03-01", most, most)
  expect resettle_after([earlier], latest).shifted
    == [Shift { serial: "M", pages: u64.max_value() - 1 }]
}
