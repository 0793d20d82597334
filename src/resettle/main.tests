// Tests what the command prints and how it exits, by running the real main on a simulated machine.
// The library's rules are tested beside the library.
import server/scenarios { CommandResult, run_command, start_command, write_file }
import ../samples {
  added, corrected_swap, date, demo_json, moved, one_month, one_month_with_birch, reading, replaced,
  resized, respelled, retired, swap_in_january, swap_through_february, swap_with_group_allowance,
  swap_with_kinds_exchanged, the_demo, the_swap, three_months, two_price_rises, with_periods,
}

fn with_tool(scene: fn()) {
  scenarios.run(main, autostart: false, files: [("demo", demo_json)], scene)
}

// Runs the command with a --billed file for each of the earlier records.
fn output_after(earlier: [Records], latest: Records, flags: Str = "") -> Text {
  var arguments = "-{flags}"
  for at, supplied in earlier {
    write_file("earlier{at}", json.encode(supplied))
    arguments += " --billed earlier{at}"
  }

  outcome = run_command(arguments, input: json.encode(latest))
  expect outcome.exit_code == 0 and outcome.stderr == ""
  outcome.stdout
}

// The command's JSON, which must read back as the library's answer.
fn json_after(earlier: [Records], latest: Records) -> Text {
  output = output_after(earlier, latest, " --json")
  expect json.decode_strict<Resettlement>(output) == fleet.resettle_after(earlier, latest)
  output
}

// Runs the command on Acme's three months, with these members in the contract's JSON.
fn run_with_terms(members: Str) -> CommandResult {
  run_command("-", input: json.encode(three_months()).replace(`"amendments":[]`, members))
}

// The rows under the heading, with one space between the columns.
fn rows_of(output: Str) -> List<Text> {
  output.lines()[1..].map(row => row.words().list().join(" "))
}

fn refused(message: Str) -> CommandResult {
  CommandResult { exit_code: 1, stderr: "resettle: {message}\n" }
}

fn carried_for_a_month() -> Records {
  var supplied = three_months([20, 30, 250])
  supplied.contracts[0].carry_periods = 1
  supplied
}

// After the swap, these records have an entry in each of the four lists.
fn mistyped_swap() -> Records {
  var supplied = respelled(swap_with_kinds_exchanged())
  _ = supplied.machines[1].readings.pop()
  supplied
}

// The credits, and --detail.

test "the credits are printed as a table" with scenarios {
  expected = """
    Customer  Billed  Rebuilt  Credit  Shortfall
    Acme       10.00     5.00    5.00       0.00
      Design   10.00     5.00    5.00
      Sales     0.00     0.00    0.00
    Birch      30.00    16.50   13.50       0.00
      Legal    30.00    16.50   13.50

    """
  with_tool(() => {
    expect run_command("demo") == CommandResult { stdout: expected }
  })
}

test "empty records print only the heading of the credits" with scenarios {
  with_tool(() => {
    expect run_command("-", input: `{"contracts": [], "machines": [], "history": []}`)
      == CommandResult { stdout: "Customer  Billed  Rebuilt  Credit  Shortfall\n" }
  })
}

test "--billed names the records to compare with, and a refusal says if they're at fault"
    with scenarios {
  with_tool(() => {
    write_file("earlier", demo_json.replace("0.25", "0.1"))
    expect run_command("demo --billed earlier").stdout.contains("Birch      24.60    16.50    8.10")

    write_file("earlier", demo_json.replace(`"by": "B"`, `"by": "Z"`))
    expect run_command("demo --billed earlier")
      == refused("earlier: machine Z is in the history, but isn't listed")
  })
}

test "--detail shows each kind's expired pages, and doesn't count them as carried" with scenarios {
  with_tool(() => {
    expect rows_of(output_after([], carried_for_a_month(), " --detail"))[..10] == [
      "Acme 5.00 5.00 0.00 0.00",
      "Sales 5.00 5.00 0.00",
      "",
      "Group Kind From Brought Allowance Used Expired Carried Extra Charge",
      "north black 2026-01-01 0 1000 0 0 1000 0 0.00",
      "north black 2026-02-01 1000 1000 0 1000 1000 0 0.00",
      "north black 2026-03-01 1000 1000 0 1000 1000 0 0.00",
      "north color 2026-01-01 0 100 20 0 80 0 0.00",
      "north color 2026-02-01 80 100 30 50 100 0 0.00",
      "north color 2026-03-01 100 100 250 0 0 50 5.00",
    ]
  })
}

test "--detail lists a machine that was never read, which changes no credit" with scenarios {
  var supplied = the_demo()
  supplied.machines.push(fleet.Machine { serial: "S", model: "DX", readings: [] })
  with_tool(() => {
    expect output_after([], supplied) == output_after([], the_demo())
    expect rows_of(output_after([], supplied, " --detail")).last() == "S never 0 0 0"
  })
}

// What's pointed out.

test "pages outside the periods are always pointed out" with scenarios {
  with_tool(() => {
    output = run_command("-", input: demo_json.replace(`"periods": 3`, `"periods": 2`)).stdout
    expect output.ends_with("weren't settled:\nGroup  Black  Color\nsouth   1050    250\n")
  })
}

test "unsettled pages are pointed out even if they're all of one kind" with scenarios {
  with_tool(() => {
    for (black, color) in [(1, 0), (0, 1)] {
      later = `107}, {"date": "2026-04-09", "black": ` + "{507 + black}, \"color\": {107 + color}"
      expect run_command("-", input: demo_json.replace("107", later)).stdout
        .ends_with("south      {black}      {color}\n")
    }
  })
}

test "recounted machines have a table after the credits" with scenarios {
  with_tool(() => {
    expect output_after([one_month(0.25)], one_month(0.25, 240)) == """
      Customer  Billed  Rebuilt  Credit  Shortfall
      Acme        5.50     8.60    0.00       3.10
        Sales     5.50     8.60    0.00

      These machines' settled pages differ from the billed records:
      Machine  Billed  Rebuilt
      M          1200     1240

      """
  })
}

test "shifted machines have a table after the credits" with scenarios {
  with_tool(() => {
    expect output_after([the_swap()], swap_with_kinds_exchanged()) == """
      Customer  Billed  Rebuilt  Credit  Shortfall
      Acme       41.00     4.10   36.90       0.00
        Sales    41.00     4.10   36.90

      These machines' pages have another group, period or kind in the billed records:
      Machine  Pages
      M          410

      """
  })
}

test "reassigned groups have a table after the credits" with scenarios {
  with_tool(() => {
    expect output_after([the_swap()], respelled(the_swap())).ends_with(
      "\n\nThese groups have another customer in the billed records:\n"
        + "Group  Billed  Rebuilt\nnorth  Acme    ACME\n"
    )
  })
}

test "unread machines have a table after the credits" with scenarios {
  var supplied = corrected_swap()
  _ = supplied.machines[0].readings.pop()
  with_tool(() => {
    expect output_after([], supplied) == """
      Customer  Billed  Rebuilt  Credit  Shortfall
      Acme       21.00    11.55    9.45       0.00
        Sales    21.00    11.55    9.45

      These machines weren't read on these days, so pages may be missing or wrongly charged:
      Machine  Date
      M        2026-02-11

      """
  })
}

test "what's pointed out comes after the detail and the unsettled pages" with scenarios {
  var latest = one_month(0.25, 240)
  latest.machines[0].readings.push(reading("02-09", 1001, 240))
  with_tool(() => {
    expect output_after([one_month(0.25)], latest, " --detail").ends_with(
      "north      1      0"
        + "\n\nThese machines' settled pages differ from the billed records:\n"
        + "Machine  Billed  Rebuilt\nM          1200     1240\n"
    )
  })
}

test "the four lists end the output, one table after another" with scenarios {
  with_tool(() => {
    tables = output_after([the_swap()], mistyped_swap(), " --detail").split_text("\n\n").list()
    expect tables[3..].flat_map(listed => rows_of(listed)[1..])
      == ["N 300 200", "M 410", "north Acme ACME", "N 2026-04-01"]
  })
}

// --json.

test "the JSON has the credits and both settlements" with scenarios {
  with_tool(() => {
    output = json.parse(run_command("demo --json").stdout)
    expect output.at("credits").item(1).json()
      == `{"customer":"Birch","billed":30.00,"rebuilt":16.50,"credit":13.50,"shortfall":0.00,`
        + `"departments":[{"department":"Legal","billed":30.00,"rebuilt":16.50,"credit":13.50}],`
        + `"paid_under":0}`
    for (side, overage) in [("billed", 100), ("rebuilt", 50)] {
      february = output.at(side).at("groups").item(0).at("periods").item(1)
      expect february.at("color").at("pages").at("overage").int() == overage
    }
  })
}

test "the JSON says which settlement was paid, and has the last file's in full" with scenarios {
  legal = one_month(0.25, department: "Legal")
  cases: List<(List<Records>, Records, List<Int>)> = [
    ([one_month(1, 100)], one_month(0, 100), [0]),
    ([one_month(0.25)], one_month(0.4), [1]),
    ([one_month(0.5), one_month(0.25)], one_month(0.4), [1]),
    ([one_month_with_birch(0.75)], one_month_with_birch(0.5), [1, 0]),
    ([one_month(0.25), legal], one_month(0.5, department: "Legal"), [2]),
  ]
  with_tool(() => {
    for (earlier, latest, paid_under) in cases {
      output = json.parse(json_after(earlier, latest))
      last_file = json.parse(json_after([], earlier[earlier.size - 1]))
      expect output.at("credits").items().map(owed => owed.at("paid_under").int()) == paid_under
      expect output.at("billed").json() == last_file.at("rebuilt").json()
    }
  })
}

test "the JSON always has a period's expired pages" with scenarios {
  with_tool(() => {
    for (supplied, expired) in [(carried_for_a_month(), 50), (three_months(), 0)] {
      output = json.parse(json_after([], supplied))
      for side in ["billed", "rebuilt"] {
        february = output.at(side).at("groups").item(0).at("periods").item(1)
        expect february.at("color").at("pages").at("expired").int() == expired
      }
    }
  })
}

test "the JSON always has the four lists, even if they're empty" with scenarios {
  with_tool(() => {
    for (name, entries) in [
      ("recounted", `[{"serial":"N","billed":300,"rebuilt":200}]`),
      ("shifted", `[{"serial":"M","pages":410}]`),
      ("reassigned", `[{"group":"north","billed":"Acme","rebuilt":"ACME"}]`),
      ("unread", `[{"serial":"N","date":"2026-04-01"}]`),
    ] {
      expect json.parse(json_after([the_swap()], mistyped_swap())).at(name).json() == entries
      expect json.parse(json_after([one_month(0.25)], one_month(0.4))).at(name).json() == "[]"
      expect json.parse(json_after([], one_month(0.25))).at(name).json() == "[]"
    }
  })
}

test "--detail adds nothing to the JSON" with scenarios {
  with_tool(() => {
    expect output_after([], the_demo(), " --json --detail")
      == output_after([], the_demo(), " --json")
  })
}

// Refused records, which exit with 1.

test "records that contradict themselves exit with 1" with scenarios {
  with_tool(() => {
    expect run_command("-", input: demo_json.replace(`"by": "B"`, `"by": "Z"`))
      == refused("machine Z is in the history, but isn't listed")
  })
}

test "a refused reading exits with 1, and its machine and date are named" with scenarios {
  var unopened = the_demo(), conflicting = the_demo(), lower = the_demo(), idle = the_demo()
  _ = unopened.machines[1].readings.remove(0)
  conflicting.machines[0].readings.push(reading("02-01", 501, 200))
  lower.machines[0].readings[2].color = 100
  idle.machines[2].readings.push(reading("04-01", 0, 301))
  with_tool(() => {
    for (supplied, reason) in [
      (unopened, "B needs a reading on or before 2026-03-16, when it enters service"),
      (conflicting, "A has different readings for 2026-02-01"),
      (lower, "A has a lower count on 2026-03-01 than before"),
      (idle, "C shows new pages on 2026-04-01, with no day in service since its last reading"),
    ] {
      expect run_command("-", input: json.encode(supplied)) == refused("machine {reason}")
    }
  })
}

test "a refused amendment exits with 1, and its group and date are named" with scenarios {
  price = `"overage_price": {"black": 0.01, "color": 0.12}`
  allowance = `"monthly_allowance": {"black": 0, "color": 20}`
  cases: List<(Text, Text)> = [
    (`"date": "2025-12-31", ` + price, "an amendment dated 2025-12-31, before its contract starts"),
    (
      `"date": "2026-02-01"`,
      "an amendment dated 2026-02-01 that gives neither a price nor an allowance",
    ),
    (
      `"date": "2026-02-01", ` + price + `}, {"date": "2026-02-01", ` + allowance,
      "two amendments dated 2026-02-01",
    ),
  ]
  with_tool(() => {
    for (amendments, reason) in cases {
      expect run_with_terms(`"amendments": [{` + amendments + `}]`)
        == refused("group north has {reason}")
    }
  })
}

test "a collection before the replacement exits with 1, and the entry is named" with scenarios {
  var supplied = swap_with_group_allowance("01-21")
  supplied.machines[0].readings.truncate(2)
  with_tool(() => {
    expect run_command("-", input: json.encode(supplied))
      == refused("machine M is replaced on 2026-01-22, but is collected before that")
  })
}

test "an entry for a machine that awaits collection exits with 1, and is named" with scenarios {
  reason = "machine M has a change on 2026-02-10, but has been replaced and isn't collected yet"
  with_tool(() => {
    for change in [
      moved("02-10", "M", "north", "Design"),
      resized("02-10", "M", 0, 50),
      retired("02-10", "M"),
      replaced("02-10", "M", "N"),
      replaced("02-10", "M", "spare"),
      added("02-10", "M", "north", "Design"),
      replaced("02-10", "N", "M"),
    ] {
      var supplied = swap_with_group_allowance()
      supplied.history.push(change)
      expect run_command("-", input: json.encode(supplied)) == refused("{reason}")
    }
  })
}

test "every earlier file is checked, and the one at fault is named" with scenarios {
  periods = "group north must have the same periods in the billed records and the new ones"
  with_tool(() => {
    for (good, bad, exit_code, reason) in [
      (`"by": "B"`, `"by": "Z"`, 1, "machine Z is in the history, but isn't listed"),
      (`"CX", "factor"`, `"cx", "factor"`, 1, "model cx has a correction, but no machines"),
      (`"periods": 3`, `"periods": 4`, 1, periods),
      (`"periods": 3`, `"periods": 1, "months_per_period": 3`, 1, periods),
      (`"2026-01-01", "periods": 3`, `"2026-02-01", "periods": 2`, 1, periods),
      ("north", "south", 1, "group south has two contracts"),
      ("north", "east", 1, periods.replace("north", "east")),
      ("0.25", "1.25", 2, `"corrections[0].factor": must be 0 to 1`),
    ] {
      write_file("bad", demo_json.replace(good, bad))
      for files in [["bad", "demo", "demo"], ["demo", "bad", "demo"], ["demo", "demo", "bad"]] {
        expect run_command("demo --billed {files.join(" --billed ")}")
          == CommandResult { exit_code, stderr: "resettle: bad: {reason}\n" }
      }
    }
  })
}

test "a group can't lose periods from one file to the next" with scenarios {
  with_tool(() => {
    write_file("one", json.encode(swap_in_january()))
    write_file("two", json.encode(swap_through_february()))
    write_file("three", json.encode(corrected_swap()))
    expect run_command("three --billed two --billed one")
      == refused("one: group north has fewer periods than in the billed records before these")

    expect run_command("one --billed three") == refused(
      "three: group north must have the same periods in the billed records and the new ones"
    )
  })
}

test "a fault in the new records isn't blamed on an earlier file" with scenarios {
  with_tool(() => {
    expect run_command("- --billed demo", input: demo_json.replace(`"by": "B"`, `"by": "Z"`)).stderr
      == "resettle: machine Z is in the history, but isn't listed\n"
  })
}

test "the new records are refused first, and then the oldest earlier file that's at fault"
    with scenarios {
  with_tool(() => {
    write_file("one", demo_json.replace(`"by": "B"`, `"by": "Z"`))
    write_file("two", demo_json.replace(`"color": 600`, `"color": 100`))
    write_file("new", demo_json.replace(`"CX", "factor"`, `"cx", "factor"`))
    expect run_command("new --billed one") == refused("model cx has a correction, but no machines")
    expect run_command("demo --billed one --billed two")
      == refused("one: machine Z is in the history, but isn't listed")
  })
}

test "a file whose periods are both different and fewer is refused for the first" with scenarios {
  var shorter = with_periods(1, the_demo())
  shorter.contracts[0].start = date("01-02")
  with_tool(() => {
    write_file("one", json.encode(with_periods(2, the_demo())))
    write_file("two", json.encode(shorter))
    expect run_command("demo --billed one --billed two") == refused(
      "two: group north must have the same periods in the billed records and the new ones"
    )
  })
}

// Bad files and lost output, which exit with 2 and 3.

test "a missing file exits with 2" with scenarios {
  with_tool(() => {
    expect run_command("x")
      == CommandResult { exit_code: 2, stderr: "resettle: \"x\": no such file or folder\n" }
  })
}

test "a bad value or a misspelled field exits with 2, and is named" with scenarios {
  with_tool(() => {
    for (good, bad, field) in [
      ("0.25", "1.25", "corrections[0].factor"),
      ("0.25", "-0.25", "corrections[0].factor"),
      ("0.10", "-0.10", "contracts[0].overage_price.color"),
      ("507", "-507", "machines[1].readings[1].black"),
      ("2026-04-01", "2026-04-31", "machines[1].readings[1].date"),
      (`"periods": 3`, `"periods": 0`, "contracts[0].periods"),
      ("Birch", " ", "contracts[1].customer"),
      ("corrections", "corections", "corections"),
    ] {
      outcome = run_command("-", input: demo_json.replace(good, bad))
      expect outcome.exit_code == 2 and outcome.stdout == "" and outcome.stderr.contains(field)
    }
  })
}

test "a carry_periods that isn't a whole number from 0 up, or is amended, exits with 2"
    with scenarios {
  with_tool(() => {
    for (members, place) in [
      (`"carry_periods": -1`, "contracts[0].carry_periods"),
      (`"carry_periods": 1.5`, "contracts[0].carry_periods"),
      (`"amendments": [{"date": "2026-02-01", "carry_periods": 1}]`, "contracts[0].amendments[0]"),
    ] {
      outcome = run_with_terms(members)
      expect outcome.exit_code == 2 and outcome.stderr.contains(place)
    }
  })
}

test "output that's lost exits with 3" with scenarios {
  with_tool(() => {
    process = start_command("demo")
    process.close_output()
    expect process.wait_for_exit(1m) == 3
  })
}
