// Lays a resettlement out as tables for people to read.
import fleet { Credit, Kind, Reassignment, Recount, Settlement, Shift, Unread }
import unicode { Align, format_table }

type Row = List<Text>

// The columns of labels come first, and are aligned left.
fn format(labels: Row, figures: Row, rows: [Row]) -> Text {
  alignments = labels.map(_ => Align.left) + figures.map(_ => Align.right)
  format_table([labels + figures] + rows, alignments)
}

pub fn credits(all: [Credit]) -> Text {
  var rows = List<Row>()
  for owed in all {
    rows.push([
      owed.customer,
      "{owed.billed}",
      "{owed.rebuilt}",
      "{owed.credit}",
      "{owed.shortfall}",
    ])
    for line in owed.departments {
      rows.push(["  {line.department}", "{line.billed}", "{line.rebuilt}", "{line.credit}"])
    }
  }

  format(["Customer"], ["Billed", "Rebuilt", "Credit", "Shortfall"], rows)
}

pub fn pools(settlement: Settlement) -> Text {
  var rows = List<Row>()
  for statement in settlement.groups {
    for kind in Kind.all {
      for period in statement.periods {
        bill = if kind == :black { period.black } else { period.color }
        pool = bill.pages
        rows.push([
          statement.group,
          kind.name,
          "{period.first_day}",
          "{pool.brought_forward}",
          "{pool.allowance}",
          "{pool.used}",
          "{pool.expired}",
          "{pool.carried_forward}",
          "{pool.overage}",
          "{bill.charge}",
        ])
      }
    }
  }

  format(
    ["Group", "Kind", "From"],
    ["Brought", "Allowance", "Used", "Expired", "Carried", "Extra", "Charge"],
    rows,
  )
}

pub fn machines(settlement: Settlement) -> Text {
  rows: List<Row> = settlement.machines.map(machine => [
    machine.serial,
    machine.last_read?.text() else "never",
    "{machine.corrected.black}",
    "{machine.corrected.color}",
    "{machine.counted.color - machine.corrected.color}",
  ])

  format(["Machine", "Last read"], ["Black", "Color", "Reclassified"], rows)
}

// Returns none if every page is in one of its group's periods.
pub fn unsettled(settlement: Settlement) -> Text? {
  var rows = List<Row>()
  for statement in settlement.groups {
    outside = statement.unsettled
    if outside.black > 0 or outside.color > 0 {
      rows.push([statement.group, "{outside.black}", "{outside.color}"])
    }
  }

  if rows.is_empty() { return none }
  "These pages are outside their group's periods, and weren't settled:\n"
    + format(["Group"], ["Black", "Color"], rows)
}

// Returns none if no machine was recounted.
pub fn recounted(all: [Recount]) -> Text? {
  if all.is_empty() { return none }
  rows: List<Row> = all.map(machine => [machine.serial, "{machine.billed}", "{machine.rebuilt}"])
  "These machines' settled pages differ from the billed records:\n"
    + format(["Machine"], ["Billed", "Rebuilt"], rows)
}

// Returns none if no machine was shifted.
pub fn shifted(all: [Shift]) -> Text? {
  if all.is_empty() { return none }
  rows: List<Row> = all.map(machine => [machine.serial, "{machine.pages}"])
  "These machines' pages have another group, period or kind in the billed records:\n"
    + format(["Machine"], ["Pages"], rows)
}

// Returns none if no group was reassigned.
pub fn reassigned(all: [Reassignment]) -> Text? {
  if all.is_empty() { return none }
  rows: List<Row> = all.map(listed => [listed.group, listed.billed, listed.rebuilt])
  "These groups have another customer in the billed records:\n"
    + format(["Group", "Billed", "Rebuilt"], [], rows)
}

// Returns none if no machine is unread.
pub fn unread(all: [Unread]) -> Text? {
  if all.is_empty() { return none }
  rows: List<Row> = all.map(machine => [machine.serial, "{machine.date}"])
  "These machines weren't read on these days, so pages may be missing or wrongly charged:\n"
    + format(["Machine", "Date"], [], rows)
}
