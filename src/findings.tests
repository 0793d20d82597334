// Short ways to read a resettlement in tests. Each gives a different part of it.
import ../fleet { Resettlement }

// Each customer's Billed, Rebuilt and Credit, and their shortfall if they have one.
pub fn figures(resettlement: Resettlement) -> List<Text> {
  resettlement.credits.map(owed => {
    var line = "{owed.customer} {owed.billed} {owed.rebuilt} {owed.credit}"
    if owed.shortfall != 0 { line += " short {owed.shortfall}" }
    line
  })
}

// Each department's Billed, Rebuilt and Credit.
pub fn departments(resettlement: Resettlement) -> List<Text> {
  resettlement.credits.flat_map(
    owed => owed.departments.map(
      line => "{owed.customer} {line.department} {line.billed} {line.rebuilt} {line.credit}"
    )
  )
}

// Which settlement each customer paid.
pub fn paid_under(resettlement: Resettlement) -> List<Int> {
  resettlement.credits.map(owed => owed.paid_under)
}

// Each entry of the four lists, after the name of its list.
pub fn pointed_out(resettlement: Resettlement) -> List<Text> {
  Resettlement { recounted, shifted, reassigned, unread, .. } = resettlement
  recounted.map(listed => "recounted {listed.serial} {listed.billed} {listed.rebuilt}")
    + shifted.map(listed => "shifted {listed.serial} {listed.pages}")
    + reassigned.map(listed => "reassigned {listed.group} {listed.billed} {listed.rebuilt}")
    + unread.map(listed => "unread {listed.serial} {listed.date}")
}
