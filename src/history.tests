import ./samples { added, date, moved, replaced, resized, retired, span }

test "an allowance follows its machine through a move and a replacement, listed in any order" {
  stints = replay([
    retired("04-01", "B"),
    moved("02-01", "A", "south", "Legal"),
    replaced("03-01", "A", "B"),
    added("01-01", "A", "north", "Sales", 500, 50),
  ])
  expect stints.map(stint => "{stint.serial} {stint.posting.group} {stint.posting.department}")
    == ["A north Sales", "A south Legal", "B south Legal"]
  expect stints.map(stint => stint.days)
    == [span("01-01", "02-01"), span("02-01", "03-01"), span("03-01", "04-01")]
  expect stints.all(stint => stint.posting.monthly_allowance == Pages { black: 500, color: 50 })
}

test "a resized machine stays where it is, and a move or a replacement keeps its new allowance" {
  stints = replay([
    added("01-01", "A", "north", "Sales", 500, 50),
    resized("02-01", "A", 700, 0),
    moved("03-01", "A", "south", "Legal"),
    replaced("04-01", "A", "B"),
  ])
  expect stints.map(stint => "{stint.serial} {stint.posting.group} {stint.posting.department}")
    == ["A north Sales", "A north Sales", "A south Legal", "B south Legal"]
  expect stints[1].days == span("02-01", "03-01")
  expect stints[1..].all(stint => stint.posting.monthly_allowance == Pages { black: 700, color: 0 })
}

test "a repaired machine that replaces another takes that one's allowance, and not its old one" {
  stints = replay([
    added("01-01", "A", "north", "Sales", 500),
    added("01-01", "C", "south", "Legal", 70),
    replaced("02-01", "A", "B"),
    replaced("03-01", "C", "A"),
  ])
  expect stints[3].serial == "A" and stints[3].posting == stints[1].posting
}

test "a replacement that's dead on arrival can be replaced on the same day" {
  stints = replay([
    added("01-01", "A", "north", "Sales"),
    replaced("02-01", "A", "B"),
    replaced("02-01", "B", "C"),
  ])
  expect stints[1].days.length() == 0 and stints[2].days.until == end_of_time
}

test "a machine can't enter service twice" {
  both = [added("01-01", "A", "north", "Sales"), added("01-01", "B", "north", "Sales")]
  again = each(
    added("02-01", "B", "south", "Legal"),
    replaced("02-01", "A", "B"),
    replaced("02-01", "B", "B"),
  )
  expect replay(both + [again]) fails :already_in_service("B", _)
}

test "only a machine in service can be changed" {
  served = [added("02-01", "A", "north", "Sales"), replaced("03-01", "A", "B")]
  on = each("01-31", "03-01")
  change = each(
    moved(on, "A", "south", "Legal"),
    retired(on, "A"),
    replaced(on, "A", "C"),
    resized(on, "A"),
  )
  expect replay(served + [change]) fails :not_in_service("A", _)
}

test "a replacement can itself be replaced before the first machine is collected" {
  stints = replay([
    added("01-01", "A", "north", "Sales", 500),
    replaced("02-01", "A", "B", collected: "04-01"),
    moved("02-10", "B", "south", "Legal"),
    replaced("02-20", "B", "C", collected: "03-01"),
  ])
  expect stints
      .filter(stint => stint.days.has(date("02-28").day_number()))
      .map(stint => "{stint.serial} {stint.posting.group} {stint.posting.monthly_allowance.black}")
    == ["A north 0", "C south 500", "B south 0"]
}

test "on the day of its replacement, a machine can be changed before it but not after" {
  first = added("01-01", "A", "north", "Sales")
  (move, swapped) = (moved("02-01", "A", "south", "Legal"), replaced("02-01", "A", "B", "03-01"))
  expect replay([first, move, swapped]).last()?.posting.group == "south"
  expect replay([first, swapped, move]) fails :awaiting_collection("A", _)
}

test "from the day that it's collected, a machine is like any other that has left" {
  served = [added("01-01", "A", "north", "Sales"), replaced("02-01", "A", "B", collected: "03-01")]
  expect replay(served + [retired("03-01", "A")]) fails :not_in_service("A", _)

  back = served[..] + [replaced("03-01", "B", "A"), replaced("04-01", "A", "B", collected: "05-01")]
  expect replay(back).filter(stint => stint.serial == "A").map(stint => stint.days) == [
    span("01-01", "02-01"),
    span("02-01", "03-01"),
    span("03-01", "04-01"),
    span("04-01", "05-01"),
  ]
  expect replay(back + [added("04-30", "A", "north", "Sales")]) fails :awaiting_collection("A", _)
}
