// Tries records that nobody has kept consistent. Two machines and a few days make ties common.
import random { Rng }
import ../fleet { Change, Correction, Machine, Name, Records, resettle }
import ./model
import ./samples { added, date, monthly_contract, moved, reading, replaced, resized, retired }

const days: List<Text> = ["01-30", "01-31", "02-01", "02-02"]

fn any_day(edit rng: Rng) -> Text { days[rng.below(days.size)] }

fn any_serial(edit rng: Rng) -> Name {
  if rng.below(3) > 0 { "A" } else { "B" }
}

fn any_change(edit rng: Rng) -> Change {
  on = any_day(edit rng)
  serial = any_serial(edit rng)
  match rng.below(5) {
    0 => added(on, serial, "north", "Sales")
    1 => moved(on, serial, "north", "Legal")
    2 => retired(on, serial)
    3 => resized(on, serial)
    else => {
      collected = if rng.below(3) == 0 { none } else { any_day(edit rng) }
      replaced(on, serial, any_serial(edit rng), collected)
    }
  }
}

fn any_machine(edit rng: Rng, serial: Name) -> Machine {
  var readings =
    List.filled_by(rng.below(3), _ => reading(any_day(edit rng), rng.below(2), rng.below(2)))
  if rng.below(4) > 0 { readings.push(reading(days[0], 0, 0)) }
  Machine { serial, model: "CX", readings }
}

fn any_bound(edit rng: Rng) -> Date? {
  if rng.below(2) == 0 { none } else { date(any_day(edit rng)) }
}

fn any_records(edit rng: Rng) -> Records {
  var history = List.filled_by(rng.below(4), _ => any_change(edit rng))
  history.insert(0, added(days[rng.below(2)], "A", "north", "Sales"))
  Records {
    contracts: [monthly_contract("north", "Acme", 1)],
    machines: [any_machine(edit rng, "A"), any_machine(edit rng, "B")],
    history,
    corrections: List.filled_by(rng.below(3), _ => Correction {
      model: "CX",
      factor: 0.5,
      from: any_bound(edit rng),
      until: any_bound(edit rng),
    }),
  }
}

fn week() -> List<Date> { date("01-28").through(date("02-03")) }

// Which machine served on which day, or none if a change is impossible.
fn service_in(history: [Change]) -> List<(Text, Date)>? {
  var served = List<(Text, Date)>(), serving = Set<Text>(), left_behind = Map<Text, Date>()
  for day in week() {
    left_behind.retain((_, collected) => day < collected)
    for change in history.filter(listed => listed.date() == day) {
      match change {
        :added(new) if not serving.has(new.serial) and not left_behind.has(new.serial) =>
          serving.add(new.serial)
        :moved(move) if serving.has(move.serial) => {}
        :resized(resize) if serving.has(resize.serial) => {}
        :retired(gone) if serving.has(gone.serial) => _ = serving.swap_remove(gone.serial)
        :replaced(swapped) if serving.has(swapped.serial) and not serving.has(swapped.by) => {
          collected = swapped.collected else day
          if collected < day or left_behind.has(swapped.by) { return none }
          if day < collected { left_behind[swapped.serial] = collected }
          _ = serving.swap_remove(swapped.serial)
          serving.add(swapped.by)
        }
        else => return none
      }
    }

    for serial in serving.keys() + left_behind.keys() { served.push((serial, day)) }
  }

  served
}

fn has_possible_readings(machine: Machine, service: [(Text, Date)]) -> Bool {
  served = week().filter(day => service.has((machine.serial, day)))
  served.all(day => machine.readings.any(opening => opening.date <= day))
    and machine.readings.all(earlier => machine.readings.all(later => {
      if later.date < earlier.date { return true }
      if served.any(day => earlier.date <= day < later.date) {
        earlier.black <= later.black and earlier.color <= later.color
      } else {
        earlier.black == later.black and earlier.color == later.color
      }
    }))
}

fn covers(correction: Correction, day: Date) -> Bool {
  (correction.from else date("01-01")) <= day < (correction.until else date("12-31"))
}

fn are_consistent(supplied: Records) -> Bool {
  service = service_in(supplied.history) else return false
  supplied.machines.all(machine => has_possible_readings(machine, service))
    and supplied.corrections.all(correction => week().any(day => covers(correction, day)))
    and week().all(day => supplied.corrections.count(correction => covers(correction, day)) <= 1)
}

test "records are refused exactly when they contradict themselves" (seed: u32) {
  var rng = random.new(seed)
  for _ in 0..100 {
    supplied = any_records(edit rng)
    if are_consistent(supplied) {
      expect resettle(supplied) succeeds
    } else {
      expect resettle(supplied) fails _
    }
  }
}

test "the unread machines match the model when changes and readings share their days" (seed: u32) {
  var rng = random.new(seed)
  for _ in 0..100 {
    supplied = Records { ..any_records(edit rng), corrections: [] }
    if not are_consistent(supplied) { continue }
    expect resettle(supplied).unread.map(listed => (listed.serial, listed.date))
      == model.unread(supplied)
  }
}
