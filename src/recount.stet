// Finds the machines whose settled pages differ between two sets of records.
import ./names { in_either }
import ./pages { no_pages, Pages }

// A machine's settled pages are those in its groups' periods, black and color together. Each kind
// fits in an Int, so their sum needs a u64.
pub data Recount { serial: Text, billed: u64, rebuilt: u64 }

// The machine has the same total, but this many of its pages have another group, period or kind.
pub data Shift { serial: Text, pages: u64 }

spec fn count_of(serial: Text, settled: Map<Text, Pages>) -> Int {
  if settled.get(serial) is some(own) { own.black + own.color } else { 0 }
}

// A machine is listed, once and with both of its counts, exactly if they differ.
pub spec fn are_recounts(
  listed: [Recount],
  billed: Map<Text, Pages>,
  rebuilt: Map<Text, Pages>,
) -> Bool {
  listed.all_distinct(machine => machine.serial)
    and (every machine in listed {
      machine.billed == count_of(machine.serial, billed)
        and machine.rebuilt == count_of(machine.serial, rebuilt)
        and machine.billed != machine.rebuilt
    })
    and every serial: Text {
      if count_of(serial, billed) != count_of(serial, rebuilt) {
        any machine in listed { machine.serial == serial }
      }
    }
}

fn pages_of(serial: Text, settled: Map<Text, Pages>) -> u64 {
  own = settled.get(serial) else no_pages
  u64(own.black) + u64(own.color)
}

// Takes each side's settled pages by serial number.
pub fn recounted(billed: Map<Text, Pages>, rebuilt: Map<Text, Pages>) -> List<Recount> {
  claim are_recounts(result, billed, rebuilt)

  machines = in_either(billed.keys(), rebuilt.keys()).map(serial => Recount {
    serial,
    billed: pages_of(serial, billed),
    rebuilt: pages_of(serial, rebuilt),
  })

  machines.filter(machine => machine.billed != machine.rebuilt)
}
