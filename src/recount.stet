// Finds the machines whose total pages differ between two sets of records.
import ./counts { FleetCounts, machine_total }
import ./names { in_either }

// The machine's pages on each side, black and color together, in the last earlier records' periods.
pub data Recount { serial: Text, billed: u64, rebuilt: u64 }

// A machine is listed, once and with both of its counts, exactly if they differ.
pub spec fn are_recounts(listed: [Recount], billed: FleetCounts, rebuilt: FleetCounts) -> Bool {
  listed.all_distinct(machine => machine.serial)
    and (every machine in listed {
      machine.billed == machine_total(machine.serial, billed)
        and machine.rebuilt == machine_total(machine.serial, rebuilt)
        and machine.billed != machine.rebuilt
    })
    and every serial: Text {
      if machine_total(serial, billed) != machine_total(serial, rebuilt) {
        any machine in listed { machine.serial == serial }
      }
    }
}

pub fn recounted(billed: FleetCounts, rebuilt: FleetCounts) -> List<Recount> {
  claim are_recounts(result, billed, rebuilt)

  machines = in_either(billed.keys(), rebuilt.keys()).map(serial => Recount {
    serial,
    billed: billed.get(serial)?.all_pages() else 0,
    rebuilt: rebuilt.get(serial)?.all_pages() else 0,
  })

  machines.filter(machine => machine.billed != machine.rebuilt)
}
