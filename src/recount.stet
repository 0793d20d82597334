// Finds the machines whose settled pages differ between two sets of records.
import ./pages { no_pages, Pages }

// A machine's settled pages are those in its groups' periods, black and color together. Each kind
// fits in an Int, so their sum needs a u64.
pub data Recount { serial: Text, billed: u64, rebuilt: u64 }

fn pages_of(serial: Text, settled: Map<Text, Pages>) -> u64 {
  own = settled.get(serial) else no_pages
  u64(own.black) + u64(own.color)
}

// Takes each side's settled pages by serial number.
pub fn recounted(billed: Map<Text, Pages>, rebuilt: Map<Text, Pages>) -> List<Recount> {
  serials = billed.keys() + rebuilt.keys().filter(serial => not billed.has(serial))
  serials
    .map(serial => Recount {
      serial,
      billed: pages_of(serial, billed),
      rebuilt: pages_of(serial, rebuilt),
    })
    .filter(machine => machine.billed != machine.rebuilt)
    .sorted_by(machine => machine.serial[..])
}
