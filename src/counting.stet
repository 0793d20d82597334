// Settles a set of records, and keeps each machine's pages for comparing them with another set's.
import ./basis { Basis, fits_a_contract }
import ./contract { Extent, is_in_period }
import ./counts { Counts, FleetCounts, Place }
import ./history { changes_in }
import ./pages { Kind }
import ./records { Contract, Machine, Records }
import ./settlement { Draft, is_settled_by, is_settlement_of, Printed, Settlement }
import ./usage { Run }

// `compared_pages` are those in the compared periods, before any correction.
pub data CountedSettlement { settlement: Settlement, compared_pages: FleetCounts }

// A run lies in one period or in none, so its first day decides.
spec fn is_at(run: Run, place: Place, contracts: [Contract], compared: Extent) -> Bool {
  place.group == run.posting.group
    and place.period < compared.periods_in(place.group)
    and any terms in contracts {
      terms.group == place.group and is_in_period(terms, place.period, run.days.from)
    }
}

spec fn is_compared(run: Run, contracts: [Contract], compared: Extent) -> Bool {
  any place: Place { is_at(run, place, contracts, compared) }
}

// These are the pages that the runs counted in the compared periods, in all and in each.
spec fn are_compared_pages(
  own: Counts,
  runs: [Run],
  contracts: [Contract],
  compared: Extent,
) -> Bool {
  (every kind: Kind {
    own.total.of_kind(kind) == runs.sum(run => if is_compared(run, contracts, compared) {
      run.counted.of_kind(kind)
    } else {
      0
    })
  })
    and every place: Place, kind: Kind {
      own.pages_at(place, kind) == runs.sum(run => if is_at(run, place, contracts, compared) {
        run.counted.of_kind(kind)
      } else {
        0
      })
    }
}

// Each machine has one entry, and there's no other.
spec fn cover_each_machine(
  by_serial: FleetCounts,
  machines: [Machine],
  by_machine: [List<Run>],
  contracts: [Contract],
  compared: Extent,
) -> Bool {
  by_serial.size == machines.size
    and by_machine.size == machines.size
    and every at, entry in by_serial.entry_list() {
      entry.key == machines[at].serial
        and are_compared_pages(entry.value, by_machine[at], contracts, compared)
    }
}

// The settlement is the records', and the compared pages come from runs that also give it.
pub spec fn CountedSettlement.is_of(self, supplied: Records, compared: Extent) -> Bool {
  opaque

  is_settlement_of(@settlement, supplied) and any printed: Printed {
    is_settled_by(@settlement, supplied, changes_in(supplied), printed)
      and cover_each_machine(
        @compared_pages, supplied.machines, printed.by_machine, supplied.contracts, compared,
      )
  }
}

fn compared_pages_of(runs: [Run], basis: Basis, compared: Extent) -> Counts {
  spec contracts = basis.records.contracts
  proved require every run in runs { fits_a_contract(run, contracts) }
  claim if succeeds { are_compared_pages(result, runs, contracts, compared) }

  var own = Counts()
  for at, run in runs {
    invariant are_compared_pages(own, runs[..at], contracts, compared)

    group = run.posting.group
    period = basis.period_on(run.days.from, group) else continue
    prove is_at(run, Place { group, period }, contracts, compared)
      == (period < compared.periods_in(group))
    prove every place: Place {
      if is_at(run, place, contracts, compared) { place == Place { group, period } }
    }

    if period < compared.periods_in(group) { own.add(group, period, run.counted) }
  }

  own
}

// Finding a machine's runs is much of the work, so they're used for both jobs.
pub fn rebuild_and_count(basis: Basis, compared: Extent) -> CountedSettlement {
  claim if succeeds { result.is_of(basis.records, compared) }

  machines = basis.records.machines
  var draft = Draft(basis), compared_pages = FleetCounts()
  for at, machine in machines {
    invariant cover_each_machine(
      compared_pages,
      machines[..at],
      draft.by_machine,
      basis.records.contracts,
      compared,
    )

    runs = basis.runs_of(machine)
    draft.enter(basis, at, runs)
    compared_pages[machine.serial] = compared_pages_of(runs, basis, compared)
  }

  CountedSettlement { settlement: draft.finish(basis), compared_pages }
}
