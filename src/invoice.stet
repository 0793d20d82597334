// Finds the original invoices for the periods that a set of records is the first to have. `before`
// is the contracts of the set before it, and is empty for the first.
import ./basis { Basis }
import ./contract { Extent, extent_of }
import ./ledger { Statement }
import ./records { Contract, Records }
import ./settlement { is_settlement_of, Settlement }

pub spec fn are_invoices_of(settled: Settlement, supplied: Records) -> Bool {
  is_settlement_of(settled, Records { ..supplied, corrections: [] })
}

// Customers were first billed by the records without their corrections.
pub fn invoices_of(supplied: Records) -> Settlement {
  claim if succeeds { are_invoices_of(result, supplied) }

  uncorrected = Records { ..supplied, corrections: [] }
  settlement.rebuild(Basis(uncorrected))
}

// Each statement is its twin among the invoices, without the periods that were invoiced before.
spec fn are_rest_of(added: [Statement], invoices: [Statement], invoiced: Extent) -> Bool {
  added.size == invoices.size and every at, whole in invoices {
    done = min(invoiced.periods_in(whole.group), whole.periods.size)
    added[at].customer == whole.customer and identical(added[at].periods, whole.periods[done..])
  }
}

// These are the added periods of the records' settlement without its corrections.
pub spec fn are_added(added: [Statement], before: [Contract], supplied: Records) -> Bool {
  opaque

  any invoiced: Extent {
    invoiced.is_of(before)
      and if supplied.contracts.all(terms => terms.periods <= invoiced.periods_in(terms.group)) {
        added.size == 0
      } else {
        any invoices: Settlement {
          are_invoices_of(invoices, supplied) and are_rest_of(added, invoices.groups, invoiced)
        }
      }
  }
}

pub fn added_by(supplied: Records, before: [Contract]) -> List<Statement> {
  claim if succeeds { are_added(result, before, supplied) }

  invoiced = extent_of(before)
  if supplied.contracts.all(terms => terms.periods <= invoiced.periods_in(terms.group)) {
    return []
  }

  invoices_of(supplied).groups.map(whole => {
    gained = max(whole.periods.size - invoiced.periods_in(whole.group), 0)
    Statement { ..whole, periods: whole.periods.last_items(gained) }
  })
}
