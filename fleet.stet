// Resettles the pooled page allowances of leased printers. This is the module to import.

pub module

part src/resettlement_rules

import json { Json }
import ./src/basis { Basis }
import ./src/bill
import ./src/contract { Extent, extent_of }
import ./src/counting { CountedSettlement, rebuild_and_count }
import ./src/credit
import ./src/invoice { are_invoices_of }
import ./src/ledger
import ./src/pages
import ./src/past { Retraced }
import ./src/payment { credits_each_customer, credits_since, Payments }
import ./src/pool
import ./src/reassignment
import ./src/records
import ./src/recount
import ./src/refusal
import ./src/settlement { is_settlement_of }
import ./src/shift
import ./src/timetable { check_line_up, line_up, Timetable }
import ./src/unread

// What a caller supplies.
pub type Records = records.Records
pub type Contract = records.Contract
pub type Amendment = records.Amendment
pub type Prices = records.Prices
pub type Machine = records.Machine
pub type Reading = records.Reading
pub type Change = records.Change
pub type Addition = records.Addition
pub type Move = records.Move
pub type Retirement = records.Retirement
pub type Replacement = records.Replacement
pub type Resize = records.Resize
pub type Correction = records.Correction

// What it gets back.
pub type Credit = credit.Credit
pub type DepartmentCredit = credit.DepartmentCredit
pub type Recount = recount.Recount
pub type Shift = shift.Shift
pub type Reassignment = reassignment.Reassignment
pub type Unread = unread.Unread
pub type Settlement = settlement.Settlement
pub type MachineTotal = settlement.MachineTotal
pub type Statement = ledger.Statement
pub type Period = ledger.Period
pub type Bill = bill.Bill
pub type Share = bill.Share
pub type Balance = pool.Balance
pub type Refusal = refusal.Refusal
pub type EarlierRefusal = refusal.EarlierRefusal

// The values that those hold.
pub type Name = records.Name
pub type Positive = records.Positive
pub type Millionths = records.Millionths
pub type Price = records.Price
pub type Factor = records.Factor
pub type Money = bill.Money
pub type Count = pages.Count
pub type Kind = pages.Kind
pub type Pages = pages.Pages

// There's a credit for every customer, in order of name, even if it's zero. The other lists are in
// order of serial number or group, and then date. `compare` leaves them empty, and `resettle` fills
// only `unread`.
pub data Resettlement is Json {
  credits: List<Credit>,
  billed: Settlement,
  rebuilt: Settlement,
  recounted: List<Recount> = [],
  shifted: List<Shift> = [],
  reassigned: List<Reassignment> = [],
  unread: List<Unread> = [],
}

// Rebuilds each group's allowance, usage and charges from one set of records.
pub fn settle(supplied: Records) -> Settlement fails Refusal {
  claim if succeeds { is_settlement_of(result, supplied) }

  settlement.rebuild(Basis(supplied))
}

// Credits customers for whatever differs between two settlements of the same periods, such as a
// move that was recorded late or a factor that was revised. It takes `billed` as paid in full.
pub fn compare(take billed: Settlement, take rebuilt: Settlement) -> Resettlement fails Refusal {
  claim if succeeds { identical(result.billed, old billed) }
  claim if succeeds { identical(result.rebuilt, old rebuilt) }
  claim if succeeds { line_up(result.billed, result.rebuilt, :forbidden) }
  claim if succeeds {
    every owed in result.credits { owed.paid_under == 0 }
  }

  claim if succeeds {
    credits_each_customer(result.credits, result.billed, result.rebuilt)
  }

  check_line_up(Timetable(billed), Timetable(rebuilt), :forbidden)
  Resettlement { credits: Payments(billed.groups).credits(rebuilt), billed, rebuilt }
}

// Credits customers who were billed by these records, but without the corrections, and points out
// the machines that are unread.
pub fn resettle(latest: Records) -> Resettlement fails Refusal {
  claim if succeeds { are_invoices_of(result.billed, latest) }
  claim if succeeds { is_settlement_of(result.rebuilt, latest) }
  claim if succeeds {
    credits_each_customer(result.credits, result.billed, result.rebuilt)
  }

  claim if succeeds { unread.are_unread(result.unread, latest) }

  billed = invoice.invoices_of(latest)
  (rebuilt, unread_machines) = {
    basis = Basis(latest)  // It's large, so it's kept only for this block.
    (settlement.rebuild(basis), unread.machines_in(basis))
  }

  Resettlement { ..compare(billed, rebuilt), unread: unread_machines }
}

// Credits customers who have been resettled before, and points out the machines and groups whose
// records have changed since the last time. `earlier` has the records of each of those
// resettlements, oldest first. If there were none, this is the same as `resettle`.
pub fn resettle_after(earlier: [Records], latest: Records) -> Resettlement
    fails Refusal | EarlierRefusal {
  claim if succeeds { is_settlement_of(result.rebuilt, latest) }
  claim if succeeds { unread.are_unread(result.unread, latest) }
  claim if succeeds and earlier.size > 0 { result.comes_after(earlier, latest) }
  claim if succeeds and earlier.size > 0 {
    result.compares_pages(earlier[earlier.size - 1], latest)
  }

  claim if succeeds and earlier.size > 0 {
    reassignment.are_reassignments(result.reassigned, result.billed.groups, result.rebuilt.groups)
  }

  claim if succeeds and earlier.size == 0 {
    are_invoices_of(result.billed, latest)
      and credits_since(result.credits, [result.billed.groups], result.rebuilt)
  }

  if earlier.is_empty() { return resettle(latest) }

  compared = extent_of(earlier[earlier.size - 1].contracts)
  (rebuilt, unread_machines) = {
    basis = Basis(latest)  // It's large, so it's kept only for this block.
    (rebuild_and_count(basis, compared), unread.machines_in(basis))
  }

  Retraced { payments, billed, .. } = past.retrace(earlier, latest, rebuilt.settlement, compared)
  Resettlement {
    credits: payments.credits(rebuilt.settlement),
    recounted: recount.recounted(billed.compared_pages, rebuilt.compared_pages),
    shifted: shift.shifted(billed.compared_pages, rebuilt.compared_pages),
    reassigned: reassignment.reassigned(billed.settlement.groups, rebuilt.settlement.groups),
    unread: unread_machines,
    billed: take billed.settlement,
    rebuilt: take rebuilt.settlement,
  }
}
