// Resettles the pooled page allowances of leased printers. This is the module to import.

pub module

import json { Json }
import ./src/basis { Basis }
import ./src/bill
import ./src/contract { Extent, extent_of }
import ./src/counting { CountedSettlement, rebuild_and_count }
import ./src/credit
import ./src/invoice { are_invoices_of }
import ./src/ledger
import ./src/pages
import ./src/payment {
  billings_after, credits_each_customer, credits_since, each_with, Payments, Round,
}
import ./src/pool
import ./src/reassignment
import ./src/records
import ./src/recount
import ./src/refusal
import ./src/settlement { is_settlement_of }
import ./src/shift
import ./src/timetable { check_line_up, line_up, Timetable }
import ./src/unread

// What a caller supplies.
pub type Records = records.Records
pub type Contract = records.Contract
pub type Amendment = records.Amendment
pub type Prices = records.Prices
pub type Machine = records.Machine
pub type Reading = records.Reading
pub type Change = records.Change
pub type Addition = records.Addition
pub type Move = records.Move
pub type Retirement = records.Retirement
pub type Replacement = records.Replacement
pub type Resize = records.Resize
pub type Correction = records.Correction

// What it gets back.
pub type Credit = credit.Credit
pub type DepartmentCredit = credit.DepartmentCredit
pub type Recount = recount.Recount
pub type Shift = shift.Shift
pub type Reassignment = reassignment.Reassignment
pub type Unread = unread.Unread
pub type Settlement = settlement.Settlement
pub type MachineTotal = settlement.MachineTotal
pub type Statement = ledger.Statement
pub type Period = ledger.Period
pub type Bill = bill.Bill
pub type Share = bill.Share
pub type Balance = pool.Balance
pub type Refusal = refusal.Refusal
pub type EarlierRefusal = refusal.EarlierRefusal

// The values that those hold.
pub type Name = records.Name
pub type Positive = records.Positive
pub type Millionths = records.Millionths
pub type Price = records.Price
pub type Factor = records.Factor
pub type Money = bill.Money
pub type Count = pages.Count
pub type Kind = pages.Kind
pub type Pages = pages.Pages

// There's a credit for every customer, in order of name, even if it's zero. The other lists are in
// order of serial number or group, and then date. `compare` leaves them empty, and `resettle` fills
// only `unread`.
pub data Resettlement is Json {
  credits: List<Credit>,
  billed: Settlement,
  rebuilt: Settlement,
  recounted: List<Recount> = [],
  shifted: List<Shift> = [],
  reassigned: List<Reassignment> = [],
  unread: List<Unread> = [],
}

// Rebuilds each group's allowance, usage and charges from one set of records.
pub fn settle(supplied: Records) -> Settlement fails Refusal {
  claim if succeeds { is_settlement_of(result, supplied) }

  settlement.rebuild(Basis(supplied))
}

// Credits customers for whatever differs between two settlements of the same periods, such as a
// move that was recorded late or a factor that was revised. It takes `billed` as paid in full.
pub fn compare(take billed: Settlement, take rebuilt: Settlement) -> Resettlement fails Refusal {
  claim if succeeds { identical(result.billed, old billed) }
  claim if succeeds { identical(result.rebuilt, old rebuilt) }
  claim if succeeds { line_up(result.billed, result.rebuilt, :forbidden) }
  claim if succeeds {
    every owed in result.credits { owed.paid_under == 0 }
  }

  claim if succeeds {
    credits_each_customer(result.credits, result.billed, result.rebuilt)
  }

  check_line_up(Timetable(billed), Timetable(rebuilt), :forbidden)
  Resettlement { credits: Payments(billed.groups).credits(rebuilt), billed, rebuilt }
}

// Credits customers who were billed by these records, but without the corrections, and points out
// the machines that are unread.
pub fn resettle(latest: Records) -> Resettlement fails Refusal {
  claim if succeeds { are_invoices_of(result.billed, latest) }
  claim if succeeds { is_settlement_of(result.rebuilt, latest) }
  claim if succeeds {
    credits_each_customer(result.credits, result.billed, result.rebuilt)
  }

  claim if succeeds { unread.are_unread(result.unread, latest) }

  billed = invoice.invoices_of(latest)
  basis = Basis(latest)
  rebuilt = settlement.rebuild(basis)
  Resettlement { ..compare(billed, rebuilt), unread: unread.machines_in(basis) }
}

// The contracts of the last of these records, if there are any.
fn last_contracts(earlier: [Records]) -> [Contract] {
  if earlier.last() is some(last) { last.contracts } else { [] }
}

// A round for each earlier set of records, and the invoices for the periods that the new ones add.
spec data Past { rounds: List<Round>, added: List<Statement> }

// These are the rounds of the first of the earlier records.
spec fn are_rounds_of(rounds: [Round], earlier: [Records], rebuilt: Settlement) -> Bool {
  rounds.size <= earlier.size and every at, round in rounds {
    before = last_contracts(earlier[..at])
    invoice.are_added(round.added, before, earlier[at])
      and (at == 0
        or timetable.keep_periods(earlier[at].contracts, rounds[at - 1].settled, round.settled))
      and is_settlement_of(round.settled, earlier[at])
      and line_up(round.settled, rebuilt, :allowed)
  }
}

spec fn Resettlement.comes_after(self, past: Past, earlier: [Records], latest: Records) -> Bool {
  earlier.size > 0
    and past.rounds.size == earlier.size
    and are_rounds_of(past.rounds, earlier, @rebuilt)
    and invoice.are_added(past.added, last_contracts(earlier), latest)
    and identical(@billed, past.rounds[earlier.size - 1].settled)
    and credits_since(@credits, each_with(billings_after(past.rounds), past.added), @rebuilt)
}

spec fn Resettlement.recounts(self, last: Records, latest: Records) -> Bool {
  any before: CountedSettlement, now: CountedSettlement, compared: Extent {
    compared.is_of(last.contracts)
      and before.is_of(last, compared)
      and now.is_of(latest, compared)
      and identical(before.settlement, @billed)
      and identical(now.settlement, @rebuilt)
      and recount.are_recounts(@recounted, before.compared_pages, now.compared_pages)
      and shift.are_shifts(@shifted, before.compared_pages, now.compared_pages)
  }
}

// Rebuilds the earlier records at this index, and has `payments` take in their invoices and their
// settlement.
fn replay(
  edit payments: Payments,
  edit last_periods: Timetable?,
  edit rounds: ProofOnly<List<Round>>,
  earlier: [Records],
  at: Size,
  rebuilt: Settlement,
  compared: Extent = Extent {},
) -> CountedSettlement {
  require at < earlier.size
  proved require are_rounds_of(rounds, earlier, rebuilt) and rounds.size == at
  proved require identical(payments.billings, billings_after(rounds))
  claim if succeeds {
    are_rounds_of(rounds, earlier, rebuilt) and rounds.size == at + 1
  }

  claim if succeeds { identical(payments.billings, billings_after(rounds)) }
  claim if succeeds { identical(rounds[at].settled, result.settlement) }
  claim if succeeds { result.is_of(earlier[at], compared) }

  before = last_contracts(earlier[..at])
  {
    added = invoice.added_by(earlier[at], before)
    payments.add_invoices(added)
    billed = rebuild_and_count(Basis(earlier[at]), compared)
    periods = Timetable(billed.settlement)
    check_line_up(periods, Timetable(rebuilt), :allowed)
    if last_periods is some(previous) {
      timetable.check_keep_periods(earlier[at].contracts, previous, periods)
    }

    last_periods = periods
    payments.revise(billed.settlement.groups)
    rounds = proof_only(rounds + [Round { added, settled: billed.settlement }])
    billed
  } catch cause {
    fail EarlierRefusal { position: at + 1, cause }
  }
}

// Credits customers who have been resettled before, and points out the machines and groups whose
// records have changed since the last time. `earlier` has the records of each of those
// resettlements, oldest first. If there were none, this is the same as `resettle`.
pub fn resettle_after(earlier: [Records], latest: Records) -> Resettlement
    fails Refusal | EarlierRefusal {
  claim if succeeds { is_settlement_of(result.rebuilt, latest) }
  claim if succeeds { unread.are_unread(result.unread, latest) }
  claim if succeeds and earlier.size > 0 {
    any past: Past { result.comes_after(past, earlier, latest) }
  }

  claim if succeeds and earlier.size > 0 { result.recounts(earlier[earlier.size - 1], latest) }
  claim if succeeds and earlier.size > 0 {
    reassignment.are_reassignments(result.reassigned, result.billed.groups, result.rebuilt.groups)
  }

  claim if succeeds and earlier.size == 0 {
    are_invoices_of(result.billed, latest)
      and credits_since(result.credits, [result.billed.groups], result.rebuilt)
  }

  if earlier.is_empty() { return resettle(latest) }

  last = earlier.size - 1
  basis = Basis(latest)
  compared = extent_of(earlier[last].contracts)
  CountedSettlement { settlement: rebuilt, compared_pages: pages_now } =
    rebuild_and_count(basis, compared)

  // Settlements are large, so only the last is kept.
  var payments = Payments([]), rounds: ProofOnly<List<Round>> = proof_only([])
  var last_periods: Timetable? = none
  for at in 0..last {
    _ = replay(edit payments, edit last_periods, edit rounds, earlier, at, rebuilt)
  }

  CountedSettlement { settlement: billed, compared_pages: pages_before, .. } =
    replay(edit payments, edit last_periods, edit rounds, earlier, last, rebuilt, compared)
  added = invoice.added_by(latest, last_contracts(earlier))
  payments.add_invoices(added)
  resettlement = Resettlement {
    credits: payments.credits(rebuilt),
    recounted: recount.recounted(pages_before, pages_now),
    shifted: shift.shifted(pages_before, pages_now),
    reassigned: reassignment.reassigned(billed.groups, rebuilt.groups),
    unread: unread.machines_in(basis),
    billed,
    rebuilt,
  }

  prove resettlement.comes_after(Past { rounds, added }, earlier, latest)
  resettlement
}
