// Retraces the earlier resettlements, to find what customers have paid and were last billed.
import ./basis { Basis }
import ./contract { Extent, no_periods }
import ./counting { CountedSettlement, rebuild_and_count }
import ./invoice
import ./ledger { Statement }
import ./payment { Billing, billings_after, each_with, Payments, Round }
import ./records { Contract, Records }
import ./refusal { EarlierRefusal }
import ./settlement { is_settlement_of, Settlement }
import ./timetable { check_keep_periods, check_line_up, keep_periods, line_up, Timetable }

// The contracts of the last of these records, if there are any.
fn last_contracts(earlier: [Records]) -> [Contract] {
  if earlier.last() is some(last) { last.contracts } else { [] }
}

// These are the rounds of the first of the earlier records.
spec fn are_rounds_of(rounds: [Round], earlier: [Records], rebuilt: Settlement) -> Bool {
  rounds.size <= earlier.size and every at, round in rounds {
    invoice.are_added(round.added, last_contracts(earlier[..at]), earlier[at])
      and is_settlement_of(round.settled, earlier[at])
      and line_up(round.settled, rebuilt, :allowed)
      and (at == 0 or keep_periods(earlier[at].contracts, rounds[at - 1].settled, round.settled))
  }
}

// A round for each earlier set of records, and the invoices for the periods that the new ones add.
pub spec data Past { rounds: List<Round>, added: List<Statement> }

// `billed` is the settlement of the last earlier records, and `rebuilt` is that of the new ones.
pub spec fn Past.is_of(
  self,
  earlier: [Records],
  latest: Records,
  billed: Settlement,
  rebuilt: Settlement,
) -> Bool {
  earlier.size > 0
    and @rounds.size == earlier.size
    and are_rounds_of(@rounds, earlier, rebuilt)
    and invoice.are_added(@added, last_contracts(earlier), latest)
    and identical(billed, @rounds[earlier.size - 1].settled)
}

pub spec fn Past.billings(self) -> [Billing] { each_with(billings_after(@rounds), @added) }

// What's kept from one round to the next. Settlements are large, so it has only the last one's
// timetable.
type Progress { payments: Payments, timetable: Timetable?, rounds: ProofOnly<List<Round>> }

spec fn Progress.has_done(self, done: Int, earlier: [Records], rebuilt: Settlement) -> Bool {
  @rounds.size == done
    and are_rounds_of(@rounds, earlier, rebuilt)
    and identical(@payments.billings, billings_after(@rounds))
    and if @timetable is some(last) {
      done > 0 and identical(last.settled, @rounds[done - 1].settled)
    } else {
      done == 0
    }
}

// The original invoices start out empty. Each set of records adds those for the periods that it's
// the first to have, so the first set needs no case of its own.
fn Progress.new() -> Progress {
  Progress { payments: Payments(invoices: []), timetable: none, rounds: proof_only([]) }
}

// Takes in the invoices and the settlement of the earlier records at this index.
fn Progress.add_round(
  edit self,
  earlier: [Records],
  at: Size,
  rebuilt: Timetable,
  compared: Extent,
) -> CountedSettlement {
  require at < earlier.size
  proved require @has_done(at, earlier, rebuilt.settled)
  claim if succeeds { @has_done(at + 1, earlier, rebuilt.settled) }
  claim if succeeds { identical(@rounds[at].settled, result.settlement) }
  claim if succeeds { result.is_of(earlier[at], compared) }

  supplied = earlier[at]
  {
    added = invoice.added_by(supplied, last_contracts(earlier[..at]))
    @payments.add_invoices(added)

    billed = rebuild_and_count(Basis(supplied), compared)
    periods = Timetable(billed.settlement)
    check_line_up(periods, rebuilt, :allowed)
    if @timetable is some(before) { check_keep_periods(supplied.contracts, before, periods) }

    @payments.revise(billed.settlement.groups)
    @timetable = periods
    @rounds = proof_only(@rounds + [Round { added, settled: billed.settlement }])
    billed
  } catch cause {
    fail EarlierRefusal { position: at + 1, cause }
  }
}

// `payments` has the invoices for the periods that the new records add. `billed` is from the last
// earlier records, and has only their own periods.
pub data Retraced { payments: Payments, billed: CountedSettlement, past: ProofOnly<Past> }

// `rebuilt` is the settlement of the new records.
pub fn retrace(
  earlier: [Records],
  latest: Records,
  rebuilt: Settlement,
  compared: Extent,
) -> Retraced {
  require earlier.size > 0
  claim if succeeds {
    result.past.is_of(earlier, latest, result.billed.settlement, rebuilt)
  }

  claim if succeeds { identical(result.payments.billings, result.past.billings()) }
  claim if succeeds { result.billed.is_of(earlier[earlier.size - 1], compared) }

  periods = Timetable(rebuilt)
  last = earlier.size - 1
  var progress = Progress()
  for at in 0..last {
    // Only the last records' pages are compared with the new ones.
    _ = progress.add_round(earlier, at, periods, no_periods)
  }

  billed = progress.add_round(earlier, last, periods, compared)
  added = invoice.added_by(latest, last_contracts(earlier))
  progress.payments.add_invoices(added)
  Retraced {
    past: proof_only(Past { rounds: progress.rounds, added }),
    payments: take progress.payments,
    billed,
  }
}
