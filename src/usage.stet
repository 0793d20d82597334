// Rebuilds what one machine printed, where and when.
import ./calendar { Span }
import ./correction { Fault }
import ./history { Posting, Stint }
import ./meter
import ./pages { Pages }
import ./records { Machine, Reading }

// What a machine printed during part of a stint. It's all in one billing period, or in none.
pub data Run { posting: Posting, days: Span, counted: Pages, corrected: Pages }

// Cuts stints so that the billing period and the correction factor stay the same through each
// piece.
fn cut(stints: [Stint], periods_by_group: Map<Text, List<Span>>, faults: [Fault]) -> List<Stint> {
  claim every piece in result { was_posted(stints, piece.posting, piece.days) }

  faulty_days = faults.map(fault => fault.days)
  var pieces = List<Stint>()
  for stint in stints {
    periods = periods_by_group.get(stint.posting.group) else panic("every group has a contract")
    for in_one_period in stint.days.cut_by(periods) {
      for days in in_one_period.cut_by(faulty_days) { pieces.push(Stint { ..stint, days }) }
    }
  }

  pieces
}

fn in_date_order(readings: [Reading]) -> List<Reading> {
  readings.sorted_by(reading => reading.date.day_number())
}

// `stints` are this machine's, in order, and `faults` are its model's.
pub fn runs_of(
  machine: Machine,
  stints: [Stint],
  periods_by_group: Map<Text, List<Span>>,
  faults: [Fault],
) -> List<Run> {
  // Pages go only to a group and department that the machine was in on those days.
  claim if succeeds {
    every run in result { was_posted(stints, run.posting, run.days) }
  }

  // After correction, the machine's pages still add up to what its counters gained.
  claim if succeeds {
    sorted = in_date_order(machine.readings)
    result.sum(run => run.corrected.black + run.corrected.color)
      == meter.gain(sorted, :black) + meter.gain(sorted, :color)
  }

  pieces = cut(stints, periods_by_group, faults)
  spans = pieces.map(piece => piece.days)
  counted = meter.pages_by_span(machine.serial, in_date_order(machine.readings), spans)
  corrected =
    correction.reclassify(counted, spans.map(span => correction.factor_on(faults, span.from)))
  List.filled_by(pieces.size, at => Run {
    posting: pieces[at].posting,
    days: spans[at],
    counted: counted[at],
    corrected: corrected[at],
  })
}

spec fn was_posted(stints: [Stint], posting: Posting, days: Span) -> Bool {
  any stint in stints { stint.posting == posting and days.is_within(stint.days) }
}
