// Rebuilds what one machine printed, where and when.
import ./calendar { are_in_order, Day, Span }
import ./correction { factor_on, Fault }
import ./history { Posting, Stint }
import ./meter
import ./pages { Kind, Pages }
import ./records { Factor, Machine, Reading }

// What a machine printed during part of a stint. It's all in one billing period, or in none.
pub data Run { posting: Posting, days: Span, factor: Factor, counted: Pages, corrected: Pages }

fn cut_days(days: Span, periods: [Span], faulty_days: [Span]) -> List<Span> {
  claim are_in_order(result)
  claim every piece in result { piece.is_within(days) and piece.length() > 0 }
  claim every day: Day {
    if days.has(day) {
      any piece in result { piece.has(day) }
    }
  }

  claim if are_in_order(periods) {
    every piece in result { piece.straddles_none(periods) }
  }

  claim if are_in_order(faulty_days) {
    every piece in result { piece.straddles_none(faulty_days) }
  }

  by_period = days.cut_by(periods)
  var pieces = List<Span>()
  for at, in_one_period in by_period {
    invariant every done in 0..at {
      every day: Day {
        if by_period[done].has(day) {
          any piece in pieces { piece.has(day) }
        }
      }
    }

    invariant every piece in pieces {
      every later in by_period[at..] { piece.until <= later.from }
    }

    pieces.append(in_one_period.cut_by(faulty_days))
  }

  pieces
}

pub spec fn follow_each_other(stints: [Stint]) -> Bool {
  every later in 0..stints.size {
    every earlier in 0..later { stints[earlier].days.until <= stints[later].days.from }
  }
}

spec fn have_days_of(pieces: [Stint], stints: [Stint]) -> Bool {
  every stint in stints {
    every day: Day {
      if stint.days.has(day) {
        any piece in pieces { piece.days.has(day) }
      }
    }
  }
}

// Cuts stints so that the billing period and the correction factor stay the same through each
// piece.
fn cut(stints: [Stint], periods_by_group: Map<Text, List<Span>>, faults: [Fault]) -> List<Stint> {
  claim every piece in result { was_posted(stints, piece.posting, piece.days) }
  claim every piece in result {
    is_in_one_period(piece.posting, piece.days, periods_by_group)
  }

  claim if are_in_order(faults.map(fault => fault.days)) {
    every piece in result { piece.days.straddles_none(faults.map(fault => fault.days)) }
  }

  claim if follow_each_other(stints) { follow_each_other(result) }
  claim have_days_of(result, stints)

  faulty_days = faults.map(fault => fault.days)
  var pieces = List<Stint>()
  for at, stint in stints {
    invariant every piece in pieces {
      any earlier in 0..at { piece.days.is_within(stints[earlier].days) }
    }

    periods = periods_by_group.get(stint.posting.group) else panic("every group has a contract")
    pieces.append(cut_days(stint.days, periods, faulty_days).map(days => Stint { ..stint, days }))
  }

  pieces
}

pub fn in_date_order(readings: [Reading]) -> List<Reading> {
  claim is_permutation(result, readings)
  claim every at in 1..result.size { result[at - 1].date <= result[at].date }

  readings.sorted_by(reading => reading.date)
}

// `stints` are this machine's, in order, and `faults` are its model's.
pub fn runs_of(
  machine: Machine,
  stints: [Stint],
  periods_by_group: Map<Text, List<Span>>,
  faults: [Fault],
) -> List<Run> {
  claim if succeeds {
    are_runs_from(result, machine, stints, periods_by_group, faults)
  }

  // After correction, the machine's pages still add up to what its counters gained.
  claim if succeeds {
    sorted = in_date_order(machine.readings)
    result.sum(run => run.corrected.black + run.corrected.color)
      == meter.gain(sorted, :black) + meter.gain(sorted, :color)
  }

  pieces = cut(stints, periods_by_group, faults)
  spans = pieces.map(piece => piece.days)
  counted = meter.pages_by_span(machine.serial, in_date_order(machine.readings), spans)
  factors = spans.map(span => factor_on(faults, span.from))
  corrected = correction.reclassify(counted, factors)
  runs = List.filled_by(pieces.size, at => Run {
    posting: pieces[at].posting,
    days: spans[at],
    factor: factors[at],
    counted: counted[at],
    corrected: corrected[at],
  })

  prove are_corrected(runs)
  prove if follow_each_other(stints) { follow_counters(runs, machine) }
  runs
}

pub spec fn are_runs_from(
  runs: [Run],
  machine: Machine,
  stints: [Stint],
  periods_by_group: Map<Text, List<Span>>,
  faults: [Fault],
) -> Bool {
  // Pages go only to a group and department that the machine was in on those days.
  are_posted = every run in runs { was_posted(stints, run.posting, run.days) }

  // A run lies in one billing period or in none, and one factor applies on all of its days.
  have_one_period = every run in runs { is_in_one_period(run.posting, run.days, periods_by_group) }
  have_one_factor = not are_in_order(faults.map(fault => fault.days)) or every run in runs {
    every day: Day {
      if run.days.has(day) { factor_on(faults, day) == run.factor }
    }
  }

  // The runs cover every day in service once, and the counted pages are spread evenly over them.
  cover_service = every stint in stints {
    every day: Day {
      if stint.days.has(day) {
        any run in runs { run.days.has(day) }
      }
    }
  }

  are_counted = not follow_each_other(stints) or follow_counters(runs, machine)

  are_posted
    and have_one_period
    and have_one_factor
    and cover_service
    and are_counted
    and are_corrected(runs)
}

spec fn was_posted(stints: [Stint], posting: Posting, days: Span) -> Bool {
  any stint in stints { stint.posting == posting and days.is_within(stint.days) }
}

pub spec fn is_in_one_period(
  posting: Posting,
  days: Span,
  periods_by_group: Map<Text, List<Span>>,
) -> Bool {
  periods = periods_by_group.get(posting.group) else return false
  days.length() > 0 and (days.straddles_none(periods) or not are_in_order(periods))
}

// The runs have every page that the counters gained, spread evenly over their days.
pub spec fn follow_counters(runs: [Run], machine: Machine) -> Bool {
  spans = runs.map(run => run.days)
  readings = in_date_order(machine.readings)
  counts = runs.map(run => run.counted)
  are_in_order(spans)
    and meter.is_spread_evenly(counts, readings, spans)
    and every kind: Kind { pages.total(counts, kind) == meter.gain(readings, kind) }
}

// Each run keeps its total, and the pages that are moved to black are what the runs' factors call
// for, to the nearest page.
pub spec fn are_corrected(runs: [Run]) -> Bool {
  (every run in runs {
    correction.is_reclassified(run.counted, run.factor, run.corrected)
  })
    and runs.sum(run => run.counted.color) - runs.sum(run => run.corrected.color)
      == (runs.sum(run => run.counted.color * run.factor.units) + 500_000) / 1_000_000
}
