// Works out when a machine's pages were printed, from the readings of its counters.
import time { Date }
import ./calendar { Span }
import ./pages { Count, Kind, no_pages, Pages, total }
import ./records { Reading }
import ./refusal { Refusal }

// Shares pages among runs of days, in proportion to their lengths. Each fraction is carried into
// the next run, so cutting a run in two never moves a page to a different day.
fn spread(pages: Count, lengths: [Size]) -> List<Count> {
  require lengths.sum() > 0
  claim result.size == lengths.size and result.sum() == pages
  claim every at, length in lengths { length > 0 or result[at] == 0 }

  all_days = lengths.sum()
  var shares = List<Count>(), fraction: i128 = 0
  for at, length in lengths {
    invariant 0 <= fraction < all_days
    invariant shares.sum() * all_days + fraction == pages * lengths[..at].sum()

    due = i128(pages) * length + fraction
    shares.push(Int(due / all_days))
    fraction = due % all_days
  }

  shares
}

// The pages that the counters gained from one reading to the next.
data Interval { days: Span, printed: Pages }

fn interval_between(serial: Text, earlier: Reading, later: Reading) -> Interval {
  if earlier.date == later.date and earlier != later {
    fail Refusal.conflicting_readings(serial, later.date)
  }

  if later.black < earlier.black or later.color < earlier.color {
    fail Refusal.counter_went_back(serial, later.date)
  }

  Interval {
    days: Span { from: earlier.date.day_number(), until: later.date.day_number() },
    printed: Pages { black: later.black - earlier.black, color: later.color - earlier.color },
  }
}

// Adds an interval's pages to `counts`, which has an entry for each of the spans.
fn add_interval(edit counts: List<Pages>, serial: Text, spans: [Span], interval: Interval) {
  require counts.size == spans.size
  claim counts.size == spans.size
  claim if succeeds {
    every kind: Kind {
      total(counts, kind) == total(old counts, kind) + interval.printed.of_kind(kind)
    }
  }

  // No page is put in a span during which it can't have been printed.
  claim every at, span in spans {
    span.overlap(interval.days) is not none or counts[at] == (old counts)[at]
  }

  if interval.printed == no_pages { return }

  first = spans.partition_point(span => span.until <= interval.days.from)
  end = first + spans[first..].partition_point(span => span.from < interval.days.until)
  lengths = spans[first..end].map(span => span.days_shared_with(interval.days))
  if lengths.sum() == 0 {
    fail Refusal.printed_out_of_service(serial, Date.from_day_number(interval.days.until))
  }

  black = spread(interval.printed.black, lengths)
  color = spread(interval.printed.color, lengths)
  for at in 0..lengths.size {
    invariant total(counts, :black) == total(old counts, :black) + black[..at].sum()
    invariant total(counts, :color) == total(old counts, :color) + color[..at].sum()

    counts[first + at] = counts[first + at].plus(Pages { black: black[at], color: color[at] })
  }
}

// Returns the pages that a machine counted in each span. The spans are all of its days in service.
// Both they and the readings are in order of date.
pub fn pages_by_span(serial: Text, readings: [Reading], spans: [Span]) -> List<Pages> {
  claim if succeeds { result.size == spans.size }

  // Every page on the counters is counted once.
  claim if succeeds {
    every kind: Kind { total(result, kind) == gain(readings, kind) }
  }

  // Without an opening reading, a replacement's first pages would silently be left out.
  if spans.first() is some(span)
      and not readings.any(reading => reading.date.day_number() <= span.from) {
    fail Refusal.no_opening_reading(serial, Date.from_day_number(span.from))
  }

  var counts = List.filled(spans.size, no_pages)
  for at in 1..readings.size {
    add_interval(
      edit counts,
      serial,
      spans,
      interval_between(serial, readings[at - 1], readings[at]),
    )
  }

  counts
}

// How far a counter went from the first reading to the last.
pub spec fn gain(readings: [Reading], kind: Kind) -> Int {
  first = readings.first() else return 0
  last = readings[readings.size - 1]
  if kind == :black { last.black - first.black } else { last.color - first.color }
}
