// Works out when a machine's pages were printed, from the readings of its counters.
import time { Date }
import ./calendar { are_in_order, Day, Span }
import ./pages { Count, Kind, no_pages, Pages, total }
import ./records { Reading }
import ./refusal { Refusal }

spec fn prorated(pages: Int, days: Int, all_days: Int) -> Int {
  if all_days == 0 { 0 } else { pages * days / all_days }
}

spec fn days_served(spans: [Span], from: Int, until: Int) -> Int {
  spans.sum(span => max(0, min(span.until, until) - max(span.from, from)))
}

// Of the pages printed between two days, those that fall to the first `done` spans.
spec fn even_share(pages: Int, from: Int, until: Int, spans: [Span], done: Int) -> Int {
  require 0 <= done <= spans.size

  prorated(pages, days_served(spans[..done], from, until), days_served(spans, from, until))
}

// Shares pages among runs of days, in proportion to their lengths. Each fraction is carried into
// the next run, so cutting a run in two never moves a page to a different day.
fn spread(pages: Count, lengths: [Size]) -> List<Count> {
  require lengths.sum() > 0
  claim result.size == lengths.size and result.sum() == pages
  claim every at, length in lengths { length > 0 or result[at] == 0 }
  claim every done in 0..=lengths.size {
    result[..done].sum() == prorated(pages, lengths[..done].sum(), lengths.sum())
  }

  all_days = lengths.sum()
  var shares = List<Count>(), fraction: i128 = 0
  for at, length in lengths {
    invariant 0 <= fraction < all_days
    invariant shares.sum() * all_days + fraction == pages * lengths[..at].sum()
    invariant shares.size == at
    invariant every done in 0..=at {
      shares[..done].sum() == prorated(pages, lengths[..done].sum(), all_days)
    }

    due = i128(pages) * length + fraction
    shares.push(Int(due / all_days))
    fraction = due % all_days
  }

  shares
}

// The pages that the counters gained from one reading to the next.
data Interval { days: Span, printed: Pages }

fn interval_between(serial: Text, earlier: Reading, later: Reading) -> Interval {
  if earlier.date == later.date and earlier != later {
    fail Refusal.conflicting_readings(serial, later.date)
  }

  if later.black < earlier.black or later.color < earlier.color {
    fail Refusal.counter_went_back(serial, later.date)
  }

  Interval {
    days: Span { from: earlier.date.day_number(), until: later.date.day_number() },
    printed: Pages { black: later.black - earlier.black, color: later.color - earlier.color },
  }
}

// Adds an interval's pages to `counts`, which has an entry for each of the spans.
fn add_interval(edit counts: List<Pages>, serial: Text, spans: [Span], interval: Interval) {
  require counts.size == spans.size
  claim counts.size == spans.size
  claim if succeeds {
    every kind: Kind {
      total(counts, kind) == total(old counts, kind) + interval.printed.of_kind(kind)
    }
  }

  // No page is put in a span during which it can't have been printed.
  claim every at, span in spans {
    span.overlap(interval.days) is not none or counts[at] == (old counts)[at]
  }

  claim if succeeds and are_in_order(spans) {
    every done in 0..=spans.size {
      every kind: Kind {
        total(counts[..done], kind)
          == total((old counts)[..done], kind) + even_share(
            interval.printed.of_kind(kind),
            interval.days.from,
            interval.days.until,
            spans,
            done,
          )
      }
    }
  }

  // None of the pages goes before a day that comes before the interval, or after one that follows
  // it.
  claim if succeeds {
    every done in 0..=spans.size {
      every day: Day, kind: Kind {
        if divides(day, spans, done) {
          added = total(counts[..done], kind) - total((old counts)[..done], kind)
          (if day <= interval.days.from { added == 0 })
            and if interval.days.until <= day { added == interval.printed.of_kind(kind) }
        }
      }
    }
  } by {
    prove if day <= interval.days.from { counts[..done] == (old counts)[..done] }
    prove if interval.days.until <= day { counts[done..] == (old counts)[done..] }
    prove total(counts, kind) == total(counts[..done], kind) + total(counts[done..], kind)
    prove total(old counts, kind)
      == total((old counts)[..done], kind) + total((old counts)[done..], kind)
  }

  if interval.printed == no_pages { return }

  first = spans.partition_point(span => span.until <= interval.days.from)
  end = first + spans[first..].partition_point(span => span.from < interval.days.until)
  lengths = spans[first..end].map(span => span.days_shared_with(interval.days))
  if lengths.sum() == 0 {
    fail Refusal.printed_out_of_service(serial, Date.from_day_number(interval.days.until))
  }

  prove if are_in_order(spans) {
    every done in 0..=spans.size {
      days_served(spans[..done], interval.days.from, interval.days.until)
        == lengths[..max(0, min(done - first, lengths.size))].sum()
    }
  }

  prove if are_in_order(spans) {
    days_served(spans, interval.days.from, interval.days.until) == lengths.sum()
  }

  black = spread(interval.printed.black, lengths)
  color = spread(interval.printed.color, lengths)
  for at in 0..lengths.size {
    invariant total(counts, :black) == total(old counts, :black) + black[..at].sum()
    invariant total(counts, :color) == total(old counts, :color) + color[..at].sum()
    invariant every done in 0..=spans.size {
      total(counts[..done], :black)
        == total((old counts)[..done], :black) + black[..max(0, min(done - first, at))].sum()
    }

    invariant every done in 0..=spans.size {
      total(counts[..done], :color)
        == total((old counts)[..done], :color) + color[..max(0, min(done - first, at))].sum()
    }

    counts[first + at] = counts[first + at].plus(Pages { black: black[at], color: color[at] })
  }
}

// Returns the pages that a machine counted in each span. The spans are all of its days in service.
// Both they and the readings are in order of date.
pub fn pages_by_span(serial: Text, readings: [Reading], spans: [Span]) -> List<Pages> {
  claim if succeeds { result.size == spans.size }

  // Every page on the counters is counted once.
  claim if succeeds {
    every kind: Kind { total(result, kind) == gain(readings, kind) }
  }

  claim if succeeds and are_in_order(spans) { is_spread_evenly(result, readings, spans) }

  // No page is taken across a reading, so one on the day of a move splits the pages exactly.
  claim if succeeds and is_in_date_order(readings) {
    every read, reading in readings {
      every done in 0..=spans.size {
        every kind: Kind {
          if divides(reading.date.day_number(), spans, done) {
            total(result[..done], kind) == gain(readings[..read + 1], kind)
          }
        }
      }
    }
  }

  // Without an opening reading, a replacement's first pages would silently be left out.
  if spans.first() is some(span)
      and not readings.any(reading => reading.date.day_number() <= span.from) {
    fail Refusal.no_opening_reading(serial, Date.from_day_number(span.from))
  }

  var counts = List.filled(spans.size, no_pages)
  for at in 1..readings.size {
    invariant if are_in_order(spans) {
      is_spread_evenly(counts, readings[..min(at, readings.size)], spans)
    }

    invariant if is_in_date_order(readings) {
      every read, reading in readings {
        every done in 0..=spans.size {
          every kind: Kind {
            if divides(reading.date.day_number(), spans, done) {
              total(counts[..done], kind) == gain(readings[..min(read + 1, at)], kind)
            }
          }
        }
      }
    }

    add_interval(
      edit counts,
      serial,
      spans,
      interval_between(serial, readings[at - 1], readings[at]),
    )
  }

  counts
}

// How far a counter went from the first reading to the last.
pub spec fn gain(readings: [Reading], kind: Kind) -> Int {
  first = readings.first() else return 0
  last = readings[readings.size - 1]
  if kind == :black { last.black - first.black } else { last.color - first.color }
}

// By the end of each span, a machine has printed as much of the pages between any two successive
// readings as it has served of its days between them, rounded down.
pub spec fn is_spread_evenly(counts: [Pages], readings: [Reading], spans: [Span]) -> Bool {
  counts.size == spans.size and every done in 0..=spans.size {
    every kind: Kind {
      total(counts[..done], kind) == printed_by(readings, spans, done, kind)
    }
  }
}

spec fn printed_by(readings: [Reading], spans: [Span], done: Int, kind: Kind) -> Int {
  require 0 <= done <= spans.size

  if readings.size < 2 { return 0 }
  pair = readings[readings.size - 2..]
  printed_by(readings[..readings.size - 1], spans, done, kind) + even_share(
    gain(pair, kind),
    pair[0].date.day_number(),
    pair[1].date.day_number(),
    spans,
    done,
  )
}

// The day comes after the first `done` spans, and before the rest.
spec fn divides(day: Int, spans: [Span], done: Int) -> Bool {
  every at, span in spans {
    if at < done { span.until <= day } else { day <= span.from }
  }
}

pub spec fn is_in_date_order(readings: [Reading]) -> Bool {
  every later, reading in readings {
    every earlier in 0..later {
      readings[earlier].date.day_number() <= reading.date.day_number()
    }
  }
}
