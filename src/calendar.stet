// Spans of whole days. Whatever has a date happens at the start of that day.
import time { Date }

pub type Day = time.DayNumber

pub const start_of_time: Day = Date { year: 0, month: 1, day: 1 }.day_number()
pub const end_of_time: Day = Date { year: 9999, month: 12, day: 31 }.day_number()

// `until` is the first day after the span.
pub data Span { from: Day, until: Day } where from <= until

pub fn Span.length(self) -> Int { @until - @from }

pub fn Span.has(self, day: Day) -> Bool { @from <= day < @until }

// Returns the days that are in both spans, if there are any.
pub fn Span.overlap(self, other: Span) -> Span? {
  claim every day: Day {
    (@has(day) and other.has(day)) == (result is some(both) and both.has(day))
  }

  from = max(@from, other.from)
  until = min(@until, other.until)
  if from < until { Span { from, until } } else { none }
}

pub fn Span.days_shared_with(self, other: Span) -> Size { @overlap(other)?.length() else 0 }

pub fn Span.is_within(self, other: Span) -> Bool { other.from <= @from and @until <= other.until }

// The span is wholly inside each of the others, or wholly outside it.
pub spec fn Span.straddles_none(self, others: [Span]) -> Bool {
  every other in others {
    @is_within(other) or @until <= other.from or other.until <= @from
  }
}

pub spec fn are_in_order(spans: [Span]) -> Bool {
  every later in 0..spans.size {
    every earlier in 0..later { spans[earlier].until <= spans[later].from }
  }
}

// Cuts the span wherever one of the others begins or ends. They're in order, and don't overlap.
pub fn Span.cut_by(self, others: [Span]) -> List<Span> {
  claim every piece in result { piece.is_within(self) }
  claim result.sum(piece => piece.length()) == @length()
  claim are_in_order(result) and every piece in result { piece.length() > 0 }
  claim every day: Day {
    if @has(day) {
      any piece in result { piece.has(day) }
    }
  }

  claim if are_in_order(others) {
    every piece in result { piece.straddles_none(others) }
  }

  var pieces = List<Span>(), from = @from
  for at, other in others {
    invariant every done in others[..at] {
      not (from < done.from < @until or from < done.until < @until)
    }

    invariant if are_in_order(others) {
      every piece in pieces { piece.straddles_none(others) }
    }

    for edge in [other.from, other.until] {
      if from < edge < @until {
        pieces.push(Span { from, until: edge })
        from = edge
      }
    }
  }

  if from < @until { pieces.push(Span { from, until: @until }) }
  pieces
}
