// Moves pages that were counted as color back to black.
import time { Date }
import ./calendar { are_in_order, Day, end_of_time, Span, start_of_time }
import ./pages { Pages, total }
import ./records { Correction, Factor }
import ./refusal { Refusal }

// A Factor's units are millionths.
const one_page = 1_000_000

// A model miscounted by `factor` on these days.
pub data Fault { days: Span, factor: Factor }

fn fault_of(correction: Correction) -> Fault {
  from = correction.from?.day_number() else start_of_time
  until = correction.until?.day_number() else end_of_time
  if until <= from { fail Refusal.empty_correction(correction.model) }
  Fault { days: Span { from, until }, factor: correction.factor }
}

spec fn applies_on(correction: Correction, day: Day) -> Bool {
  has_begun = correction.from is not some(from) or from.day_number() <= day
  is_fixed = correction.until is some(until) and until.day_number() <= day
  has_begun and not is_fixed
}

// It's the factor of the correction that applies on that day, or 0 if none does.
pub spec fn is_factor_on(corrections: [Correction], day: Day, factor: Factor) -> Bool {
  (every correction in corrections {
    if applies_on(correction, day) { correction.factor == factor }
  }) and (factor == 0 or any correction in corrections { applies_on(correction, day) })
}

// Returns one model's faults in order of date. Two on the same day are refused, since they might be
// meant to add up, to compound or to replace each other.
pub fn faults_of(model: Text, corrections: [Correction]) -> List<Fault> {
  claim if succeeds { are_in_order(result.map(fault => fault.days)) }
  claim if succeeds {
    every day: Day {
      if day < end_of_time { is_factor_on(corrections, day, factor_on(result, day)) }
    }
  }

  faults = corrections.map(correction => fault_of(correction)).sorted_by(fault => fault.days.from)
  for at in 1..faults.size {
    from = faults[at].days.from
    if from < faults[at - 1].days.until {
      fail Refusal.overlapping_corrections(model, Date.from_day_number(from))
    }
  }

  faults
}

pub fn factor_on(faults: [Fault], day: Day) -> Factor {
  faults.first_where(fault => fault.days.has(day))?.factor else 0
}

// Corrects one machine's successive counts, each by its own factor. Fractions of a page are carried
// along, so that many small counts get as much back as one large one.
pub fn reclassify(counts: [Pages], factors: [Factor]) -> List<Pages> {
  require factors.size == counts.size
  claim if counts.all(counted => counted.black + counted.color <= Int.max_value()) { succeeds }
  claim if succeeds { result.size == counts.size }

  // Reclassifying never changes a total, and never makes a black page a color one.
  claim if succeeds {
    every at, counted in counts { is_reclassified(counted, factors[at], result[at]) }
  }

  claim if succeeds { all_pages(result) == all_pages(counts) }

  // The pages that are moved are what the factors call for, to the nearest page.
  claim if succeeds {
    total(counts, :color) - total(result, :color)
      == (miscounted(counts, factors, counts.size) + one_page / 2) / one_page
  }

  var corrected = List<Pages>(), fraction: i128 = one_page / 2
  for at, counted in counts {
    invariant corrected.size == at and 0 <= fraction < one_page
    invariant all_pages(corrected) == all_pages(counts[..at])
    invariant (total(counts[..at], :color) - total(corrected, :color)) * one_page + fraction
      == miscounted(counts, factors, at) + one_page / 2

    due = i128(counted.color) * factors[at].units + fraction
    moved = Int(due / one_page)
    fraction = due % one_page
    black = counted.black.checked_add(moved) else fail Refusal.too_large
    corrected.push(Pages { black, color: counted.color - moved })
  }

  corrected
}

spec fn all_pages(counts: [Pages]) -> Int { total(counts, :black) + total(counts, :color) }

// The total is kept, and the pages moved to black are within one of what the factor calls for.
pub spec fn is_reclassified(counted: Pages, factor: Factor, corrected: Pages) -> Bool {
  corrected.black + corrected.color == counted.black + counted.color
    and corrected.color <= counted.color
    and (factor > 0 or corrected == counted)
    and ((counted.color - corrected.color) * 1_000_000 - counted.color * factor.units).abs()
      < 1_000_000
}

// The black pages among the color ones of the first `size` counts, in millionths of a page.
spec fn miscounted(counts: [Pages], factors: [Factor], size: Int) -> Int {
  range_list(0, size).sum(at => counts[at].color * factors[at].units)
}
