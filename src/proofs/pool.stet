// Shows that a pool needs only two totals, and not what's left of each period's allowance.
part of pool

// The first period whose allowance hasn't expired when `done` periods have ended.
spec fn oldest_lasting(done: Int, carry_periods: Count?) -> Int {
  if carry_periods is some(carry) { max(0, done - carry) } else { 0 }
}

proof fn printing_takes_the_oldest(unused: [Int], printed: Int) {
  require printed >= 0, every pages in unused { pages >= 0 }

  spec left = after_printing(unused, printed)
  claim every pages in left { pages >= 0 }
  claim left.sum() == max(0, unused.sum() - printed)
  claim every at in 0..=unused.size { left[..at].sum() == max(0, unused[..at].sum() - printed) }

  if unused.size > 0 {
    printing_takes_the_oldest(unused[..unused.size - 1], printed)
  }
}

proof fn newest_pages_are_left(periods: [Activity], carry_periods: Count?) {
  spec unused = unused_by_period(periods, carry_periods)
  spec oldest = oldest_lasting(periods.size, carry_periods)
  claim every pages in unused { pages >= 0 }
  claim unused[..oldest].sum() == 0
  claim every at in 0..=periods.size {
    unused[..at].sum() == max(0, unused.sum() - periods[at..].sum(period => period.allowance))
  }

  claim if periods.last() is some(last) {
    brought = unused_by_period(periods[..periods.size - 1], carry_periods).sum()
    lasting = periods[oldest..].sum(period => period.allowance)
    unused.sum() == min(max(0, brought + last.allowance - last.used), lasting)
  }

  last = periods.last() else return
  now = periods.size - 1
  newest_pages_are_left(periods[..now], carry_periods)
  brought = unused_by_period(periods[..now], carry_periods)
  prepaid = brought + [last.allowance]
  printing_takes_the_oldest(prepaid, last.used)
  left = after_printing(prepaid, last.used)
  prove every at in 0..=now {
    prepaid[..at].sum() == brought[..at].sum()
      and periods[at..].sum(period => period.allowance)
        == periods[..now][at..].sum(period => period.allowance) + last.allowance
  }

  prove every at in 0..=periods.size {
    left[..at].sum() == max(0, left.sum() - periods[at..].sum(period => period.allowance))
  }

  if oldest == 0 { return }
  due = oldest - 1
  prove unused == left.with_item_at(due, 0)
  prove left[..due].sum() == 0
  prove every at in 0..=periods.size {
    unused[..at].sum() == left[..at].sum() - if due < at { left[due] } else { 0 }
  }

  prove every at in 0..=due { left[..at].sum() == 0 }
}
