// Collects one group's pages by period and department, and turns them into its statement.
import time { Date }
import ./bill { Bill, Usage }
import ./calendar { end_of_time, Span }
import ./contract { allowance_for, are_periods_of, is_allowance, is_period }
import ./history { allowance_days, Stint }
import ./pages { Kind, no_pages, Pages }
import ./pool { Balance }
import ./records { Contract, Price }
import ./schedule { price_in_force, Schedule }
import ./usage { Run }

pub data Period { first_day: Date, last_day: Date, black: Bill, color: Bill }

// `unsettled` is the pages that the group printed before its first period or after its last.
pub data Statement { group: Text, customer: Text, periods: List<Period>, unsettled: Pages }

// The `max` and `min` give a value for any two dates. They don't affect a real period.
internal spec fn Period.days(self) -> Span {
  from = @first_day.day_number()
  Span { from, until: max(from, min(@last_day.day_number() + 1, end_of_time)) }
}

pub spec fn Period.bill(self, kind: Kind) -> Bill {
  if kind == :black { @black } else { @color }
}

internal spec fn Statement.spans(self) -> [Span] { @periods.map(period => period.days()) }

// The statement has the contract's names, periods and prices. Each period begins with the pages
// that the one before it left, and they expire as the contract says.
pub spec fn Statement.follows(self, terms: Contract) -> Bool {
  @group == terms.group
    and @customer == terms.customer
    and @periods.size == terms.periods
    and pool.expire_when_due(@periods.map(period => period.black.pages), terms.carry_periods)
    and pool.expire_when_due(@periods.map(period => period.color.pages), terms.carry_periods)
    and every at, period in @periods {
      is_period(terms, at, period.days())
        and period.black.is_priced_at(price_in_force(terms, period.days().from).black)
        and period.color.is_priced_at(price_in_force(terms, period.days().from).color)
        and every kind: Kind {
          period.bill(kind).pages.brought_forward
            == if at == 0 { 0 } else { @periods[at - 1].bill(kind).pages.carried_forward }
        }
    }
}

// The statement has these runs' pages and no others, each under its own period and department.
internal spec fn Statement.accounts_for(self, runs: [Run]) -> Bool {
  (every period in @periods {
    every department: Text, kind: Kind {
      period.bill(kind).pages_of(department) == pages_during(period.days(), runs, department, kind)
    }
  })
    and every kind: Kind {
      @unsettled.of_kind(kind) == pages_outside(@spans(), runs, kind)
    }
}

spec fn pages_during(period: Span, runs: [Run], department: Text, kind: Kind) -> Int {
  runs.sum(run => if period.has(run.days.from) and run.posting.department == department {
    run.corrected.of_kind(kind)
  } else {
    0
  })
}

spec fn pages_outside(periods: [Span], runs: [Run], kind: Kind) -> Int {
  runs.sum(run => if periods.any(period => period.has(run.days.from)) {
    0
  } else {
    run.corrected.of_kind(kind)
  })
}

data Tally { days: Span, by_department: Map<Text, Pages> }

pub type Ledger {
  pub readonly contract: Contract,
  tallies: List<Tally>,
  unsettled: Pages,
  pub readonly posted: ProofOnly<List<Run>> = proof_only([]),
}
  claim are_periods_of(@contract, spans_of(@tallies))
  // It has the pages of the runs that were posted, and no others.
  claim every tally in @tallies {
    every department: Text, kind: Kind {
      tally.printed_by(department, kind) == pages_during(tally.days, @posted, department, kind)
    }
  }
  claim every kind: Kind {
    @unsettled.of_kind(kind) == pages_outside(spans_of(@tallies), @posted, kind)
  }

spec fn spans_of(tallies: [Tally]) -> [Span] { tallies.map(tally => tally.days) }

pub spec fn Ledger.spans(self) -> [Span] { spans_of(@tallies) }

pub fn Ledger.new(contract: Contract, periods: [Span]) -> Ledger {
  proved require are_periods_of(contract, periods)
  claim result.contract == contract and result.spans() == periods and result.posted.size == 0

  Ledger {
    contract,
    tallies: periods.map(days => Tally { days, by_department: Map() }),
    unsettled: no_pages,
  }
}

spec fn Tally.printed_by(self, department: Text, kind: Kind) -> Int {
  @by_department.get(department)?.of_kind(kind) else 0
}

spec fn Ledger.accounted_for(self, department: Text, kind: Kind) -> Int {
  @tallies.sum(tally => tally.printed_by(department, kind)) + @unsettled.of_kind(kind)
}

pub fn Ledger.post(edit self, run: Run) {
  spec department = run.posting.department
  spec day = run.days.from
  claim @contract == old @contract and @spans() == (old self).spans()
  claim if succeeds { @posted == old @posted + [run] }

  // The pages are entered once.
  claim if succeeds {
    every kind: Kind {
      @accounted_for(department, kind)
        == (old self).accounted_for(department, kind) + run.corrected.of_kind(kind)
    }
  }

  // They go to the period that has the day, and are unsettled only if there's no such period.
  claim if succeeds {
    every at, tally in old @tallies {
      every kind: Kind {
        if tally.days.has(day) {
          @tallies[at].printed_by(department, kind)
            == tally.printed_by(department, kind) + run.corrected.of_kind(kind)
        }
      }
    }
  }

  claim if (old @tallies).any(tally => tally.days.has(day)) { @unsettled == old @unsettled }

  // No other department or period gets any of them.
  claim @tallies.size == (old @tallies).size
  claim every at, tally in old @tallies {
    every other: Text, kind: Kind {
      (other == department and tally.days.has(day))
        or @tallies[at].printed_by(other, kind) == tally.printed_by(other, kind)
    }
  }

  at = @tallies.partition_point(tally => tally.days.until <= run.days.from)
  if at < @tallies.size and @tallies[at].days.has(run.days.from) {
    edit printed = @tallies[at].by_department.get_or_insert(run.posting.department, no_pages)
    printed = printed.plus(run.corrected)
  } else {
    @unsettled = @unsettled.plus(run.corrected)
  }

  @posted = proof_only(@posted + [run])
}

// Departments are in order of name, so that the order of the records can't move an odd cent.
fn Tally.usages(self, kind: Kind) -> List<Usage> {
  claim every name: Text {
    result.sum(entry => if entry.department == name { entry.pages } else { 0 })
      == @printed_by(name, kind)
  }

  usages =
    @by_department.map((department, printed) => Usage { department, pages: printed.of_kind(kind) })
  usages.sorted_by(usage => usage.department[..])
}

fn Tally.bill(self, balance: Balance, price: Price, kind: Kind) -> Bill {
  claim if succeeds { result.pages == balance and result.is_priced_at(price) }
  claim if succeeds {
    every department: Text { result.pages_of(department) == @printed_by(department, kind) }
  }

  Bill(balance, price, @usages(kind))
}

fn Ledger.bills(self, schedule: Schedule, stints: [Stint], kind: Kind) -> List<Bill> {
  proved require schedule.contract == @contract
  claim if succeeds { result.size == @tallies.size }
  claim if succeeds {
    pool.expire_when_due(result.map(bill => bill.pages), @contract.carry_periods)
  }

  claim if succeeds {
    every at, bill in result {
      bill.is_priced_at(price_in_force(@contract, @tallies[at].days.from).of_kind(kind))
        and bill.pages.brought_forward
          == if at == 0 { 0 } else { result[at - 1].pages.carried_forward }
    }
  }

  claim if succeeds {
    every at, tally in @tallies {
      page_days = allowance_days(stints, @contract.group, kind, tally.days)
      is_allowance(result[at].pages.allowance, @contract, kind, tally.days, page_days)
    }
  }

  claim if succeeds {
    every at, tally in @tallies {
      every department: Text {
        result[at].pages_of(department) == tally.printed_by(department, kind)
      }
    }
  }

  activities = @tallies.map(tally => pool.Activity {
    allowance: allowance_for(@contract, schedule, stints, kind, tally.days),
    used: pages.add_up(tally.by_department.values()).of_kind(kind),
  })

  balances = pool.carry_forward(activities, @contract.carry_periods)
  prove every at, tally in @tallies {
    page_days = allowance_days(stints, @contract.group, kind, tally.days)
    is_allowance(activities[at].allowance, @contract, kind, tally.days, page_days)
  }

  var bills = List<Bill>()
  for at, tally in @tallies {
    invariant bills.size == at and every done, bill in bills { bill.pages == balances[done] }

    price = schedule.price_on(tally.days.from).of_kind(kind)
    bills.push(tally.bill(balances[at], price, kind))
  }

  bills
}

pub spec fn Ledger.is_stated_by(self, statement: Statement, stints: [Stint]) -> Bool {
  statement.follows(@contract)
    and statement.accounts_for(@posted)
    and every period in statement.periods {
      every kind: Kind {
        page_days = allowance_days(stints, @contract.group, kind, period.days())
        is_allowance(period.bill(kind).pages.allowance, @contract, kind, period.days(), page_days)
      }
    }
}

pub fn Ledger.statement(self, stints: [Stint]) -> Statement {
  claim if succeeds { result.spans() == @spans() }
  claim if succeeds { @is_stated_by(result, stints) }

  schedule = Schedule(@contract)
  black = @bills(schedule, stints, :black)
  color = @bills(schedule, stints, :color)
  periods = List.filled_by(@tallies.size, at => Period {
    first_day: Date.from_day_number(@tallies[at].days.from),
    last_day: Date.from_day_number(@tallies[at].days.until - 1),
    black: black[at],
    color: color[at],
  })

  prove periods.map(period => period.black.pages) == black.map(bill => bill.pages)
  prove periods.map(period => period.color.pages) == color.map(bill => bill.pages)
  Statement { group: @contract.group, customer: @contract.customer, periods, unsettled: @unsettled }
}
