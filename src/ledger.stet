// Collects one group's pages by period and department, and turns them into its statement.
import time { Date }
import ./bill { Bill, Usage }
import ./calendar { are_in_order, Day, Span }
import ./contract { allowance_for }
import ./history { Stint }
import ./pages { Kind, no_pages, Pages }
import ./pool
import ./records { Contract }

pub data Period { first_day: Date, last_day: Date, black: Bill, color: Bill }

// `unsettled` is the pages that the group printed before its first period or after its last.
pub data Statement { group: Text, customer: Text, periods: List<Period>, unsettled: Pages }

data Tally { days: Span, by_department: Map<Text, Pages> }

pub type Ledger { contract: Contract, tallies: List<Tally>, unsettled: Pages }
  claim are_in_order(@tallies.map(tally => tally.days))

pub fn Ledger.new(contract: Contract, periods: [Span]) -> Ledger {
  proved require are_in_order(periods)

  Ledger {
    contract,
    tallies: periods.map(days => Tally { days, by_department: Map() }),
    unsettled: no_pages,
  }
}

spec fn Tally.printed_by(self, department: Text, kind: Kind) -> Int {
  @by_department.get(department)?.of_kind(kind) else 0
}

spec fn Ledger.accounted_for(self, department: Text, kind: Kind) -> Int {
  @tallies.sum(tally => tally.printed_by(department, kind)) + @unsettled.of_kind(kind)
}

pub fn Ledger.post(edit self, department: Text, day: Day, pages: Pages) {
  // The pages are entered once.
  claim if succeeds {
    every kind: Kind {
      @accounted_for(department, kind)
        == (old self).accounted_for(department, kind) + pages.of_kind(kind)
    }
  }

  // They go to the period that has the day, and are unsettled only if there's no such period.
  claim if succeeds {
    every at, tally in old @tallies {
      every kind: Kind {
        if tally.days.has(day) {
          @tallies[at].printed_by(department, kind)
            == tally.printed_by(department, kind) + pages.of_kind(kind)
        }
      }
    }
  }

  claim if (old @tallies).any(tally => tally.days.has(day)) { @unsettled == old @unsettled }

  // No other department or period gets any of them.
  claim @tallies.size == (old @tallies).size
  claim every at, tally in old @tallies {
    every other: Text, kind: Kind {
      (other == department and tally.days.has(day))
        or @tallies[at].printed_by(other, kind) == tally.printed_by(other, kind)
    }
  }

  at = @tallies.partition_point(tally => tally.days.until <= day)
  if at < @tallies.size and @tallies[at].days.has(day) {
    edit printed = @tallies[at].by_department.get_or_insert(department, no_pages)
    printed = printed.plus(pages)
  } else {
    @unsettled = @unsettled.plus(pages)
  }
}

// Departments are in order of name, so that the order of the records can't move an odd cent.
fn Tally.usages(self, kind: Kind) -> List<Usage> {
  usages =
    @by_department.map((department, printed) => Usage { department, pages: printed.of_kind(kind) })
  usages.sorted_by(usage => usage.department[..])
}

fn Ledger.bills(self, stints: [Stint], kind: Kind) -> List<Bill> {
  activities = @tallies.map(tally => pool.Activity {
    allowance: allowance_for(@contract, stints, kind, tally.days),
    used: pages.add_up(tally.by_department.values()).of_kind(kind),
  })

  balances = pool.carry_forward(activities)
  price = @contract.overage_price.of_kind(kind)
  List.filled_by(balances.size, at => Bill(balances[at], price, @tallies[at].usages(kind)))
}

pub fn Ledger.statement(self, stints: [Stint]) -> Statement {
  black = @bills(stints, :black)
  color = @bills(stints, :color)
  periods = List.filled_by(@tallies.size, at => Period {
    first_day: Date.from_day_number(@tallies[at].days.from),
    last_day: Date.from_day_number(@tallies[at].days.until - 1),
    black: black[at],
    color: color[at],
  })

  Statement { group: @contract.group, customer: @contract.customer, periods, unsettled: @unsettled }
}
