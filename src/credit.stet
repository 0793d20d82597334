// Compares what a customer was billed with what they should have been.
import json { Json }
import ./bill { Bill, Money, Share }
import ./ledger { Statement }
import ./refusal { Refusal }

// A department's credit is negative if its share of the charges rose while the customer's total
// fell.
pub data DepartmentCredit { department: Text, billed: Money, rebuilt: Money, credit: Money }

// `shortfall` is how much the rebuilt charges exceed the billed ones. `paid_under` is the
// settlement that the billed ones come from: 0 for the original invoices, or else the position of a
// set of earlier records, from 1. Its default is for JSON that was written without it.
pub type Credit {
  pub readonly customer: Text,
  pub readonly billed: Money,
  pub readonly rebuilt: Money,
  pub readonly credit: Money,
  pub readonly shortfall: Money,
  pub readonly departments: List<DepartmentCredit>,
  pub readonly paid_under: Size = 0,
}
  // A customer is credited exactly what they overpaid.
  claim @credit - @shortfall == @billed - @rebuilt and (@credit == 0 or @shortfall == 0)
  // A credit is never a demand for money, and never more than they paid.
  claim 0 <= @credit <= @billed and @shortfall >= 0
  // The departments' credits add up to the customer's.
  claim @departments.sum(department => department.credit) == @credit
  // A department is credited the fall in its own charges, unless the customer has a shortfall.
  claim every line in @departments {
    line.credit == if @shortfall > 0 { 0 } else { line.billed - line.rebuilt }
  }

pub Credit is Json

type Side = billed | rebuilt
data Charges { billed: Money = 0, rebuilt: Money = 0 }

fn Charges.plus(self, side: Side, amount: Money) -> Charges {
  match side {
    :billed => Charges { ..self, billed: @billed.checked_add(amount) else fail Refusal.too_large }
    :rebuilt => Charges {
      ..self,
      rebuilt: @rebuilt.checked_add(amount) else fail Refusal.too_large,
    }
  }
}

// One customer's charges so far.
type Account { total: Charges, by_department: Map<Text, Charges> }
  claim @total.billed == @by_department.entry_list().sum(entry => entry.value.billed)
  claim @total.rebuilt == @by_department.entry_list().sum(entry => entry.value.rebuilt)

// One side of the account has grown by `cents`, and the other hasn't changed.
spec fn has_added(before: Charges, after: Charges, side: Side, cents: Int) -> Bool {
  after.billed.units == before.billed.units + (if side == :billed { cents } else { 0 })
    and after.rebuilt.units == before.rebuilt.units + (if side == :rebuilt { cents } else { 0 })
}

pub spec fn cents_charged(statements: [Statement]) -> Int {
  claim result >= 0

  statements.sum(
    statement => statement.periods.sum(
      period => period.black.charge.units + period.color.charge.units
    )
  )
}

spec fn cents_charged_to(department: Text, statements: [Statement]) -> Int {
  statements.sum(
    statement => statement.periods.sum(
      period => period.black.cents_of(department) + period.color.cents_of(department)
    )
  )
}

spec fn Account.of(self, department: Text) -> Charges {
  @by_department.get(department) else Charges {}
}

fn Account.add_share(edit self, side: Side, share: Share) {
  claim if succeeds { has_added(old @total, @total, side, share.charge.units) }
  claim if succeeds {
    every name: Text {
      has_added((old self).of(name), @of(name), side, share.cents_of(name))
    }
  }

  total = @total.plus(side, share.charge)
  so_far = @by_department.get(share.department) else Charges {}
  @by_department[share.department] = so_far.plus(side, share.charge)
  @total = total
}

fn Account.add_bill(edit self, side: Side, bill: Bill) {
  claim if succeeds { has_added(old @total, @total, side, bill.charge.units) }
  claim if succeeds {
    every name: Text {
      has_added((old self).of(name), @of(name), side, bill.cents_of(name))
    }
  }

  for at, share in bill.departments {
    invariant has_added(
      old @total,
      @total,
      side,
      bill.departments[..at].sum(done => done.charge.units),
    )
    invariant every name: Text {
      has_added(
        (old self).of(name),
        @of(name),
        side,
        bill.departments[..at].sum(done => done.cents_of(name)),
      )
    }

    @add_share(side, share)
  }
}

fn Account.add_statements(edit self, side: Side, statements: [Statement]) {
  claim if succeeds {
    has_added(old @total, @total, side, cents_charged(statements))
  }

  claim if succeeds {
    every name: Text {
      has_added((old self).of(name), @of(name), side, cents_charged_to(name, statements))
    }
  }

  for statement in statements {
    for period in statement.periods {
      @add_bill(side, period.black)
      @add_bill(side, period.color)
    }
  }
}

// The customer's charges and each department's are those on the statements. A department that was
// charged anything is listed, and none is listed twice.
pub spec fn Credit.is_between(self, billed: [Statement], rebuilt: [Statement]) -> Bool {
  opaque

  @billed.units == cents_charged(billed)
    and @rebuilt.units == cents_charged(rebuilt)
    and @departments.all_distinct(line => line.department)
    and (every line in @departments {
      line.billed.units == cents_charged_to(line.department, billed)
        and line.rebuilt.units == cents_charged_to(line.department, rebuilt)
    })
    and every name: Text {
      if cents_charged_to(name, billed) != 0 or cents_charged_to(name, rebuilt) != 0 {
        any line in @departments { line.department == name }
      }
    }
}

// Takes the statements of the customer's groups, as they were billed and as they've been rebuilt.
pub fn credit_for(
  customer: Text,
  paid_under: Size,
  billed: [Statement],
  rebuilt: [Statement],
) -> Credit {
  claim if succeeds {
    result.customer == customer
      and result.paid_under == paid_under
      and result.is_between(billed, rebuilt)
  }

  var account = Account { total: Charges {}, by_department: Map() }
  account.add_statements(:billed, billed)
  account.add_statements(:rebuilt, rebuilt)

  overpaid = account.total.billed - account.total.rebuilt
  var departments = account.by_department.map((department, charges) => DepartmentCredit {
    department,
    billed: charges.billed,
    rebuilt: charges.rebuilt,
    credit: if overpaid < 0 { 0 } else { charges.billed - charges.rebuilt },
  })

  departments.sort_by(line => line.department[..])
  Credit {
    customer,
    billed: account.total.billed,
    rebuilt: account.total.rebuilt,
    credit: max(overpaid, 0),
    shortfall: max(-overpaid, 0),
    departments,
    paid_under,
  }
}
