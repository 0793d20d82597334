// Prices one period's extra pages of one kind, and shares the charge among departments.
import decimal
import json { Json }
import ./pages { Count }
import ./pool { Balance }
import ./records { Price }
import ./refusal { Refusal }

pub type Money = Decimal(2)

// A Price's units are millionths.
const price_units_per_cent = 10_000

pub data Usage { department: Text, pages: Count }
pub data Share { department: Text, pages: Count, charge: Money }

// The exact share is `charge * @pages / used`. A department that printed nothing pays nothing.
spec fn Share.is_fair(self, charge: Money, used: Int) -> Bool {
  if @pages == 0 { return @charge == 0 }
  -used < @charge.units * used - charge.units * @pages < used
}

pub type Bill {
  pub readonly pages: Balance,
  pub readonly charge: Money,
  pub readonly departments: List<Share>,
}
  // The departments account for every page and every cent.
  claim @departments.sum(share => share.pages) == @pages.used
  claim @departments.sum(share => share.charge) == @charge
  // Prepaid pages are never charged for again.
  claim @charge >= 0 and (@pages.overage > 0 or @charge == 0)
  // Each department pays for its share of the pages, to within a cent.
  claim every share in @departments { share.is_fair(@charge, @pages.used) }

pub Bill is Json

pub spec fn Share.cents_of(self, department: Text) -> Int {
  if @department == department { @charge.units } else { 0 }
}

pub spec fn Bill.cents_of(self, department: Text) -> Int {
  @departments.sum(share => share.cents_of(department))
}

pub spec fn Bill.pages_of(self, department: Text) -> Int {
  @departments.sum(share => if share.department == department { share.pages } else { 0 })
}

// The charge is the extra pages times the price, to the nearest cent.
pub spec fn Bill.is_priced_at(self, price: Price) -> Bool {
  @charge.units == (@pages.overage * price.units + 5000) / 10_000
}

// A cent that two departments have an equal claim to goes to the one that's listed first.
internal fn Bill.new(pages: Balance, price: Price, usages: [Usage]) -> Bill {
  require usages.sum(usage => usage.pages) == pages.used
  claim if succeeds { result.pages == pages }
  claim if succeeds { result.is_priced_at(price) }

  // Each department is listed with its own pages.
  claim if succeeds {
    result.departments.size == usages.size and every at, share in result.departments {
      share.department == usages[at].department and share.pages == usages[at].pages
    }
  }

  cents =
    pages.overage.mul_div(price.units, price_units_per_cent, :half_up) else fail Refusal.too_large
  weights: List<Int> = usages.map(usage => usage.pages)
  shares = if cents == 0 {
    List.filled(usages.size, 0)
  } else {
    decimal.split_by_weights(cents, weights) else panic("a charge is for pages that were printed")
  }

  departments = List.filled_by(usages.size, at => Share {
    department: usages[at].department,
    pages: usages[at].pages,
    charge: Money.units(shares[at]),
  })

  Bill { pages, charge: Money.units(cents), departments }
}
