# Printer fleet contract changes

A manufacturer leases printers in groups. Each group shares a prepaid allowance of black and color
pages, carries unused pages forward, and pays for any extra ones. If a model turns out to have counted
some black pages as color, its customers have overpaid. By then, machines may have been added, moved,
resized, retired or replaced, so it's hard to say who is owed what.

This library works that out. From contracts, counter readings, machine histories and correction
factors, it rebuilds each group's allowance, usage and charges, which together are a *settlement*. It
compares that with what was billed, and returns each customer's credit, broken down by department.
That's a *resettlement*. A small command drives the library.

Before you pay a credit, read [the limits that can cost money](#limits-that-can-cost-money).

## Running a resettlement
In this folder, build the command and give it a file of [records](#the-records).

    $ stet build src/resettle/main.stet -o tmp/resettle
    $ tmp/resettle demo/records.json
    Customer  Billed  Rebuilt  Credit  Shortfall
    Acme       10.00     5.00    5.00       0.00
      Design   10.00     5.00    5.00
      Sales     0.00     0.00    0.00
    Birch      30.00    16.50   13.50       0.00
      Legal    30.00    16.50   13.50

Billed is the charge for extra pages as they were counted, and Rebuilt is that charge after
correction. If it would rise, the credit is zero and the rise is shown as Shortfall. Here the faulty
machine left Acme's Sales after January, but the color pages that it didn't really use are carried
forward, and cover half of Design's extra pages in February.

- `--detail` adds each group's rebuilt periods and each machine's pages, as in demo/detail.txt.
- `--json` prints the credits, both settlements in full, and all that's pointed out.
- `--billed FILE` names the records of an earlier resettlement, as described below.
- `-` in place of the records reads standard input.

It exits with 1 if the records can't be settled, 2 for a bad file or option, and 3 if output was lost.

## Resettling again
When a change is recorded late, a factor is revised or a contract has run on, give `--billed` once for
each earlier resettlement, oldest first. Here the demo was first resettled with a factor of 0.1, which
credited Acme 2.00 and Birch 5.40. The factor is now 0.25, and they're credited only the rest.

    $ tmp/resettle demo/records.json --billed demo/earlier.json
    Customer  Billed  Rebuilt  Credit  Shortfall
    Acme        8.00     5.00    3.00       0.00
      Design    8.00     5.00    3.00
      Sales     0.00     0.00    0.00
    Birch      24.60    16.50    8.10       0.00
      Legal    24.60    16.50    8.10

A group may gain periods at its end, from each file to the next, counting the new records as the last
file. Any other difference in groups or periods is refused, and a refusal that's about an earlier file
names it. Each file is settled by its own terms, so a price that was billed wrongly can be put right.

A period's original invoices come from the first file that has it, without its corrections, and count
for that file's customer. Each earlier file with its corrections is a later settlement, which takes
those invoices for any period that it lacks. Credits are always paid out and shortfalls are never
collected, so a customer has paid the lowest of their totals in the invoices and those settlements. A
total is over all of their groups, and is zero if they had none. On a tie, the latest is taken. The
customer's Billed and their departments' come from that one settlement. In `--json`, a credit's
`paid_under` says which it is: 0 for the original invoices, or else the file's position, from 1.
`billed` is the last earlier file's settlement, with only its own periods, whichever was paid.

## What's pointed out
Records may differ from the earlier files', so that a mistake can be put right. But records that were
lost or mistyped are refunded too. So the output ends with a table for each of four lists that isn't
empty. **Check them before you pay the credits.** They change no figure, and the exit code is 0.

demo/mistyped.json is demo/collection.json with three mistakes. N's last reading is lost, M's black and
color counts are exchanged, and the customer is spelled ACME.

    $ tmp/resettle demo/mistyped.json --billed demo/collection.json
    Customer  Billed  Rebuilt  Credit  Shortfall
    ACME        0.00     4.10    0.00       4.10
      Sales     0.00     4.10    0.00
    Acme       41.00     0.00   41.00       0.00
      Sales    41.00     0.00   41.00

    These machines' settled pages differ from the billed records:
    Machine  Billed  Rebuilt
    N           300      200

    These machines' pages have another group, period or kind in the billed records:
    Machine  Pages
    M          410

    These groups have another customer in the billed records:
    Group  Billed  Rebuilt
    north  Acme    ACME

    These machines weren't read on these days, so pages may be missing or wrongly charged:
    Machine  Date
    N        2026-04-01

A machine is *recounted* if its settled pages, black and color together, differ between the last
earlier file and the new records. Only that file's periods count, and a machine that one side lacks
has 0 there.

A machine is *shifted* if it isn't recounted, but those pages, before any correction, differ in some
group, period or kind. Exchanged black and color counts do that, and so can a lost reading or move.
Pages is the sum of the falls in its counts for each group, period and kind.

A group is *reassigned* if its customer differs from the last earlier file's.

*Unread* machines come from the new records alone, with or without `--billed`. A machine is unread:

- On the day after its last settled day, if it has no reading then or later. Its last pages aren't
  counted. A settled day is a day in service within the periods of the group that it's in that day.
- On each day that it enters or leaves service without a reading, if the nearest readings on each side
  differ, even outside every period. Any pages that it printed out of service, as in a workshop, are
  spread over its days in service. A machine that leaves and returns on the same day does neither.

`--json` always has those lists, even if they're empty:

| List | Each entry has | In order of |
|-|-|-|
| `recounted` | `serial`, `billed`, `rebuilt` | serial |
| `shifted` | `serial`, `pages` | serial |
| `reassigned` | `group`, `billed`, `rebuilt` | group |
| `unread` | `serial`, `date` | serial, and then date |

## The records
demo/records.json is a whole example. Whatever has a date happens at the start of that day, so a
reading dated February 1 closes January. Allowances and prices are `{"black": …, "color": …}`.
All names and serial numbers are compared exactly.

| List | Each entry has |
|-|-|
| `contracts` | `group`, `customer`, `start`, the number of `periods` to settle, and the `overage_price` of one extra page. Optional: `months_per_period` (1), a `monthly_allowance` on top of the machines' own, `amendments` and `carry_periods`. |
| `machines` | `serial`, `model`, and `readings` of its lifetime counters, each with `date`, `black` and `color`. One must be dated on or before its first day in service. |
| `history` | `date`, `serial` and `type`: `added` (with `group`, `department` and `monthly_allowance`), `moved` (with `group` and `department`), `resized` (with `monthly_allowance`), `retired`, or `replaced` under warranty (with the new serial in `by`, and optionally `collected`). |
| `corrections` | `model`, and `factor`: the share, from 0 to 1, of its color count that was really black. Optional: `from`, and `until`, the day of the fix. |

For a swap outside warranty, retire one machine and add the other. For two that trade groups, move both.

## A replaced machine that's collected later
If the customer prints on both machines for a while, give the `replaced` entry the day that the old one
was taken away. This example is from demo/collection.json.

    {"type": "replaced", "date": "2026-01-22", "serial": "M", "by": "N", "collected": "2026-02-11"}

N takes over on January 22. M stays in its group and department until the start of February 11,
whatever happens to N, and its pages are corrected and charged like any others. **There's still only
one allowance, which is N's from January 22.** Here M prints 200 color pages after the swap, and they
fall half in January and half in February. The allowance that it handed over is 100 a month.

    $ tmp/resettle demo/collection.json --detail | grep -E 'Kind|color'
    Group  Kind   From        Brought  Allowance  Used  Expired  Carried  Extra  Charge
    north  color  2026-01-01        0        100   360        0        0    260   26.00
    north  color  2026-02-01        0        100   250        0        0    150   15.00
    north  color  2026-03-01        0        100   100        0        0      0    0.00

Once M has been replaced, an entry that names it, as `serial` or as `by`, is refused if it's dated
before the collection. From the day of the collection, M may return to service. A `collected` that
equals `date` is the same as none, an earlier one is refused, and one after the last period is accepted.

## Terms that change, and pages that expire
Billed and Rebuilt both follow these three. The examples are from demo/terms.json.

**Amendments** give a contract a new `overage_price`, a new `monthly_allowance` of the group's own, or
both. They may be in any order, and each term lasts until a later one gives it again.

    "amendments": [
      {"date": "2026-01-15", "overage_price": {"black": 0.01, "color": 0.12}},
      {"date": "2026-03-01", "monthly_allowance": {"black": 0, "color": 20}}
    ]

A period's extra pages all cost the price in force on its first day, so this rise first applies to
February. An allowance changes on the date itself, and is prorated by days. An amendment is refused if
it gives neither term, is dated before the contract's start, or has the date of another.

**A resized machine** has a new allowance from that date, prorated in the same way. It must be in
service. A later move takes the new allowance along, and a warranty replacement inherits it.

    {"type": "resized", "date": "2026-03-01", "serial": "M",
     "monthly_allowance": {"black": 1000, "color": 200}}

**Pages expire** if the contract has `carry_periods`, which can't be amended. A period's allowance can
be used in that period and in that many more, so with 0 nothing is carried forward.

    "carry_periods": 1

The oldest pages are used first. Here February uses 30 of the 80 that January left, and the other 50
expire. `--detail` shows them, as below, and `--json` has them as `expired` in each period's `pages`.

    $ tmp/resettle demo/terms.json --detail | grep -E 'Kind|color'
    Group  Kind   From        Brought  Allowance  Used  Expired  Carried  Extra  Charge
    north  color  2026-01-01        0        100    20        0       80      0    0.00
    north  color  2026-02-01       80        100    30       50      100      0    0.00
    north  color  2026-03-01      100        220   400        0        0     80    9.60

Expired pages are never refunded, even if it's a correction that gave them back.

## Limits that can cost money
The program believes its files, and knows nothing else. None of these is refused or pointed out:

- **A resettlement whose file is left out** can have its credit paid twice. If it's the first file, the
  wrong original invoices take the place of the real ones.
  Files that are out of order can do that too.
- **A shortfall is taken as never collected.** If one was collected after all, a later credit can be
  too small.
- **Added periods are taken as invoiced with no correction,** even to the pages carried into them. If
  their real invoices already allowed for a correction, it can be credited a second time.
- **A contract has no opening balance, so it must be settled from its start.** A later `start` loses
  the pages that were carried into it.
- **Models are compared exactly,** so "cx" isn't corrected with "CX". A correction is refused only if
  no machine at all has its model.
- **A fix has one date for a whole model.** List a machine that arrived fixed under another model's
  name, or its pages are corrected too.
- **A correction whose dates miss every period is accepted, and credits nothing.** So check its years.
- **With no reading on the day of a move or a period's end, the split of the pages is an estimate.**
- **`compare` believes the two settlements that it's given,** even if a caller has edited them.

These can cost money too, though the output can show them:

- **Customers' names are compared exactly.** One who's only respelled is refunded all that they paid
  for the group, which is pointed out as reassigned.
- **Lost or mistyped records are refunded.** Look for recounted and shifted machines.
- **An unread machine's pages can be lost or wrongly charged.** It's pointed out, but isn't put right.
- **A spare's test pages are charged to the customer if it's read only before them.** Read it on its
  first day in service, after its test pages, and leave out its earlier readings. Those pages are then
  counted for nobody. If an earlier reading shows them too, the records are refused, since pages with
  no day in service could also mean that a history entry is missing.

## The library
In your own project, run `stet add FOLDER leasing/fleet`, where FOLDER is the path of this one.
fleet.stet has all that you can use. Records can be built directly or read from JSON. To print each
customer's credit, save this as src/main.stet, copy demo/records.json beside it, and run `stet run`.

```stet
import leasing/fleet
import json

const sample: [u8] = embed "records.json"

fn main() {
  records = json.decode_strict<fleet.Records>(sample)
  for owed in fleet.resettle(records).credits { Console.print("{owed.customer} {owed.credit}") }
}
```

`settle(records)` rebuilds one set of records, and `compare(billed, rebuilt)` credits the difference
between two settlements of the same periods. `resettle` does both, and lists the `unread` machines.
**`compare` takes its first settlement as paid,** even a shortfall in it. Its `paid_under` is always 0,
and it points nothing out. So to resettle again, call `resettle_after(earlier, latest)`, which does all
that `--billed` does, and returns all four lists.

None of them does any input or output. Each fails with a `Refusal` that says what's wrong. If the
fault is in earlier records, `resettle_after` wraps it in an `EarlierRefusal` with their position.

## What's proved
The proofs cover every call of `settle`, `compare`, `resettle` and `resettle_after` that returns an
answer. They take their input to be true, so the limits above still apply. The claims start from those
four functions, in fleet.stet.

These are proved of each settlement:

- Every page that a machine's counters gained is counted once. The pages between two readings are
  spread evenly over its days in service between them, in whole pages.
- Each page draws on the group that the history puts its machine in on that day, under that department
  and billing period. It's unsettled only if none of the group's periods has that day.
- Reclassifying never changes a machine's total. Over its life, the pages moved to black are what its
  model's factors call for, to the nearest page. None is moved on a day that has no correction.
- A period's allowance is the group's own plus its machines', each for the days that the group had it,
  rounded down once.
- A warranty replacement takes over the old machine's group, department and allowance. It adds no
  second allowance, even while the old machine awaits collection.
- A replaced machine stays in its group and department until it's collected, whatever happens to the
  new one. It's charged for no day after that, unless a later entry returns it to service.
- Records are never accepted if a machine is collected before it's replaced, or if a history entry
  names a machine that's awaiting collection.
- Each contract has one statement, with its customer and periods. Each period begins with the pages
  that the one before left. Every prepaid page is used once, expires or is carried forward, and nothing
  is charged while unexpired pages of that kind are left.
- The oldest pages are used first. What's left of an allowance expires at the end of its last period,
  and no sooner. Without `carry_periods`, nothing expires.
- A charge is the extra pages times the price in force on the period's first day, to the nearest cent.
  Departments pay all of it between them, each for its share of the pages, to within a cent.
- An amendment or a resize never changes the price or the allowance in force on a day before its date.

These are proved of the credits:

- Two settlements are compared only if they have the same groups, once each, with the same periods.
  `resettle` compares the records without their corrections and with them.
- Each customer on either side has one credit. It's their own groups' billed charges less the rebuilt
  ones, or zero if that's negative, and is never more than was billed.
- A department's credit is the fall in its own charges, or zero if the customer has a shortfall. The
  departments' credits add up to the customer's.

These are proved of resettling again:

- Every earlier file has the same groups as the new records, and its periods are the first of theirs.
  No file has fewer periods than the one before it.
- Each customer in any of the files has one credit. Its billed figures, and its departments', are all
  from the customer's lowest earlier settlement, or the latest such on a tie. `paid_under` names it.
  For a period that it lacks, a settlement has the uncorrected charges of the first file with that
  period, under that file's customer.
- However often the records are revised or periods are added, such credits add up to exactly the
  customer's original invoices less their lowest settlement.

These are proved of what's pointed out:

- A machine is listed as recounted, with both counts, exactly if its pages in the last earlier file's
  periods differ between that file and the new records. Otherwise it's listed as shifted exactly if its
  uncorrected count differs in some group, period or kind.
- A group is listed as reassigned, with both names, exactly if its customer differs from that file's.
- `resettle` and `resettle_after` list a machine as unread on exactly the days that the two rules give.

## What's only tested
These rules have tests, but no proof:

- Just the right records are refused, for the right reason, and a refusal names the right file. Nothing
  panics, even on extreme counts, prices and dates.
- A history entry takes effect on its own `date`. The claims and the code share the function that reads
  it.
- A machine's reclassified pages are rounded exactly in each period, where the proofs let them be off
  by up to a page for each day. An earlier file is rounded as it was the first time, which the credits
  need in order to add up exactly.
- An amendment or a resize leaves the rest of an earlier period alone. Neither they nor expiry change
  what a department printed in a period.
- Changing factors or terms, or adding periods, never lists a machine as recounted or shifted. If none
  is listed, each group has the same uncorrected pages in each of the last earlier file's periods.
- A shifted machine's number of pages is right, and no unread day is listed twice. With no earlier file,
  the other three lists are empty.
- The right department gets an odd cent, the date of a machine's last reading is right, and the results
  are in order.
- The command reads its files, prints its tables and JSON, and exits as this page says.

The tests compare generated fleets with a day-by-day model, down to each department's cents and credit.
They do the same for runs of revisions to histories, readings, factors, customers, terms and periods,
and they try records that contradict themselves. The reasons for refusals and the command are tested by
examples, including those on this page. `stet prove --thorough` checks the proofs, and
`stet test --thorough --scripts` runs the tests.

test/large.py settles five years of 20,000 machines, in six scenarios. Ten times that fleet, with 6
million readings, took 5 to 12 seconds, depending on the computer, and 1.7 GB. With one `--billed` file,
it took nearly twice as long, and 2.9 GB.
