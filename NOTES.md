# Notes

## Open questions
None.

## Rules that must always hold
1. Reclassifying pages never changes a machine's total page count.
2. Each page is counted once, in the group and department that its machine belonged to when it was
   printed, and draws on that group. That goes for both machines while a replaced one awaits collection.
3. A warranty replacement inherits the old machine's allowance and never adds a second one, even while
   both machines are in service.
4. Every prepaid page is used once, expires, or is still carried forward. None is used after it's due
   to expire, none expires early, and nobody pays for extra pages while unexpired ones of that kind
   are left.
5. A customer is credited exactly what they overpaid, and a credit is never a demand for money.
6. The departments' credits add up to the customer's, to the cent.
7. However often the records are revised or periods are added, a customer's credits add up to exactly
   their original invoices less their lowest settlement.
8. Changing factors or terms, or adding periods, never by itself lists a machine as recounted or
   shifted.
9. An amendment or a resize never changes a period that ended before its date.
10. Amendments, resizes and expiry never change how many pages of each kind a department printed in a
    period.
11. Once it has been collected, a replaced machine is charged for no day unless it returns to service.
12. If no machine is recounted or shifted, each group has the same pages of each kind, before
    correction, in each of the last earlier file's periods.

## Other rules
- A resettlement never raises a bill. One customer's groups are netted, and if they work out higher,
  the credit is zero and the increase is reported as a shortfall, not as a debt.
- Black and color have an allowance each, and a price each. Neither covers the other's pages.
- A period's allowance can be used in that period and the next `carry_periods`, and what's left of it
  then expires, even in the last period. Without that term it never expires. The oldest pages are
  used first, and those that a correction gives back expire as if they had never been used.
- Unused pages are never refunded, whether or not they expire. Only charges for extra pages are
  resettled, and never the prepaid fee.
- Each term that an amendment gives, for black and color both, lasts until a later one gives that term
  again. A period's extra pages are all charged at the price in force on its first day.
- A resized machine has its new allowance from that date, and keeps its group and department.
- A replaced machine stays in its group and department until the start of its `collected` day, whatever
  happens to the new one. The allowance is the new machine's from `date`, so it moves, changes or ends
  with that machine alone. The old one brings none meanwhile, and prints from its group's pool.
- Each file is settled by its own terms, and a period's original invoices by those of the first file
  that has it.
- The pages between two readings are spread evenly over the machine's days in service between them.
  A reading on the day of a move, a period's end or a correction's date makes the split exact.
- A charge is shared by the pages of that kind that each department printed in that period. So a
  department with no faulty machine can gain or lose too.
- A machine's allowance is prorated by its days in the group, and goes with it when it moves. Unused
  pages stay behind. An amended or resized allowance is prorated by days too. A period's whole
  allowance, the group's own and its machines' together, is rounded down once to a whole page.
- A later period's allowance never covers an earlier period's extra pages.
- A machine is corrected by its own model's factor, even if it replaced another model.
- Half a reclassified page counts as black, and fractions are carried through a machine's whole life.
- Prices and factors have up to six decimal places. Half a cent of a period's charge is rounded up.
- An odd cent that departments have an equal claim to is charged to the first by name.
- A department's credit can be negative. If the customer has a shortfall, every department's is zero.
- If a group has another customer in the billed records, its billed charges count for that customer
  and its rebuilt ones for the new one. Only the periods that the new records add are billed to the
  new one.
- A customer who has a group in any of the files is listed, even if they have none now.
- If an earlier file has fewer periods than the one before it, the refusal names the shorter file.
- `compare` refuses a settlement that lists a group twice.
- Pages outside their group's periods are reported as unsettled, and aren't charged. Nothing is
  estimated after a machine's last reading.
- Records may be in any order, except that one day's changes take effect in the order listed. A
  collection comes before all of that day's changes, so the machine may return to service that day.
- A machine that left service may return. If its counters were reset, or ran between two readings
  with no day in service, it has to be listed again under another serial.
- Names are compared exactly, so "Acme" and "ACME" are two customers.
- Records are refused as a whole for an unknown field, an unknown group, machine or model, a repeated
  group or machine, a change that's impossible on its date, a missing opening reading, readings that
  conflict or go back, pages with no day in service, corrections that overlap or cover no day, a
  contract that reaches December 31, 9999, or a total that doesn't fit in 64 bits.
- They're also refused for an amendment that's dated before its contract's start, gives neither term,
  or has the date of another in that contract. The last two are refused even after the last period,
  where any other amendment is accepted and changes nothing.
- They're also refused for a `collected` that's before its replacement's `date`, or for an entry that
  names a replaced machine, as `serial` or as `by`, before it's collected. An entry on the day of the
  replacement counts if it's listed after it. Both are refused even after the last period.
