# Notes

## Rules that must always hold
1. Reclassifying pages never changes a machine's total page count.
2. Each page is counted once, in the group and department that its machine belonged to when it was
   printed, and draws on that group. A replaced machine belongs to its group until it's collected, and
   is charged for no day after that unless it returns to service.
3. A warranty replacement inherits the old machine's allowance and never adds a second one, even while
   both machines are in service.
4. Every prepaid page is used once, expires, or is still carried forward. None is used after it's due
   to expire, none expires early, and nobody pays for extra pages while unexpired ones of that kind
   are left.
5. A customer is credited exactly what they overpaid, and a credit is never a demand for money. However
   often the records are revised or periods are added, their credits add up to exactly their original
   invoices less their lowest settlement.
6. The departments' credits add up to the customer's, to the cent.
7. Changing factors or terms, or adding periods, never by itself lists a machine as recounted or
   shifted. If none is listed, each group has the same pages of each kind, before correction, in each
   of the last earlier file's periods.
8. An amendment or a resize never changes a period that ended before its date. Neither they nor expiry
   ever change how many pages of each kind a department printed in a period.

## Other rules
These are the ones that neither SPEC.md nor README.md gives.

### Allowances
- Black and color have an allowance each, and a price each. Neither covers the other's pages.
- A later period's allowance never covers an earlier period's extra pages.
- A machine's allowance goes with it when it moves, and unused pages stay behind. A resized machine
  keeps its group and department.
- After a replacement, the allowance moves, changes or ends with the new machine alone. While the old
  one awaits collection it brings none, and prints from its group's pool.
- Pages expire in the last period as in any other. Those that a correction gives back expire as if they
  had never been used.

### Pages
- A reading on the day of a move, a period's end or a correction's date makes the split exact.
- A machine is corrected by its own model's factor, even if it replaced another model.
- Half a reclassified page counts as black, and fractions are carried through a machine's whole life.
- Pages outside their group's periods are reported as unsettled, and aren't charged.

### Money
- Only charges for extra pages are resettled. The prepaid fee never is, so unused pages are never
  refunded, whether or not they expire.
- Prices and factors have up to six decimal places. Half a cent of a period's charge is rounded up.
- A charge is shared by the pages of that kind that each department printed in that period, and an odd
  cent that departments have an equal claim to is charged to the first by name. So a department with no
  faulty machine can gain or lose too, and a department's credit can be negative.

### Records
- Records may be in any order, except that one day's changes take effect in the order listed. A
  collection comes before all of that day's changes.
- A machine that left service may return. If its counters were reset, or ran between two readings
  with no day in service, it has to be listed again under another serial.

### Refusals
- Records are refused as a whole for an unknown field, an unknown group, machine or model, a repeated
  group or machine, a change that's impossible on its date, a missing opening reading, readings that
  conflict or go back, pages with no day in service, corrections that overlap or cover no day, a
  contract that reaches December 31, 9999, or a total that doesn't fit in 64 bits.
- An amendment or a history entry that breaks a rule is refused even after the last period, where any
  other amendment is accepted and changes nothing.
- On the day of its replacement, a machine awaits collection only for the entries that are listed after
  that one.
- If an earlier file has fewer periods than the one before it, the refusal names the shorter file.
- `compare` refuses a settlement that lists a group twice.
