# Reviews

## 2027-01-08, at 2018c18: no bug found

### What was tried
- 5,000 random fleets, with up to three `--billed` files, against a separate day-by-day model. They had
  every kind of history entry, late collections, returns, several entries on one day, amendments,
  expiry, dated corrections, month-end starts, changed customers and tied settlements. Both refused
  the same 1,361. For the rest, each period's pages and charges, the credits and the recounts agreed.
- Odd dates, numbers and names, repeated and misplaced fields, and the largest counts and contracts.
  Files that were empty, cut short, doubled, deeply nested, linked or piped, and a full output device.
- Lopsided fleets: 100,000 machines in one group, 50,000 departments or customers, a chain of 100,000
  replacements, and ten years of daily moves, readings and corrections. None took over 11 seconds.
- The library from another project, with settlements that were saved, edited and read back.

### For the owner to decide
Each of these follows README.md or NOTES.md, but could cost someone money. The examples change
demo/collection.json, where Acme's charges are 41.00 and M is collected on February 11. "Corrected"
means with a factor of 0.5 for CX, which credits Acme 18.45.

1. **Renaming a customer refunds all of their charges.** Change Acme to ACME, and give the original as
   `--billed`. Acme is credited 41.00, and the only sign is ACME's shortfall of 41.00, which is never
   collected. Should a group whose customer differs be pointed out, as a recounted machine is?
2. **A missing last reading drops pages with no warning.** Corrected, and without M's reading of
   February 11, the credit is 9.45. Only `--detail` and `--json` show that M was last read 20 days
   before it left. Should days in service after a last reading be pointed out?
3. **Pages printed out of service can be charged to a customer.** Replace M's last reading with 910 on
   March 1, after 500 test pages in the workshop. Acme's charges are 91.00, with no warning. With both
   readings, the records are refused. A spare's test pages do the same, but README.md warns only of
   those. Likewise, if M's 410 is read on April 1, after it joined Birch on March 1, Birch is charged
   12.20 for Acme's pages. Should a machine that isn't read when it leaves be pointed out?
4. **A later resettlement can't cover more periods.** Corrected, January alone credits 13.95. Three
   months with that file as `--billed` are refused. Leaving it out credits 18.45, and editing its
   `periods` to match credits 0.00, while 4.50 is due. How should a running contract be resettled?
5. **The files are taken for all that was paid.** Resettling the corrected records, with their own
   earlier file left out, pays the 18.45 again. And if invoices of 21.00 were raised to 41.00 and that
   shortfall was collected, the corrected records credit 0.00 where 18.45 is due.
6. **A model that's spelled two ways is only partly corrected.** Corrected, and with N a CX too, the
   credit is 26.95. With N a "cx", it's 18.45, with no warning.
7. **A machine that awaits collection has no allowance,** which is NOTES.md's open question. Retire N
   on February 1, and drop its later readings. M's 100 pages that month cost 10.00, though its old
   allowance would have covered them.

## 2027-01-08, at c66e8df: no bug found in a second look

### What was tried
- 2,000 fleets built from known daily printing, across a leap day, with late collections. Each
  department's pages and odd cents were right, as were the unsettled pages. The tables of credits and
  periods agreed with `--json`.
- The same fleets, with few readings, written another way: shuffled, with readings doubled, a correction
  cut in two, and moves and amendments that change nothing. No figure changed.
- Seven resettlements in a row of each, with new factors and departments. Each department's credits
  added up to its original invoices less its share of the customer's lowest settlement.
- Names with control characters, wide letters or right-to-left text, other encodings, numbers with
  exponents or in quotes, escaped field names, and misused options. Each was read rightly or refused.
- A file of 1.2 GB took 12 seconds. Five years of 20,000 machines took 20 with 24 `--billed` files, and
  21 with a separate correction for every day, against 2.4 with one for every week.

### For the owner to decide
These too follow README.md and NOTES.md, and are numbered after the seven above. "The demo" is
demo/records.json. The other examples change demo/collection.json, as above.

8. **Lost or mistyped records are refunded with no warning if the machine's total stays the same.**
   Each of these has the original as `--billed`, and lists no machine as recounted. Putting the records
   right later gives only a shortfall, so the money is never recovered. Should a machine be pointed
   out when its counted pages change kind, period or group?
   - The demo without A's reading of February 1 credits Birch 10.10. Acme has a shortfall of 8.60.
   - The demo without A's move credits Birch all of its 16.50. Acme has a shortfall of 15.00.
   - With M's black and color counts swapped, Acme is credited 36.90 of its 41.00, and nobody has a
     shortfall to hint at it.
9. **Settling only the later periods loses the pages that were carried into them.** That's the third
   way around item 4, and it's wrong too. The demo credits Acme 5.00. January alone credits 0.00, and
   so do two periods with a `start` of February 1. A contract that's renewed under another group's name
   can't keep its pages either. Should a contract be able to give an opening balance?
10. **A fix has one date for a whole model.** Say that N is a CX that arrived already fixed, and CX's
    factor is 0.5 until February 11, when M leaves. N's pages are corrected too, and Acme is credited
    23.13 where 18.45 is due. Listing N under another model's name gives 18.45, but README.md doesn't
    suggest it. Should a correction be able to name machines?
11. **A correction that touches no page is accepted with no warning.** With CX's factor of 0.5, and an
    `until` of 2025-02-11 typed for 2026-02-11, Acme is credited 0.00 where 18.45 is due. A mistyped
    model is refused. Should a correction that's outside every period be pointed out?
