# Notes

## Open questions
None.

## Rules that must always hold
An open filing is one that's queried or has no answer.

1. Accepted and open filings together never exceed a license's quantity, over all runs on one record. Only a rejection gives a quantity back, and it gives back exactly what the filing drew.
2. The parts of a split line add up exactly to its original quantity and value, and merging never changes a consignment's total quantity or value of any product from any origin.
3. Goods that need a license are never filed without one that covers their product and origin and hasn't expired. Among those, the one that expires first is used first.
4. No consignment is filed twice in a run. With a record, none is filed again unless its last filing was rejected, and never just because `--merge` was turned on or off.
5. Unless the run is cut short, no consignment that's due to be filed is left unfiled if the remaining balances could cover it.
6. A run reports all that it filed, even if it's stopped by the deadline, Ctrl-C, SIGTERM or SIGHUP. Whatever it reports as filed was sent to customs, unless it's reported as interrupted.
7. With a record, nothing reaches customs before it's safe in the record, and the record opens however a run ends.
8. A run that's refused files nothing, and leaves the record as it was. One that's refused for its other files or options doesn't create a missing record. If the disk fails a write and won't let it be taken back, the message says so.
9. No run erases a record that was joined to its own. README.md gives the two cases that can't be noticed.
10. A run never goes ahead with a whole row hidden inside a cell, even a header's. A lone CR in a cell counts as a line break.
11. No id with an invisible character is filed or drawn on, unless a filing in the record used it, even a rejected one. A license's id doesn't excuse the same text as a consignment's, nor the other way around.

## Other rules

### Reading the files
- Ids, product codes and origins match whole, ignoring ASCII case and surrounding spaces, and are printed in capitals. So 0406 doesn't cover 0406.90.
- Manifest rows with the same id are one consignment, wherever they stand. The report numbers lines within their consignment.
- The manifest is taken at its word. A row that's pasted twice counts twice, and goods that it says need no license draw on none, even if one covers them, unless they're merged with a row that needs one.
- A license or an answer that's listed twice is refused, as is an answer for a consignment that isn't in the manifest.
- With `--merge`, a sum that's too large for a row refuses the run even if that consignment isn't due to be filed.

### Assigning licenses
- A consignment is filed whole or not at all. It holds nothing while it waits, and doesn't wait for an earlier license that an open filing might give back, if a later one can cover it now.
- Consignments are tried one by one, in the manifest's order. One that doesn't fit lets later ones go ahead, and is tried before them again after a rejection. So who gets a scarce license can depend on when answers arrive, unless `--jobs` is 1.
- A license is good on its expiry date, and the date of filing is fixed when the run starts. Of two that expire on the same day, the one listed first is used first.
- Within a consignment, a line that has other licenses gives up an early one to a line that would otherwise be short.
- A split line's value is shared by quantity. Odd cents go to the parts that rounding cost the most, and then to the earlier part.

### Waiting and stopping
- A filing whose wait is ended by the timeout, the deadline or a caught signal isn't sent again, since customs may have accepted it. It stays "no answer from customs" in later runs, and is only "interrupted" if the end of its wait never reached the record.
- The deadline starts once the files have been read. At the deadline or a signal, a filing whose quantities are already drawn is still sent, but its answer isn't waited for.
- After a signal the program waits until its report has been read. Only a second Ctrl-C ends it sooner, and that loses the report.
- A seed gives a consignment the same answer in every run on the same manifest, even if it's filed again.

### On a record
- The record has the lines that were filed, and not the rows behind them. So rows that add up to a filed line are no change, however they're divided, but one row that replaces several filed lines is a change. Rows that are too large to add up are only compared as they stand.
- A rejected consignment that's due to be filed again, but is short, is reported with its shortfall and no filing number. `--refile` isn't remembered for the next run.
- An amended license keeps its recorded filings, even if it no longer covers their goods. A license that only rejected filings used may be dropped.
- A decision that repeats a rejection keeps the first note.
- An empty file isn't a record.
- A join during a run counts as a failed write. If a write fails, the answers to filings that were already sent are still waited for and reported. The next run shows those filings as interrupted.
