# Notes

## Open questions
None.

## Rules that must always hold
1. Accepted and open filings together never exceed a license's quantity, over all runs on one record. An open filing is one that's queried or has no answer.
2. The parts of a split line add up exactly to its original quantity and value.
3. Among suitable licenses, the one that expires first is used first.
4. Goods that need a license are never filed without one that covers their product and origin and hasn't expired.
5. Only a rejection gives a quantity back, and it gives back exactly what the filing drew.
6. No consignment is filed twice in a run. With a record, none is filed again unless its last filing was rejected.
7. Unless the run is cut short, no consignment that's due to be filed is left unfiled if the remaining balances could cover it.
8. A run that's stopped by the deadline, Ctrl-C, SIGTERM or SIGHUP still reports all that it filed.
9. Whatever is reported as filed was sent to customs, however the run ends. A filing that's reported as interrupted may not have been.
10. With a record, nothing reaches customs before it's safe in the record, and the record opens however a run ends.
11. A run that's refused files nothing, and leaves the record as it was. If the disk fails a write and won't let it be taken back, the message says so.
12. Merging never changes a consignment's total quantity or value of any product from any origin.
13. Turning `--merge` on or off never by itself files a consignment again.
14. No run erases a record that was joined to its own. README.md gives the two cases that can't be noticed.
15. A run never goes ahead with a whole row hidden inside a cell.
16. No id with an invisible character is filed or drawn on, unless the record already has it.

## Other rules
- After a signal the program waits until its report has been read, and then ends by that signal. Only a second Ctrl-C ends it sooner, and that loses the report.
- At the deadline or a signal, a filing whose quantities are already drawn is still sent, but its answer isn't waited for.
- A consignment is filed whole or not at all, and holds nothing while it waits.
- A consignment doesn't wait for an earlier license that an open filing might give back, if a later license can cover it now.
- Consignments are tried in the manifest's order. One that doesn't fit lets later ones go ahead, and is tried before them again after a rejection. So who gets a scarce license can depend on when answers arrive, unless `--jobs` is 1.
- A filing whose answer doesn't come in time stays unanswered and isn't sent again, since customs may have accepted it.
- A license is good on its expiry date. The date of filing is fixed when the run starts.
- Of two licenses that expire on the same day, the one listed first is used first.
- Within a consignment, a line that has other licenses gives up an early one to a line that would otherwise be short.
- A split line's value is shared by quantity. Odd cents go to the parts that rounding cost the most, and then to the earlier part.
- Only the manifest says whether goods need a license. Goods that need none draw on none, even if one covers them, unless they're merged with a row that needs one.
- Ids, product codes and origins match whole, ignoring ASCII case and surrounding spaces, and are printed in capitals. So 0406 doesn't cover 0406.90.
- The record has an id if any of its filings used it, even a rejected one. A license's id doesn't excuse the same text as a consignment's, nor the other way around.
- Manifest rows with the same id are one consignment, wherever they stand. The report numbers lines within their consignment.
- With `--merge`, a sum that's too large for a row refuses the run, even if that consignment isn't due to be filed. Without it, such rows are only compared with the record as they stand.
- The record has the lines that were filed, and not the rows behind them. So rows that add up to a merged filing are no change, however they're divided, but one row that replaces several filed lines is a change.
- A header's cells can't hide a row either, and a lone CR in a cell counts as a line break.
- A license or an answer that's listed twice is refused, as is an answer for a consignment that isn't in the manifest.
- A rejected consignment that's due to be filed again, but is short, is reported with its shortfall and no filing number. `--refile` isn't remembered for the next run.
- A filing that the timeout, the deadline or a caught signal left unanswered stays "no answer from customs" in later runs. It's only "interrupted" if the end of its wait never reached the record.
- An amended license keeps its recorded filings, even if it no longer covers their goods. A license that only rejected filings used may be dropped.
- A decision that repeats a rejection keeps the first note.
- A seed gives a consignment the same answer in every run on the same manifest, even if it's filed again.
- An empty file isn't a record, and one that has been cut short is damaged. A run that's refused for its other files or options doesn't create a missing record.
- If a record is joined on during a run, that run's next write fails, and it ends as if the record couldn't be written.
- If the record can't be written during a run, the answers to filings that were already sent are still waited for and reported. The next run shows those filings as interrupted.
