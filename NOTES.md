# Notes

## Open questions
- Should balances carry over from one run to the next? The spec doesn't ask for it, and the simulated customs ends with the run, so nothing is saved. Each run starts from the quantities in the license file.
- Should a consignment wait for an earlier license that an unanswered filing might give back? It doesn't: if a later license can cover it, it's filed at once, since storage charges are coming. So a rejection can leave an early license unused.
- Who answers a query? A person has to, so a queried filing stays unanswered for the rest of the run, keeps its quantities, and is reported as held up.
- REVIEWS.md has more for the owner to decide, such as whether to save the report, and whether to plan the whole ship at once.

## Rules that must always hold
1. Accepted and unanswered filings together never exceed a license's quantity.
2. The parts of a split line add up exactly to its original quantity and value.
3. Among suitable licenses, the one that expires first is used first.
4. Goods that need a license are never filed without one that covers their product and origin and hasn't expired.
5. Only a rejection gives a quantity back, and it gives back exactly what the filing drew.
6. No consignment is filed twice.
7. Unless the run is cut short, no consignment is left unfiled that the remaining balances could cover.
8. A run that's stopped by the deadline, Ctrl-C, SIGTERM or SIGHUP still reports all that it filed.
9. Whatever is reported as filed was sent to customs, however the run ends.

## Other rules
- After a signal the program waits until its report has been read, and then ends by that signal. Only a second Ctrl-C ends it sooner, and that loses the report.
- At the deadline or a signal, a filing whose quantities are already drawn is still sent, but its answer isn't waited for.
- A consignment is filed whole or not at all, and holds nothing while it waits. A rejected one isn't filed again.
- Consignments are tried in the manifest's order. One that doesn't fit lets later ones go ahead, and is tried before them again after a rejection. So who gets a scarce license can depend on when answers arrive, unless `--jobs` is 1.
- A filing whose answer doesn't come in time stays unanswered and isn't sent again, since customs may have accepted it.
- A license is good on its expiry date. The date of filing is fixed when the run starts.
- Of two licenses that expire on the same day, the one listed first is used first.
- Within a consignment, a line that has other licenses gives up an early one to a line that would otherwise be short.
- A split line's value is shared by quantity. Odd cents go to the parts that rounding cost the most, and then to the earlier part.
- Only the manifest says whether goods need a license. Goods that need none draw on none, even if one covers them.
- Ids, product codes and origins match whole, ignoring ASCII case and surrounding spaces, and are printed in capitals. So 0406 doesn't cover 0406.90.
- Manifest rows with the same id are one consignment, wherever they stand. The report numbers lines within their consignment.
- A license or an answer that's listed twice is refused, as is an answer for a consignment that isn't in the manifest.
