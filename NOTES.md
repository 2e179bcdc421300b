# Notes

## Open questions
- Should balances carry over from one run to the next? The spec doesn't ask for it, and the simulated customs ends with the run, so nothing is saved. Each run starts from the quantities in the license file.
- Should a consignment wait for an earlier license that an unanswered filing might give back? It doesn't: if a later license can cover it, it's filed at once, since storage charges are coming. So a rejection can leave an early license unused.

## Rules that must always hold
1. Accepted and unanswered filings together never exceed a license's quantity.
2. The parts of a split line add up exactly to its original quantity and value.
3. Among suitable licenses, the one that expires first is used first.
4. Goods that need a license are never filed without one that covers their product and origin and hasn't expired.
5. Only a rejection gives a quantity back, and it gives back exactly what the filing drew.
6. No consignment is filed twice.
7. Unless the run is cut short, no consignment is left unfiled that the remaining balances could cover.
