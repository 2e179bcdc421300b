# Reviews

## 2027-01-08, an independent review

### What was tried
- Files: byte-order marks, CRs, stray and unclosed quotes, repeated columns, control characters in ids and notes, odd dates and numbers, the largest quantities and values, pipes and links.
- Runs: deadlines and signals on a busy ship, `nohup`, Ctrl-Z across a timeout, a full disk, a closed output and time zones.
- 4,000 random ships, with up to 12 lines in a consignment and 16 licenses, against a new model. It checked who is filed, the order of licenses, the odd cents and the shortfalls, and found no difference. Nor did `stet test --thorough --for 4m` find anything.
- Ships of 25,000 consignments with 1 to 1,000 licenses for each product, and one consignment of 40,000 lines.

### The bug, now fixed
**A run that's cut short could report consignments as filed though customs never got them.** Take 25,000 consignments, enough licenses, an answers file with no rows, so that customs accepts everything at once, and `--deadline 100ms`. Each consignment has to be either cleared or "the run ended before it was filed", since customs keeps nobody waiting. In 8 runs of 9, one was reported as "no answer from customs; holds 42 of L188, …", and the balances counted that as unanswered. SIGTERM did the same to as many as five consignments in one run. A broker would wait for that answer and not file it, while storage charges run.

### For the owner to decide
These were all seen, and the spec doesn't settle them. The owner has since decided: `--record` answers 1, 3 and 4, and the rest stay as they are.
1. Nothing is saved, so a second run files everything again, from full licenses. Both runs together can exceed a license.
2. A consignment doesn't wait for an earlier license that may come back. In the sample, BL-102 takes DAIRY-JUN just before DAIRY-MAR is given back.
3. A queried or timed-out filing holds its quantities to the end of the run, even if that keeps others out.
4. The report is the only record of what was filed. With `clear-ship … | tee saved`, Ctrl-C ends `tee` too, so `saved` is empty and the program can only say that the report is incomplete. `> saved` and `tee -i` are safe. An option that saves the report would close this.
5. Using the earliest license first can hold up a consignment. If EARLY covers tea and rice, and MID only tea, then tea that's listed first takes EARLY, and the rice is short while MID goes unused. Planning the whole ship at once would clear both, but would bend that rule.
6. For the same reason, the order of a consignment's rows can matter. Add LATE, for rice only, and put both goods in one consignment. Tea and then rice uses EARLY and LATE, and the other order uses EARLY and MID.
7. The manifest is taken at its word. A row that's pasted twice is filed as two lines, and `needs_license` of `no` clears goods that a listed license covers. Neither gives a warning.
8. Two unusual shapes of ship are slow, since the work grows with the square of their size.
   - Each rejection looks again at every license of every waiting consignment. With 25,000 consignments and 200 licenses for each of 5 products, that took 25 s of computing if a tenth were rejected, and 75 s if half were. With 10 licenses for each product it took 1 s and 2 s.
   - One consignment whose lines have to make room for each other took 1 s with 10,000 lines, and 15 s with 40,000. A deadline or a signal has to wait for that to end.
