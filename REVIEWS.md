# Reviews

## 2027-01-08, an independent review

### What was tried
- Files: byte-order marks, CRs, stray and unclosed quotes, repeated columns, control characters in ids and notes, odd dates and numbers, the largest quantities and values, pipes and links.
- Runs: deadlines and signals on a busy ship, `nohup`, Ctrl-Z across a timeout, a full disk, a closed output and time zones.
- 4,000 random ships, with up to 12 lines in a consignment and 16 licenses, against a new model. It checked who is filed, the order of licenses, the odd cents and the shortfalls, and found no difference. Nor did `stet test --thorough --for 4m` find anything.
- Ships of 25,000 consignments with 1 to 1,000 licenses for each product, and one consignment of 40,000 lines.

### The bug, now fixed
**A run that's cut short could report consignments as filed though customs never got them.** Take 25,000 consignments, enough licenses, an answers file with no rows, so that customs accepts everything at once, and `--deadline 100ms`. Each consignment has to be either cleared or "the run ended before it was filed", since customs keeps nobody waiting. In 8 runs of 9, one was reported as "no answer from customs; holds 42 of L188, …", and the balances counted that as unanswered. SIGTERM did the same to as many as five consignments in one run. A broker would wait for that answer and not file it, while storage charges run.

### For the owner to decide
These were all seen, and the spec doesn't settle them. The owner has since decided: `--record` answers 1, 3 and 4, and the rest stay as they are.
1. Nothing is saved, so a second run files everything again, from full licenses. Both runs together can exceed a license.
2. A consignment doesn't wait for an earlier license that may come back. In the sample, BL-102 takes DAIRY-JUN just before DAIRY-MAR is given back.
3. A queried or timed-out filing holds its quantities to the end of the run, even if that keeps others out.
4. The report is the only record of what was filed. With `clear-ship … | tee saved`, Ctrl-C ends `tee` too, so `saved` is empty and the program can only say that the report is incomplete. `> saved` and `tee -i` are safe. An option that saves the report would close this.
5. Using the earliest license first can hold up a consignment. If EARLY covers tea and rice, and MID only tea, then tea that's listed first takes EARLY, and the rice is short while MID goes unused. Planning the whole ship at once would clear both, but would bend that rule.
6. For the same reason, the order of a consignment's rows can matter. Add LATE, for rice only, and put both goods in one consignment. Tea and then rice uses EARLY and LATE, and the other order uses EARLY and MID.
7. The manifest is taken at its word. A row that's pasted twice is filed as two lines, and `needs_license` of `no` clears goods that a listed license covers. Neither gives a warning.
8. Two unusual shapes of ship are slow, since the work grows with the square of their size.
   - Each rejection looks again at every license of every waiting consignment. With 25,000 consignments and 200 licenses for each of 5 products, that took 25 s of computing if a tenth were rejected, and 75 s if half were. With 10 licenses for each product it took 1 s and 2 s.
   - One consignment whose lines have to make room for each other took 1 s with 10,000 lines, and 15 s with 40,000. A deadline or a signal has to wait for that to end.

## 2027-01-08, a second review, of the record and merging

### What was tried
- 6,000 random runs, ten days to a record, against a new model. They had 1 to 8 jobs, `--merge` on and off, rows that were shuffled, divided or changed, decisions, refiling and expiring licenses. It checked who is filed or refused, the lines, the parts' sums, the balances and the report's tables, and found no difference.
- 200 runs of a busy ship on a record, with a deadline or with SIGKILL, Ctrl-C, SIGTERM or SIGHUP at a random moment. The record always opened, nothing was filed twice, and each report counted what the record had gained.
- Records reached by a link, a pipe or a folder; moved, replaced, emptied or full during a run; joined together; and made by 20 runs at once. Also a closed or full output.
- The largest quantities and values, merged, split and read back from the record, and odd characters in ids and notes.
- Size: 25,000 consignments on a record with 1 to 25,000 jobs (5 s at most), a twelfth such ship on one record (1 s), 25,000 licenses (9 s), and one consignment of 100,000 rows (under 2 s).

### The bug, now fixed
**Two records joined into one file are accepted, and the second is erased without a word.** It takes a broker who joins the files by hand, and README.md does say not to edit a record. But it also says that a damaged one is refused.

Take the license `L,P,IN,100,2027-12-31`, an answers file with no rows, and `--date 2027-03-01`.
1. Clear the manifest `A,P,IN,30,1,yes` with `--record b`, and `B,P,IN,60,1,yes` with `--record c`.
2. To have both ships on one record, run `cat c >> b`.
3. Run the manifest `C,P,IN,70,1,yes` with `--record b`.

The right answer is exit 2, with nothing filed and b as it was, since a file that isn't a record, or is a damaged one, is refused. Counting both ships, and finding C 60 short, would be safe too.

The program exits with 0, clears C, shows 100 of L as accepted, and removes B's filing from b. Customs has now accepted 160 on a license for 100. With B's manifest in step 3, it files B a second time.

### For the owner to decide
These were all seen, and look deliberate. The owner has since decided that they stay as they are.
1. Merged rows that disagree on `needs_license` can hold up a consignment. Take 40 that say `no` and 70 of the same goods that say `yes`, with a license for 100. They clear without `--merge`, and are "10 short" with it. The ticket would keep the first row's `no`, and file all 110 with no license. This was the open question in NOTES.md.
2. Dividing a row is no change, even for a broker who never uses `--merge`. If customs rejects one row of 60 with "declare each container", and the broker makes it two of 30, it isn't filed again. Nor is it if one of the new rows says `no`. The report only repeats the old rejection, and doesn't suggest `--refile`.
3. Nothing says that a record is new. If the file has been moved, or its name is mistyped, the whole ship is filed again from full licenses. An older copy that's put back is also taken at its word.
4. If the record fails during a run, answers that came after that are only in that run's report. The next run calls those filings interrupted, and the broker has to settle them in `--decisions`.
5. A license is only known by its id. If an id is used again for other goods, the old filings still count against it.
6. With `--merge`, a row that's pasted twice no longer shows as a second line. It just makes the merged line larger.

## 2027-01-09, a third review, of what the first two left

### What was tried
- Files as people and spreadsheets write them: ditto and inch marks, thousands separators, other ways to write a number, extra and repeated columns, other encodings, invisible characters, one manifest inside another, and files cut short.
- Options that are repeated or extreme, closed standard streams, and the report sent to the record or piped into another run.
- 967 runs of the built program on a new or a used record, each with an error, SIGKILL, SIGTERM or Ctrl-C at one chosen call to the file system. The next run always worked, nothing was filed twice, and a refused run left the record as it was. Slow syncs cost no answer its `--timeout`.
- Jobs: one rejection that frees 50 consignments, 100 rejections at the same moment, one answer that never comes, and 25,000 filings at once with a short timeout. Each took the time that it should, and no answer that came in time was lost.
- 200 lines split among up to 3,000 licenses with tied dates, and read back with the licenses shuffled. The order and the odd cents were those of a new model.
- Size: 25,000 decisions with as many `--refile` options, licenses for 25,000 products, and a consignment of a million lines read back from the record. Each took under 2 s.

### Bugs
No new bug was found. The second review's bug was still there, and has since been fixed.

### For the owner to decide
These were all seen, and the spec doesn't settle them. None gave a warning. The owner has since decided: 1, 2, 3 and 5 now refuse the run, and the rest stay as they are.
1. Two lone quotes hide the rows between them. Give a manifest a last column, `description`, and four consignments, A to D. Put a ditto mark (`"`) there for B and for C. The run says "Cleared 3 of 3" and exits with 0, and C is neither filed nor mentioned. Ditto marks in the notes of `--decisions` lose a decision in the same way. Such a file is valid CSV, with a cell of two lines, so refusing it would also refuse real descriptions that have several lines.
2. Of an option that's given twice, only the last counts. With the second review's two records, `--record c --record b` ignores c and clears C, so customs has accepted 160 on a license for 100. With `--decisions monday --decisions tuesday`, Monday's filings stay open.
3. An invisible character makes a new id. If A was accepted, and the next manifest has A with a left-to-right mark (U+200E) after it, as pasted text can, then it's filed again, and the report shows it as plain A. A license that's listed again with a zero-width space after its id is drawn on twice.
4. A manifest that's cut short at the end of a row is filed as it stands. If that left out a row of a consignment that's then accepted, every run of the full manifest on that record is refused, and no decision can undo it. The way on is to take that row out, or give it another id.
5. A value of `1.200` is filed as 1.20, though README.md allows only two decimal places, and a European carrier means 1,200 by it. `1.005`, and a quantity of `1.000`, are refused.
6. `--deadline` only starts once the files have been read. With a manifest that came through a pipe after 3 s, a run with `--deadline 1s` still filed it, and ended after 3.5 s.
7. The first review's slow rejections can also happen with few licenses, if `--jobs` is very large. Take 12,500 filings on 10 licenses, which are rejected over 3 s, and then 12,500 consignments that each need those licenses and also have a line that none covers. That took about 50 s of computing with 25,000 jobs, and 3 s with 500. More ordinary ships of that size took 9 to 15 s, and 1 s. A deadline still stops it on time.
