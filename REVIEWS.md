# Reviews

## 2027-01-07, at 084e9bd
One small bug, in a date. I found no way to list or certify a file against the rules, given correct tables and decisions.

**Tried,** in the built program on a pseudo-terminal:
- Strikes: repeats, pastes, undo, a second list and its certificate, needs between struck and signed files, and removed rows.
- About 50 odd tables: line endings, encodings, stray quotes, repeated columns and rows, short rows, huge periods, and long, wide or control text.
- Decisions that were cut short, restored or reached through a link, two copies at once, a pipe, and midnight.
- 90 runs of 450 random keys, clicks, resizes and table changes, with no panic.
- Five towns of 100,000 files, with many holds, cases or needs. No step took 2 s.

### Bugs
1. **`s` can record a signature on the wrong day.**
   - Input: write a list and leave the program open. Just after midnight, or just after the computer wakes, press `s` and `y`.
   - Right answer: it's signed on the computer's date, as it is by `x`. NOTES.md says "Today is the computer's local date". A signature can't be undone, and its day goes on the certificate.
   - What it did: at 00:00:03 on 2027-01-08 it saved "signed 2027-01-07", and the certificate said so too. In a simulated sleep from 2027-03-01 to 2027-03-04, it saved "signed 2027-03-01". The top of the screen had the old date as well. It can happen for up to a minute, and releases no file too soon.

### For the owner to decide
I saw each of these. They follow the notes or the tables as written, so they aren't counted as bugs.

**A file can be listed that I meant to keep:**
1. **A new number ends a permanent keeping.** Keep `007` permanently, and let a spreadsheet turn it into `7`. After `r` it reads "Due", with no word of the old decision, and can be approved and listed. Should decisions that have lost their row be shown?
2. **A hold on a series misses a case whose series is mistyped.** Hold series `L-1`, and give case C1 the series `L1`. C1 stays, as "No period", but E1, which has C1 as its case and a period from its own closing, is listed.
3. **A mistyped series in a town's table drops a period.** With `B-1` for 3 years and `B-l` permanent, a B-1 file is listed. README.md warns of this. Should series that no file has be shown?
4. **Other placeholder dates are taken as real.** A file closed on 1753-01-01, 1601-01-01, 1904-01-01 or 1970-01-01 is due. A hold released on 1970-01-01 holds nothing.
5. **Ditto marks swallow a hold.** In a holds.csv typed by hand, the rows `Ash,F2,,",` and `Ash,F3,,",` are one valid row with a reason of two lines. F3 isn't held, and is listed. Should a line break in a hold be a mistake?
6. **An older backup forgets a strike.** Restore decisions from between `w` and `x`, and list 1 waits again, with no warning. `s` then releases the struck file, and `w` deletes the signed list's sheet and lists the struck file again. README.md's advice after a restore covers only destructions.
7. **Losing both decisions/ and has-decisions/** makes a permanent file due, with no warning, as README.md says.

**The record can mislead, or the work gets stuck:**

8. **A corrected title brings a destroyed file back.** Change `Invoices` to `invoices`, and F1 reads "Due", with no word that it was destroyed. It can go on a second certificate.
9. **A period that's lengthened after a signature keeps the file for good.** F1 closed in 2015 and was signed for in 2023, and then its 7 years became 10. In 2027 it still reads "Signed, keep it", as does the file that it needs. Neither can be approved or recorded under its title.
10. **The town can't always tell what a struck file needs.** The sheet says that such files have to stay, but shows a need only if it sets a date. If F1 needs F2 and the town crosses out F1, I have to record F2 as struck too. If those are the whole list, `x` refuses both answers, and `w` lists F1 again unless I take its approval back.
11. **Only a town's latest six lists show** on a screen of 24 rows, so older ones' counts of strikes can't be seen.
12. **In Lists, the selected town may not be the one I expect.** After `t`, the top line can say Bay while `w` writes Ash's list. If a reload finds a new town, the selection can move to another one.
