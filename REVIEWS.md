# Reviews

## 2027-01-07, at 084e9bd
One small bug, in a date. I found no way to list or certify a file against the rules, given correct tables and decisions.

**Tried,** in the built program on a pseudo-terminal:
- Strikes: repeats, pastes, undo, a second list and its certificate, needs between struck and signed files, and removed rows.
- About 50 odd tables: line endings, encodings, stray quotes, repeated columns and rows, short rows, huge periods, and long, wide or control text.
- Decisions that were cut short, restored or reached through a link, two copies at once, a pipe, and midnight.
- 90 runs of 450 random keys, clicks, resizes and table changes, with no panic.
- Five towns of 100,000 files, with many holds, cases or needs. No step took 2 s.

### Bugs
1. **`s` can record a signature on the wrong day.**
   - Input: write a list and leave the program open. Just after midnight, or just after the computer wakes, press `s` and `y`.
   - Right answer: it's signed on the computer's date, as it is by `x`. NOTES.md says "Today is the computer's local date". A signature can't be undone, and its day goes on the certificate.
   - What it did: at 00:00:03 on 2027-01-08 it saved "signed 2027-01-07", and the certificate said so too. In a simulated sleep from 2027-03-01 to 2027-03-04, it saved "signed 2027-03-01". The top of the screen had the old date as well. It can happen for up to a minute, and releases no file too soon.

### For the owner to decide
I saw each of these. They follow the notes or the tables as written, so they aren't counted as bugs.

**A file can be listed that I meant to keep:**
1. **A new number ends a permanent keeping.** Keep `007` permanently, and let a spreadsheet turn it into `7`. After `r` it reads "Due", with no word of the old decision, and can be approved and listed. Should decisions that have lost their row be shown?
2. **A hold on a series misses a case whose series is mistyped.** Hold series `L-1`, and give case C1 the series `L1`. C1 stays, as "No period", but E1, which has C1 as its case and a period from its own closing, is listed.
3. **A mistyped series in a town's table drops a period.** With `B-1` for 3 years and `B-l` permanent, a B-1 file is listed. README.md warns of this. Should series that no file has be shown?
4. **Other placeholder dates are taken as real.** A file closed on 1753-01-01, 1601-01-01, 1904-01-01 or 1970-01-01 is due. A hold released on 1970-01-01 holds nothing.
5. **Ditto marks swallow a hold.** In a holds.csv typed by hand, the rows `Ash,F2,,",` and `Ash,F3,,",` are one valid row with a reason of two lines. F3 isn't held, and is listed. Should a line break in a hold be a mistake?
6. **An older backup forgets a strike.** Restore decisions from between `w` and `x`, and list 1 waits again, with no warning. `s` then releases the struck file, and `w` deletes the signed list's sheet and lists the struck file again. README.md's advice after a restore covers only destructions.
7. **Losing both decisions/ and has-decisions/** makes a permanent file due, with no warning, as README.md says.

**The record can mislead, or the work gets stuck:**

8. **A corrected title brings a destroyed file back.** Change `Invoices` to `invoices`, and F1 reads "Due", with no word that it was destroyed. It can go on a second certificate.
9. **A period that's lengthened after a signature keeps the file for good.** F1 closed in 2015 and was signed for in 2023, and then its 7 years became 10. In 2027 it still reads "Signed, keep it", as does the file that it needs. Neither can be approved or recorded under its title.
10. **The town can't always tell what a struck file needs.** The sheet says that such files have to stay, but shows a need only if it sets a date. If F1 needs F2 and the town crosses out F1, I have to record F2 as struck too. If those are the whole list, `x` refuses both answers, and `w` lists F1 again unless I take its approval back.
11. **Only a town's latest six lists show** on a screen of 24 rows, so older ones' counts of strikes can't be seen.
12. **In Lists, the selected town may not be the one I expect.** After `t`, the top line can say Bay while `w` writes Ash's list. If a reload finds a new town, the selection can move to another one.

## 2027-01-07, at e9cf86f
A second look at the same code, so the findings above still stand, and the numbers go on from theirs. Two small bugs, both in refusing a table. Neither loses data or releases a file.

**Tried,** in the built program on a pseudo-terminal:
- 60 random offices of three towns, with shuffled rows and columns and mixed spellings, against a model written apart from the code. Every list and certificate had the right files, 1,476 in all.
- What's said about mistakes, and what the screen shows after a reload fails.
- Keys that follow a refusal, a record or a reload, clicks behind a dialog, and screens down to 40 by 12.
- 15 odd town names, odd paths to the folder, time zones, one office inside another, two towns that share a table by a link, and a folder replaced or a town removed while open.
- 40 kills while approving, a closed terminal and a write that ran out of room. No confirmed approval was lost.
- 300 towns, and 12 lists of 100,000 files (58 MB of decisions). No step that I timed took 1.5 s.

### Bugs
2. **One broken row hides the mistakes below it, and has good holds reported as mistakes.**
   - Input: an inventory of F1 to F5. F2's title is `Garage, 12 Elm St` and F4's is `Shed, 4 Elm St`, both without quotes, and F5 closed on `2005-13-01`. holds.csv has `Ash,F3,,Lawsuit,`. Start the program, or press `r`.
   - Right answer: rows 3, 5 and 6 of the inventory are shown, since README.md says "If a table has mistakes, each is shown with its row". The hold isn't, since F3 is there.
   - What it did: it showed only the first of the three, and didn't say that it had stopped reading. Then it said "holds.csv, row 2: files names F3, which isn't among Ash's files", under "Mend these and reload". That's false, and invites me to remove a good hold. A need on F3 is reported in the same way. So is the hold if one of the inventory's headings is misspelled, and a hold on a series whose only row says `7 yrs`.
3. **Two extra columns with the same heading stop loading.**
   - Input: a good inventory.csv with two more columns, both called `Notes`. The same goes for holds.csv with `Notes` and `notes`, or with two headings that are just a space.
   - Right answer: it loads, as it does with `Notes` and `Box`. README.md says that other columns "are ignored".
   - What it did: it loaded nothing, and said "two columns have the same name, on line 1", without saying which.

### For the owner to decide
I saw each of these. They follow README.md and NOTES.md as written, so they aren't counted as bugs.

**I could destroy a file that has to stay:**

13. **A failed reload leaves no lasting warning.** F1 is signed for. Add a good hold on it, and a second hold with a mistyped number. `r` shows the mistake, but after Esc the screen is as before, and F1 reads "Signed off". `d` refuses, though by then the file may be shredded. Should every tab warn until a reload succeeds?
14. **`d` says "No file is left out" when a signed file has been retitled or removed.** List 1 is signed for F1, F2 and F3. Correct F2's title and put a hold on it. `d` in Lists offers 2 files with those words, and F2's reasons no longer mention the signature. The signed sheet still has F2. If its row is removed instead, it's in no tab and on no certificate. Should `d` name such files?
15. **A table that has lost its last rows loads with no warning.** Cut an unreleased hold off the end of holds.csv, and `w` lists its file on the approval from before the hold. Cut off the row of a permanent file that needs F1, and `w` lists F1 in the same way. "What it can't notice" in README.md doesn't have this. Should a hold that vanishes unreleased be shown?
16. **A permit may end before its file was opened.** A file opened on 2025-03-01, with `2006-03-01` typed for `2026-03-01`, is listed as "Due since 2012-03-02". The sheet doesn't show when it was opened. The same slip in `closed` is a mistake. Should this be one?

**A permanent keeping can be lost or refused:**

17. **`u` can end a permanent keeping that I didn't mean to touch.** Record F1 by `d` in Signed off, and press `u` to take that back. The selection has moved to F2, which was kept permanently, so F2 now reads "Signed off". The screen does say so. But if `d` on a permanent file is refused and I type on, as in `Burned`, the `u` ends the keeping and the `r` clears the message. Should `u` ask first, unless the decision was just made?
18. **`p` is refused while a date is 9999-12-31.** A file whose permit ends then reads "Permanent", and `p` says "it's already kept permanently". Once the real end is filled in, the file can be due. Should `p` be recorded anyway?
