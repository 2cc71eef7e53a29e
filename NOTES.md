# Notes

## Open questions about the spec
None.

## Rules that must always hold
1. A file under a hold is never listed, and a hold on a case covers every file whose chain of cases leads to it.
2. A file that's needed by one still being kept is never listed or signed for, however long the chain between them. A file is being kept until it's on the same list, or reads "Signed off" or "Destroyed". So a due file and a struck one both count, and so does one that reads "Signed, keep it", unless that list releases it.
3. A file with a missing trigger date stays. When several periods apply, the one ending latest wins. A file comes due the day after its periods, holds and extensions end, and no sooner or later.
4. Nothing is listed unless I approved it, and nothing that I extended or kept permanently is listed against that decision.
5. A decision that the screen confirmed is never lost. Neither a missing decisions file, a lost row, a stray `u` nor undoing another file's decision silently ends an extension or a permanent keeping.
6. A mistake in my tables is shown to me, and never read as permission to destroy. A file or series that's in them is never reported as missing.
7. A signature and its strikes are saved together or not at all. A struck file is never released by that list, and is listed again only after a new approval.
8. The approval that a town signed for is never taken back, and no decision is made or taken back on a destroyed file.
9. A file is certified only if it reads "Signed off" by tables that were just read, and every file that needs it is destroyed or on that certificate.
10. A confirmed destruction is never lost, altered or recorded twice, and changes no other file's date or status.
11. A certificate never overwrites another, and is never written without its record.
12. What's saved bears the computer's local date at the key that saves it, in the time zone that the program started in.

## Other rules
**Tables**
- **Names.** Towns, numbers, series and headings are compared without regard to case or spare spaces. Decisions and strikes follow a file's number. Approvals, signatures and records also need the same title, so a retitled file is decided again, and a new file with a signed one's number and title is taken for it.
- **Periods.** One runs from its trigger's own date, and not from the end of a year. It ends on a month's last day if that month lacks its day, and never if that's after 9999. A file with no series, or one that its town's table lacks, stays.
- **Links.** They can't cross towns. A case isn't a need, in either direction. A hold doesn't pass from a file to its own case, or on from a file that's only needed by a held one. A signed or destroyed file's row still counts for others, so keep it while a kept file names it.
- **What's a mistake.** These stop loading: a missing table, a repeated number, an unknown town, a link or a hold that names an unknown file or series, decisions that have no town, and a marker that has no decisions. So do a file that closed or whose permit ends before it opened, and the placeholders: any date before 1600, 1899-12-30, 1899-12-31 and 1900-01-01. In a town's table, so do a series with a semicolon, and two that differ only in a kind of space or dash or a hidden character.
- **Which mistakes are shown.** Kept files' lost rows come first, each once, with its number in capitals and the latest decision that keeps it. Every bad date in a row that can be split is shown. Reading goes on after a stray quote or the wrong number of cells. It stops, and says so, at a bad heading, an open quote or a CR with no LF. After any of those, or if a table can't be read, nothing is called missing from it, and the others are still checked. A row that can be split has its number or series even if it's a mistake, unless that's blank.

**Decisions**
- **Approving.** Only a due file can be approved. An approval counts only if the file was due on its day, by the facts as they now stand. So a hold or an extension that ends later sends the file back to Due, and the approval counts again if that's deleted or taken back.
- **Keeping.** Any file that isn't destroyed or already permanent can be extended or kept permanently, even once it's signed for. Years add to its own last day, or run from today if that has passed or isn't known. An extension is refused if it has passed, or doesn't outlast the known ends of the file's periods, holds and extensions.
- **`u`.** Straight after a decision it takes that one back and selects its file, and straight after a record it refuses. Any other key ends that, as does choosing another row or tab with the mouse. Otherwise it takes back the selected file's latest decision, which stays in decisions/ with the date. If that's a permanent keeping or an extension, even one that has run out, it names it and asks, and any key but `y` just cancels. Ctrl-L and Ctrl-Z never count as keys here, and Ctrl-C still quits. It refuses, without asking, whatever rule 8 protects, even under an old title.
- **Saving.** Only one copy of the program can have a folder open. Nothing is saved over decisions that have changed since they were loaded, or can't be read. If their file has gone, the next decision saves them all again. "Not saved" means that the change wasn't made. One that reached the disk before an error stands, with a warning that it may not survive a power cut. An older folder gets its markers when it's opened, and every tab warns if one can't be written.

**Lists and certificates**
- **Lists.** `w`, `s` and `x` read the tables again. A town has at most one unsigned list. Replacing it removes its sheet and uses a new number, and the new sheet cancels every list since the town last signed. If it goes out of date, its sheet stays, and every tab says to recall it.
- **Signatures.** One never lapses, and changes no date. A signed file reads "Signed, keep it" while a hold, a period, a decision or another file keeps it, or if its periods hadn't run on the day of the signature. Once it's destroyed it reads "Gone but wanted" instead, and keeps others just the same. An approved file names the one that it waits for.
- **Strikes.** They have to be some of the list's files and not all, and the sheet stays as it was sent. A strike takes back every approval under the file's number, except one that an earlier list was signed for, and leaves its other decisions. The file's reasons give every strike from then on, with the old title if it has changed.
- **Records.** `d` in Lists names the files that read "Signed, keep it" as left out. `d` on one file waits for every other that needs it, even through destroyed files. The tables are read at `d` and at `y`, and nothing is recorded if the files differ in anything but their order. A method or a witness is kept as one line with single spaces, and has to have something visible.
- **Certificates.** One takes the next number after the town's last whose sheet isn't there. It keeps the name that its town had on the day, though its file takes the present one. `c` saves the town's decisions again first, and writes nothing if it can't, or if the sheet has other words.

**The screen**
- **Rows.** Tabs have the earliest date first. A decided file keeps its row until the tab is opened again, and one that comes due meanwhile is added at the end. Destroyed has the latest day first, and within a day and a town, the latest certificate. It shows each file as it was recorded, and one with no row reads "Destroyed".
- **Search.** `/` finds part of a number or a title, or the whole of a series, and opens a tab that has a match. A destroyed file is found by what was recorded.
- **Reasons.** A hold gives the case through which it came: each one that the hold names, or else the nearest.
