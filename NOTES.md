# Notes

## Open questions about the spec
None.

## Rules that must always hold
1. A file under a hold is never listed for destruction, and a hold on a case covers every file whose chain of cases leads to it.
2. A file that's needed by a file still being kept is never listed, however long the chain between them. That includes a file that reads "Signed, keep it", unless the same list releases both.
3. A file with a missing trigger date stays.
4. When several periods apply, the one ending latest wins. A file comes due the day after, and no sooner or later.
5. Nothing is listed unless I approved it, and nothing that I extended or kept permanently is listed against that decision.
6. A decision that the screen confirmed is never lost.
7. A mistake in my tables is shown to me, and never read as permission to destroy.
8. Neither a missing decisions file, a lost row, a stray `u` nor undoing another file's decision silently ends an extension or a permanent keeping.
9. A file is certified only if it reads "Signed off" by tables that were just read, and every file that needs it is destroyed or on that certificate.
10. A confirmed destruction is never lost, altered or recorded twice.
11. Recording a destruction changes no other file's date or status.
12. A certificate never overwrites another, and is never written without its record.
13. The approval that a town signed for is never taken back, and no decision is made or taken back on a destroyed file.
14. A struck file is never released by the list that it was struck from, and is listed again only after a new approval.
15. A signature and its strikes are saved together or not at all.
16. What's saved bears the computer's date at the key that saves it.
17. A file or series that's in my tables is never reported as missing.

## Other rules
- A file is being kept until it's on the same list as the file that it needs, or reads "Signed off" or "Destroyed". Being due isn't enough, since I may still extend it.
- A link to a case starts a period and passes on a hold, but doesn't mean that either file needs the other. A need is stated in the inventory's `needs` column.
- Links can't cross towns, which sign separately. A link to a file that the town doesn't have is refused, so use a hold in the other town.
- A file may go on the day after its period ends or its hold is released, and not on that day itself.
- Periods run from the trigger's own date, and don't wait for the end of a calendar or fiscal year.
- A series in a town's table that no file has isn't a mistake.
- An approval counts only if the file was due on the day it was given, by the facts as they now stand. So a hold or an extension that ends after it sends the file back to Due. If that hold's row is deleted, or the extension is taken back, the approval counts again.
- A hold doesn't pass from a file to its own case, or on from a file that's only needed by a held one. A file's reasons give the hold and the case through which it came: each case that the hold names, or else the one that's nearest to it.
- Only a file that's due can be approved. Any file that isn't destroyed or already permanent can be extended or kept permanently, even if its town has signed for it.
- An extension by years adds to the file's own last day, or runs from today if that has passed or isn't known. An extension to a date that has passed is refused. So is one that doesn't outlast the file's periods, holds and extensions whose ends are known.
- A decided file keeps its row until the tab is opened again. Tabs list the earliest date first, apart from Destroyed, and a file that comes due while the program is open is added at the end.
- If the disk reports an error after a change has reached it, the change stands, and the screen warns that it may not survive a power cut. "Not saved" means that the change wasn't made.
- Nothing is saved over a town's decisions if their file has changed since it was loaded, or can't be read. Reload first. If the file goes missing while its decisions are loaded, the next decision saves them all again.
- For `u`, choosing another row or tab with the mouse counts as a key since the decision or the record, and Ctrl-L and Ctrl-Z don't. Nor do those two cancel its question, and Ctrl-C still quits there.
- `u` asks about an extension even if it has run out. It doesn't ask about a decision that it would refuse to take back.
- A decision that's taken back stays in decisions/, with the date.
- On a signed file, `u` takes back only an extension or a permanent keeping. On a retitled row, it stops at an approval that was signed for under the old title, and at any decision about a destroyed file.
- A period that would end on a day that its month lacks ends on that month's last day. One that would end after 9999 never ends.
- A file with no series, or one that isn't in its town's table, stays. That isn't a mistake that stops loading.
- Mistakes that stop loading include a missing holds.csv, a repeated file number, a file that closed or whose permit ends before it opened, and a link or a hold that names an unknown file, series or town. So keep a destroyed file's row for as long as a file that's still kept names it. Without its link to a case, that file can come due too soon, or lose a hold.
- Every bad date in a row is shown, even if the row has another mistake, so long as the row can be split into its cells.
- Reading goes on after a row with the wrong number of cells or a stray quote. It stops, and says so, at a bad heading, an open quote or a CR with no LF. After any of those, or if a table's file can't be read, nothing is called missing from that table, and the other tables are still checked.
- A row that can be split has its number or series even if it's a mistake, as with a misspelled town or `7 yrs`. Other names are still called missing then. A row whose number is blank stands for no file.
- The computer's clock is trusted, so an approval counts on the day that it gave, even one in the future.
- Towns, file numbers, series and headings are compared without regard to case or spare spaces.
- In a town's table, a series with a semicolon is a mistake. So are two series that differ only in their kind of space or dash, or in a hidden character.
- Decisions follow a file's number, and have no effect once that leaves the inventory, though an extension or a permanent keeping that's in force stops loading then. Approvals and signatures also need the same title, so a retitled file has to be decided again.
- A kept file that has lost its row is one mistake, which gives the latest decision that keeps it. It's shown before any mistakes in the tables. Its number is shown in capitals, since decisions are saved without regard to case.
- Decisions that have no town stop loading, and so does a marker in has-decisions/ whose decisions are missing, whether or not its town still has a table.
- A town has at most one unsigned list. Replacing it removes its file from lists/ and uses a new number, and the new sheet cancels every list since the town last signed. If it goes out of date, its file stays as written, and every tab says to recall it.
- A list is signed for all its files but those that are struck, and neither a signature nor a strike can be undone. Signing changes no file's date, so a signed-off file that's still in the inventory goes on counting toward the dates of those that it needs. So does a destroyed one, with its holds and cases.
- A struck file is still being kept, so a signature is refused if it would release a file that a struck one needs (rule 2). Strike that file too, or write a new list.
- A strike takes back every approval under the file's number, whatever its title, except one that an earlier list was signed for. Extensions and permanent keepings stand, and `u` still takes those back.
- A file's reasons give every strike under its number, even once it's approved or signed for again, with the old title if it has been retitled.
- A signed-off file reads "Signed, keep it" while a hold, a period, a decision or another file keeps it, and also if its periods hadn't run on the day of the signature. That other file may be a signed one that's being kept itself. Once it's destroyed, it reads "Gone but wanted" instead, and keeps other files just the same.
- Nothing that a "Signed, keep it" file needs is listed or signed for, unless all that keeps it is files on that same list. An approved file names the one that it waits for.
- A new file with the number and title of a signed-off or destroyed one is taken for that file, and joins the queue only once it has a new title. A signature never lapses.
- A chain of needs runs through destroyed files, so `d` on one file waits for every other file behind it. A file that needs itself doesn't wait for itself.
- `y` records nothing if a file has come to read "Signed off" since `d` in Lists, just as if one no longer does. The order of the rows doesn't matter.
- A method or a witness is kept as one line with single spaces. One with nothing visible in it is blank.
- A certificate's number is the next after the town's last, skipping any whose sheet is already in certificates/, as after a backup was restored.
- `c` never replaces a sheet that has other words, since that may be another certificate. Move it away first. `c` also saves the town's decisions again before it writes, and writes nothing if it can't.
- A certificate keeps the name that its town had on the day. Its file in certificates/ takes the town's present name.
- Destroyed has the latest day first, and within a day and a town, the latest certificate. A search there goes by the number, title and series that were recorded. A file with no row reads "Destroyed".
- Only one copy of the program can have a folder open. Today is the computer's local date, in the time zone that it had when the program started.
