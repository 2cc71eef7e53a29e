# Keep or Destroy

A records disposal queue for an officer who serves several towns. It works out each file's earliest destruction date from closing events, linked cases and holds, and shows the chain of dates behind it. You approve destruction, extend the period or keep the file permanently, and each town gets a list to sign. Then you record each destruction, and get a certificate for it.

    stet build
    cp -r sample tmp/office
    tmp/main tmp/office

```
 Due 10   Approved 0   Staying 10   Signed off 0   Destroyed 0   Lists
Town       File        Title                         Earliest   Status
Ashby      BP-104      Garage, 12 Elm St             2019-04-03 Due
Ashby      IN-77       Foundation check, 12 Elm St   2019-04-03 Due
╭ IN-77 (Foundation check, 12 Elm St) ─────────────────────────────────────────╮
│ Due since 2019-04-03.                                                        │
│   Keep through  Because                                                      │
│ ▶ 2019-04-02    Needed by BP-104 (Garage, 12 Elm St)                         │
│                 └ BP-104: B-1 Building permits: 6 years after the permit     │
│                   ends (2013-04-02)                                          │
│   2016-06-14    B-2 Inspections: 5 years after closing (2011-06-14)          │
╰──────────────────────────────────────────────────────────────────────────────╯
```

## A day's work
1. In **Due**, press `a` to approve a file, `e` to extend it or `p` to keep it permanently. Each is saved at once. Straight after a decision, `u` takes that one back and selects its file again. At any other time it takes back the selected file's latest decision. If that's an extension or a permanent keeping, it names it and asks for `y`, and any other key just cancels.
2. In **Lists**, choose a town and press `w`. Print the list, such as `lists/Ashby-1.txt`, and send it.
3. When it comes back signed, press `s` **before you destroy anything**. The tables are read again, and the list is refused if a file on it may no longer go. Then `w` replaces it.
   - If the town has crossed files out, press `x` instead. Type their numbers, separated by semicolons, then Enter and `y`. The rest are checked as for `s` and signed for. It's refused if a struck file needs one of the rest, so strike that one too.
   - A struck file goes back to **Due** unless something else keeps it, and needs a new approval for a later list. Its reasons give the list and the day. The sheet stays as it was sent. **A strike can't be undone.**
4. Destroy only what reads "Signed off" after `r`. If a hold or anything else has come to keep a file since, it reads "Signed, keep it", and the files that it needs wait too. If the town changes its mind, press `e` or `p` on the file in **Signed off**. `u` takes that back, but never the approval that was signed for.
5. Press `d` as the files are destroyed. In **Lists** it takes all of the town's files that read "Signed off", and names those that are left out. In **Signed off** it takes one file, once all that need it are destroyed. Type the method and the witness, and press `y`. The tables are read again at `d` and at `y`, and nothing is recorded if the files have changed. **A record can't be undone,** and `u` straight after one says so.
6. Print the certificate, such as `certificates/Ashby-1.txt`, and sign it with the witness.

**Destroyed** keeps each file as it was recorded, even once its row has left the inventory. There `c` writes the file's certificate again, as you'll need to if the screen said that it wasn't written. A file reads "Gone but wanted" if something would now keep it, and its reasons say what.

The arrows change the tab and the row. Enter shows all of a file's reasons, `/` finds files, `t` shows one town, `r` reloads the tables, `?` lists the keys and `q` quits.

## The folder
You keep three kinds of table, as CSV in UTF-8. sample/ has one of each. Every column below has to be there, in any order. Others are ignored, so long as no two have the same heading. Dates are like 2019-06-30, and in the inventory and the holds, semicolons separate several values in a cell.

| Table | Column | What it has |
|-|-|-|
| `schedules/TOWN.csv` | series, title | A kind of file. Give it a row for each period that applies. |
| | keep | `7 years`, `18 months`, `90 days` or `permanent` |
| | after | `opened`, `closed`, `permit ends` or `case closes` |
| `inventory.csv` | town, file, title | The file's town, its number there and its title |
| | series | One or more of the town's series |
| | opened, closed, permit_ends | Dates, left blank if they aren't known |
| | cases | Its related cases, which are files too. `case closes` waits for the last of their `closed` dates, and a hold that covers one of them covers this file too. |
| | needs | Files that must be kept as long as this one is |
| `holds.csv` | town, files, series | What's held. With no files and no series, it's the whole town. |
| | reason, released | Why, and the hold's last day, left blank until it's known |

If a table has mistakes, each is shown with its row, and nothing is loaded. Where the rest of a table can't be read, as after a quote that's never closed, the mistake says that it wasn't checked. While part of a table can't be read, nothing is called missing from it, so mending one mistake may bring up others.

A file can't close, nor its permit end, before it was opened. The placeholders that exports write for an unknown date are mistakes too: any date before 1600-01-01, and 1899-12-30, 1899-12-31 and 1900-01-01. Leave an unknown date blank.

The program writes `decisions/`, `has-decisions/`, `lists/` and `certificates/` beside the tables, so back those up with them. The record of each destruction is in `decisions/`.

## If a kept file's number changes
A file that's kept permanently, or extended through today or later, has to keep its row. If its town's inventory no longer has its number, as when a spreadsheet turns `007` into `7`, that's a mistake, and nothing is loaded until you put the row back. To renumber it on purpose:
1. Have both rows in the inventory, the old number and the new, and press `r`.
2. Make the same decision about the new one, by `p` or `e`.
3. Select the old one, and press `u` and `y` for each extension or keeping that it has.
4. Remove the old row, change any holds, cases and needs that name it, and press `r`.

If the file really has to leave the inventory, do just the last two. Any other decision may lose its row.

## If decisions are lost, or a town changes
Once a town has saved decisions, it gets a marker such as `has-decisions/Ash.txt`, and nothing loads without `decisions/Ash.json`. A folder from an earlier version gets its markers when it's first opened. If a marker can't be written, every tab says so. Quit before you do any of these:
- **To get lost decisions back,** restore the town's file in `decisions/` from your latest backup.
- **To start a town afresh,** delete its files in `decisions/` and `has-decisions/`. All its approvals, extensions, permanent keepings, signatures, strikes and destructions are forgotten.
- **To rename a town,** rename its files in `schedules/`, `decisions/`, `has-decisions/`, `lists/` and `certificates/`, and change its name in the inventory and the holds.
- **To retire a town,** move those files out of the folder, and remove its rows from the inventory and the holds.

## Known limits
**A file that should stay can be listed or destroyed in these ways:**
- After a reload fails, the screen shows the old tables with no lasting warning, so a file that you've just held may still read "Signed off". Destroy nothing until `r` succeeds.
- `d` says "No file is left out" even if a signed file has been retitled or removed. That file is still on the signed sheet, and may be held, so go by the screen.
- A table that has lost its last rows loads with no warning, and their holds and needs are gone.
- Ditto marks (`"`) in two rows of holds.csv join them into one, and the second hold is lost.
- A mistyped series isn't a mistake. With B-l for B-1 in a town's table, its files go without that period. A case with a mistyped series stays, but a hold on the series misses it and the files that name it.
- Other placeholders, such as 1753-01-01 and 1970-01-01, are taken as real dates. They make a file due, or release a hold. So can a mistyped date that's still in order.
- `p` is refused while a date of 9999-12-31 makes a file read "Permanent". Press it once the real date is in, or the file can come due.
- Decisions that are restored from an older backup, or edited by hand, load with no warning. A strike that they lack is forgotten, so `s` releases the struck file, and `w` deletes the signed sheet and lists the file again. After a restore, check the signed lists and `certificates/` against the screen.
- Lost decisions go unnoticed if their marker is lost too, or was never made.
- If a number passes to another file, its extension or permanent keeping goes with it, and not with the file that you meant.
- The computer's clock is trusted. One that's ahead makes files due too soon, and an approval given then outlasts any hold that ends before that date.

**The record can mislead, or the work can get stuck, in these:**
- If you correct a destroyed file's title, even in its capitals, it reads "Due" again and can go on a second certificate.
- If a period is lengthened past the day of a signature, that file and those that it needs read "Signed, keep it" for good. They can't be approved or recorded under their titles.
- A list shows a need only if it sets a date, so a town may strike a file and not one that it needs. You then have to strike both. If that's the whole list, take back the first one's approval and write a new list.
- In Lists, the keys act on the selected town, which may not be the one that `t` shows, and may change when a reload finds a new town. Only its latest six lists fit on a screen of 24 rows.
- Two columns with the same heading stop loading, even if they're extra ones, and the mistake doesn't say which.

## What's proved
These hold for any input, unless the program stops on an internal error. "Today" is the date at the top of the screen. That it's the computer's date at every key, even just after midnight or a sleep, is only tested.

**Reading the tables,** from the point where they've been split into rows:
- Every hold reaches each file that it names by number, series or town, and each file whose chain of cases leads to one of those, however long it is. It ends on the day that its row gives.
- If a hold names an unknown town, nothing is loaded. The same goes for an unknown file or series, but that's only tested.
- A file gets the dates, cases and needs in its row, and every period that the town's table has for each of its series.
- No file that's loaded closed, or has a permit that ends, before it was opened.
- A blank date stays missing. A placeholder, or text that isn't a date, is never used as a file's date or a hold's. Which dates are placeholders is only tested.

**Dates and lists,** for any files, holds, links and decisions:
- The files that are chosen for a list have no hold in force, have run all their periods, have no missing trigger date, and aren't extended or kept permanently. Each was approved under its present title, after its periods, holds and extensions had ended.
- Any file that needs a listed one, through however long a chain, is on the list too, or was already signed for. In that case its periods had run by the signature, and no period, hold or decision keeps it today.
- A list is recorded as signed only if the two rules above still hold for its files, apart from any that are struck. That covers the files that are still in the inventory under the same title. That a removed or retitled file stops the signature is only tested.
- Both writing and signing work from tables that have just been read again. When the check before signing finds a file that may not go, it's right.
- Writing a list signs nothing, and deletes no sheet but that of an unsigned list. That it never writes over an older sheet is only tested.
- The screen releases a list's files only after its signature was accepted and saved.
- A file's status is "Signed off" only if its periods had run when its town signed, no period, hold or decision keeps it today, and every file that needs it is "Signed off" or "Destroyed".
- A file's earliest date is exactly the day after the last of its periods, holds and extensions ends, unless a file that needs it is kept longer. Then it's the latest date of the files that need it.
- Files that need each other in a ring come due once nothing else keeps them, and are chosen together once they're all approved and no other kept file needs them. A signed file in the ring doesn't stop that, if nothing else keeps it.

**Strikes:**
- A signature and its strikes are in one save, from tables that have just been read again. It strikes exactly the list's files whose numbers were given, and signs for the rest only if they may go while the struck ones stay. The screen confirms it only after that save.
- The signature doesn't cover a struck file, and no later save changes that list.
- A strike takes back every approval under the file's number, and changes no other decision. Only the approvals of an earlier file with that number stay, if it was signed for or destroyed.
- No later save brings such an approval back, so a struck file needs a new one before it's listed again.
- The numbers that you type pass their check exactly when there's at least one, all are on the list, and a file is left to sign for. Splitting them at the semicolons is only tested.

**Decisions:**
- A decision that was recorded is always found under its file's number, until it's taken back. A new decision takes none back, and taking back undoes just that file's latest.
- The screen confirms an approval, an extension or permanent keeping only after a save that includes it has succeeded, and an undo only after a save has succeeded.
- Nothing is loaded unless every file that's kept permanently, or extended through today or later, has its number in its town's inventory. The wording of that mistake, and that no other decision stops loading, are only tested.
- By itself, `u` takes back only an approval, or else acts on the row that was just decided. That any other key ends "just decided", and that the question needs `y`, are only tested.
- No save drops or alters a decision that was loaded, except to mark it as taken back. None changes a signed list, or takes back an approval that was signed for.
- Each save comes after a check that the decisions on the disk haven't changed.
- Only the code that saves decisions, markers, lists and certificates writes to the disk.
- After a save succeeds, the program makes the town's marker in `has-decisions/`, or else has a warning for you. That the marker reaches the disk, and the warning the screen, is only tested.

**Destructions:**
- A file is put on a certificate only if it reads "Signed off" by tables that have just been read again, and every file that needs it, through any chain, is destroyed or on that certificate. The record has exactly the files that were offered, with the method and the witness that it was given.
- No save drops or alters a record that was loaded, or certifies a file that one already has. None adds or takes back a decision under a destroyed file's number and title.
- A row reads "Destroyed" or "Gone but wanted" exactly when a record has its number and title. A record changes no file's date or status, except to mark its own files as destroyed.
- The screen confirms a destruction only after its record was saved. A certificate is written only from a record that has just been saved, and never over another file.

## What's only tested
- **Before the proofs start:** finding the tables and decisions in the folder and giving each town its own; marking an older folder, and refusing one whose decisions are missing; splitting CSV into rows, and a cell at its semicolons; matching names whatever their case and spaces, and refusing series that only look alike; and reading a period such as `7 years`.
- **Between them:** that each row of the inventory is paired with its own file, that the file reaches its town as it was read, that a mistake in a town's table or the inventory stops loading, and that a hold covers no more than it should.
- **Mistakes:** that every bad row is shown with its number, that an unchecked part is said to be, and that nothing in the tables is called missing.
- **After they stop:** the words on the printed list, and that it has every file that was chosen; the wording of the reasons; the screen and its keys, including which file `u` acts on and the last day of an extension by years; that no file reads "Signed, keep it" without cause; that the check before a save notices a change, which it can't if that comes during the save; and that what's saved reads back, through crashes, power cuts and a failing disk.
- **Certificates:** their numbers, dates and words, including each file's series and list; that `c` gives the same words; and the Destroyed tab's order, search and reasons.
- **Strikes:** what the reasons and Lists say of them, and that the sheet is left as it was.
- **Refusals:** which decisions are refused, which file a refused `d` names, and that good tables, fair decisions, fair strikes and fair destructions are accepted.

One test compares the whole path from CSV to the printed list and certificate with a plain model. It has two towns, periods in days, months and years, every kind of hold, and files that are struck, retitled, removed or put back. Another runs a town of 100,000 files, where a decision takes 0.1 to 0.2 s, striking 89,999 about half a second and recording 45,000 as destroyed about a second, and a hold around a ring of 100,000 cases.
