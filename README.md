# Keep or Destroy

Keep or Destroy is a terminal program for a records officer who serves several towns. It reads each town's table of how long files must be kept, an inventory and a table of holds. It then shows the files that have come due, with the dates behind each. You approve a file's destruction, extend its period or keep it permanently. Each town gets a list to sign, and each destruction gets a certificate.

## Try it
Run these commands from this folder. They open a copy of the sample.

    stet build
    cp -r sample tmp/office
    tmp/main tmp/office

This is the screen on 2027-01-07, in a terminal of 80 by 24:

```
 Keep or Destroy                                                     2027-01-07
 Due 10   Approved 0   Staying 10   Signed off 0   Destroyed 0   Lists
────────────────────────────────────────────────────────────────────────────────
Town       File        Title                         Earliest   Status
Ashby      EX-4        Boundary maps                 2018-10-24 Due            ┃
Ashby      BP-104      Garage, 12 Elm St             2019-04-03 Due            ┃
Ashby      IN-77       Foundation check, 12 Elm St   2019-04-03 Due            ┃
Brookfield C-2019      Clerk's letters for 2019      2021-07-01 Due            ┃
Ashby      AP-2016     Invoices for 2016             2024-01-01 Due            ┃
Brookfield L-33        Harbor Cafe liquor license    2024-06-01 Due            ┃
Brookfield K-12        Library roof contract         2024-10-01 Due            ┃
Brookfield CE-5        Junk cars, 4 Ridge Rd         2025-02-15 Due            ┃
Brookfield CP-5        Neighbor's complaint          2025-02-15 Due
╭ EX-4 (Boundary maps) ────────────────────────────────────────────────────────╮
│ Due since 2018-10-24.                                                        │
│   Keep through  Because                                                      │
│ ▶ 2018-10-23    L-2 Case exhibits: 3 years after case LC-4 closes            │
│                 (2015-10-23)                                                 │
│                                                                              │
│                                                                              │
│                                                                              │
╰──────────────────────────────────────────────────────────────────────────────╯

a approve  e extend  p permanent  u undo  enter why  / find  ? keys  q quit
```

1. Press `a` to approve EX-4.
2. Press → five times to reach Lists, and then `w`. That writes Ashby's list.
3. Press `s` and `y` to record that Ashby has signed it.
4. Press `d`. Type `Shredded` and Enter, then `Town clerk` and Enter, and press `y`. That records the destruction, and writes its certificate.
5. Press `q` to quit, and read the two sheets:

       cat tmp/office/lists/Ashby-1.txt tmp/office/certificates/Ashby-1.txt

## A day's work
The arrows change the tab and the row, Enter shows all of a file's reasons, and `?` lists the keys. Every change is saved at once.

1. In **Due**, press `a` to approve a file, `e` to extend it or `p` to keep it permanently. `u` takes a decision back.
2. In **Lists**, choose a town and press `w`. Print the list and send it.
3. When it comes back signed, press `s` **before you destroy anything**. If the town has crossed files out, press `x` instead and type their numbers, separated by semicolons. The signature is refused if a file may no longer go, and `w` then replaces the list.
4. Press `r` to reload the tables, and destroy only what reads "Signed off". A file reads "Signed, keep it" if something has come to keep it since.
5. Press `d` as the files are destroyed. In **Lists** it takes all of the town's files that read "Signed off", and in **Signed off** it takes one. Print the certificate, and sign it with the witness. In **Destroyed**, `c` writes it again.

A signature, a strike and a record of destruction can't be undone.

## The folder
You keep three kinds of table, as CSV in UTF-8. Every column below has to be there, in any order. Others are ignored, so long as no two have the same heading. Dates are like 2019-06-30, and an unknown one is left blank. In the inventory and the holds, semicolons separate several values in a cell.

| Table | Column | What it has |
|-|-|-|
| `schedules/TOWN.csv` | series, title | A kind of file. Give it a row for each period that applies. |
| | keep | `7 years`, `18 months`, `90 days` or `permanent` |
| | after | `opened`, `closed`, `permit ends` or `case closes` |
| `inventory.csv` | town, file, title | The file's town, its number there and its title |
| | series | One or more of the town's series |
| | opened, closed, permit_ends | Dates, left blank if they aren't known |
| | cases | Its related cases, which are files too. `case closes` waits for the last of their `closed` dates, and a hold that covers one of them covers this file too. |
| | needs | Files that must be kept as long as this one is |
| `holds.csv` | town, files, series | What's held. With no files and no series, it's the whole town. |
| | reason, released | Why, and the hold's last day, left blank until it's known |

If a table has mistakes, each is shown with its row, and nothing is loaded. Mending one may bring up others.

The program writes `decisions/`, `has-decisions/`, `lists/` and `certificates/` beside the tables, so back those up with them. The record of each destruction is in `decisions/`.

## If a kept file's number changes
A file that's kept permanently, or extended through today or later, has to keep its row. If its town's inventory no longer has its number, as when a spreadsheet turns `007` into `7`, that's a mistake, and nothing is loaded until you put the row back. To renumber it on purpose:
1. Have both rows in the inventory, the old number and the new, and press `r`.
2. Make the same decision about the new one, by `p` or `e`.
3. Select the old one, and press `u` and `y` for each extension or keeping that it has.
4. Remove the old row, change any holds, cases and needs that name it, and press `r`.

If the file really has to leave the inventory, do just the last two. Any other decision may lose its row.

## If decisions are lost, or a town changes
Once a town has saved decisions, it gets a marker such as `has-decisions/Ash.txt`, and nothing loads without `decisions/Ash.json`. Quit before you do any of these:
- **To get lost decisions back,** restore the town's file in `decisions/` from your latest backup.
- **To start a town afresh,** delete its files in `decisions/` and `has-decisions/`. All its approvals, extensions, permanent keepings, signatures, strikes and destructions are forgotten.
- **To rename a town,** rename its files in `schedules/`, `decisions/`, `has-decisions/`, `lists/` and `certificates/`, and change its name in the inventory and the holds.
- **To retire a town,** move those files out of the folder, and remove its rows from the inventory and the holds.

## Known limits
**A file that should stay can be listed or destroyed in these ways:**
- After a reload fails, the screen shows the old tables with no lasting warning, so a file that you've just held may still read "Signed off". Destroy nothing until `r` succeeds.
- `d` says "No file is left out" even if a signed file has been retitled or removed. That file is still on the signed sheet, and may be held, so go by the screen.
- A table that has lost its last rows loads with no warning, and their holds and needs are gone.
- Ditto marks (`"`) in two rows of holds.csv join them into one, and the second hold is lost.
- A mistyped series isn't a mistake. With B-l for B-1 in a town's table, its files go without that period. A case with a mistyped series stays, but a hold on the series misses it and the files that name it.
- Other placeholders, such as 1753-01-01 and 1970-01-01, are taken as real dates. They make a file due, or release a hold. So can a mistyped date that's still in order.
- `p` is refused while a date of 9999-12-31 makes a file read "Permanent". Press it once the real date is in, or the file can come due.
- Decisions that are restored from an older backup, or edited by hand, load with no warning. A strike that they lack is forgotten, so `s` releases the struck file, and `w` deletes the signed sheet and lists the file again. After a restore, check the signed lists and `certificates/` against the screen.
- Lost decisions go unnoticed if their marker is lost too, or was never made.
- If a number passes to another file, its extension or permanent keeping goes with it, and not with the file that you meant.
- The computer's clock is trusted. One that's ahead makes files due too soon, and an approval given then outlasts any hold that ends before that date.

**The record can mislead, or the work can get stuck, in these:**
- If you correct a destroyed file's title, even in its capitals, it reads "Due" again and can go on a second certificate.
- If a period is lengthened past the day of a signature, that file and those that it needs read "Signed, keep it" for good. They can't be approved or recorded under their titles.
- A list shows a need only if it sets a date, so a town may strike a file and not one that it needs. You then have to strike both. If that's the whole list, take back the first one's approval and write a new list.
- In Lists, the keys act on the selected town, which may not be the one that `t` shows, and may change when a reload finds a new town. Only its latest six lists fit on a screen of 24 rows.
- Two columns with the same heading stop loading, even if they're extra ones, and the mistake doesn't say which.

## What's proved
These rules hold for any input, unless the program stops on an internal error. They start from tables that have been split into rows, and from the date at the top of the screen.

- Every hold reaches each file that it names, and each file whose chain of cases leads to one of those. A file gets the dates, links and periods that its row gives, and a blank date stays missing.
- A file's earliest date is the day after the last of its periods, holds and extensions ends, unless a file that needs it is kept longer.
- A file is chosen for a list only if you approved it after its periods, holds and extensions had ended, nothing of its own keeps it today, and every file that needs it is on that list or was signed for and has no reason of its own to stay. A signature is recorded only if that's still true, by tables that were just read again, of each file in the inventory that it releases.
- A signature and its strikes are in one save, and a struck file needs a new approval before it's listed again.
- A file is certified only if it reads "Signed off" by tables that were just read again, and every file that needs it is destroyed or on that certificate. No file goes on a second certificate under the same number and title, and no certificate is written without its record or over another file.
- The screen confirms a decision, a signature or a destruction only after it's saved. No save drops a decision that was loaded, or changes a signed list or a record.
- Nothing loads while a file that's kept permanently, or extended through today, has no row.

`stet prove --list-claims` gives the exact claims, which also cover smaller rules.

## What's only tested
Reading the folder is only tested: splitting the CSV, matching names, reading periods, giving each file its own row and each town its own files and decisions, and finding mistakes and lost decisions. So is everything that you see and type: the keys, the questions, the search, the reasons, the words on lists and certificates, and the use of the computer's date at each key.

Tests also check that a removed or retitled file stops a signature, that a hold covers no more than it should, that fair requests are accepted, and that what's saved survives crashes, power cuts and a failing disk. One compares the whole path from the tables to the sheets with a plain model, and another runs a town of 100,000 files.

To run it all, use `stet prove --thorough` and `stet test --thorough --scripts`. NOTES.md has the finer rules, and AGENTS.md has a map of the code.
