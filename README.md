# Keep or Destroy

A records disposal queue for an officer who serves several towns. It works out each file's earliest destruction date from closing events, linked cases and holds, and shows the chain of dates behind it. You approve destruction, extend the period or keep the file permanently, and each town gets a list to sign.

    stet build
    cp -r sample tmp/office
    tmp/main tmp/office

```
 Due 10   Approved 0   Staying 10   Signed off 0   Lists
Town       File        Title                         Earliest   Status
Ashby      BP-104      Garage, 12 Elm St             2019-04-03 Due
Ashby      IN-77       Foundation check, 12 Elm St   2019-04-03 Due
╭ IN-77 (Foundation check, 12 Elm St) ─────────────────────────────────────────╮
│ Due since 2019-04-03.                                                        │
│   Keep through  Because                                                      │
│ ▶ 2019-04-02    Needed by BP-104 (Garage, 12 Elm St)                         │
│                 └ BP-104: B-1 Building permits: 6 years after the permit     │
│                   ends (2013-04-02)                                          │
│   2016-06-14    B-2 Inspections: 5 years after closing (2011-06-14)          │
╰──────────────────────────────────────────────────────────────────────────────╯
```

## A day's work
1. In **Due**, press `a` to approve a file, `e` to extend it or `p` to keep it permanently. `u` takes back the selected file's latest decision. Each is saved at once.
2. In **Lists**, choose a town and press `w`. Print the list, such as `lists/Ashby-1.txt`, and send it.
3. When it comes back signed, press `s` **before you destroy anything**. The tables are read again, and the list is refused if a file on it may no longer go. Then `w` replaces it.

The arrows change the tab and the row. Enter shows all of a file's reasons, `/` finds files, `t` shows one town, `r` reloads the tables, `?` lists the keys and `q` quits.

## The folder
You keep three kinds of table, as CSV in UTF-8. sample/ has one of each. Every column below has to be there, in any order, and others are ignored. Dates are like 2019-06-30, and semicolons separate several values in a cell.

| Table | Column | What it has |
|-|-|-|
| `schedules/TOWN.csv` | series, title | A kind of file. Give it a row for each period that applies. |
| | keep | `7 years`, `18 months`, `90 days` or `permanent` |
| | after | `opened`, `closed`, `permit ends` or `case closes` |
| `inventory.csv` | town, file, title | The file's town, its number there and its title |
| | series | One or more of the town's series |
| | opened, closed, permit_ends | Dates, left blank if they aren't known |
| | cases | Its related cases, which are files too. `case closes` waits for the last of their `closed` dates. |
| | needs | Files that must be kept as long as this one is |
| `holds.csv` | town, files, series | What's held. With no files and no series, it's the whole town. |
| | reason, released | Why, and the hold's last day, left blank until it's known |

If a table has mistakes, each is shown with its row, and nothing is loaded. The program writes `decisions/` and `lists/` beside the tables, so back those up with them.

## What's proved
These hold for any files, holds, links and decisions, once they've been read:
- The files that are chosen for a list have no hold in force, have run all their periods, have no missing trigger date, are approved, and aren't extended or kept permanently. Any file that needs one of them is on the list too, or was already signed for.
- If a list passes the check before signing, all of that is still true of the files that it names.
- A file's own date is exactly the day after the last of its periods, holds and extensions ends. Its date is never earlier than that of a file that needs it, and is put off only if a file that needs it is kept at least as long.

## What's only tested
Reading the tables, which includes finding the files that a hold covers and the rows for a series. Finding a file's decisions, and when an approval lapses. That files which need each other in a ring come due and get listed, and that a sound list passes its check. The wording of the reasons, the printed list, the screen and its keys. Saving, through crashes and power cuts. One test compares the whole path from CSV to the printed list with a plain model, and another runs a town of 100,000 files, where a decision takes about 0.1 s.
