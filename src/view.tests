// These tests type into the view with no terminal, on a copy of the sample.
import io
import system { FakeDisk }
import ./cells
import ./helpers {
  ash_row, chain_of_cases, date, f1_needs_f2, three_files, with_own_titles, write_ash,
}
import ./office_helpers {
  add_hold, certificate, mistakes_at_start, open_folder, open_sample, with_three_listed,
  with_three_signed,
}
import ./screen_helpers { Screen, down, escape, record, right }

with Fs, Disk, FileInfo, FileControl = FakeDisk.new()

test "the queue has the files that are due, the longest overdue first" {
  var screen = Screen(open_sample())
  expect screen.ids() == "EX-4 BP-104 IN-77 C-2019 AP-2016 L-33 K-12 CE-5 CP-5 LC-4"
  shown = screen.press("")
  expect shown.contains("Due 10") and shown.contains("Staying 10")
  expect shown.contains("▶ 2018-10-23    L-2 Case exhibits: 3 years after case LC-4 closes")
}

test "the reasons follow the selection, and Enter shows them in full" {
  var screen = Screen(open_sample())
  expect screen.press(down + down).contains("▶ 2019-04-02    Needed by BP-104")
  expect screen.press("\r").contains("escape close")
  expect not screen.press(escape).contains("escape close")
}

test "the files that stay have their own tab" {
  var screen = Screen(open_sample())
  expect screen.press(right).contains("Nothing is approved.")
  expect screen.press(right).contains("It comes due on 2030-05-01.")
  expect screen.ids() == "K-20 AP-2025 BP-131 BP-150 IN-90 LC-9 EX-9 AP-2017 M-1 CM-1998"
}

test "no key in a dialog decides a file" {
  var screen = Screen(open_sample())
  expect screen.press(each("e", "ed", "\r") + "ap" + escape).contains("Due 10")
}

test "a new hold takes an approved file back when the tables are reloaded" {
  var screen = Screen(open_sample())
  _ = screen.press("a")
  add_hold("LC-4")
  expect screen.press("r").contains("Due 8   Approved 0   Staying 12")
}

test "a reload that finds mistakes shows them, and keeps the old tables" {
  var screen = Screen(open_sample())
  add_hold("LC4")
  expect screen.press("r").contains("holds.csv, row 5: files names LC4")
  expect screen.press(escape).contains("Due 10")
}

test "the keys fit on the last line, and ? has the rest" {
  var screen = Screen(open_sample())
  expect screen.press("").lines()[23].contains("a approve") and screen.press("").contains("q quit")
  expect screen.press("?").contains("Reload the tables")
}

test "no keys, on a screen of any size, list a file that has to stay" (
  choices: List<u8>,
  columns: u8,
  rows: u8,
) {
  var screen = Screen(open_sample())
  screen.session.resize((Int(columns), Int(rows)))
  _ = screen.press("")
  for choice in choices.first_items(30) {
    events = screen.session.active_events()
    screen.session.send_event(events[choice % events.size])
    _ = screen.press("")
  }

  // Random keys seldom get as far as a list, so finish by trying to approve and list everything.
  _ = screen.press(escape + escape)
  for tab in [Tab.staying, Tab.due] {
    screen.app.open_tab(tab)
    _ = screen.press("a".repeat(10))
  }

  for town in 0..2 { screen.app.write_list(town) }
  must_stay = [
    "bp-131", "bp-150", "in-90", "lc-9", "ex-9", "ap-2017", "ap-2025", "cm-1998", "k-20", "m-1",
  ]
  for review in screen.app.office.reviews {
    for list in review.ledger.lists {
      expect not list.files.any(entry => must_stay.has(entry.key[..]))
    }
  }
}

test "a file that comes due overnight joins the queue" {
  var screen = Screen(open_sample())
  _ = screen.press("/K-\r")
  screen.app.set_date(date("2030-05-01"))
  expect screen.press("").contains("Due 2 ") and screen.ids() == "K-12 K-20"
}

test "whatever the date becomes, a tab has all its files, and no row moves" {
  tab = each(Tab.all)
  var screen = Screen(open_sample())
  _ = screen.press("aa")
  screen.app.open_tab(tab)
  _ = screen.press(down)
  (before, selected) = (screen.app.rows, screen.app.current())
  screen.app.set_date(date(each("2015-01-01", "2022-01-01", "2027-03-02", "2040-01-01")))
  var reopened = copy screen.app
  reopened.open_tab(tab)
  expect screen.app.rows == before + reopened.rows.filter(place => not before.has(place))
  expect selected is none or screen.app.current() == selected
}

test "a hold passes along a chain of cases, and says which case it came through" {
  write_ash(chain_of_cases(), "Ash,C1,,Lawsuit,")
  var screen = Screen(open_folder())
  expect screen.statuses() == [:held, :held, :held]
  expect screen.press("/X1\r").contains("Hold, not released: Lawsuit (through case C2)")

  write_ash(chain_of_cases(), "Ash,C1,,Lawsuit,2020-06-30")
  _ = screen.press("r")
  expect screen.statuses() == [:due, :due, :due]
  expect screen.earliest_dates() == ["2020-07-01", "2020-07-01", "2020-07-01"]
}

test "a hold reaches a file's own case only around a ring" {
  write_ash(chain_of_cases(), "Ash,C2,,Lawsuit,")
  var screen = Screen(open_folder())
  expect screen.statuses() == [:due, :held, :held] and screen.earliest_dates()[0] == "2002-01-02"

  write_ash(chain_of_cases(cases_of_c1: "X1"), "Ash,C2,,Lawsuit,")
  _ = screen.press("r")
  expect screen.statuses() == [:held, :held, :held]
}

test "a placeholder date stops loading, and its file stays once it's blank" {
  f2 = ash_row("F2", "2002-01-01")
  write_ash(ash_row("F1", "1899-12-30") + f2, "Ash,F2,,Audit,0001-01-01")
  advice = "which is a placeholder. Leave an unknown date blank"
  closed = "inventory.csv, row 2: closed is \"1899-12-30\", {advice}"
  released = "holds.csv, row 2: released is \"0001-01-01\", {advice}"
  expect open_folder() fails cells.Mistakes { lines } and lines == [closed, released]

  write_ash(ash_row("F1", "") + f2, "Ash,F2,,Audit,0001-01-01")
  expect open_folder() fails cells.Mistakes { lines } and lines == [released]

  write_ash(ash_row("F1", "") + f2, "Ash,F2,,Audit,")
  expect Screen(open_folder()).statuses() == [:undated, :held]
}

test "old dates that aren't placeholders are real" {
  write_ash(ash_row("F1", "1600-01-01") + ash_row("F2", "1900-01-02"))
  screen = Screen(open_folder())
  expect screen.statuses() == [:due, :due]
  expect screen.earliest_dates() == ["1607-01-02", "1907-01-03"]
}

test "as many files are named as fit, and the rest are counted" {
  names: List<Text> = ["F1", "F2", "F3", "F4", "F5", "F6", "F7"]
  expect names_that_fit(names, 15, 2) == ["F1, F2, F3, F4,", "F5, F6, F7"]
  expect names_that_fit(names, 11, 2) == ["F1, F2, F3", "and 4 more"]
  expect names_that_fit(names, 11, each(0, 1)).is_empty()
}

test "every tab's keys fit on the last line, and ? has d and c" {
  var screen = Screen(with_three_signed(), :lists)
  _ = screen.on_file("F1", "d" + record + escape)
  (tab, key) = each((Tab.signed_off, "d "), (Tab.destroyed, "c write"), (Tab.lists, "d destroyed"))
  screen.app.open_tab(tab)
  last = screen.press("").lines()[23]
  expect last.contains("{key}") and last.contains("q quit")
  shown = screen.press("?")
  expect shown.contains("this file as destroyed") and shown.contains("the certificate again")
}

test "a permit can't end before its file was opened" {
  write_ash("Ash,P1,Box,P,2025-03-01,,{each("2006-03-01", "2025-02-28")},,")
  expect mistakes_at_start() == ["inventory.csv, row 2: P1's permit ends before it was opened"]
}

test "a permit may end on the day that its file was opened, or with that day blank" {
  write_ash("Ash,P1,Box,P,2025-03-01,,2025-03-01,,")
  expect Screen(open_folder()).earliest_dates() == ["2031-03-02"]
  write_ash("Ash,P1,Box,P,,,2006-03-01,,")
  var screen = Screen(open_folder())
  expect screen.press("").contains("Due since 2012-03-02.")
}

const broken_row = "a row has a different number of cells than the header"

test "every broken row is shown, and no good hold or need is called wrong" {
  rows = f1_needs_f2.replace("F2,Box", "F2,Garage, 12 Elm St")
    + ash_row("F4", "2004-01-01").replace("Box", "Shed, 4 Elm St")
    + ash_row("F5", "2005-13-01")
  write_ash(rows, "Ash,F3,,Lawsuit,")
  expect mistakes_at_start() == [
    "inventory.csv, row 3: {broken_row}",
    "inventory.csv, row 5: {broken_row}",
    "inventory.csv, row 6: closed is \"2005-13-01\", and not a date like 2019-06-30",
  ]

  write_ash(rows.replace(", ", " at ").replace("-13-", "-12-"), "Ash,F33,,Lawsuit,")
  expect mistakes_at_start() == ["holds.csv, row 2: files names F33, which isn't among Ash's files"]
}

test "a bad heading, period or quote is just one mistake, whatever is held or kept" {
  write_ash(three_files, "Ash,F3,F,Lawsuit,")
  var office = open_folder()
  office.decide(Place { town: 0, at: 1 }, :keep_permanently)
  unchecked = "The rest of the table wasn't checked"
  (name, good, bad, mistake) = each(
    ("inventory.csv", "closed", "closd", ": there's no column called closed. {unchecked}"),
    ("inventory.csv", "F1,Box", "F1,\"Box", ", row 2: a quote isn't closed. {unchecked}"),
    (
      "schedules/Ash.csv",
      "7 years",
      "7 yrs",
      ", row 2: keep is \"7 yrs\", and not a length like 7 years, 6 months or 90 days, or permanent",
    ),
  )

  top: Path = "office"
  path = top.inside(name) else panic("the name is plain")
  io.save(path, io.read_text(path).replace(good, bad))
  expect mistakes_at_start() == ["{name}{mistake}"]
}

test "at a question about a list, Enter does nothing and n cancels" {
  var screen = Screen(with_three_listed(with_own_titles(three_files)), :lists)
  question = screen.press(each("w", "s", "xF2\r"))
  expect question.contains("y yes  n no") and screen.press("\r") == question
  expect screen.press("n").contains("No. 1, 3 files, not yet signed") and screen.app.dialog is none
}

test "a does nothing among the keys, the reasons or the mistakes, and Enter or Esc closes them" {
  rows = with_own_titles(three_files)
  write_ash(rows)
  var screen = Screen(open_folder())
  write_ash(rows, "Ash,F9,,Audit,")
  (key, words) = each(("?", "Approve the file's"), ("\r", "F1 (File F1)"), ("r", "files names F9"))
  shown = screen.press(key)
  expect shown.contains(words) and shown.contains("escape close") and screen.press("a") == shown
  _ = screen.press(each("\r", escape))
  expect screen.app.dialog is none and screen.statuses() == [:due, :due, :due]
}
