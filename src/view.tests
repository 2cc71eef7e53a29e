// The tabs, their rows and the keys that are shown.
import system { FakeDisk }
import ./helpers { date }
import ./office_helpers { open_sample, with_three_signed }
import ./screen_helpers { Screen, down, escape, record, right }

with Fs, Disk, FileInfo, FileControl = FakeDisk.new()

test "the queue has the files that are due, the longest overdue first" {
  var screen = Screen(open_sample())
  expect screen.ids() == "EX-4 BP-104 IN-77 C-2019 AP-2016 L-33 K-12 CE-5 CP-5 LC-4"
  shown = screen.press("")
  expect shown.contains("Due 10") and shown.contains("Staying 10")
  expect shown.contains("▶ 2018-10-23    L-2 Case exhibits: 3 years after case LC-4 closes")
}

test "the reasons follow the selection, and Enter shows them in full" {
  var screen = Screen(open_sample())
  expect screen.press(down + down).contains("▶ 2019-04-02    Needed by BP-104")
  expect screen.press("\r").contains("escape close")
  expect not screen.press(escape).contains("escape close")
}

test "the files that stay have their own tab" {
  var screen = Screen(open_sample())
  expect screen.press(right).contains("Nothing is approved.")
  expect screen.press(right).contains("It comes due on 2030-05-01.")
  expect screen.ids() == "K-20 AP-2025 BP-131 BP-150 IN-90 LC-9 EX-9 AP-2017 M-1 CM-1998"
}

test "the keys fit on the last line, and ? has the rest" {
  var screen = Screen(open_sample())
  expect screen.press("").lines()[23].contains("a approve") and screen.press("").contains("q quit")
  expect screen.press("?").contains("Reload the tables")
}

test "no keys, on a screen of any size, list a file that has to stay" (
  choices: List<u8>,
  columns: u8,
  rows: u8,
) {
  var screen = Screen(open_sample())
  screen.session.resize((Int(columns), Int(rows)))
  _ = screen.press("")
  for choice in choices.first_items(30) {
    events = screen.session.active_events()
    screen.session.send_event(events[choice % events.size])
    _ = screen.press("")
  }

  // Random keys seldom get as far as a list, so finish by trying to approve and list everything.
  _ = screen.press(escape + escape)
  for tab in [Tab.staying, Tab.due] {
    screen.app.open_tab(tab)
    _ = screen.press("a".repeat(10))
  }

  for town in 0..2 { screen.app.write_list(town) }
  must_stay = [
    "bp-131", "bp-150", "in-90", "lc-9", "ex-9", "ap-2017", "ap-2025", "cm-1998", "k-20", "m-1",
  ]
  for review in screen.app.office.reviews {
    for list in review.ledger.lists {
      expect not list.files.any(entry => must_stay.has(entry.key[..]))
    }
  }
}

test "a file that comes due overnight joins the queue" {
  var screen = Screen(open_sample())
  _ = screen.press("/K-\r")
  screen.app.set_date(date("2030-05-01"))
  expect screen.press("").contains("Due 2 ") and screen.ids() == "K-12 K-20"
}

test "whatever the date becomes, a tab has all its files, and no row moves" {
  tab = each(Tab.all)
  var screen = Screen(open_sample())
  _ = screen.press("aa")
  screen.app.open_tab(tab)
  _ = screen.press(down)
  (before, selected) = (screen.app.rows, screen.app.current())
  screen.app.set_date(date(each("2015-01-01", "2022-01-01", "2027-03-02", "2040-01-01")))
  var reopened = copy screen.app
  reopened.open_tab(tab)
  expect screen.app.rows == before + reopened.rows.filter(place => not before.has(place))
  expect selected is none or screen.app.current() == selected
}

test "every tab's keys fit on the last line, and ? has d and c" {
  var screen = Screen(with_three_signed(), :lists)
  _ = screen.on_file("F1", "d" + record + escape)
  (tab, key) = each((Tab.signed_off, "d "), (Tab.destroyed, "c write"), (Tab.lists, "d destroyed"))
  screen.app.open_tab(tab)
  last = screen.press("").lines()[23]
  expect last.contains("{key}") and last.contains("q quit")
  shown = screen.press("?")
  expect shown.contains("this file as destroyed") and shown.contains("the certificate again")
}
