// Approving a file, extending it and keeping it permanently. undo.tests has taking those back.
import io
import system { FakeDisk }
import ./helpers { ash_row, date, f1_needs_f2, write_ash }
import ./office { Refused }
import ./office_helpers { add_hold, open_folder, open_sample, place_of, with_three_signed }
import ./screen_helpers { Screen, down, escape, right, up }

with Fs, Disk, FileInfo, FileControl = FakeDisk.new()

test "a decided file keeps its row, and the selection moves on" {
  var screen = Screen(open_sample())
  shown = screen.press("a")
  expect shown.contains("2018-10-24 Approved") and shown.contains("Due 9   Approved 1")
  expect shown.contains("EX-4 is approved for destruction.") and screen.app.selected == 1
  expect not screen.press(down).contains("EX-4 is approved")
  _ = screen.press(right)
  expect screen.ids() == "EX-4"
}

test "keeping a file permanently keeps what it needs, until that's taken back" {
  var screen = Screen(open_sample())
  expect screen.press(down + "p").contains("never      Needed")
  expect screen.press("a").contains("IN-77 wasn't changed: it isn't due (needed).")
  expect screen.press("u").contains("IN-77 has no decision to take back.")
  shown = screen.press(up + "uy")
  expect shown.contains("Taken back: BP-104 kept permanently.") and shown.contains("Due 10")
}

test "an extension is a number of years, which add up, or a date" {
  var screen = Screen(open_sample())
  expect screen.press("e2").contains("EX-4 is extended through 2029-03-01.")
  expect screen.press(up + "e1").contains("EX-4 is extended through 2030-03-01.")
  expect screen.press(up + "ed2029-12-31\r").contains("it's already kept through 2030-03-01.")
  expect screen.press("ed2020-01-01\r").contains("2020-01-01 has passed.")
  expect screen.press("ed2040-6-30\r").contains("Write the date like 2035-06-30.")
  expect screen.press("\x152040-06-30\r").contains("2040-07-01 Extended")
}

test "each digit extends a file by that many years" {
  years = each(1..10)
  var screen = Screen(open_sample())
  expect screen.press("e{years}").contains("EX-4 is extended through {2027 + years}-03-01.")
}

test "an extension that adds nothing is refused, even if the file has no end yet" {
  var office = open_sample()
  add_hold("EX-4")
  add_hold("AP-2025")
  office.reload()
  office.decide(place_of(office, "EX-4"), :extend(date("2030-01-01")))
  expect office.decide(
    place_of(office, "EX-4"),
    :extend(date(each("2029-01-01", "2030-01-01"))),
  ) fails Refused { why: "EX-4 wasn't changed: it's already kept through 2030-01-01." }
  expect office.decide(place_of(office, "AP-2025"), :extend(date("2030-01-01"))) fails Refused {
    why: "AP-2025 wasn't changed: it's already kept through 2032-12-31.",
  }

  office.decide(place_of(office, "EX-4"), :extend(date("2030-01-02")))
}

test "an extension has to outlast a released hold, and a closed case while another is open" {
  rows =
    ash_row("E1", "", cases: "C1;C2", series: "E") + ash_row("C1", "2026-01-01") + ash_row("C2", "")
  (hold, end) = each(("", "2029-01-01"), ("Ash,E1,,Audit,2030-06-30", "2030-06-30"))
  write_ash(rows, hold)
  io.save("office/schedules/Ash.csv", helpers.periods)
  var office = open_folder()
  expect office.decide(place_of(office, "E1"), :extend(date(end))) fails Refused { why }
    and why == "E1 wasn't changed: it's already kept through {end}."
  office.decide(place_of(office, "E1"), :extend(date("2030-07-01")))
}

test "a signed file can be kept permanently, until that's taken back" {
  var screen = Screen(with_three_signed(f1_needs_f2), :lists)
  expect screen.on_file("F1", "p").contains("F1 is kept permanently.")
  expect screen.statuses() == [:signed_kept, :signed_kept, :signed_off]
  screen = Screen(open_folder())
  expect screen.statuses() == [:signed_kept, :signed_kept, :signed_off]
  expect screen.in_lists("d").contains("Record 1 file of Ash's")
  _ = screen.press(escape)
  expect screen.on_file("F1", "uy").contains("Taken back: F1 kept permanently.")
  expect screen.statuses() == [:signed_off, :signed_off, :signed_off]
  expect screen.press("u").contains("F1 wasn't changed: its town has signed for it.")
  expect screen.decision_counts() == [1, 1, 1]
}

test "a signed file that's extended is kept through the last day, and no longer" {
  var screen = Screen(with_three_signed(f1_needs_f2), :lists)
  expect screen.on_file("F3", "e1").contains("F3 is extended through 2028-03-01.")
  expect screen.press("ed2028-01-01\r").contains("it's already kept through 2028-03-01.")
  expect Screen(open_folder("2028-03-01")).statuses() == [:signed_off, :signed_off, :signed_kept]
  expect Screen(open_folder("2028-03-02")).statuses() == [:signed_off, :signed_off, :signed_off]
}
