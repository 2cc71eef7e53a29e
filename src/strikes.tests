// Recording a signature on a list from which the town has struck some files.
import io
import system { FakeDisk }
import ./cells
import ./decisions { Entry }
import ./helpers { ash_row, date, f1_needs_f2, three_files, write_ash }
import ./office { Office, Place, Refused }
import ./office_helpers {
  certificate, files_on, open_folder, place_of, saved_ledger, with_three_listed, with_three_signed,
}
import ./review { Status, Verdict }
import ./screen_helpers { Screen, down, escape, record }

with Fs, Disk, FileInfo, FileControl = FakeDisk.new()

fn Office.strike(edit self, typed: Str, number: Size = 1) {
  @sign_list("Ash", number, cells.items(typed))
}

fn saved_verdicts() -> List<Verdict> { open_folder().reviews[0].verdicts }

test "x signs for the rest of a list, and sends the struck file back to Due" {
  var screen = Screen(with_three_listed(), :lists)
  sheet = io.read("office/lists/Ash-1.txt")
  expect screen.press("xF2\r").contains("Has Ash signed list 1, with 1 file struck?")
  expect screen.press("y").contains("Ash's list 1 is signed, with 1 file struck.")
  if each(false, true) { screen = Screen(open_folder()) }

  expect screen.statuses() == [:signed_off, :due, :signed_off]
  expect screen.in_lists("").contains("No. 1, 1 of 3 struck, signed 2027-03-01")
  expect screen.press("w").contains("Ash has no file that's ready")
  expect io.read("office/lists/Ash-1.txt") == sheet
  shown = screen.on_file("F2", "")
  expect shown.contains("Due since 2009-01-02. ") and not shown.contains("Its facts changed")
  expect shown.contains("It was struck from list 1 on 2027-03-01.")
}

test "x is in the keys' help, and acts on the selected town alone" {
  var screen = Screen(with_three_listed(), :lists)
  io.save("office/schedules/Oak.csv", helpers.periods)
  expect screen.press("r" + down + "x").contains("Oak has no list that's waiting")
  expect screen.press("").lines()[23].contains("x strike")
  expect screen.press("?").contains("with some files struck out")
}

test "struck numbers are compared as in the tables, and a repeat counts once" {
  var screen = Screen(with_three_listed(), :lists)
  expect screen.strike(" f3 ;F1; f1").contains("with 2 files struck")
  expect screen.statuses() == [:due, :signed_off, :due]
  expect screen.press("").contains("No. 1, 2 of 3 struck")
}

test "an answer has to name some of the list's files, and not all" {
  var screen = Screen(with_three_listed(), :lists)
  write_ash(three_files + ash_row("F4", "2004-01-01"))
  _ = screen.press("r")
  _ = screen.approve("F4")
  (typed, why) = each(
    ("", "Type the number of each file that was struck."),
    (";", "Type the number of each file that was struck."),
    ("F9", "F9 isn't on list 1."),
    ("F1;F4", "F4 isn't on list 1."),
    ("F1;F2;F3", "That strikes every file on list 1, and leaves none to sign for."),
  )

  expect screen.in_lists("x{typed}\r").contains(why)
  expect screen.press("y").contains("Which files has Ash struck from list 1?")
  expect screen.press(escape).contains("No. 1, 3 files, not yet signed")
  expect screen.statuses() == [:ready, :ready, :ready, :ready]
  _ = screen.press("sy")
  expect screen.statuses() == [:signed_off, :signed_off, :signed_off, :ready]
  expect screen.press("x").contains("Ash has no list that's waiting") and screen.app.dialog is none
}

test "Esc cancels a strike at either step, and Enter doesn't confirm it" {
  var screen = Screen(with_three_listed(), :lists)
  _ = screen.press("x" + each("F1", "F1\r", "F1\r\r") + escape + "y")
  expect screen.app.dialog is none and Screen(open_folder()).statuses() == [:ready, :ready, :ready]
  _ = screen.strike("F2")
  expect screen.statuses() == [:signed_off, :due, :signed_off]
}

test "a file's reasons give each strike, and Lists counts them" {
  _ = with_three_listed()
  var office = open_folder("2027-03-02")
  office.sign_list("Ash", 1, ["F2", "F3"])
  office.move_to(date("2027-03-03"))
  for at in 1..3 { office.decide(Place { town: 0, at }, :approve) }
  _ = office.write_list("Ash")
  office.sign_list("Ash", 2, ["F2"])
  write_ash(three_files.replace("F3,Box", "F3,Crate"))

  var screen = Screen(open_folder("2027-03-09"))
  shown = screen.in_lists("")
  expect shown.contains("Written 2027-03-01: No. 1, 2 of 3 struck, signed 2027-03-02")
  expect shown.count("No. 2, 1 of 2 struck, signed 2027-03-03") == 2
  expect not screen.on_file("F1", "").contains("struck")
  expect screen.on_file("F3", "")
    .contains("It was struck from list 1 on 2027-03-02, under the title \"Box\".")
  for reasons in [screen.on_file("F2", ""), screen.press("\r")] {
    expect reasons.contains("struck from list 1 on 2027-03-02, and from list 2 on 2027-03-03.")
  }
}

test "d leaves a struck file off the certificate" {
  var screen = Screen(with_three_listed(), :lists)
  _ = screen.strike("F2")
  shown = screen.press("d")
  expect shown.contains("Record 2 files of Ash's") and shown.contains("No file is left out.")
  _ = screen.press(record)
  expect files_on(1) == "F1 F3" and certificate(1).count("on list 1,") == 2
}

test "a new hold stops the signature, unless its file is struck" {
  var screen = Screen(with_three_listed(), :lists)
  write_ash(three_files, "Ash,F2,,Audit,")
  expect screen.strike("F3")
    .contains("Destroy nothing. Ash's list 1 still waits: F2 may no longer go (on hold).")
  expect screen.statuses() == [:ready, :held, :ready]
  _ = screen.strike("F2")
  expect screen.statuses() == [:signed_off, :held, :signed_off]
  write_ash(three_files)
  _ = screen.press("r")
  expect screen.statuses() == [:signed_off, :due, :signed_off]
}

test "striking a file that I've since kept ends the recall, and u leaves it due" {
  var screen = Screen(with_three_listed(), :lists)
  (keys, status) = each(("p", Status.permanent), ("e1", Status.extended))
  expect screen.on_file("F2", keys).contains("Recall Ash's list 1")
  expect not screen.strike("F2").contains("Recall")
  expect screen.statuses() == [:signed_off, status, :signed_off]
  _ = screen.on_file("F2", "uy")
  expect screen.statuses() == [:signed_off, :due, :signed_off]
}

test "a file that's removed or retitled can be struck, and is due once it's back" {
  var screen = Screen(with_three_listed(), :lists)
  f2 = ash_row("F2", "2002-01-01")
  write_ash(three_files.replace(f2, each("", f2.replace("Box", "Crate"))))
  if each(false, true) { _ = screen.press("r") }
  expect screen.strike("F2").contains("Signed off 2")
  write_ash(three_files)
  _ = screen.press("r")
  expect screen.statuses() == [:signed_off, :due, :signed_off]
}

test "nothing is struck or signed while the tables have a mistake" {
  var screen = Screen(with_three_listed(), :lists)
  write_ash(three_files, "Ash,F-1,,Audit,")
  expect screen.strike("F2").contains("files names F-1")
  write_ash(three_files)
  expect Screen(open_folder()).statuses() == [:ready, :ready, :ready]
}

test "a struck file that needs another on the list stops the signature, unless that's struck too" {
  var office = with_three_listed(f1_needs_f2)
  if each(false, true) { write_ash(f1_needs_f2.replace("F1,Box", "F1,Crate")) }
  before = saved_ledger()
  expect office.strike("F1") fails Refused {
    why: "Destroy nothing. Ash's list 1 still waits: F2 is needed by F1, which is struck.",
  }

  expect saved_ledger() == before
  office.strike("F1;F2")
  expect saved_verdicts() == [:due, :due, :signed_off]
}

test "a file may be struck though one that's signed for needs it" {
  var office = with_three_listed(f1_needs_f2)
  office.strike("F2")
  expect saved_verdicts() == [:signed_off, :due, :signed_off]
}

test "no approval from before a strike counts again, whatever is taken back or retitled" {
  var office = with_three_listed()
  f2 = place_of(office, "F2")

  // F2 gets a second approval after an extension, and a third under another title.
  office.decide(f2, :extend(date("2027-03-01")))
  office.move_to(date("2027-03-02"))
  office.decide(f2, :approve)
  write_ash(three_files.replace("F2,Box", "F2,Crate"))
  office.reload()
  office.decide(f2, :approve)

  office.strike("F2")
  expect office.reviews[0].verdicts == [:signed_off, :due, :signed_off]
  write_ash(three_files)
  office.reload()
  expect office.take_back(f2) == :extend(date("2027-03-01"))
  expect saved_verdicts() == [:signed_off, :due, :signed_off]
}

test "a strike leaves the approval that was signed for under an earlier title" {
  var office = with_three_signed()
  write_ash(three_files.replace("Box", "Crate"))
  office.reload()
  for at in 0..3 { office.decide(Place { town: 0, at }, :approve) }
  _ = office.write_list("Ash")
  office.strike("F2", 2)
  expect saved_verdicts() == [:signed_off, :due, :signed_off]
  expect saved_ledger().decisions["f2"].map(each => each.taken_back) == [none, office.today]
}

test "strikes are checked against the list that's on the disk" {
  var office = with_three_listed(), other = open_folder()
  other.decide(place_of(other, "F2"), :keep_permanently)
  _ = other.write_list("Ash")
  expect office.strike("F1") fails Refused { why: "Ash's list 1 isn't waiting for a signature." }
  expect office.strike("F2", 2) fails Refused { why: "F2 isn't on list 2." }
  expect saved_verdicts() == [:ready, :stays, :ready]
}

test "whenever the disk or the power fails, a signature has its strikes or isn't there" {
  var office = with_three_listed()
  before = saved_ledger()
  (is_power_cut, changes) = (each(false, true), each(0..16))
  if is_power_cut { Disk.power_loss_after = changes } else { Fs.failing_changes = [changes] }
  var is_confirmed = true
  office.strike("F2") catch _ { is_confirmed = false }
  Fs.failing_changes = []
  Disk.restart(each(0..4))

  // The last choice comes after all of the work.
  if changes == 15 { expect is_confirmed }
  if is_confirmed or saved_ledger() != before {
    expect saved_verdicts() == [:signed_off, :due, :signed_off]
    expect saved_ledger().lists[0].struck == [Entry { key: "f2", title: "Box" }]
  }
}
