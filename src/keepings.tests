// A file that a decision keeps has to keep its row.
import io
import system { FakeDisk }
import ./helpers { ash_row, three_files, write_ash }
import ./office_helpers { mistakes_at_start, open_folder }
import ./screen_helpers { Screen, escape }

with Fs, Disk, FileInfo, FileControl = FakeDisk.new()

fn lost_row(file: Str, decision: Str) -> Text {
  "inventory.csv: Ash no longer has {file}, which is {decision}. Put its row back. If the row really has to go, take that decision back first"
}

test "a new number doesn't end a permanent keeping, which can be moved as README.md says" {
  charter = ash_row("007", "2001-01-01").replace("Box", "Charter")
  renumbered = charter.replace("007", "7")
  write_ash(charter)
  var screen = Screen(open_folder())
  _ = screen.press("p")
  write_ash(renumbered)
  mistake = lost_row("007 (Charter)", "kept permanently")
  expect screen.press("r").contains("007 (Charter)") and screen.app.dialog == :mistakes([mistake])
  _ = screen.press(escape)
  expect screen.in_lists("w").contains("007 (Charter)") and not io.exists("office/lists")
  expect mistakes_at_start() == [mistake]

  write_ash(renumbered + charter)
  screen = Screen(open_folder())
  expect screen.statuses() == [:due, :permanent]
  _ = screen.press("p")
  expect screen.on_file("007", "uy").contains("Taken back: 007 kept permanently.")
  write_ash(renumbered)
  expect Screen(open_folder()).statuses() == [:permanent]
}

test "an extension needs its row through its last day, and an approval doesn't" {
  write_ash(three_files)
  var screen = Screen(open_folder())
  _ = screen.press("ed2027-03-01\ra")
  write_ash(ash_row("F1", "2001-01-01") + ash_row("F3", "2003-01-01"))
  expect Screen(open_folder()).statuses() == [:extended, :due]
  write_ash(ash_row("F3", "2003-01-01"))
  expect mistakes_at_start() == [lost_row("F1 (Box)", "extended through 2027-03-01")]
  expect Screen(open_folder("2027-03-02")).statuses() == [:due]
}

test "a lost row is one mistake, with its latest keeping and its number in capitals" {
  charter = ash_row("bp-7", "2001-01-01").replace("Box", "Charter")
  write_ash(charter)
  var screen = Screen(open_folder())
  _ = screen.press("e1p")
  expect screen.decision_counts() == [2]
  write_ash(charter.replace("bp-7", "bp-8"), "Ash,bp-7,,Audit,")
  expect mistakes_at_start() == [
    lost_row("BP-7 (Charter)", "kept permanently"),
    "holds.csv, row 2: files names bp-7, which isn't among Ash's files",
  ]
}

test "a kept file's lost row is shown beside other mistakes, unless it may be in one of them" {
  write_ash(three_files)
  var screen = Screen(open_folder())
  _ = screen.press("p")
  write_ash(three_files.replace("F1", "G1"), "Ash,F1,,Audit,")
  expect mistakes_at_start() == [
    lost_row("F1 (Box)", "kept permanently"),
    "holds.csv, row 2: files names F1, which isn't among Ash's files",
  ]

  write_ash(three_files.replace("Ash,F1", each("Ahs,F1", "Ash,F1;X", "Ash,F1,", "Ash,\"F1")))
  expect mistakes_at_start() is [mistake] and mistake.starts_with("inventory.csv, row 2: ")
}
