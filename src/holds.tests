// Which files a hold covers.
import system { FakeDisk }
import ./helpers { chain_of_cases, two_town_files, write_ash }
import ./office_helpers { add_hold, open_folder, open_sample }
import ./screen_helpers { Screen }

with Fs, Disk, FileInfo, FileControl = FakeDisk.new()

fn held_by(hold_rows: Str, file_rows: Str = two_town_files) -> List<Text> {
  read(file_rows, hold_rows).flat_map(town => {
    town.files.filter(file => not file.holds.is_empty()).map(file => "{town.name} {file.id}")
  })
}

test "a hold covers files, series or a whole town, and no other town" {
  expect held_by("Ashby,p-2; P-1,,Audit,") == ["Ashby P-1", "Ashby P-2"]
  expect held_by("Ashby,,p,Audit,") == ["Ashby P-1", "Ashby P-2"]
  expect held_by("Ashby,P-2,C,Audit,") == ["Ashby P-1", "Ashby P-2", "Ashby C-1"]
  expect held_by("Brook,,,Audit,") == ["Brook P-1"]
}

test "a hold on a case covers the files that name it" {
  file = read(two_town_files, "Ashby,C-1,,Lawsuit,2020-01-01")[0].files[0]
  expect file.holds.map(hold => hold.value)
    == [Hold { reason: "Lawsuit (through case C-1)", released: helpers.date("2020-01-01") }]
}

test "a hold on any one of a file's series covers it" {
  rows = "Ashby,A,,{each("P;C", "C;P", "X; p ;C", "C;C;P")},,,,,\nAshby,B,,C,,,,,"
  expect held_by("Ashby,,P,Audit,", rows) == ["Ashby A"]
}

test "a hold on several series covers the files of each" {
  rows = "Ashby,A,,P,,,,,\nAshby,B,,C,,,,,\nAshby,C,,X,,,,,"
  expect held_by("Ashby,,P;C,Audit,", rows) == ["Ashby A", "Ashby B"]
}

test "a hold on any one of a file's cases covers it, by number or by series" {
  rows = """
    Ashby,A,,P,,,,{each("B;C;D", "C;B;D", "C;D; b")},
    Ashby,B,,C,,,,,
    Ashby,C,,P,,,,,
    Ashby,D,,P,,,,,
    Ashby,E,,P,,,,B,
    """

  hold = each("Ashby,B,,Lawsuit,", "Ashby,,C,Lawsuit,")
  expect held_by(hold, rows) == ["Ashby A", "Ashby B", "Ashby E"]
}

test "a hold on a file doesn't pass to its case, but does along a chain of those that name it" {
  rows = "Ashby,A,,C,,,,,\nAshby,B,,C,,,,A,\nAshby,C,,C,,,,B,"
  expect held_by("Ashby,C,,Audit,", rows) == ["Ashby C"]
  expect held_by("Ashby,A,,Audit,", rows) == ["Ashby A", "Ashby B", "Ashby C"]
}

test "a file that's only needed by a held one doesn't pass the hold on" {
  rows = "Ashby,A,,C,,,,,B\nAshby,B,,C,,,,,\nAshby,C,,C,,,,B,"
  expect held_by("Ashby,A,,Audit,", rows) == ["Ashby A"]
}

test "a released hold doesn't hide one that's in force" {
  var rows: List<Text> = ["Ashby,P-1,,Old audit,2020-01-01", "Ashby,C-1,,Lawsuit,"]
  if each(false, true) { rows.reverse() }
  expect read(two_town_files, rows.join("\n"))[0].files[0].holds.any(hold => hold.released is none)
}

test "a hold's reasons give each held case that a file names, and never go round a ring" {
  rows = """
    Ashby,A,,C,,,,,
    Ashby,B,,C,,,,,
    Ashby,C,,C,,,,A;B;C;D,
    Ashby,D,,C,,,,C,
    """

  expect read(rows, "Ashby,A;B,,Suit,")[0].files.map(file => file.holds.map(hold => hold.reason))
    == [
      ["Suit"],
      ["Suit"],
      ["Suit (through case A)", "Suit (through case B)"],
      ["Suit (through case C)"],
    ]
}

test "a hold passes along a chain of cases, and says which case it came through" {
  write_ash(chain_of_cases(), "Ash,C1,,Lawsuit,")
  var screen = Screen(open_folder())
  expect screen.statuses() == [:held, :held, :held]
  expect screen.press("/X1\r").contains("Hold, not released: Lawsuit (through case C2)")

  write_ash(chain_of_cases(), "Ash,C1,,Lawsuit,2020-06-30")
  _ = screen.press("r")
  expect screen.statuses() == [:due, :due, :due]
  expect screen.earliest_dates() == ["2020-07-01", "2020-07-01", "2020-07-01"]
}

test "a hold reaches a file's own case only around a ring" {
  write_ash(chain_of_cases(), "Ash,C2,,Lawsuit,")
  var screen = Screen(open_folder())
  expect screen.statuses() == [:due, :held, :held] and screen.earliest_dates()[0] == "2002-01-02"

  write_ash(chain_of_cases(cases_of_c1: "X1"), "Ash,C2,,Lawsuit,")
  _ = screen.press("r")
  expect screen.statuses() == [:held, :held, :held]
}

test "a new hold takes an approved file back when the tables are reloaded" {
  var screen = Screen(open_sample())
  _ = screen.press("a")
  add_hold("LC-4")
  expect screen.press("r").contains("Due 8   Approved 0   Staying 12")
}
