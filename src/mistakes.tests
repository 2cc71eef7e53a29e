// Which mistakes in the tables are shown. dates.tests has those in dates, schedule.tests those in a
// town's and keepings.tests those of lost rows.
import io
import system { FakeDisk }
import ./helpers {
  ash_row, f1_needs_f2, file_headings, hold_headings, three_files, two_town_files, write_ash,
  write_sample, write_two_towns,
}
import ./office { Place }
import ./office_helpers { add_hold, mistakes_at_start, open_folder, open_sample }
import ./screen_helpers { Screen, escape }

with Fs, Disk, FileInfo, FileControl = FakeDisk.new()

const broken_row = "a row has a different number of cells than the header"

// The first two tests spoil some rows of a good set of tables, which have this many each.
const row_count = 4

// Ways to write a row. All but the first three are mistakes.
type Slip =
  | nothing
  | after_a_blank_line
  | two_lines
  | bad_value
  | bad_name
  | extra_comma
  | lost_cell
  | stray_quote
  | text_after_quote

// Ways to spoil a table from some point on.
type Break =
  | bad_heading
  | repeated_heading
  | not_utf8
  | open_quote(at: Position)
  | lone_cr(at: Position)

type Position = Int where 0 <= it < row_count

type Spoiling { slips: [Slip; row_count], broken: Break? }

// A good row has "Box" in its free text. The other two are rows with a bad value and a bad name.
type Row { good: Text, bad_value: Text, bad_name: Text }

fn Row.written_with(self, slip: Slip) -> Text {
  match slip {
    :nothing => @good
    :after_a_blank_line => "\n{@good}"
    :two_lines => @good.replace("Box", "\"Box,\nlid\"")
    :bad_value => @bad_value
    :bad_name => @bad_name
    :extra_comma => @good.replace("Box", "Box, lid")
    :lost_cell => @good.replace("Box,", "")
    :stray_quote => @good.replace("Box", "12\" box")
    :text_after_quote => @good.replace("Box", "\"Big\" box")
  }
}

fn series_row(at: Int) -> Row {
  good = "S{at},Box,7 years,closed"
  Row { good, bad_value: good.replace("years", "yrs"), bad_name: "X;{good}" }
}

// Each file has the one before it as its case, and needs the next.
fn file_row(at: Int) -> Row {
  links = "F{(at + row_count - 1) % row_count},F{(at + 1) % row_count}"
  good = "Ash,F{at},Box,S{at},,2001-01-01,,{links}"
  bad_name = if at % 2 == 0 { good.replace("Ash", "Ahs") } else { good.replace("Ash,", "Ash,X;") }
  Row { good, bad_value: good.replace("-01-01", "-13-01"), bad_name }
}

fn hold_row(at: Int) -> Row {
  good = "Ash,F{at},S{at},Box,"
  Row { good, bad_value: "{good}soon", bad_name: good.replace("Ash", "Ahs") }
}

// Writes a table, and returns where its mistakes are. A place ends in "…" if the rest is unchecked.
fn spoil(
  path: Path,
  name: Str,
  headings: Str,
  row_at: fn(Int) -> Row,
  how: Spoiling,
) -> List<Text> {
  var text = copy headings, places = List<Text>(), number = 1, is_read = true
  for at, slip in how.slips {
    number += if slip is :after_a_blank_line { 2 } else { 1 }
    row = row_at(at)
    if how.broken is some(:open_quote(start) | :lone_cr(start)) and start == at {
      is_quote = how.broken is some(:open_quote(_))
      if slip is :after_a_blank_line { text.add("\n") }
      text.add(if is_quote { row.good.replace("Box", "\"Box") } else { "{row.good}\r{row.good}" })
      places.push("{name}, row {number}…")
      is_read = false
    } else {
      text.add(row.written_with(slip))
      is_bad = slip is not :nothing | :after_a_blank_line | :two_lines
      if is_bad and is_read { places.push("{name}, row {number}") }
    }

    text.add(if at % 2 == 0 { "\n" } else { "\r\n" })
  }

  if how.broken is some(:bad_heading | :repeated_heading) { places = ["{name}…"] }
  if how.broken is some(:not_utf8) { places = ["{name}"] }
  contents = match how.broken {
    some(:bad_heading) => concat([text.replace("series", "serie")])
    some(:repeated_heading) => concat(["Series,", text])
    some(:not_utf8) => concat([text, [0xe9]])
    else => concat([text])
  }

  io.save(path, contents, durable: false)
  places
}

// A mistake's place, as `spoil` gives it.
fn place_in(line: Str) -> Text {
  rest = if line.ends_with("The rest of the table wasn't checked") { "…" } else { "" }
  "{line.cut(':').0}{rest}"
}

fn check_places(periods: Spoiling, files: Spoiling, holds: Spoiling) {
  io.make_folders("office/schedules")
  headings = "series,title,keep,after\n"
  expected = spoil("office/schedules/Ash.csv", "schedules/Ash.csv", headings, series_row, periods)
    + spoil("office/inventory.csv", "inventory.csv", file_headings, file_row, files)
    + spoil("office/holds.csv", "holds.csv", hold_headings, hold_row, holds)
  expect mistakes_at_start().map(line => place_in(line)).sorted() == expected.sorted()
}

test "every bad row is shown by its number, and no good one is" (tables: [Spoiling; 3]) {
  check_places(tables[0], tables[1], tables[2])
}

// Drawn tables have many slips, and one can hide a false report that another would cause.
test "a slip that's alone is shown alone" {
  var tables = [Spoiling { slips: [Slip.nothing; row_count], broken: none }; 3]
  edit spoiled = tables[each(0..3)]
  at: Position = each(0, 1, 2, 3)
  if each(false, true) {
    spoiled.slips[at] = each(Slip.all)
  } else {
    spoiled.broken =
      each(Break.bad_heading, :repeated_heading, :not_utf8, :open_quote(at), :lone_cr(at))
  }

  check_places(tables[0], tables[1], tables[2])
}

test "each bad row of the inventory is reported" {
  rows = """
    Ashby,A,,P,,,,,
    Ashby,a,,P,,,,,
    Ashy,B,,P,,,,,
    Ashby,,Untitled,P,,,,,
    Ashby,B;C,,P,,,,,
    Ashby,D,,P,,3/4/2019,,,
    Ashby,E,,P,2020-01-01,2002-01-01,,,
    Ashby,F,,P,,,,Z,
    Brook,G,,P,,,,,A
    """

  write_two_towns(rows)
  expect mistakes_at_start() == [
    "inventory.csv, row 3: Ashby already has a file a",
    "inventory.csv, row 4: the town \"Ashy\" has no table in schedules/",
    "inventory.csv, row 5: file is blank",
    "inventory.csv, row 6: a file's number can't contain a semicolon",
    "inventory.csv, row 7: closed is \"3/4/2019\", and not a date like 2019-06-30",
    "inventory.csv, row 8: E was closed before it was opened",
    "inventory.csv, row 9: cases names Z, which isn't among Ashby's files",
    "inventory.csv, row 10: needs names A, which isn't among Brook's files",
  ]
}

test "a hold that can't be placed is a mistake, and isn't skipped" {
  write_two_towns(two_town_files, "Ashby,P-9,,x,\nAshby,,Q,x,\n,P-1,,x,\nAshby,P-1,,x,no")
  expect mistakes_at_start() == [
    "holds.csv, row 2: files names P-9, which isn't among Ashby's files",
    "holds.csv, row 3: Q isn't in Ashby's table",
    "holds.csv, row 4: the town \"\" has no table in schedules/",
    "holds.csv, row 5: released is \"no\", and not a date like 2019-06-30",
  ]
}

test "a table of holds that's broken isn't read as having fewer" {
  text = each(
    "",
    "town,files,reason,released\nAshby,P-1,Audit,",
    "town,files,series,reason,released,Files\nAshby,P-1,,Audit,,P-2",
    "town,files,series,reason,released,notes\rAshby,P-1,,Audit,,\r",
    "town,files,series,reason,released\nAshby,P-1,,\"Audit,\nAshby,P-2,,Lawsuit,",
    "town,files,series,reason,released\nAshby,P-1,P-2,,Audit,",
    "town,files,series,reason,released\nAshby,P-1,,Audit,2019-02-30",
  )

  write_two_towns("Ashby,P-1,,P,,,,,\nAshby,P-2,,P,,,,,")
  io.save("office/holds.csv", text)
  expect not mistakes_at_start().is_empty()
}

test "damaged rows are read or refused, without a panic" (position: u16, char: Char?) {
  var chars = two_town_files.char_list()
  at = Int(position) % chars.size
  if char is some(new) { chars[at] = new } else { chars.truncate(at) }
  write_two_towns(chars.map(each => "{each}").join(""), "Ashby,C-1,P,Audit,")
  _ = mistakes_at_start()
}

test "a name that's in no row is still called missing, beside one that's in a bad row" {
  write_two_towns("Ashy,B,,P,,,,,", "Ashby,B;Z,,x,\nAshby,B,Q,x,")
  expect mistakes_at_start() == [
    "inventory.csv, row 2: the town \"Ashy\" has no table in schedules/",
    "holds.csv, row 2: files names Z, which isn't among Ashby's files",
    "holds.csv, row 3: Q isn't in Ashby's table",
  ]
}

test "a number that one town repeats is still called missing from another" {
  write_two_towns("Ashby,A,,P,,,,,\nAshby,A,,P,,,,,", "Brook,A,,x,")
  expect mistakes_at_start() == [
    "inventory.csv, row 3: Ashby already has a file A",
    "holds.csv, row 2: files names A, which isn't among Brook's files",
  ]
}

test "a link that can't be checked hides none of its row's other mistakes" {
  write_two_towns("Ashby,A,,P,2020-01-01,2002-01-01,,B,\nAshby,B", "Ashby,B,Q,x,")
  expect mistakes_at_start() == [
    "inventory.csv, row 3: a row has a different number of cells than the header",
    "inventory.csv, row 2: A was closed before it was opened",
    "holds.csv, row 2: Q isn't in Ashby's table",
  ]
}

test "every broken row is shown, and no good hold or need is called wrong" {
  rows = f1_needs_f2.replace("F2,Box", "F2,Garage, 12 Elm St")
    + ash_row("F4", "2004-01-01").replace("Box", "Shed, 4 Elm St")
    + ash_row("F5", "2005-13-01")
  write_ash(rows, "Ash,F3,,Lawsuit,")
  expect mistakes_at_start() == [
    "inventory.csv, row 3: {broken_row}",
    "inventory.csv, row 5: {broken_row}",
    "inventory.csv, row 6: closed is \"2005-13-01\", and not a date like 2019-06-30",
  ]

  write_ash(rows.replace(", ", " at ").replace("-13-", "-12-"), "Ash,F33,,Lawsuit,")
  expect mistakes_at_start() == ["holds.csv, row 2: files names F33, which isn't among Ash's files"]
}

test "a bad heading, period or quote is just one mistake, whatever is held or kept" {
  write_ash(three_files, "Ash,F3,F,Lawsuit,")
  var office = open_folder()
  office.decide(Place { town: 0, at: 1 }, :keep_permanently)
  unchecked = "The rest of the table wasn't checked"
  (name, good, bad, mistake) = each(
    ("inventory.csv", "closed", "closd", ": there's no column called closed. {unchecked}"),
    ("inventory.csv", "F1,Box", "F1,\"Box", ", row 2: a quote isn't closed. {unchecked}"),
    (
      "schedules/Ash.csv",
      "7 years",
      "7 yrs",
      ", row 2: keep is \"7 yrs\", and not a length like 7 years, 6 months or 90 days, or permanent",
    ),
  )

  top: Path = "office"
  path = top.inside(name) else panic("the name is plain")
  io.save(path, io.read_text(path).replace(good, bad))
  expect mistakes_at_start() == ["{name}{mistake}"]
}

test "a reload that finds mistakes shows them, and keeps the old tables" {
  var screen = Screen(open_sample())
  add_hold("LC4")
  expect screen.press("r").contains("holds.csv, row 5: files names LC4")
  expect screen.press(escape).contains("Due 10")
}

test "a missing holds.csv isn't read as no holds" {
  write_sample()
  io.remove("office/holds.csv")
  expect mistakes_at_start() == ["holds.csv: no such file or folder"]
}

test "a table in another encoding is refused" {
  write_sample()
  io.save("office/inventory.csv", [0xe9])
  expect mistakes_at_start() == ["inventory.csv: save it as CSV in UTF-8"]
}

test "a town can't have two tables" {
  write_sample()
  io.copy_file("office/schedules/Ashby.csv", "office/schedules/ashby.CSV")
  expect mistakes_at_start() == ["schedules/ashby.CSV: ashby has two tables"]
}

test "a series that's in just one of a town's two tables isn't called missing" {
  helpers.write_ash(helpers.three_files, "Ash,,F;M,Audit,")
  io.save("office/schedules/ash.csv", helpers.periods)
  expect mistakes_at_start() == ["schedules/ash.csv: ash has two tables"]
}
