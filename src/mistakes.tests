// Spoils some rows of a good set of tables, and checks that just those are shown as mistakes.
import io
import system { FakeDisk }
import ./folder
import ./helpers { file_headings, hold_headings }

with Fs, Disk, FileInfo, FileControl = FakeDisk.new()

const row_count = 4

// Ways to write a row. All but the first three are mistakes.
type Slip =
  | nothing
  | after_a_blank_line
  | two_lines
  | bad_value
  | bad_name
  | extra_comma
  | lost_cell
  | stray_quote
  | text_after_quote

// Ways to spoil a table from some point on.
type Break =
  | bad_heading
  | repeated_heading
  | not_utf8
  | open_quote(at: Position)
  | lone_cr(at: Position)

type Position = Int where 0 <= it < row_count

type Spoiling { slips: [Slip; row_count], broken: Break? }

// A good row has "Box" in its free text. The other two are rows with a bad value and a bad name.
type Row { good: Text, bad_value: Text, bad_name: Text }

fn Row.written_with(self, slip: Slip) -> Text {
  match slip {
    :nothing => @good
    :after_a_blank_line => "\n{@good}"
    :two_lines => @good.replace("Box", "\"Box,\nlid\"")
    :bad_value => @bad_value
    :bad_name => @bad_name
    :extra_comma => @good.replace("Box", "Box, lid")
    :lost_cell => @good.replace("Box,", "")
    :stray_quote => @good.replace("Box", "12\" box")
    :text_after_quote => @good.replace("Box", "\"Big\" box")
  }
}

fn series_row(at: Int) -> Row {
  good = "S{at},Box,7 years,closed"
  Row { good, bad_value: good.replace("years", "yrs"), bad_name: "X;{good}" }
}

// Each file has the one before it as its case, and needs the next.
fn file_row(at: Int) -> Row {
  links = "F{(at + row_count - 1) % row_count},F{(at + 1) % row_count}"
  good = "Ash,F{at},Box,S{at},,2001-01-01,,{links}"
  bad_name = if at % 2 == 0 { good.replace("Ash", "Ahs") } else { good.replace("Ash,", "Ash,X;") }
  Row { good, bad_value: good.replace("-01-01", "-13-01"), bad_name }
}

fn hold_row(at: Int) -> Row {
  good = "Ash,F{at},S{at},Box,"
  Row { good, bad_value: "{good}soon", bad_name: good.replace("Ash", "Ahs") }
}

// Writes a table, and returns where its mistakes are. A place ends in "…" if the rest is unchecked.
fn spoil(
  path: Path,
  name: Str,
  headings: Str,
  row_at: fn(Int) -> Row,
  how: Spoiling,
) -> List<Text> {
  var text = copy headings, places = List<Text>(), number = 1, is_read = true
  for at, slip in how.slips {
    number += if slip is :after_a_blank_line { 2 } else { 1 }
    row = row_at(at)
    if how.broken is some(:open_quote(start) | :lone_cr(start)) and start == at {
      is_quote = how.broken is some(:open_quote(_))
      if slip is :after_a_blank_line { text.add("\n") }
      text.add(if is_quote { row.good.replace("Box", "\"Box") } else { "{row.good}\r{row.good}" })
      places.push("{name}, row {number}…")
      is_read = false
    } else {
      text.add(row.written_with(slip))
      is_bad = slip is not :nothing | :after_a_blank_line | :two_lines
      if is_bad and is_read { places.push("{name}, row {number}") }
    }

    text.add(if at % 2 == 0 { "\n" } else { "\r\n" })
  }

  if how.broken is some(:bad_heading | :repeated_heading) { places = ["{name}…"] }
  if how.broken is some(:not_utf8) { places = ["{name}"] }
  contents = match how.broken {
    some(:bad_heading) => concat([text.replace("series", "serie")])
    some(:repeated_heading) => concat(["Series,", text])
    some(:not_utf8) => concat([text, [0xe9]])
    else => concat([text])
  }

  io.save(path, contents, durable: false)
  places
}

fn places_shown() -> List<Text> {
  folder.load_tables("office").mistakes.lines.map(line => {
    rest = if line.ends_with("The rest of the table wasn't checked") { "…" } else { "" }
    "{line.cut(':').0}{rest}"
  })
}

fn check_places(periods: Spoiling, files: Spoiling, holds: Spoiling) {
  io.make_folders("office/schedules")
  headings = "series,title,keep,after\n"
  expected = spoil("office/schedules/Ash.csv", "schedules/Ash.csv", headings, series_row, periods)
    + spoil("office/inventory.csv", "inventory.csv", file_headings, file_row, files)
    + spoil("office/holds.csv", "holds.csv", hold_headings, hold_row, holds)
  expect places_shown().sorted() == expected.sorted()
}

test "every bad row is shown by its number, and no good one is" (tables: [Spoiling; 3]) {
  check_places(tables[0], tables[1], tables[2])
}

// Drawn tables have many slips, and one can hide a false report that another would cause.
test "a slip that's alone is shown alone" {
  var tables = [Spoiling { slips: [Slip.nothing; row_count], broken: none }; 3]
  edit spoiled = tables[each(0..3)]
  at: Position = each(0, 1, 2, 3)
  if each(false, true) {
    spoiled.slips[at] = each(Slip.all)
  } else {
    spoiled.broken =
      each(Break.bad_heading, :repeated_heading, :not_utf8, :open_quote(at), :lone_cr(at))
  }

  check_places(tables[0], tables[1], tables[2])
}
