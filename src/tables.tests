import ./helpers { file_headings, hold_headings }

const periods = "series,title,keep,after\nP,Permits,5 years,permit ends\nC,Cases,2 years,closed"

const files = """
  Ashby,P-1,Elm St,P; C,2001-01-01,2002-02-02,2003-03-03,c-1,P-2;C-1
  ashby ,P-2,Oak St,p,,,,,
  Ashby,C-1,Appeal,C,,,,,
  Brook,P-1,Mill Rd,P,,,,,
  """

fn read_tables(file_rows: Str, hold_rows: Str) -> Tables {
  schedule = Source { name: "table", text: periods }
  Tables.read(
    [("Ashby", schedule), ("Brook", schedule)],
    Source { name: "inventory", text: file_headings + file_rows },
    Source { name: "holds", text: hold_headings + hold_rows },
  )
}

fn read(file_rows: Str, hold_rows: Str = "") -> List<Town> {
  tables = read_tables(file_rows, hold_rows)
  expect tables.mistakes.lines.is_empty()
  tables.towns
}

fn mistakes_in(file_rows: Str, hold_rows: Str = "") -> List<Text> {
  read_tables(file_rows, hold_rows).mistakes.lines
}

fn held_by(hold_rows: Str, file_rows: Str = files) -> List<Text> {
  read(file_rows, hold_rows).flat_map(town => {
    town.files.filter(file => not file.holds.is_empty()).map(file => "{town.name} {file.id}")
  })
}

test "a file gets its dates, its links and the rules of all its series" {
  towns = read(files)
  expect towns.map(town => town.files.size) == [3, 1]
  file = towns[0].files[0]
  expect file.rules.map(rule => rule.title) == ["Permits", "Cases"]
  expect file.opened == helpers.date("2001-01-01") and file.closed == helpers.date("2002-02-02")
  expect file.permit_ends == helpers.date("2003-03-03")
  expect file.cases == [2] and file.needs == [1, 2]
}

test "a hold covers files, series or a whole town, and no other town" {
  expect held_by("Ashby,p-2; P-1,,Audit,") == ["Ashby P-1", "Ashby P-2"]
  expect held_by("Ashby,,p,Audit,") == ["Ashby P-1", "Ashby P-2"]
  expect held_by("Ashby,P-2,C,Audit,") == ["Ashby P-1", "Ashby P-2", "Ashby C-1"]
  expect held_by("Brook,,,Audit,") == ["Brook P-1"]
}

test "a hold on a case covers the files that name it" {
  file = read(files, "Ashby,C-1,,Lawsuit,2020-01-01")[0].files[0]
  expect file.holds.map(hold => hold.value)
    == [Hold { reason: "Lawsuit (through case C-1)", released: helpers.date("2020-01-01") }]
}

test "a hold on any one of a file's series covers it" {
  rows = "Ashby,A,,{each("P;C", "C;P", "X; p ;C", "C;C;P")},,,,,\nAshby,B,,C,,,,,"
  expect held_by("Ashby,,P,Audit,", rows) == ["Ashby A"]
}

test "a hold on several series covers the files of each" {
  rows = "Ashby,A,,P,,,,,\nAshby,B,,C,,,,,\nAshby,C,,X,,,,,"
  expect held_by("Ashby,,P;C,Audit,", rows) == ["Ashby A", "Ashby B"]
}

test "a hold on any one of a file's cases covers it, by number or by series" {
  rows = """
    Ashby,A,,P,,,,{each("B;C;D", "C;B;D", "C;D; b")},
    Ashby,B,,C,,,,,
    Ashby,C,,P,,,,,
    Ashby,D,,P,,,,,
    Ashby,E,,P,,,,B,
    """

  hold = each("Ashby,B,,Lawsuit,", "Ashby,,C,Lawsuit,")
  expect held_by(hold, rows) == ["Ashby A", "Ashby B", "Ashby E"]
}

test "a hold on a file doesn't pass to its case, but does along a chain of those that name it" {
  rows = "Ashby,A,,C,,,,,\nAshby,B,,C,,,,A,\nAshby,C,,C,,,,B,"
  expect held_by("Ashby,C,,Audit,", rows) == ["Ashby C"]
  expect held_by("Ashby,A,,Audit,", rows) == ["Ashby A", "Ashby B", "Ashby C"]
}

test "a file that's only needed by a held one doesn't pass the hold on" {
  rows = "Ashby,A,,C,,,,,B\nAshby,B,,C,,,,,\nAshby,C,,C,,,,B,"
  expect held_by("Ashby,A,,Audit,", rows) == ["Ashby A"]
}

test "a released hold doesn't hide one that's in force" {
  var rows: List<Text> = ["Ashby,P-1,,Old audit,2020-01-01", "Ashby,C-1,,Lawsuit,"]
  if each(false, true) { rows.reverse() }
  expect read(files, rows.join("\n"))[0].files[0].holds.any(hold => hold.released is none)
}

test "each bad row of the inventory is reported" {
  rows = """
    Ashby,A,,P,,,,,
    Ashby,a,,P,,,,,
    Ashy,B,,P,,,,,
    Ashby,,Untitled,P,,,,,
    Ashby,B;C,,P,,,,,
    Ashby,D,,P,,3/4/2019,,,
    Ashby,E,,P,2020-01-01,2002-01-01,,,
    Ashby,F,,P,,,,Z,
    Brook,G,,P,,,,,A
    """

  expect mistakes_in(rows) == [
    "inventory, row 3: Ashby already has a file a",
    "inventory, row 4: the town \"Ashy\" has no table in schedules/",
    "inventory, row 5: file is blank",
    "inventory, row 6: a file's number can't contain a semicolon",
    "inventory, row 7: closed is \"3/4/2019\", and not a date like 2019-06-30",
    "inventory, row 8: E was closed before it was opened",
    "inventory, row 9: cases names Z, which isn't among Ashby's files",
    "inventory, row 10: needs names A, which isn't among Brook's files",
  ]
}

test "a hold that can't be placed is a mistake, and isn't skipped" {
  expect mistakes_in(files, "Ashby,P-9,,x,\nAshby,,Q,x,\n,P-1,,x,\nAshby,P-1,,x,no") == [
    "holds, row 2: files names P-9, which isn't among Ashby's files",
    "holds, row 3: Q isn't in Ashby's table",
    "holds, row 4: the town \"\" has no table in schedules/",
    "holds, row 5: released is \"no\", and not a date like 2019-06-30",
  ]
}

test "a table of holds that's broken isn't read as having fewer" {
  text = each(
    "",
    "town,files,reason,released\nAshby,P-1,Audit,",
    "town,files,series,reason,released,Files\nAshby,P-1,,Audit,,P-2",
    "town,files,series,reason,released,notes\rAshby,P-1,,Audit,,\r",
    "town,files,series,reason,released\nAshby,P-1,,\"Audit,\nAshby,P-2,,Lawsuit,",
    "town,files,series,reason,released\nAshby,P-1,P-2,,Audit,",
    "town,files,series,reason,released\nAshby,P-1,,Audit,2019-02-30",
  )

  tables = Tables.read(
    [("Ashby", Source { name: "table", text: periods })],
    Source { name: "inventory", text: file_headings + "Ashby,P-1,,P,,,,,\nAshby,P-2,,P,,,,," },
    Source { name: "holds", text },
  )

  expect not tables.mistakes.lines.is_empty()
}

test "damaged rows are read or refused, without a panic" (position: u16, char: Char?) {
  var chars = files.char_list()
  at = Int(position) % chars.size
  if char is some(new) { chars[at] = new } else { chars.truncate(at) }
  _ = mistakes_in(chars.map(each => "{each}").join(""), "Ashby,C-1,P,Audit,")
}

test "a hold's reasons give each held case that a file names, and never go round a ring" {
  rows = """
    Ashby,A,,C,,,,,
    Ashby,B,,C,,,,,
    Ashby,C,,C,,,,A;B;C;D,
    Ashby,D,,C,,,,C,
    """

  expect read(rows, "Ashby,A;B,,Suit,")[0].files.map(file => file.holds.map(hold => hold.reason))
    == [
      ["Suit"],
      ["Suit"],
      ["Suit (through case A)", "Suit (through case B)"],
      ["Suit (through case C)"],
    ]
}

const placeholders = [
  "0000-01-01", "0001-01-01", "1599-12-31", "1899-12-30", "1899-12-31", "1900-01-01",
]

// Returns the table, row and column of each mistake that says to leave a date blank.
fn placeholders_in(file_rows: Str, hold_rows: Str) -> List<Text> {
  mistakes_in(file_rows, hold_rows)
    .filter(line => line.ends_with("Leave an unknown date blank"))
    .map(line => "{line.cut_text(" is ").0}")
}

test "every placeholder is shown, in any date column and whatever else is wrong with its row" {
  placeholder = each(placeholders)
  town = each("Ashby", "Nowhere")
  var dates = List<Text>(), expected = List<Text>()
  for column in ["opened", "closed", "permit_ends", "released"] {
    dates.push(each("2001-01-01", " {placeholder} ", "soon"))
    source = if column == "released" { "holds" } else { "inventory" }
    if dates[dates.size - 1].contains(placeholder) { expected.push("{source}, row 2: {column}") }
  }

  expect placeholders_in("{town},A,,P,{dates[..3].join(",")},,", "{town},,,Audit,{dates[3]}")
    == expected
}

test "no other day is taken for a placeholder" {
  for year in [1600, 1753, 1899, 1900, 1904, 1970, 9999] {
    for day in helpers.date("{year}-01-01").through(helpers.date("{year}-12-31")) {
      if not placeholders.has("{day}") { expect date("closed", "{day}") == day }
    }
  }
}

test "no year before 1600 is read as real" {
  day = each("01-01", "06-15", "12-31")
  for year in 0..1600 {
    expect date("closed", "{year.zero_pad(4)}-{day}") fails BadRow { .. }
  }
}

test "a name that's in no row is still called missing, beside one that's in a bad row" {
  expect mistakes_in("Ashy,B,,P,,,,,", "Ashby,B;Z,,x,\nAshby,B,Q,x,") == [
    "inventory, row 2: the town \"Ashy\" has no table in schedules/",
    "holds, row 2: files names Z, which isn't among Ashby's files",
    "holds, row 3: Q isn't in Ashby's table",
  ]
}

test "a link that can't be checked hides none of its row's other mistakes" {
  expect mistakes_in("Ashby,A,,P,2020-01-01,2002-01-01,,B,\nAshby,B", "Ashby,B,Q,x,") == [
    "inventory, row 3: a row has a different number of cells than the header",
    "inventory, row 2: A was closed before it was opened",
    "holds, row 2: Q isn't in Ashby's table",
  ]
}

test "a number that one town repeats is still called missing from another" {
  expect mistakes_in("Ashby,A,,P,,,,,\nAshby,A,,P,,,,,", "Brook,A,,x,") == [
    "inventory, row 3: Ashby already has a file A",
    "holds, row 2: files names A, which isn't among Brook's files",
  ]
}
