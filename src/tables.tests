import ./helpers { file_headings, hold_headings, two_town_files, two_town_periods }

fn read(file_rows: Str, hold_rows: Str = "") -> List<Town> {
  schedule = Source { name: "table", text: two_town_periods }
  tables = Tables.read(
    [("Ashby", schedule), ("Brook", schedule)],
    Source { name: "inventory", text: file_headings + file_rows },
    Source { name: "holds", text: hold_headings + hold_rows },
  )

  expect tables.mistakes.lines.is_empty()
  tables.towns
}

test "a file gets its dates, its links and the rules of all its series" {
  towns = read(two_town_files)
  expect towns.map(town => town.files.size) == [3, 1]
  file = towns[0].files[0]
  expect file.rules.map(rule => rule.title) == ["Permits", "Cases"]
  expect file.opened == helpers.date("2001-01-01") and file.closed == helpers.date("2002-02-02")
  expect file.permit_ends == helpers.date("2003-03-03")
  expect file.cases == [2] and file.needs == [1, 2]
}
