import ./helpers { years_after }

const headings = "series,title,keep,after\n"

fn read(text: Str) -> (Schedule, List<Text>) {
  var mistakes = Mistakes {}
  schedule = Schedule.read(Source { name: "Ashby.csv", text }, edit mistakes)
  (schedule, mistakes.lines)
}

fn periods(schedule: Schedule, series: Str) -> List<Period> {
  schedule.rules_for(series).map(rule => rule.period)
}

test "a series has a period for each of its rows" {
  (schedule, mistakes) = read(
    headings + "B-1,Permits,10 years,opened\nM,Minutes,Permanent,\nb-1,Permits,1 year,permit ends"
  )

  expect mistakes.is_empty()
  expect periods(schedule, "B-1")
    == [years_after(10, :opened).period, years_after(1, :permit_ends).period]
  expect periods(schedule, "m") == [:permanent] and periods(schedule, "X") == [:unlisted]
}

test "a table may be as a spreadsheet saves it" {
  (schedule, mistakes) = read(
    "\u{feff}After, Keep ,Notes,Title,Series\r\n Case  Closes,6 Months,x,\"Photos,\nmaps\",E \r\n,,,,\r\n"
  )

  expect mistakes.is_empty() and schedule.rules_for("E")[0].title == "Photos, maps"
  expect periods(schedule, "E") == [:after(Length { count: 6, unit: :months }, :case_closes)]
}

test "a length that isn't plain is a mistake" {
  keep =
    each("", "7", "-7 years", "1.5 years", "7 yrs", "7 years 6 months", "99999999999999999999 days")
  [mistake] = read(headings + "A,T,{keep},closed").1 else panic("it has one mistake")
  expect mistake.starts_with("Ashby.csv, row 2: keep is \"{keep}\"")
}

test "every bad row is reported" {
  expect read(headings + ",T,1 day,closed\n\nA,T,1 day,audit").1 == [
    "Ashby.csv, row 2: series is blank",
    "Ashby.csv, row 4: after is \"audit\", and not one of: opened, closed, permit ends, case closes",
  ]
}

test "a missing column or a broken row is a mistake" {
  expect read("series,title,keep\n").1
    == ["Ashby.csv: there's no column called after. The rest of the table wasn't checked"]
  expect not read(each("", headings + "A,T,1 day", headings + "A,\"T,1 day,closed")).1.is_empty()
}

test "a cell can't send commands to the terminal" {
  expect read(headings + "A,\x1b[2J,permanent,").0.rules_for("A")[0].title == "\u{fffd}[2J"
}

test "a period for two series at once is a mistake, and isn't dropped" {
  expect read(headings + "P,Permits,1 year,closed\nP; C,Grants,30 years,closed").1
    == ["Ashby.csv, row 3: series has a semicolon, so give each series a row of its own"]
}

test "a period whose series only looks like another row's is a mistake, and isn't dropped" {
  [mistake] = read(headings + "GS 1,Permits,1 year,closed\nGS\u{a0}1,Permits,30 years,closed").1
    else panic("it has one mistake")
  expect mistake.starts_with("Ashby.csv, row 3: GS\u{a0}1 looks like an earlier row's series")
}

// Ways to write the series "GS B-1" that the officer would take for the same.
table Before | text: Str {
  nothing    | ""
  space      | " "
  zero_width | "\u{200b}"
  direction  | "\u{200e}"
  order_mark | "\u{feff}"
  control    | "\x01"
  semicolon  | ";"
  another    | "X; "
}

table Gap  | text: Str {
  space    | " "
  several  | " \t "
  no_break | "\u{a0}"
  thin     | "\u{2009}"
  line     | "\n"
}

table Dash  | text: Str {
  hyphen    | "-"
  no_break  | "\u{2011}"
  en_dash   | "\u{2013}"
  minus     | "\u{2212}"
  with_soft | "-\u{ad}"
}

test "a period reaches the series that it appears to name, or a mistake is shown" (
  before: Before,
  gap: Gap,
  dash: Dash,
  is_first: Bool,
) {
  var rows: List<Text> = [
    "GS B-1,,1 year,closed",
    "\"{before.text}gs{gap.text}B{dash.text}1\",,permanent,",
  ]
  if is_first { rows.reverse() }
  (schedule, mistakes) = read(headings + rows.join("\n"))
  is_plain = before is :nothing | :space and gap is :space | :several | :line and dash is :hyphen
  expect periods(schedule, "GS B-1").has(:permanent) == is_plain
  expect mistakes.is_empty() == is_plain
}

test "series that a person can tell apart are kept apart" {
  names = ["B-1", "B1", "B 1", "B.1", "B-I", "B-l", "1 11", "11 1", "C\u{a0}1", "C\u{2013}1"]
  (schedule, mistakes) = read(headings + names.map(name => "{name},,permanent,\n").join(""))
  expect mistakes.is_empty() and names.all(name => periods(schedule, name) == [:permanent])
}
