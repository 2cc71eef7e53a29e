// What the tests of several modules share.
import io
import time { Date }
import ./cells { Source }
import ./tables { Tables }
import ./records { File, Period, Rule, Town, Trigger }
import ./terms { Length }

pub fn date(text: Str) -> Date { Date.parse(text) else panic("{text} isn't a date") }

pub fn years_after(count: Size, trigger: Trigger) -> Frozen<Rule> {
  rule_for(:after(Length { count, unit: :years }, trigger))
}

pub fn rule_for(period: Period) -> Frozen<Rule> {
  Frozen.of(Rule { series: "S-1", title: "Sample", period })
}

// Each of these files needs the next, and in a ring the last needs the first. Their periods end on
// 2011-01-01.
pub fn chain_of(count: Size, is_ring: Bool) -> List<File> {
  List.filled_by(count, at => {
    var file = File { id: "{at}", rules: [years_after(1, :closed)], closed: date("2010-01-01") }
    if is_ring or at + 1 < count { file.needs.push((at + 1) % count) }
    file
  })
}

pub const periods = """
  series,title,keep,after
  P,Permits,5 years,permit ends
  P,Permits,2 years,closed
  C,Cases,2 years,closed
  E,Evidence,3 years,case closes
  M,Minutes,permanent,
  """

pub const file_headings = "town,file,title,series,opened,closed,permit_ends,cases,needs\n"
pub const hold_headings = "town,files,series,reason,released\n"

// Reads rows for the town of Ashby, whose table is `periods`.
pub fn ashby(file_rows: Str, hold_rows: Str = "") -> Frozen<Town> {
  tables = Tables.read(
    [("Ashby", Source { name: "table", text: periods })],
    Source { name: "inventory", text: file_headings + file_rows },
    Source { name: "holds", text: hold_headings + hold_rows },
  )

  expect tables.mistakes.lines.is_empty()
  Frozen.of(tables.towns[0])
}

pub const sample_files: [(Str, [u8])] = embed "../sample/"

// Copies the sample to the folder "office".
pub fn write_sample() {
  io.make_folders("office/schedules")
  top: Path = "office"
  for (name, contents) in sample_files {
    io.save(top.inside(name) else panic("the sample's names are plain"), contents)
  }
}

// F files are kept for 7 years after closing, L for 1, and P for 6 after the permit ends.
pub const ash_periods =
  "series,title,keep,after\nF,,7 years,closed\nL,,1 year,closed\nP,,6 years,permit ends"

// The row of a file in the town of Ash.
pub fn ash_row(id: Str, closed: Str, needs: Str = "", cases: Str = "", series: Str = "F") -> Text {
  "Ash,{id},Box,{series},,{closed},,{cases},{needs}\n"
}

pub const three_files =
  ash_row("F1", "2001-01-01") + ash_row("F2", "2002-01-01") + ash_row("F3", "2003-01-01")

// X1 names C2 as its case, and C2 names C1.
pub fn chain_of_cases(cases_of_c1: Str = "") -> Text {
  ash_row("C1", "2001-01-01", cases: cases_of_c1, series: "L")
    + ash_row("C2", "2001-01-01", cases: "C1", series: "L")
    + ash_row("X1", "2001-01-01", cases: "C2")
}

// Writes Ash's tables to the folder "office".
pub fn write_ash(file_rows: Str, hold_rows: Str = "") {
  io.make_folders("office/schedules")
  io.save("office/schedules/Ash.csv", ash_periods)
  io.save("office/inventory.csv", file_headings + file_rows)
  io.save("office/holds.csv", hold_headings + hold_rows)
}

pub const f1_needs_f2 = ash_row("F1", "2001-01-01", needs: "F2")
  + ash_row("F2", "2002-01-01")
  + ash_row("F3", "2003-01-01")

// Gives F1 the title "File F1", and so on, in place of "Box".
pub fn with_own_titles(rows: Str) -> Text {
  rows
    .replace("F1,Box", "F1,File F1")
    .replace("F2,Box", "F2,File F2")
    .replace("F3,Box", "F3,File F3")
}

pub const two_town_periods =
  "series,title,keep,after\nP,Permits,5 years,permit ends\nC,Cases,2 years,closed"

pub const two_town_files = """
  Ashby,P-1,Elm St,P; C,2001-01-01,2002-02-02,2003-03-03,c-1,P-2;C-1
  ashby ,P-2,Oak St,p,,,,,
  Ashby,C-1,Appeal,C,,,,,
  Brook,P-1,Mill Rd,P,,,,,
  """

// Writes the tables of Ashby and Brook to the folder "office".
pub fn write_two_towns(file_rows: Str, hold_rows: Str = "") {
  io.make_folders("office/schedules")
  for town in ["Ashby", "Brook"] { io.save("office/schedules/{town}.csv", two_town_periods) }
  io.save("office/inventory.csv", file_headings + file_rows)
  io.save("office/holds.csv", hold_headings + hold_rows)
}
