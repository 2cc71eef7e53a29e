// Which dates in the tables are real, and which are placeholders or out of order.
import system { FakeDisk }
import ./cells { BadRow, Mistakes }
import ./helpers { ash_row, date, write_ash, write_two_towns }
import ./office_helpers { mistakes_at_start, open_folder }
import ./screen_helpers { Screen }

with Fs, Disk, FileInfo, FileControl = FakeDisk.new()

const placeholders = [
  "0000-01-01", "0001-01-01", "1599-12-31", "1899-12-30", "1899-12-31", "1900-01-01",
]

// Returns the table, row and column of each mistake that says to leave a date blank.
fn placeholders_in(file_rows: Str, hold_rows: Str) -> List<Text> {
  write_two_towns(file_rows, hold_rows)
  mistakes_at_start()
    .filter(line => line.ends_with("Leave an unknown date blank"))
    .map(line => "{line.cut_text(" is ").0}")
}

test "every placeholder is shown, in any date column and whatever else is wrong with its row" {
  placeholder = each(placeholders)
  town = each("Ashby", "Nowhere")
  var dates = List<Text>(), expected = List<Text>()
  for column in ["opened", "closed", "permit_ends", "released"] {
    dates.push(each("2001-01-01", " {placeholder} ", "soon"))
    source = if column == "released" { "holds" } else { "inventory" }
    if dates[dates.size - 1].contains(placeholder) {
      expected.push("{source}.csv, row 2: {column}")
    }
  }

  expect placeholders_in("{town},A,,P,{dates[..3].join(",")},,", "{town},,,Audit,{dates[3]}")
    == expected
}

test "no other day is taken for a placeholder" {
  for year in [1600, 1753, 1899, 1900, 1904, 1970, 9999] {
    for day in date("{year}-01-01").through(date("{year}-12-31")) {
      if not placeholders.has("{day}") { expect cells.date("closed", "{day}") == day }
    }
  }
}

test "no year before 1600 is read as real" {
  day = each("01-01", "06-15", "12-31")
  for year in 0..1600 {
    expect cells.date("closed", "{year.zero_pad(4)}-{day}") fails BadRow { .. }
  }
}

test "a placeholder date stops loading, and its file stays once it's blank" {
  f2 = ash_row("F2", "2002-01-01")
  write_ash(ash_row("F1", "1899-12-30") + f2, "Ash,F2,,Audit,0001-01-01")
  advice = "which is a placeholder. Leave an unknown date blank"
  closed = "inventory.csv, row 2: closed is \"1899-12-30\", {advice}"
  released = "holds.csv, row 2: released is \"0001-01-01\", {advice}"
  expect open_folder() fails Mistakes { lines } and lines == [closed, released]

  write_ash(ash_row("F1", "") + f2, "Ash,F2,,Audit,0001-01-01")
  expect open_folder() fails Mistakes { lines } and lines == [released]

  write_ash(ash_row("F1", "") + f2, "Ash,F2,,Audit,")
  expect Screen(open_folder()).statuses() == [:undated, :held]
}

test "old dates that aren't placeholders are real" {
  write_ash(ash_row("F1", "1600-01-01") + ash_row("F2", "1900-01-02"))
  screen = Screen(open_folder())
  expect screen.statuses() == [:due, :due]
  expect screen.earliest_dates() == ["1607-01-02", "1907-01-03"]
}

test "a permit can't end before its file was opened" {
  write_ash("Ash,P1,Box,P,2025-03-01,,{each("2006-03-01", "2025-02-28")},,")
  expect mistakes_at_start() == ["inventory.csv, row 2: P1's permit ends before it was opened"]
}

test "a permit may end on the day that its file was opened, or with that day blank" {
  write_ash("Ash,P1,Box,P,2025-03-01,,2025-03-01,,")
  expect Screen(open_folder()).earliest_dates() == ["2031-03-02"]
  write_ash("Ash,P1,Box,P,,,2006-03-01,,")
  var screen = Screen(open_folder())
  expect screen.press("").contains("Due since 2012-03-02.")
}
