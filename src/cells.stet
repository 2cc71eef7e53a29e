// Reads the rows and cells of a table that a person typed, and collects the mistakes in it.
import csv
import printf
import time { Date }
import unicode

// A table in CSV. Messages call it by `name`.
pub data Source { name: Text, text: Text }

// What's wrong with one row.
pub data BadRow { why: Text }

// All that's wrong with a set of tables, as lines to show.
pub data Mistakes { lines: List<Text> = [] }

pub fn Mistakes.add(edit self, name: Str, why: Str) { @lines.push(tidy("{name}: {why}")) }

// `number` is the one that a spreadsheet shows beside the row.
pub fn Mistakes.add_at(edit self, source: Source, number: Size, why: Str) {
  @add("{source.name}, row {number}", why)
}

// Makes a cell one line with single spaces, which is safe to show on a terminal.
pub fn tidy(cell: Str) -> Text {
  printf.replace_control_chars(unicode.trim(cell).words().list().join(" "))
}

pub fn key(cell: Str) -> Text { unicode.name_key(tidy(cell)) }

// Like `key`, but also the same for names that a spreadsheet shows alike. Saved decisions are filed
// by key, so this can't take its place.
pub fn appearance(cell: Str) -> Text {
  var shown = ""
  for char in tidy(cell).chars {
    if unicode.is_default_ignorable(char) or char == '\u{fffd}' { continue }
    is_dash = unicode.category(char) is :dash_punctuation or char == '\u{2212}'
    shown.push_char(if is_dash { '-' } else { char })
  }

  unicode.name_key(unicode.words(shown).join(" "))
}

// Splits a cell such as "P-1; P-2".
pub fn items(cell: Str) -> List<Text> {
  cell.split(';').map(item => tidy(item)).filter(item => not item.is_empty())
}

// Exports write these where a date isn't known.
pub fn is_placeholder(day: Date) -> Bool {
  day.year < 1600 or (day.year, day.month, day.day) is (1899, 12, 30 | 31) | (1900, 1, 1)
}

pub fn date(column: Str, cell: Str) -> Date? {
  claim if succeeds { result == Date.parse(tidy(cell)) }

  // A date that's mistyped isn't taken for one that's missing, nor a placeholder for a real one.
  claim fails
    == if Date.parse(tidy(cell)) is some(day) {
      is_placeholder(day)
    } else {
      not tidy(cell).is_empty()
    }

  text = tidy(cell)
  if text.is_empty() { return none }
  day = Date.parse(text)
    else fail BadRow { why: "{column} is \"{text}\", and not a date like 2019-06-30" }
  if is_placeholder(day) {
    fail BadRow {
      why: "{column} is \"{text}\", which is a placeholder. Leave an unknown date blank",
    }
  }

  day
}

// Reading a row stops at its first mistake, so this also adds any others in its `dates`, which are
// pairs of a column and a cell.
pub fn Mistakes.add_row(
  edit self,
  source: Source,
  number: Size,
  first: BadRow,
  dates: [(Str, Str)],
) {
  claim not @lines.is_empty()

  @add_at(source, number, first.why)
  for (column, cell) in dates {
    _ = date(column, cell) catch bad {
      if bad != first { @add_at(source, number, bad.why) }
    }
  }
}

// Returns each row that isn't blank, with its number. Every column has to be there, even if it's
// empty, since a misspelled heading would otherwise hide a hold or a need.
pub fn read_rows<T: csv.Csv + Owned>(source: Source, edit mistakes: Mistakes) -> List<(Size, T)> {
  var rows = List<(Size, T)>()
  {
    var reader = csv.named_reader(source.text, ',')
    reader.rename_columns(name => key(name).replace(" ", "_"))
    missing = csv.column_names<T>().filter(name => not reader.names.has(name))
    for name in missing { mistakes.add(source.name, "there's no column called {name}") }
    while missing.is_empty() and reader.next() {
      if reader.row.any(cell => not cell.is_blank()) {
        rows.push((reader.row_number, reader.decode<T>()))
      }
    }
  } catch e {
    mistakes.add(source.name, "{e}")
  }

  rows
}
