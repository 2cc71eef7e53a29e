// Reads the rows and cells of a table that a person typed, and collects the mistakes in it.
import csv
import printf
import system
import time { Date }
import unicode

// A table in CSV. Messages call it by `name`. If its file couldn't be read, `failure` says why.
pub data Source { name: Text, text: Text, failure: Text? = none }

// What's wrong with one row.
pub data BadRow { why: Text }

// All that's wrong with a set of tables, as lines to show.
pub data Mistakes { lines: List<Text> = [] }

pub fn Mistakes.add(edit self, name: Str, why: Str) { @lines.push(tidy("{name}: {why}")) }

// `number` is the one that a spreadsheet shows beside the row.
pub fn Mistakes.add_at(edit self, source: Source, number: Size, why: Str) {
  @add("{source.name}, row {number}", why)
}

// Makes a cell one line with single spaces, which is safe to show on a terminal.
pub fn tidy(cell: Str) -> Text {
  printf.replace_control_chars(unicode.trim(cell).words().list().join(" "))
}

pub fn key(cell: Str) -> Text { unicode.name_key(tidy(cell)) }

// Like `key`, but also the same for names that a spreadsheet shows alike. Saved decisions are filed
// by key, so this can't take its place.
pub fn appearance(cell: Str) -> Text {
  var shown = ""
  for char in tidy(cell).chars {
    if unicode.is_default_ignorable(char) or char == '\u{fffd}' { continue }
    is_dash = unicode.category(char) is :dash_punctuation or char == '\u{2212}'
    shown.push_char(if is_dash { '-' } else { char })
  }

  unicode.name_key(unicode.words(shown).join(" "))
}

// Splits a cell such as "P-1; P-2".
pub fn items(cell: Str) -> List<Text> {
  cell.split(';').map(item => tidy(item)).filter(item => not item.is_empty())
}

// Exports write these where a date isn't known.
pub fn is_placeholder(day: Date) -> Bool {
  day.year < 1600 or (day.year, day.month, day.day) is (1899, 12, 30 | 31) | (1900, 1, 1)
}

pub fn date(column: Str, cell: Str) -> Date? {
  claim if succeeds { result == Date.parse(tidy(cell)) }

  // A date that's mistyped isn't taken for one that's missing, nor a placeholder for a real one.
  claim fails
    == if Date.parse(tidy(cell)) is some(day) {
      is_placeholder(day)
    } else {
      not tidy(cell).is_empty()
    }

  text = tidy(cell)
  if text.is_empty() { return none }
  day = Date.parse(text)
    else fail BadRow { why: "{column} is \"{text}\", and not a date like 2019-06-30" }
  if is_placeholder(day) {
    fail BadRow {
      why: "{column} is \"{text}\", which is a placeholder. Leave an unknown date blank",
    }
  }

  day
}

// Reading a row stops at its first mistake, so this also adds any others in its `dates`, which are
// pairs of a column and a cell.
pub fn Mistakes.add_row(
  edit self,
  source: Source,
  number: Size,
  first: BadRow,
  dates: [(Str, Str)],
) {
  claim not @lines.is_empty()

  @add_at(source, number, first.why)
  for (column, cell) in dates {
    _ = date(column, cell) catch bad {
      if bad != first { @add_at(source, number, bad.why) }
    }
  }
}

// The names that a table may have in rows that weren't read, and so mustn't be said to lack. A row
// with a mistake adds its own. If a row couldn't even be split, the table may have any name.
pub data Unread { is_any_name: Bool = false, keys: Set<Text> = Set() }

pub fn Unread.any_name() -> Unread { Unread { is_any_name: true } }

pub fn Unread.add(edit self, cell: Str) { @keys.extend(items(cell).map(name => key(name))) }

pub fn Unread.may_have(self, name: Str) -> Bool { @is_any_name or @keys.has(key(name)) }

// A table's rows that aren't blank, with their numbers, and what it may have besides.
pub data Rows<T> { numbered: List<(Size, T)>, unread: Unread }

const unchecked = "The rest of the table wasn't checked"

pub fn read_rows<T: csv.Csv + Owned>(source: Source, edit mistakes: Mistakes) -> Rows<T> {
  claim if mistakes.lines.is_empty() { result.unread == Unread {} }

  var numbered = List<(Size, T)>(), found = Mistakes {}
  if reader_for<T>(source, edit found) is some(reader) {
    numbered = split_rows<T>(source, reader, edit found)
  }

  mistakes.lines.extend(found.lines)
  Rows { numbered, unread: if found.lines.is_empty() { Unread {} } else { Unread.any_name() } }
}

// Returns a reader that knows the table's columns. Every column has to be there, even if it's
// empty, since a misspelled heading would otherwise hide a hold or a need.
fn reader_for<T: csv.Csv>(source: Source, edit mistakes: Mistakes) -> csv.LineReader? {
  if source.failure is some(why) {
    mistakes.add(source.name, why)
    return none
  }

  names = headings(source) catch e {
    mistakes.add(source.name, "{e}. {unchecked}")
    return none
  }

  missing = csv.column_names<T>().filter(name => not names.has(name))
  for at, name in missing {
    ending = if at + 1 == missing.size { ". {unchecked}" } else { "" }
    mistakes.add(source.name, "there's no column called {name}{ending}")
  }

  if not missing.is_empty() { return none }

  // Only a LineReader goes on after a broken row. It can't rename columns, so it's told their
  // names.
  var reader = csv.named_line_reader_with(csv.Options { max_row_bytes: system.no_limit }), line = ""
  csv.add_exact_row(edit line, names, ',')
  _ = reader.add_line(line)
  reader
}

fn headings(source: Source) -> List<Text> {
  var reader = csv.named_reader(source.text, ',')
  reader.rename_columns(name => key(name).replace(" ", "_"))
  reader.names
}

fn split_rows<T: csv.Csv + Owned>(
  source: Source,
  take reader: csv.LineReader,
  edit mistakes: Mistakes,
) -> List<(Size, T)> {
  var rows = List<(Size, T)>(), number: Size = 0, is_past_headings = false
  for line in source.text.trim_prefix("\u{feff}").lines() {
    is_in_quotes = reader.is_mid_row()
    if not is_in_quotes { number += 1 }
    match reader.add_line(line) {
      :need_input => {}
      :row if not is_past_headings => is_past_headings = true
      :row => if reader.row.any(cell => not cell.is_blank()) {
        row = reader.decode<T>() catch e { panic("every column is there, and is text: {e}") }
        rows.push((number, row))
      }
      :invalid(kind) if loses_place(kind, is_in_quotes) is some(cause) => {
        mistakes.add_at(source, number, "{cause.message()}. {unchecked}")
        return rows
      }
      :invalid(kind) => mistakes.add_at(source, number, "{kind.message()}")
    }
  }

  if reader.end() is :invalid(kind) {
    mistakes.add_at(source, number, "{kind.message()}. {unchecked}")
  }

  rows
}

// Says why there's no telling where the next row starts, if that's so. A quote that's left open
// takes in the rows below it, and then seems to be closed by one of their quotes.
table loses_place(kind: csv.ErrorKind, has_several_lines: Bool) -> csv.ErrorKind? {
  :bare_cr                         | _    => :bare_cr
  :bare_quote or :text_after_quote | true => :unclosed_quote
  _                                | _    => none
}
