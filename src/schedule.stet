// Reads a town's table of how long each series of files must be kept.
import csv
import ./cells { BadRow, Mistakes, Rows, Source, Unread, key, tidy }
import ./records { Period, Rule, Trigger }
import ./terms { Length, Unit }

data Row is csv.Csv { series: Text, title: Text, keep: Text, after: Text }

pub type Schedule { by_series: Map<Text, List<Frozen<Rule>>>, pub unread: Unread }
  claim every series, rules in @by_series {
    rules.size > 0 and every rule in rules { key(rule.series) == series }
  }

spec fn has_row(by_series: Map<Text, List<Frozen<Rule>>>, row: Row) -> Bool {
  read_rule(row) returns rule
    and by_series.get(key(rule.series)) is some(rules)
    and any each in rules { each.value == rule }
}

pub fn Schedule.read(source: Source, edit mistakes: Mistakes) -> Schedule {
  // Unless a mistake is reported, every row's period is among those of its series.
  claim any cells.read_rows<Row>(read, _) returned rows {
    read == source
      and if mistakes.lines.is_empty() {
        every numbered in rows.numbered { has_row(result.by_series, numbered.1) }
      }
  }

  var by_series = Map<Text, List<Frozen<Rule>>>(), by_appearance = Map<Text, Text>()
  Rows { numbered: rows, unread: unsplit } = cells.read_rows<Row>(source, edit mistakes)
  var unread = unsplit
  for done, (number, row) in rows {
    invariant if mistakes.lines.is_empty() {
      every numbered in rows[..done] { has_row(by_series, numbered.1) }
    }

    rule = read_rule(row) catch bad {
      mistakes.add_at(source, number, bad.why)
      unread.add(row.series)
      continue
    }

    // Otherwise the files of one spelling would go without the periods of the other.
    series = key(rule.series)
    if by_appearance.get_or_insert(cells.appearance(series), series) != series {
      why = "{rule.series} looks like an earlier row's series, but has another kind of space or dash, or a hidden character"
      mistakes.add_at(source, number, why)
    }

    by_series.get_or_insert(series, []).push(Frozen.of(rule))
  }

  Schedule { by_series, unread }
}

pub fn Schedule.lacks(self, series: Str) -> Bool {
  not @by_series.has(key(series)) and not @unread.may_have(series)
}

// A series that isn't in the table gets a rule that keeps its files until it is.
pub fn Schedule.rules_for(self, series: Str) -> List<Frozen<Rule>> {
  claim result.size > 0 and every rule in result { key(rule.series) == key(series) }
  claim if @by_series.get(key(series)) is some(rules) {
    result == rules
  } else {
    every rule in result { rule.period is :unlisted }
  }

  @by_series.get(key(series)) else return [Frozen.of(Rule { series, title: "", period: :unlisted })]
}

fn read_rule(row: Row) -> Rule {
  series = tidy(row.series)
  if series.is_empty() { fail BadRow { why: "series is blank" } }
  if series.has(';') {
    fail BadRow { why: "series has a semicolon, so give each series a row of its own" }
  }

  Rule { series, title: tidy(row.title), period: read_period(key(row.keep), key(row.after)) }
}

fn read_period(keep: Str, after: Str) -> Period {
  if keep == "permanent" { return :permanent }
  length = read_length(keep) else fail BadRow {
    why: "keep is \"{keep}\", and not a length like 7 years, 6 months or 90 days, or permanent",
  }

  trigger = Trigger.all.first_where(each => each.phrase == after) else fail BadRow {
    why: "after is \"{after}\", and not one of: {Trigger.all.map(each => each.phrase).join(", ")}",
  }

  :after(length, trigger)
}

fn read_length(text: Str) -> Length? {
  (digits, some(word)) = text.cut(' ') else return none
  unit = try Unit.all.first_where(each => word == each.name or word == each.singular)
  Length { count: try Size.of(try digits.parse_digits(10)), unit }
}
