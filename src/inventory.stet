// Reads the inventory: each file's number, dates, periods and links.
part of tables

data FileRow is csv.Csv {
  town: Text,
  file: Text,
  title: Text,
  series: Text,
  opened: Text,
  closed: Text,
  permit_ends: Text,
  cases: Text,
  needs: Text,
}

fn FileRow.dates(self) -> [(Str, Str); 3] {
  [("opened", @opened), ("closed", @closed), ("permit_ends", @permit_ends)]
}

fn Drafts.add_files(
  edit self,
  source: Source,
  rows: [(Size, FileRow)],
  edit unread: Unread,
  edit mistakes: Mistakes,
) {
  proved require unread == Unread {} or not mistakes.lines.is_empty()

  // Unless a mistake is reported, as many files are filled in as there are rows, with every link.
  claim if mistakes.lines.is_empty() {
    (old mistakes).lines.is_empty()
      and unread == Unread {}
      and Draft.fill_in never failed
      and Draft.fill_in.calls.size == rows.size
      and every Draft.fill_in(unread: passed) returned _ { passed == Unread {} }
  }

  // A link may point to a later row, so every file gets its position first.
  var placed = List<(Size, FileRow, Size)>()
  for done, (number, row) in rows {
    invariant if mistakes.lines.is_empty() {
      (old mistakes).lines.is_empty() and unread == Unread {} and placed.size == done
    }

    {
      placed.push((number, row, @named(row.town).add_file(row)))
    } catch bad {
      mistakes.add_row(source, number, bad, row.dates())

      // A repeated number has been read already. The towns share `unread`, so adding it there would
      // only hide that another town lacks it.
      if not @has_number(row) { unread.add(row.file) }
    }
  }

  spec was_clean = mistakes.lines.is_empty()
  for done, (number, row, at) in placed {
    invariant if mistakes.lines.is_empty() {
      was_clean
        and Draft.fill_in never failed
        and Draft.fill_in.calls.size == done
        and every Draft.fill_in(unread: passed) returned _ { passed == Unread {} }
    }

    @named(row.town).fill_in(at, row, unread) catch bad {
      mistakes.add_row(source, number, bad, row.dates())
    }
  }
}

fn Drafts.has_number(self, row: FileRow) -> Bool {
  @by_name.get(key(row.town)) is some(draft) and draft.by_number.has(key(row.file))
}

fn Draft.add_file(edit self, row: FileRow) -> Size {
  file = File { id: tidy(row.file), title: tidy(row.title) }
  if file.id.is_empty() { fail BadRow { why: "file is blank" } }
  if file.id.has(';') {
    fail BadRow { why: "a file's number can't contain a semicolon" }
  }

  if @by_number.has(file.key()) { fail BadRow { why: "{@name} already has a file {file.id}" } }

  at = @files.size
  @by_number[file.key()] = at
  @files.push(file)
  at
}

fn file_under<K: Key + Copy + Owned>(edit index: Map<K, List<Size>>, keys: [K], at: Size) {
  claim every under in keys { is_filed(index, under, at) }
  claim every under, found in old index {
    every other in found { is_filed(index, under, other) }
  }

  for under in keys { index.get_or_insert(under, []).push(at) }
}

fn Draft.fill_in(edit self, at: Size, row: FileRow, unread: Unread) {
  claim if succeeds and unread == Unread {} { has_facts_of(row, @by_number, @files[at]) }
  claim if succeeds {
    is_no_placeholder(@files[at].opened)
      and is_no_placeholder(@files[at].closed)
      and is_no_placeholder(@files[at].permit_ends)
  }

  claim if succeeds { has_rules_of(row, @schedule, @files[at]) }
  claim every other, file in old @files { other == at or @files[other] == file }

  series = items(row.series)
  file = File {
    ..@files[at],
    rules: series.flat_map(name => @schedule.rules_for(name)),
    opened: date("opened", row.opened),
    closed: date("closed", row.closed),
    permit_ends: date("permit_ends", row.permit_ends),
    cases: @positions("cases", row.cases, unread),
    needs: @positions("needs", row.needs, unread),
  }

  if file.opened is some(opened) and file.closed is some(closed) and closed < opened {
    fail BadRow { why: "{file.id} was closed before it was opened" }
  }

  if file.opened is some(opened) and file.permit_ends is some(ends) and ends < opened {
    fail BadRow { why: "{file.id}'s permit ends before it was opened" }
  }

  file_under(edit @by_series, series.map(name => key(name)), at)
  file_under(edit @by_case, file.cases, at)
  @files[at] = file
}
