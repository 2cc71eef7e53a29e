// Reads the inventory and the holds, and links them to each town's table.
import csv
import ./cells { BadRow, Mistakes, Source, date, items, key, read_rows, tidy }
import ./records { File, Hold, Town }
import ./schedule { Schedule }

data FileRow is csv.Csv {
  town: Text,
  file: Text,
  title: Text,
  series: Text,
  opened: Text,
  closed: Text,
  permit_ends: Text,
  cases: Text,
  needs: Text,
}

data HoldRow is csv.Csv { town: Text, files: Text, series: Text, reason: Text, released: Text }

// A town while it's being read. The maps lead to positions in `files`.
type Draft {
  name: Text,
  schedule: Schedule,
  files: List<File> = [],
  by_number: Map<Text, Size> = Map(),
  by_series: Map<Text, List<Size>> = Map(),
  by_case: Map<Size, List<Size>> = Map(),
}

type Drafts { by_name: Map<Text, Draft> = Map() }

// `schedules` has each town's name and table. One mistake refuses everything, since a row that was
// skipped could be the hold or the need that protects a file.
pub fn read_towns(schedules: [(Text, Source)], inventory: Source, holds: Source) -> List<Town> {
  var drafts = Drafts {}, mistakes = Mistakes {}
  for (name, source) in schedules {
    if drafts.by_name.has(key(name)) { mistakes.add(source.name, "{name} has two tables") }
    schedule = Schedule.read(source, edit mistakes)
    drafts.by_name[key(name)] = Draft { name, schedule }
  }

  // A link may point to a later row, so every file gets its position first.
  var placed = List<(Size, FileRow, Size)>()
  for (number, row) in read_rows<FileRow>(inventory, edit mistakes) {
    {
      placed.push((number, row, drafts.named(row.town).add_file(row)))
    } catch bad {
      mistakes.add_at(inventory, number, bad.why)
    }
  }

  for (number, row, at) in placed {
    drafts.named(row.town).fill_in(at, row) catch bad {
      mistakes.add_at(inventory, number, bad.why)
    }
  }

  for (number, row) in read_rows<HoldRow>(holds, edit mistakes) {
    drafts.named(row.town).add_hold(row) catch bad { mistakes.add_at(holds, number, bad.why) }
  }

  if not mistakes.lines.is_empty() { fail mistakes }
  drafts.by_name.map((_, draft) => Town { name: draft.name, files: draft.files })
}

fn Drafts.named(self, town: Str) -> edit Draft fails BadRow {
  @by_name.get(key(town)) else fail BadRow { why: "the town \"{town}\" has no table in schedules/" }
}

fn Draft.add_file(edit self, row: FileRow) -> Size {
  file = File { id: tidy(row.file), title: tidy(row.title) }
  if file.id.is_empty() { fail BadRow { why: "file is blank" } }
  if file.id.has(';') {
    fail BadRow { why: "a file's number can't contain a semicolon" }
  }

  if @by_number.has(file.key()) { fail BadRow { why: "{@name} already has a file {file.id}" } }

  at = @files.size
  @by_number[file.key()] = at
  @files.push(file)
  at
}

fn Draft.positions(self, column: Str, cell: Str) -> List<Size> {
  var found = Set<Size>()
  for id in items(cell) {
    at = @by_number.get(key(id))
      else fail BadRow { why: "{column} names {id}, which isn't among {@name}'s files" }
    found.add(at)
  }

  found.keys()
}

fn Draft.fill_in(edit self, at: Size, row: FileRow) {
  series = items(row.series)
  file = File {
    ..@files[at],
    rules: series.flat_map(name => @schedule.rules_for(name)),
    opened: date("opened", row.opened),
    closed: date("closed", row.closed),
    permit_ends: date("permit_ends", row.permit_ends),
    cases: @positions("cases", row.cases),
    needs: @positions("needs", row.needs),
  }

  if file.opened is some(opened) and file.closed is some(closed) and closed < opened {
    fail BadRow { why: "{file.id} was closed before it was opened" }
  }

  for name in series { @by_series.get_or_insert(key(name), []).push(at) }
  for case in file.cases { @by_case.get_or_insert(case, []).push(at) }
  @files[at] = file
}

// A hold that names no file and no series covers the whole town.
fn Draft.named_by(self, row: HoldRow) -> Set<Size> {
  var named = Set.of(@positions("files", row.files))
  series = items(row.series)
  if named.is_empty() and series.is_empty() {
    for at in 0..@files.size { named.add(at) }
  }

  for name in series {
    if not @schedule.has(name) { fail BadRow { why: "{name} isn't in {@name}'s table" } }
    if @by_series.get(key(name)) is some(members) { named.extend(members) }
  }

  named
}

fn Draft.add_hold(edit self, row: HoldRow) {
  hold = Frozen.of(Hold { reason: tidy(row.reason), released: date("released", row.released) })
  named = @named_by(row)
  for at in named {
    @files[at].holds.push(hold)
    for related in @by_case.get(at) else continue {
      if named.has(related) { continue }
      reason = "{hold.reason} (through case {@files[at].id})"
      @files[related].holds.push(Frozen.of(Hold { reason, released: hold.released }))
    }
  }
}
