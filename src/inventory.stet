// Reads the inventory and the holds, and links them to each town's table.
part inventory_rules

import csv
import time { Date }
import ./cells {
  BadRow, Mistakes, Source, Unread, date, is_placeholder, items, key, read_rows, tidy,
}
import ./records { File, Hold, Town, Trigger }
import ./schedule { Schedule }

data FileRow is csv.Csv {
  town: Text,
  file: Text,
  title: Text,
  series: Text,
  opened: Text,
  closed: Text,
  permit_ends: Text,
  cases: Text,
  needs: Text,
}

fn FileRow.dates(self) -> [(Str, Str); 3] {
  [("opened", @opened), ("closed", @closed), ("permit_ends", @permit_ends)]
}

data HoldRow is csv.Csv { town: Text, files: Text, series: Text, reason: Text, released: Text }

// A town while it's being read. The maps lead to positions in `files`.
type Draft {
  name: Text,
  schedule: Schedule,
  files: List<File> = [],
  by_number: Map<Text, Size> = Map(),
  by_series: Map<Text, List<Size>> = Map(),
  by_case: Map<Size, List<Size>> = Map(),
}
  claim every at, file in @files { @by_number.get(file.key()) == at }
  claim every number, at in @by_number { at < @files.size and @files[at].key() == number }
  claim every file in @files {
    (every case in file.cases { case < @files.size })
      and every at in file.needs { at < @files.size }
  }

  claim every file in @files { starts_nothing_early(file) }

  // A file is found under each of its series, and under each of its cases.
  claim every at, file in @files {
    (every rule in file.rules { is_filed(@by_series, key(rule.series), at) })
      and every case in file.cases { is_filed(@by_case, case, at) }
  }

type Drafts { by_name: Map<Text, Draft> = Map() }
  claim every town, draft in @by_name { key(draft.name) == town }

// The mistakes in the tables. The towns have the files that could be read, and are only for finding
// more mistakes.
pub data BadTables { lines: List<Text>, towns: List<Town> = [], unread: Unread = Unread {} }

// `schedules` has each town's name and table. One mistake refuses everything, since a row that was
// skipped could be the hold or the need that protects a file.
pub fn read_towns(schedules: [(Text, Source)], inventory: Source, holds: Source) -> List<Town> {
  // No hold is skipped, and none misses a file that it covers.
  claim if succeeds {
    any read_rows<HoldRow>(source, _) returned rows {
      source == holds and every numbered in rows.numbered {
        any town in result {
          key(town.name) == key(numbered.1.town) and is_in_place(numbered.1, town.files)
        }
      }
    }
  }

  claim if succeeds {
    every town in result {
      every file in town.files { starts_nothing_early(file) }
    }
  }

  var drafts = Drafts {}, mistakes = Mistakes {}
  for (name, source) in schedules {
    is_second = drafts.by_name.has(key(name))
    if is_second { mistakes.add(source.name, "{name} has two tables") }
    var schedule = Schedule.read(source, edit mistakes)
    if is_second { schedule.mark_as_partial() }
    drafts.by_name[key(name)] = Draft { name, schedule }
  }

  files = read_rows<FileRow>(inventory, edit mistakes)
  var unread = Unread { is_any_name: files.is_partial }
  drafts.add_files(inventory, files.numbered, edit unread, edit mistakes)
  drafts.add_holds(holds, read_rows<HoldRow>(holds, edit mistakes).numbered, unread, edit mistakes)
  towns = drafts.by_name.map((_, draft) => Town { name: draft.name, files: draft.files })
  if not mistakes.lines.is_empty() { fail BadTables { lines: mistakes.lines, towns, unread } }
  towns
}

fn Drafts.add_files(
  edit self,
  source: Source,
  rows: [(Size, FileRow)],
  edit unread: Unread,
  edit mistakes: Mistakes,
) {
  proved require unread == Unread {} or not mistakes.lines.is_empty()

  // Unless a mistake is reported, as many files are filled in as there are rows, with every link.
  claim if mistakes.lines.is_empty() {
    (old mistakes).lines.is_empty()
      and Draft.fill_in never failed
      and Draft.fill_in.calls.size == rows.size
      and every Draft.fill_in(unread: passed) returned _ { passed == Unread {} }
  }

  // A link may point to a later row, so every file gets its position first.
  var placed = List<(Size, FileRow, Size)>()
  for done, (number, row) in rows {
    invariant if mistakes.lines.is_empty() {
      (old mistakes).lines.is_empty() and unread == Unread {} and placed.size == done
    }

    {
      placed.push((number, row, @named(row.town).add_file(row)))
    } catch bad {
      mistakes.add_row(source, number, bad, row.dates())
      is_repeat = @by_name.get(key(row.town))?.by_number.has(key(row.file)) else false
      if not is_repeat { unread.add(row.file) }
    }
  }

  spec was_clean = mistakes.lines.is_empty()
  for done, (number, row, at) in placed {
    invariant if mistakes.lines.is_empty() {
      was_clean
        and Draft.fill_in never failed
        and Draft.fill_in.calls.size == done
        and every Draft.fill_in(unread: passed) returned _ { passed == Unread {} }
    }

    @named(row.town).fill_in(at, row, unread) catch bad {
      mistakes.add_row(source, number, bad, row.dates())
    }
  }
}

fn Drafts.add_holds(
  edit self,
  source: Source,
  rows: [(Size, HoldRow)],
  unread: Unread,
  edit mistakes: Mistakes,
) {
  claim if mistakes.lines.is_empty() {
    (old mistakes).lines.is_empty() and have_in_place(self, rows)
  }

  for done, (number, row) in rows {
    invariant if mistakes.lines.is_empty() {
      (old mistakes).lines.is_empty() and have_in_place(self, rows[..done])
    }

    @named(row.town).add_hold(row, unread) catch bad {
      mistakes.add_row(source, number, bad, [("released", row.released)])
    }
  }
}

fn Drafts.named(self, town: Str) -> edit Draft fails BadRow {
  @by_name.get(key(town)) else fail BadRow { why: "the town \"{town}\" has no table in schedules/" }
}

fn Draft.add_file(edit self, row: FileRow) -> Size {
  file = File { id: tidy(row.file), title: tidy(row.title) }
  if file.id.is_empty() { fail BadRow { why: "file is blank" } }
  if file.id.has(';') {
    fail BadRow { why: "a file's number can't contain a semicolon" }
  }

  if @by_number.has(file.key()) { fail BadRow { why: "{@name} already has a file {file.id}" } }

  at = @files.size
  @by_number[file.key()] = at
  @files.push(file)
  at
}

// Leaves out a file that may be in a row with a mistake, since nothing will be loaded then.
fn Draft.positions(self, column: Str, cell: Str, unread: Unread) -> List<Size> {
  claim if succeeds { are_links_of(cell, @by_number, unread, result) }
  claim fails == any id in items(cell) { not @by_number.has(key(id)) and not unread.may_have(id) }

  var found = Set<Size>()
  ids = items(cell)
  for done, id in ids {
    invariant every earlier in ids[..done] {
      if @by_number.get(key(earlier)) is some(at) {
        found.has(at)
      } else {
        unread.may_have(earlier)
      }
    }

    invariant every at in found {
      any earlier in ids[..done] { @by_number.get(key(earlier)) == at }
    }

    if @by_number.get(key(id)) is some(at) {
      found.add(at)
    } else if not unread.may_have(id) {
      fail BadRow { why: "{column} names {id}, which isn't among {@name}'s files" }
    }
  }

  found.keys()
}

fn file_under<K: Key + Copy + Owned>(edit index: Map<K, List<Size>>, keys: [K], at: Size) {
  claim every under in keys { is_filed(index, under, at) }
  claim every under, found in old index {
    every other in found { is_filed(index, under, other) }
  }

  for under in keys { index.get_or_insert(under, []).push(at) }
}

fn Draft.fill_in(edit self, at: Size, row: FileRow, unread: Unread) {
  claim if succeeds and unread == Unread {} { has_facts_of(row, @by_number, @files[at]) }
  claim if succeeds {
    is_no_placeholder(@files[at].opened)
      and is_no_placeholder(@files[at].closed)
      and is_no_placeholder(@files[at].permit_ends)
  }

  claim if succeeds { has_rules_of(row, @schedule, @files[at]) }
  claim every other, file in old @files { other == at or @files[other] == file }

  series = items(row.series)
  file = File {
    ..@files[at],
    rules: series.flat_map(name => @schedule.rules_for(name)),
    opened: date("opened", row.opened),
    closed: date("closed", row.closed),
    permit_ends: date("permit_ends", row.permit_ends),
    cases: @positions("cases", row.cases, unread),
    needs: @positions("needs", row.needs, unread),
  }

  if file.opened is some(opened) and file.closed is some(closed) and closed < opened {
    fail BadRow { why: "{file.id} was closed before it was opened" }
  }

  if file.opened is some(opened) and file.permit_ends is some(ends) and ends < opened {
    fail BadRow { why: "{file.id}'s permit ends before it was opened" }
  }

  file_under(edit @by_series, series.map(name => key(name)), at)
  file_under(edit @by_case, file.cases, at)
  @files[at] = file
}

fn Draft.named_by(self, row: HoldRow, unread: Unread) -> Set<Size> {
  claim if succeeds {
    every at, file in @files {
      if is_named(row, file) { result.has(at) }
    }
  }

  var named = Set.of(@positions("files", row.files, unread))
  series = items(row.series)
  if items(row.files).is_empty() and series.is_empty() {
    for at in 0..@files.size {
      invariant every earlier in 0..at { named.has(earlier) }

      named.add(at)
    }
  }

  prove every at, file in @files {
    if any id in items(row.files) { key(id) == file.key() } { named.has(at) }
  }

  spec by_number = named
  for done, name in series {
    invariant every at in by_number { named.has(at) }
    invariant every earlier in series[..done] {
      every at in 0..@files.size {
        if is_filed(@by_series, key(earlier), at) { named.has(at) }
      }
    }

    if @schedule.lacks(name) { fail BadRow { why: "{name} isn't in {@name}'s table" } }
    if @by_series.get(key(name)) is some(members) { named.extend(members) }
  }

  prove every at, file in @files {
    every name in series {
      if any rule in file.rules { key(rule.series) == key(name) } { named.has(at) }
    }
  }

  named
}

// A file, and the case through which a hold comes to it.
data Link { file: Size, case: Size }

// Follows the cases out from the files that a hold names. A file gets a link for each named case
// that it has, or else for the nearest, so that no reason goes round a ring.
fn Draft.links_from(self, named: Set<Size>) -> List<Link> {
  claim leave_no_case_unfollowed(@files, named, result)

  var links = List<Link>(), covered = named, queue = named.keys(), next: Size = 0
  while queue.get(next) is some(case) {
    invariant next <= queue.size
    invariant every at: Size {
      covered.has(at) == is_reached(named, links, at) and covered.has(at) == queue.has(at)
    }

    invariant every done in queue[..next] {
      every at in 0..@files.size {
        if is_filed(@by_case, done, at) { covered.has(at) }
      }
    }

    next += 1
    related = @by_case.get(case) else continue
    spec before = queue
    for done, file in related {
      invariant queue.size >= before.size and every at, each in before { queue[at] == each }
      invariant every at in before { covered.has(at) }
      invariant every earlier in related[..done] { covered.has(earlier) }
      invariant every at: Size {
        covered.has(at) == is_reached(named, links, at) and covered.has(at) == queue.has(at)
      }

      if named.has(file) or (covered.has(file) and not named.has(case)) { continue }
      links.push(Link { file, case })
      if covered.add(file) { queue.push(file) }
    }
  }

  links
}

fn place_hold(edit files: List<File>, at: Size, hold: Frozen<Hold>) {
  require at < files.size
  claim only_gain_holds(old files, files) and has_hold(files[at], hold.released)

  files[at].holds.push(hold)
}

fn Draft.add_hold(edit self, row: HoldRow, unread: Unread) {
  claim only_gain_holds(old @files, @files)
  claim if succeeds {
    is_in_place(row, @files) and is_no_placeholder(Date.parse(tidy(row.released)))
  }

  claim every other: HoldRow {
    if is_in_place(other, old @files) { is_in_place(other, @files) }
  } by {
    holds_cover_the_same(other, old @files, @files)
  }

  hold = Frozen.of(Hold { reason: tidy(row.reason), released: date("released", row.released) })
  named = @named_by(row, unread)
  links = @links_from(named)
  for at in named {
    invariant only_gain_holds(old @files, @files)
    invariant every done in named { _rest.has(done) or has_hold(@files[done], hold.released) }

    place_hold(edit @files, at, hold)
  }

  spec before = @files
  for done, link in links {
    invariant only_gain_holds(before, @files)
    invariant every earlier in links[..done] {
      earlier.file < @files.size and has_hold(@files[earlier.file], hold.released)
    }

    reason = "{hold.reason} (through case {@files[link.case].id})"
    place_hold(edit @files, link.file, Frozen.of(Hold { reason, released: hold.released }))
  }

  proof reaches_all_it_covers(row, named, links, old @files, @files)
}
