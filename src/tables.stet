// Makes each town from its own table, the inventory and the holds.
part holds, holds_rules, inventory, inventory_rules

import csv
import time { Date }
import ./cells {
  BadRow, Mistakes, Source, Unread, date, is_placeholder, items, key, read_rows, tidy,
}
import ./records { File, Hold, Town, Trigger }
import ./schedule { Schedule }

// A town while it's being read. The maps lead to positions in `files`.
type Draft {
  name: Text,
  schedule: Schedule,
  files: List<File> = [],
  by_number: Map<Text, Size> = Map(),
  by_series: Map<Text, List<Size>> = Map(),
  by_case: Map<Size, List<Size>> = Map(),
}
  claim every at, file in @files { @by_number.get(file.key()) == at }
  claim every number, at in @by_number { at < @files.size and @files[at].key() == number }
  claim every file in @files {
    (every case in file.cases { case < @files.size })
      and every at in file.needs { at < @files.size }
  }

  claim every file in @files { starts_nothing_early(file) }

  // A file is found under each of its series, and under each of its cases.
  claim every at, file in @files {
    (every rule in file.rules { is_filed(@by_series, key(rule.series), at) })
      and every case in file.cases { is_filed(@by_case, case, at) }
  }

type Drafts { by_name: Map<Text, Draft> = Map() }
  claim every town, draft in @by_name { key(draft.name) == town }

// What the tables say. If they have mistakes, the towns have just the files that could be read, and
// are only for finding more mistakes. `unread` has the numbers that they may lack for that reason.
pub data Tables { towns: List<Town>, unread: Unread, mistakes: Mistakes }

// `schedules` has each town's name and table.
pub fn Tables.read(schedules: [(Text, Source)], inventory: Source, holds: Source) -> Tables {
  // No hold is skipped, and none misses a file that it covers.
  claim if result.mistakes.lines.is_empty() {
    any read_rows<HoldRow>(source, _) returned rows {
      source == holds and every numbered in rows.numbered {
        any town in result.towns {
          key(town.name) == key(numbered.1.town) and is_in_place(numbered.1, town.files)
        }
      }
    }
  }

  claim every town in result.towns {
    every file in town.files { starts_nothing_early(file) }
  }

  claim if result.mistakes.lines.is_empty() { result.unread == Unread {} }

  var drafts = Drafts {}, mistakes = Mistakes {}
  for (name, source) in schedules {
    is_second = drafts.by_name.has(key(name))
    if is_second { mistakes.add(source.name, "{name} has two tables") }
    var schedule = Schedule.read(source, edit mistakes)

    // This table takes the place of the first, which may have had any series.
    if is_second { schedule.unread = Unread.any_name() }
    drafts.by_name[key(name)] = Draft { name, schedule }
  }

  files = read_rows<FileRow>(inventory, edit mistakes)
  var unread = files.unread
  drafts.add_files(inventory, files.numbered, edit unread, edit mistakes)
  drafts.add_holds(holds, read_rows<HoldRow>(holds, edit mistakes).numbered, unread, edit mistakes)
  towns = drafts.by_name.map((_, draft) => Town { name: draft.name, files: draft.files })
  Tables { towns, unread, mistakes }
}

fn Drafts.named(self, town: Str) -> edit Draft fails BadRow {
  @by_name.get(key(town)) else fail BadRow { why: "the town \"{town}\" has no table in schedules/" }
}

// Leaves out a file that may be in a row with a mistake, since nothing will be loaded then.
fn Draft.positions(self, column: Str, cell: Str, unread: Unread) -> List<Size> {
  claim if succeeds { are_links_of(cell, @by_number, unread, result) }
  claim fails == any id in items(cell) { not @by_number.has(key(id)) and not unread.may_have(id) }

  var found = Set<Size>()
  ids = items(cell)
  for done, id in ids {
    invariant every earlier in ids[..done] {
      if @by_number.get(key(earlier)) is some(at) {
        found.has(at)
      } else {
        unread.may_have(earlier)
      }
    }

    invariant every at in found {
      any earlier in ids[..done] { @by_number.get(key(earlier)) == at }
    }

    if @by_number.get(key(id)) is some(at) {
      found.add(at)
    } else if not unread.may_have(id) {
      fail BadRow { why: "{column} names {id}, which isn't among {@name}'s files" }
    }
  }

  found.keys()
}
