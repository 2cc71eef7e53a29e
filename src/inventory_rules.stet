// What the rows of the inventory and the holds mean, for the claims about reading them.
part of inventory

// These are the positions of the files that the cell names, and of no others. Only a file that may
// be in an unread row can be without one.
spec fn are_links_of(
  cell: Str,
  by_number: Map<Text, Size>,
  unread: Unread,
  positions: [Size],
) -> Bool {
  (every id in items(cell) {
    if by_number.get(key(id)) is some(at) { positions.has(at) } else { unread.may_have(id) }
  })
    and every at in positions {
      any id in items(cell) { by_number.get(key(id)) == at }
    }
}

spec fn is_no_placeholder(day: Date?) -> Bool { not (day is some(known) and is_placeholder(known)) }

// A date that's blank stays missing.
spec fn has_facts_of(row: FileRow, by_number: Map<Text, Size>, file: File) -> Bool {
  file.opened == Date.parse(tidy(row.opened))
    and file.closed == Date.parse(tidy(row.closed))
    and file.permit_ends == Date.parse(tidy(row.permit_ends))
    and are_links_of(row.cases, by_number, Unread {}, file.cases)
    and are_links_of(row.needs, by_number, Unread {}, file.needs)
}

// A case has dates of its own, and may have closed before the file was opened.
spec fn own_start(file: File, trigger: Trigger) -> Date? {
  match trigger {
    :opened => file.opened
    :closed => file.closed
    :permit_ends => file.permit_ends
    :case_closes => none
  }
}

// No period can start from a date of the file's own that's before its opening.
spec fn starts_nothing_early(file: File) -> Bool {
  every trigger: Trigger {
    if file.opened is some(opened) and own_start(file, trigger) is some(start) { opened <= start }
  }
}

spec fn has_rules_of(row: FileRow, schedule: Schedule, file: File) -> Bool {
  every name in items(row.series) {
    every rule in schedule.rules_for(name) { file.rules.has(rule) }
  }
}

// A hold that names no file and no series covers the whole town.
spec fn is_named(row: HoldRow, file: File) -> Bool {
  opaque
  (items(row.files).is_empty() and items(row.series).is_empty())
    or (any id in items(row.files) { key(id) == file.key() })
    or any name in items(row.series) {
      any rule in file.rules { key(rule.series) == key(name) }
    }
}

// The group has every file that the hold names, and every file that has a case in the group.
spec fn encloses(row: HoldRow, files: [File], group: [Int]) -> Bool {
  every at, file in files {
    if is_named(row, file) or any case in file.cases { group.has(case) } { group.has(at) }
  }
}

// The hold names this file, or one that its chain of cases leads to, so no such group can omit it.
spec fn covers(row: HoldRow, files: [File], at: Int) -> Bool {
  every group: List<Int> {
    if encloses(row, files, group) { group.has(at) }
  }
}

spec fn has_hold(file: File, released: Date?) -> Bool {
  any hold in file.holds { hold.released == released }
}

// Every file that the row covers has a hold that ends when the row says.
spec fn is_in_place(row: HoldRow, files: [File]) -> Bool {
  opaque
  every at, file in files {
    if covers(row, files, at) { has_hold(file, Date.parse(tidy(row.released))) }
  }
}

spec fn have_in_place(drafts: Drafts, rows: [(Size, HoldRow)]) -> Bool {
  every numbered in rows {
    drafts.by_name.get(key(numbered.1.town)) is some(draft) and is_in_place(numbered.1, draft.files)
  }
}

spec fn only_gain_holds(before: [File], after: [File]) -> Bool {
  after.size == before.size and every at, file in before {
    after[at] == File { ..file, holds: after[at].holds }
      and every hold in file.holds { after[at].holds.has(hold) }
  }
}

spec fn is_filed<K: Key + Owned>(index: Map<K, List<Size>>, under: K, at: Int) -> Bool {
  index.get(under) is some(found) and any each in found { each == at }
}

spec fn is_reached(named: Set<Size>, links: [Link], at: Int) -> Bool {
  Size.of(at) is some(position) and (named.has(position) or any link in links { link.file == at })
}

spec fn leave_no_case_unfollowed(files: [File], named: Set<Size>, links: [Link]) -> Bool {
  every at, file in files {
    every case in file.cases {
      if is_reached(named, links, case) { is_reached(named, links, at) }
    }
  }
}

proof fn holds_cover_the_same(row: HoldRow, before: [File], after: [File]) {
  require only_gain_holds(before, after)
  claim every at, file in after { is_named(row, file) == is_named(row, before[at]) }
  claim every at in 0..after.size { covers(row, after, at) == covers(row, before, at) }
  claim if is_in_place(row, before) { is_in_place(row, after) }
}

proof fn reaches_all_it_covers(
  row: HoldRow,
  named: Set<Size>,
  links: [Link],
  before: [File],
  after: [File],
) {
  require only_gain_holds(before, after) and leave_no_case_unfollowed(before, named, links)
  require every at, file in before {
    if is_named(row, file) { named.has(at) }
  }

  require every at, file in after {
    if is_reached(named, links, at) { has_hold(file, Date.parse(tidy(row.released))) }
  }

  claim is_in_place(row, after)

  group = range_list(0, before.size).filter(at => is_reached(named, links, at))
  prove every at: Int {
    group.has(at) == (0 <= at < before.size and is_reached(named, links, at))
  }

  prove encloses(row, before, group)
  holds_cover_the_same(row, before, after)
}
