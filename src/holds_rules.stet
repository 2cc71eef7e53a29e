// What a row of the holds means, for the claims about reading them.
part of tables

// A hold that names no file and no series covers the whole town.
spec fn is_named(row: HoldRow, file: File) -> Bool {
  opaque
  (items(row.files).is_empty() and items(row.series).is_empty())
    or (any id in items(row.files) { key(id) == file.key() })
    or any name in items(row.series) {
      any rule in file.rules { key(rule.series) == key(name) }
    }
}

// The group has every file that the hold names, and every file that has a case in the group.
spec fn encloses(row: HoldRow, files: [File], group: [Int]) -> Bool {
  every at, file in files {
    if is_named(row, file) or any case in file.cases { group.has(case) } { group.has(at) }
  }
}

// The hold names this file, or one that its chain of cases leads to, so no such group can omit it.
spec fn covers(row: HoldRow, files: [File], at: Int) -> Bool {
  every group: List<Int> {
    if encloses(row, files, group) { group.has(at) }
  }
}

spec fn has_hold(file: File, released: Date?) -> Bool {
  any hold in file.holds { hold.released == released }
}

// Every file that the row covers has a hold that ends when the row says.
spec fn is_in_place(row: HoldRow, files: [File]) -> Bool {
  opaque
  every at, file in files {
    if covers(row, files, at) { has_hold(file, Date.parse(tidy(row.released))) }
  }
}

spec fn have_in_place(drafts: Drafts, rows: [(Size, HoldRow)]) -> Bool {
  every numbered in rows {
    drafts.by_name.get(key(numbered.1.town)) is some(draft) and is_in_place(numbered.1, draft.files)
  }
}

spec fn only_gain_holds(before: [File], after: [File]) -> Bool {
  after.size == before.size and every at, file in before {
    after[at] == File { ..file, holds: after[at].holds }
      and every hold in file.holds { after[at].holds.has(hold) }
  }
}

spec fn is_reached(named: Set<Size>, links: [Link], at: Int) -> Bool {
  Size.of(at) is some(position) and (named.has(position) or any link in links { link.file == at })
}

spec fn leave_no_case_unfollowed(files: [File], named: Set<Size>, links: [Link]) -> Bool {
  every at, file in files {
    every case in file.cases {
      if is_reached(named, links, case) { is_reached(named, links, at) }
    }
  }
}

proof fn holds_cover_the_same(row: HoldRow, before: [File], after: [File]) {
  require only_gain_holds(before, after)
  claim every at, file in after { is_named(row, file) == is_named(row, before[at]) }
  claim every at in 0..after.size { covers(row, after, at) == covers(row, before, at) }
  claim if is_in_place(row, before) { is_in_place(row, after) }
}

proof fn reaches_all_it_covers(
  row: HoldRow,
  named: Set<Size>,
  links: [Link],
  before: [File],
  after: [File],
) {
  require only_gain_holds(before, after) and leave_no_case_unfollowed(before, named, links)
  require every at, file in before {
    if is_named(row, file) { named.has(at) }
  }

  require every at, file in after {
    if is_reached(named, links, at) { has_hold(file, Date.parse(tidy(row.released))) }
  }

  claim is_in_place(row, after)

  group = range_list(0, before.size).filter(at => is_reached(named, links, at))
  prove every at: Int {
    group.has(at) == (0 <= at < before.size and is_reached(named, links, at))
  }

  prove encloses(row, before, group)
  holds_cover_the_same(row, before, after)
}
