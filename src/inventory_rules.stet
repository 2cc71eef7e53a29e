// What a row of the inventory means, for the claims about reading it.
part of tables

// These are the positions of the files that the cell names, and of no others. Only a file that may
// be in an unread row can be without one.
spec fn are_links_of(
  cell: Str,
  by_number: Map<Text, Size>,
  unread: Unread,
  positions: [Size],
) -> Bool {
  (every id in items(cell) {
    if by_number.get(key(id)) is some(at) { positions.has(at) } else { unread.may_have(id) }
  })
    and every at in positions {
      any id in items(cell) { by_number.get(key(id)) == at }
    }
}

spec fn is_no_placeholder(day: Date?) -> Bool { not (day is some(known) and is_placeholder(known)) }

// A date that's blank stays missing.
spec fn has_facts_of(row: FileRow, by_number: Map<Text, Size>, file: File) -> Bool {
  file.opened == Date.parse(tidy(row.opened))
    and file.closed == Date.parse(tidy(row.closed))
    and file.permit_ends == Date.parse(tidy(row.permit_ends))
    and are_links_of(row.cases, by_number, Unread {}, file.cases)
    and are_links_of(row.needs, by_number, Unread {}, file.needs)
}

// A case has dates of its own, and may have closed before the file was opened.
spec fn own_start(file: File, trigger: Trigger) -> Date? {
  match trigger {
    :opened => file.opened
    :closed => file.closed
    :permit_ends => file.permit_ends
    :case_closes => none
  }
}

// No period can start from a date of the file's own that's before its opening.
spec fn starts_nothing_early(file: File) -> Bool {
  every trigger: Trigger {
    if file.opened is some(opened) and own_start(file, trigger) is some(start) { opened <= start }
  }
}

spec fn has_rules_of(row: FileRow, schedule: Schedule, file: File) -> Bool {
  every name in items(row.series) {
    every rule in schedule.rules_for(name) { file.rules.has(rule) }
  }
}

spec fn is_filed<K: Key + Owned>(index: Map<K, List<Size>>, under: K, at: Int) -> Bool {
  index.get(under) is some(found) and any each in found { each == at }
}
