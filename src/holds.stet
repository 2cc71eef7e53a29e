// Reads the holds, and places each on every file that it covers.
part of tables

data HoldRow is csv.Csv { town: Text, files: Text, series: Text, reason: Text, released: Text }

fn Drafts.add_holds(
  edit self,
  source: Source,
  rows: [(Size, HoldRow)],
  unread: Unread,
  edit mistakes: Mistakes,
) {
  claim if mistakes.lines.is_empty() {
    (old mistakes).lines.is_empty() and have_in_place(self, rows)
  }

  for done, (number, row) in rows {
    invariant if mistakes.lines.is_empty() {
      (old mistakes).lines.is_empty() and have_in_place(self, rows[..done])
    }

    @named(row.town).add_hold(row, unread) catch bad {
      mistakes.add_row(source, number, bad, [("released", row.released)])
    }
  }
}

fn Draft.named_by(self, row: HoldRow, unread: Unread) -> Set<Size> {
  claim if succeeds {
    every at, file in @files {
      if is_named(row, file) { result.has(at) }
    }
  }

  var named = Set.of(@positions("files", row.files, unread))
  series = items(row.series)
  if items(row.files).is_empty() and series.is_empty() {
    for at in 0..@files.size {
      invariant every earlier in 0..at { named.has(earlier) }

      named.add(at)
    }
  }

  prove every at, file in @files {
    if any id in items(row.files) { key(id) == file.key() } { named.has(at) }
  }

  spec by_number = named
  for done, name in series {
    invariant every at in by_number { named.has(at) }
    invariant every earlier in series[..done] {
      every at in 0..@files.size {
        if is_filed(@by_series, key(earlier), at) { named.has(at) }
      }
    }

    if @schedule.lacks(name) { fail BadRow { why: "{name} isn't in {@name}'s table" } }
    if @by_series.get(key(name)) is some(members) { named.extend(members) }
  }

  prove every at, file in @files {
    every name in series {
      if any rule in file.rules { key(rule.series) == key(name) } { named.has(at) }
    }
  }

  named
}

// A file, and the case through which a hold comes to it.
data Link { file: Size, case: Size }

// Follows the cases out from the files that a hold names. A file gets a link for each named case
// that it has, or else for the nearest, so that no reason goes round a ring.
fn Draft.links_from(self, named: Set<Size>) -> List<Link> {
  claim leave_no_case_unfollowed(@files, named, result)

  var links = List<Link>(), covered = named, queue = named.keys(), next: Size = 0
  while queue.get(next) is some(case) {
    invariant next <= queue.size
    invariant every at: Size {
      covered.has(at) == is_reached(named, links, at) and covered.has(at) == queue.has(at)
    }

    invariant every done in queue[..next] {
      every at in 0..@files.size {
        if is_filed(@by_case, done, at) { covered.has(at) }
      }
    }

    next += 1
    related = @by_case.get(case) else continue
    spec before = queue
    for done, file in related {
      invariant queue.size >= before.size and every at, each in before { queue[at] == each }
      invariant every at in before { covered.has(at) }
      invariant every earlier in related[..done] { covered.has(earlier) }
      invariant every at: Size {
        covered.has(at) == is_reached(named, links, at) and covered.has(at) == queue.has(at)
      }

      if named.has(file) or (covered.has(file) and not named.has(case)) { continue }
      links.push(Link { file, case })
      if covered.add(file) { queue.push(file) }
    }
  }

  links
}

fn place_hold(edit files: List<File>, at: Size, hold: Frozen<Hold>) {
  require at < files.size
  claim only_gain_holds(old files, files) and has_hold(files[at], hold.released)

  files[at].holds.push(hold)
}

fn Draft.add_hold(edit self, row: HoldRow, unread: Unread) {
  claim only_gain_holds(old @files, @files)
  claim if succeeds {
    is_in_place(row, @files) and is_no_placeholder(Date.parse(tidy(row.released)))
  }

  claim every other: HoldRow {
    if is_in_place(other, old @files) { is_in_place(other, @files) }
  } by {
    holds_cover_the_same(other, old @files, @files)
  }

  hold = Frozen.of(Hold { reason: tidy(row.reason), released: date("released", row.released) })
  named = @named_by(row, unread)
  links = @links_from(named)
  for at in named {
    invariant only_gain_holds(old @files, @files)
    invariant every done in named { _rest.has(done) or has_hold(@files[done], hold.released) }

    place_hold(edit @files, at, hold)
  }

  spec before = @files
  for done, link in links {
    invariant only_gain_holds(before, @files)
    invariant every earlier in links[..done] {
      earlier.file < @files.size and has_hold(@files[earlier.file], hold.released)
    }

    reason = "{hold.reason} (through case {@files[link.case].id})"
    place_hold(edit @files, link.file, Frozen.of(Hold { reason, released: hold.released }))
  }

  proof reaches_all_it_covers(row, named, links, old @files, @files)
}
