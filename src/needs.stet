// A file that needs another keeps it for as long as it's kept itself. Needs may form chains and
// rings. Here a file is just a position, and a higher rank means that it's kept longer.

pub data Keeper {
  source: Size,  // The highest-ranked file that needs this one, directly or not, or else itself.
  via: Size? = none,  // The next file on the way to the source.
}

pub spec fn links_fit(needs: [List<Size>]) -> Bool {
  every needed in needs {
    every at in needed { at < needs.size }
  }
}

// Nothing that this file needs would go before it.
pub spec fn is_settled(needs: [List<Size>], ranks: [Int], keepers: [Keeper], at: Int) -> Bool {
  every needed in needs[at] { ranks[keepers[needed].source] >= ranks[keepers[at].source] }
}

// This file keeps its own rank, unless one that needs it is kept at least as long as it's told to
// be.
pub spec fn is_justified(needs: [List<Size>], ranks: [Int], keepers: [Keeper], at: Int) -> Bool {
  keeper = keepers[at]
  if keeper.via is some(via) {
    via < needs.size
      and needs[via].has(at)
      and ranks[at] < ranks[keeper.source] <= ranks[keepers[via].source]
  } else {
    keeper.source == at
  }
}

// No file outside the group needs one that's in it.
pub spec fn is_closed(needs: [List<Size>], group: [Int]) -> Bool {
  every at, needed in needs {
    every other in needed {
      if group.has(other) { group.has(at) }
    }
  }
}

// A file's source really does need it, through some chain. `is_justified` alone would let the files
// in a ring keep each other for no reason.
pub spec fn are_grounded(needs: [List<Size>], keepers: [Keeper]) -> Bool {
  every group: List<Int> {
    if is_closed(needs, group) {
      every at, keeper in keepers {
        if group.has(at) { group.has(keeper.source) }
      }
    }
  }
}

spec fn is_underway(needs: [List<Size>], ranks: [Int], keepers: [Keeper], pending: [Size]) -> Bool {
  keepers.size == needs.size
    and every keeper in keepers { keeper.source < needs.size }
    and every at in pending { at < needs.size }
    and every at in 0..needs.size { is_justified(needs, ranks, keepers, at) }
    and are_grounded(needs, keepers)
}

pub fn find_keepers(needs: [List<Size>], ranks: [Int]) -> List<Keeper> {
  require ranks.size == needs.size
  proved require links_fit(needs)
  claim result.size == needs.size and every keeper in result { keeper.source < needs.size }
  claim every at in 0..needs.size { is_settled(needs, ranks, result, at) }
  claim every at in 0..needs.size { is_justified(needs, ranks, result, at) }
  claim are_grounded(needs, result)

  var keepers = List.filled_by(needs.size, at => Keeper { source: at })
  var pending = List.filled_by(needs.size, at => at)

  // With the highest rank on top, no file is raised twice, so long chains take linear time.
  pending.sort_by(at => ranks[at])
  while pending.pop() is some(at) {
    invariant is_underway(needs, ranks, keepers, pending)
    invariant every other in 0..needs.size {
      pending.has(other) or is_settled(needs, ranks, keepers, other)
    }

    source = keepers[at].source
    for done, needed in needs[at] {
      invariant is_underway(needs, ranks, keepers, pending) and keepers[at].source == source
      invariant every other in 0..needs.size {
        other == at or pending.has(other) or is_settled(needs, ranks, keepers, other)
      }

      invariant every seen in needs[at][..done] { ranks[keepers[seen].source] >= ranks[source] }

      if ranks[keepers[needed].source] < ranks[source] {
        keepers[needed] = Keeper { source, via: at }
        pending.push(needed)
      }
    }
  }

  keepers
}

// Returns a marked file that is this one, or needs it through some chain.
pub fn marked_needer(needs: [List<Size>], marks: [Bool], at: Size) -> Size? {
  require marks.size == needs.size and at < needs.size
  proved require links_fit(needs)
  claim if result is some(found) {
    found < marks.size and marks[found] and every group: List<Int> {
      if is_closed(needs, group) and group.has(at) { group.has(found) }
    }
  } else {
    any group: List<Int> { is_unmarked_around(needs, marks, at, group) }
  }

  // A file's source has the highest rank among itself and all that need it. So if the marked files
  // outrank the rest, the source is marked whenever any of those is.
  ranks = marks.map(is_marked => if is_marked { 1 } else { 0 })
  keepers = find_keepers(needs, ranks)
  if marks[keepers[at].source] { return keepers[at].source }
  prove is_unmarked_around(
    needs,
    marks,
    at,
    marked(keepers.map(keeper => not marks[keeper.source])),
  )
  none
}

// The group has this file and all that need it, and none of it is marked.
pub spec fn is_unmarked_around(needs: [List<Size>], marks: [Bool], at: Int, group: [Int]) -> Bool {
  is_closed(needs, group)
    and group.has(at)
    and every other, is_marked in marks { not (is_marked and group.has(other)) }
}

pub spec fn marked(marks: [Bool]) -> [Int] {
  claim every at: Int { result.has(at) == (0 <= at < marks.size and marks[at]) }

  range_list(0, marks.size).filter(at => 0 <= at < marks.size and marks[at])
}
