// Chooses the files for a town's list, and checks a list again before it's acted on.
import ./decisions { DisposalList, Entry, Ledger, is_signed_off }
import ./needs { find_keepers, marked }
import ./records { File, Town }
import ./review { Review, is_free, is_spent, is_unneeded }

// The officer approved this very file and hasn't taken that back, and no period, hold or extension
// of its own ran past the day on which she did.
spec fn is_authorized(town: Town, ledger: Ledger, file: File) -> Bool {
  any decision in ledger.standing(file) {
    decision.choice is :approve
      and decision.title == file.title
      and is_free(town, ledger, file, decision.on)
  }
}

// This file could be destroyed today, if no other needed it.
spec fn may_go(review: Review, at: Int) -> Bool {
  town = review.town.value
  0 <= at < town.files.size
    and is_free(town, review.ledger, town.files[at], review.today)
    and is_authorized(town, review.ledger, town.files[at])
    and not is_signed_off(review.ledger, town.files[at])
}

// The group has the listed files and all that need them, and none of it is kept once they've gone.
spec fn goes_with(review: Review, listed: [Int], group: [Int]) -> Bool {
  town = review.town.value
  is_unneeded(town, group) and every at, file in town.files {
    if listed.has(at) {
      group.has(at)
    } else {
      not group.has(at) or is_spent(town, review.ledger, file, review.today)
    }
  }
}

// Destroying exactly these files today would break none of the rules.
pub spec fn is_safe(review: Review, listed: [Int]) -> Bool {
  (every at in listed { may_go(review, at) })
    and any group: List<Int> { goes_with(review, listed, group) }
}

proof fn ready_files_may_go(review: Review) {
  claim every at, verdict in review.verdicts {
    if verdict is :ready { may_go(review, at) }
  }
}

// Some ready files are safe to list if every other file that needs them, through any chain, was
// signed for and has no reason of its own to stay.
proof fn safe_within(review: Review, listed: [Int], group: [Int]) {
  require every at in listed {
    0 <= at < review.verdicts.size and review.verdicts[at] is :ready
  }

  require is_unneeded(review.town.value, group)
  require every at, verdict in review.verdicts {
    if listed.has(at) {
      group.has(at)
    } else {
      not group.has(at) or verdict is :signed_needed | :signed_off
    }
  }

  claim is_safe(review, listed)

  // Each file may go by itself.
  ready_files_may_go(review)

  // This is the group that `is_safe` asks for.
  prove goes_with(review, listed, group)
}

pub fn ready_files(review: Review) -> List<Size> {
  claim is_safe(review, result)
  claim every at, verdict in review.verdicts { result.has(at) == (verdict is :ready) }

  var ready = List<Size>()
  for at, verdict in review.verdicts {
    if verdict is :ready { ready.push(at) }
  }

  proof safe_within(review, ready, marked(review.verdicts.map(verdict => verdict.can_go())))
  ready
}

// Why a list that was written earlier can no longer be acted on.
pub type Obstacle =
  | missing(Entry)
  | not_ready(Size)
  | needed(file: Size, by: Size)  // The file that needs it isn't on the list.

pub spec fn named_by(review: Review, list: DisposalList) -> [Int] {
  files = review.town.files
  range_list(0, files.size)
    .filter(at => 0 <= at < files.size and list.files.has(Entry.of(files[at])))
}

spec fn is_real(review: Review, list: DisposalList, obstacle: Obstacle) -> Bool {
  files = review.town.files
  match obstacle {
    :missing(entry) => list.files.has(entry) and every file in files { Entry.of(file) != entry }
    :not_ready(at) =>
      at < files.size and list.files.has(Entry.of(files[at])) and review.verdicts[at] is not :ready
    :needed(at, by) => at < files.size
      and by < files.size
      and files[by].needs.has(at)
      and list.files.has(Entry.of(files[at]))
      and not list.files.has(Entry.of(files[by]))
      and is_kept_despite(review, list, by)
  }
}

// The file is on the list, or was signed for and is kept by no more than files that are ready.
spec fn is_leaving(review: Review, list: DisposalList, at: Int) -> Bool {
  list.files.has(Entry.of(review.town.files[at]))
    or review.verdicts[at] is :signed_needed | :signed_off
}

// This file isn't leaving, or some chain of needs leads to it from one that isn't.
spec fn is_kept_despite(review: Review, list: DisposalList, kept: Int) -> Bool {
  every group: List<Int> {
    if is_unneeded(review.town.value, group) and group.has(kept) {
      any at in 0..review.town.files.size { group.has(at) and not is_leaving(review, list, at) }
    }
  }
}

pub fn find_obstacle(review: Review, list: DisposalList) -> Obstacle? {
  claim if result is none { is_safe(review, named_by(review, list)) }
  claim if result is none {
    every entry in list.files {
      any file in review.town.files { Entry.of(file) == entry }
    }
  }

  // A list is refused only for a reason that's true.
  claim if result is some(obstacle) { is_real(review, list, obstacle) }

  entries = review.town.files.map(file => Entry.of(file))
  present = Set.of(entries)
  if list.files.first_where(entry => not present.has(entry)) is some(entry) {
    return :missing(entry)
  }

  named = Set.of(list.files)
  is_listed = entries.map(entry => named.has(entry))

  // A signed file passes on the needs of any file that the list leaves behind. The ranks work as in
  // `needs.marked_needer`, but for all the files at once.
  ranks = List.filled_by(entries.size, at => {
    if is_listed[at] or review.verdicts[at] is :signed_needed | :signed_off { 0 } else { 1 }
  })

  links = review.town.files.map(file => file.needs)
  keepers = find_keepers(links, ranks)
  prove every group: List<Int> {
    if is_unneeded(review.town.value, group) { needs.is_closed(links, group) }
  }

  for at, file in review.town.files {
    if is_listed[at] {
      if review.verdicts[at] is not :ready { return :not_ready(at) }
    } else if ranks[keepers[at].source] > 0 {
      if file.needs.first_where(needed => is_listed[needed]) is some(needed) {
        prove not is_leaving(review, list, keepers[at].source)
        return :needed(file: needed, by: at)
      }
    }
  }

  prove every at in named_by(review, list) { review.verdicts[at] is :ready }
  spec group =
    marked(List.filled_by(ranks.size, at => is_listed[at] or ranks[keepers[at].source] == 0))
  prove is_unneeded(review.town.value, group)
  proof safe_within(review, named_by(review, list), group)
  none
}
