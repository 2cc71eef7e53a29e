// What may be saved. Every change to a town's ledger is proved to keep to this.
part of office

// No decision leaves the record or is altered, except that one may be marked as taken back.
spec fn keeps_decisions(before: Ledger, after: Ledger) -> Bool {
  every key: Text {
    was = history_of(before, key)
    now = history_of(after, key)
    was.size <= now.size and every at, decision in was {
      now[at] == decision
        or (decision.taken_back is none and Decision { ..now[at], taken_back: none } == decision)
    }
  }
}

// An unsigned list may be withdrawn, or signed if all its files may go. Any other stays as it is.
spec fn may_become(review: Review, was: DisposalList, now: DisposalList) -> Bool {
  now == was
    or (was.state is :unsigned
      and DisposalList { ..now, state: :unsigned } == was
      and (now.state is :withdrawn(_) or is_safe(review, named_by(review, was))))
}

// A new list names just the files that are ready, which `ready_files` proves safe.
spec fn is_new_list(review: Review, list: DisposalList) -> Bool {
  files = review.town.files
  list.state is :unsigned
    and (every at, file in files {
      if review.verdicts[at] is :ready { list.files.has(Entry.of(file)) }
    })
    and every entry in list.files {
      any at, file in files { review.verdicts[at] is :ready and Entry.of(file) == entry }
    }
}

spec fn are_next_lists(review: Review, lists: [DisposalList]) -> Bool {
  before = review.ledger.lists
  before.size <= lists.size and every at, list in lists {
    if at < before.size { may_become(review, before[at], list) } else { is_new_list(review, list) }
  }
}

// A change is to the decisions or to the lists, and never to both.
spec fn may_follow(review: Review, ledger: Ledger) -> Bool {
  (ledger.lists == review.ledger.lists and keeps_decisions(review.ledger, ledger))
    or (identical(ledger.decisions, review.ledger.decisions)
      and are_next_lists(review, ledger.lists))
}
