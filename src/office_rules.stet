// What may be saved. Every change to a town's ledger is proved to keep to this.
part of office

// No decision leaves the record or is altered, except that one that isn't final may be marked as
// taken back. None is added about a destroyed file.
spec fn keeps_decisions(before: Ledger, after: Ledger) -> Bool {
  every key: Text {
    was = history_of(before, key)
    now = history_of(after, key)
    was.size <= now.size and every at, decision in now {
      if at < was.size {
        decision == was[at]
          or (Decision { ..decision, taken_back: none } == was[at]
            and not is_final(before, key, was[at]))
      } else {
        not is_certified(before.certificates, Entry { key, title: decision.title })
      }
    }
  }
}

// An unsigned list may be withdrawn, or signed if all its files may go. Any other stays as it is.
spec fn may_become(review: Review, was: DisposalList, now: DisposalList) -> Bool {
  now == was
    or (was.state is :unsigned
      and DisposalList { ..now, state: :unsigned } == was
      and (now.state is :withdrawn(_) or is_safe(review, named_by(review, was))))
}

// A new list names just the files that are ready, which `ready_files` proves safe.
spec fn is_new_list(review: Review, list: DisposalList) -> Bool {
  files = review.town.files
  list.state is :unsigned
    and list.struck.is_empty()
    and (every at, file in files {
      if review.verdicts[at] is :ready { list.files.has(Entry.of(file)) }
    })
    and every entry in list.files {
      any at, file in files { review.verdicts[at] is :ready and Entry.of(file) == entry }
    }
}

spec fn are_next_lists(review: Review, lists: [DisposalList]) -> Bool {
  before = review.ledger.lists
  before.size <= lists.size and every at, list in lists {
    if at < before.size { may_become(review, before[at], list) } else { is_new_list(review, list) }
  }
}

// The certificates stay as they are, and gain one whose files may go and are on none of them.
spec fn are_next_certificates(review: Review, certificates: [Certificate]) -> Bool {
  before = review.ledger.certificates
  certificates.last() is some(made)
    and certificates == before + [made]
    and (every file in made.files { not is_certified(before, file.entry) })
    and any taken: List<Int> {
      may_be_certified(review, taken) and is_record_of(review, taken, made)
    }
}

// Each file that was on the list is either signed for or struck, and no number is both.
spec fn is_split(was: DisposalList, now: DisposalList) -> Bool {
  (every entry: Entry {
    was.files.has(entry) == (now.files.has(entry) or now.struck.has(entry))
  })
    and every signed in now.files {
      every struck in now.struck { signed.key != struck.key }
    }
}

// The waiting list is signed today for files that may go while the struck ones stay, and those lose
// their approvals in the same save.
spec fn signs_with_strikes(review: Review, ledger: Ledger) -> Bool {
  before = review.ledger.lists
  before.last() is some(was)
    and was.state is :unsigned
    and ledger.lists.last() is some(now)
    and ledger.lists == before.with_item_at(before.size - 1, now)
    and now
      == DisposalList { ..was, files: now.files, struck: now.struck, state: :signed(review.today) }
    and is_split(was, now)
    and is_safe(review, named_by(review, now))
    and cancels_approvals(review.ledger, ledger, now.struck, review.today)
    and keeps_decisions(review.ledger, ledger)
}

// A change is to just one of the decisions, the lists and the certificates, unless it's a signature
// with strikes.
spec fn may_follow(review: Review, ledger: Ledger) -> Bool {
  same_decisions = identical(ledger.decisions, review.ledger.decisions)
  same_lists = ledger.lists == review.ledger.lists
  same_certificates = ledger.certificates == review.ledger.certificates
  (same_lists and same_certificates and keeps_decisions(review.ledger, ledger))
    or (same_decisions and same_certificates and are_next_lists(review, ledger.lists))
    or (same_decisions and same_lists and are_next_certificates(review, ledger.certificates))
    or (same_certificates and signs_with_strikes(review, ledger))
}
