// Recording a town's signature on its list, and any files that it has struck.
part of office

spec fn names_key(ids: [Text], key: Text) -> Bool {
  any id in ids { cells.key(id) == key }
}

// Returns the keys of the files to strike, if these numbers are some of the list's and not all.
pub fn keys_to_strike(list: DisposalList, ids: [Text]) -> Set<Text> {
  claim if succeeds {
    every key: Text { result.has(key) == names_key(ids, key) }
  }

  claim succeeds
    == (ids.size > 0
      and (every id in ids {
        any entry in list.files { entry.key == cells.key(id) }
      })
      and any entry in list.files { not names_key(ids, entry.key) })

  if ids.is_empty() {
    fail Refused { why: "Type the number of each file that was struck." }
  }

  listed = Set.of(list.files.map(entry => entry.key))
  if ids.first_where(id => not listed.has(cells.key(id))) is some(id) {
    fail Refused { why: "{id} isn't on list {list.number}." }
  }

  keys = Set.of(ids.map(id => cells.key(id)))
  if list.files.all(entry => keys.has(entry.key)) {
    fail Refused {
      why: "That strikes every file on list {list.number}, and leaves none to sign for.",
    }
  }

  keys
}

fn waiting_list(review: Review, number: Size) -> read DisposalList {
  if review.ledger.unsigned_list() is some(list) and list.number == number { return list }
  fail Refused { why: "{review.town.name}'s list {number} isn't waiting for a signature." }
}

// Says why a list wasn't signed. With strikes it isn't recalled, since other strikes may mend it.
fn refusal_to_sign(
  review: Review,
  signed: DisposalList,
  has_strikes: Bool,
  obstacle: Obstacle,
) -> Text {
  if not has_strikes { return recall_text(review, signed, obstacle) }
  files = review.town.files
  why = match obstacle {
    :needed(at, by) if is_struck(signed, files[by]) =>
      "{files[at].id} is needed by {files[by].id}, which is struck"
    else => obstacle_text(review, obstacle)
  }

  "{review.town.name}'s list {signed.number} still waits: {why}."
}

fn is_struck(list: DisposalList, file: File) -> Bool {
  key = file.key()
  list.struck.any(entry => entry.key == key)
}

// Records that the town has signed this list, for all but the files with the `struck` numbers. It's
// refused unless the rest may be destroyed while those stay.
pub fn Office.sign_list(edit self, name: Str, number: Size, struck: [Text] = []) {
  claim before Office.commit(office, _, _) {
    last Office.open returned fresh and identical(office, fresh)
  }

  claim before Office.commit(office, town_at, ledger) {
    town_at < office.reviews.size
      and office.reviews[town_at].town.name == name
      and ledger.lists.last() is some(list)
      and list.number == number
      and list.state is :signed(_)
  }

  // One save has the signature, and strikes just the files that were named.
  claim Office.commit.calls.size <= 1
  claim before Office.commit(office, town_at, ledger) {
    town_at < office.reviews.size
      and if struck.size == 0 {
        are_next_lists(office.reviews[town_at], ledger.lists)
      } else {
        signs_with_strikes(office.reviews[town_at], ledger)
          and ledger.lists.last() is some(list)
          and (every entry in list.files { not names_key(struck, entry.key) })
          and every entry in list.struck { names_key(struck, entry.key) }
      }
  }

  claim if succeeds { Office.commit returned _ }

  town_at = @reload_town(name)
  review = @reviews[town_at]
  list = waiting_list(review, number)
  has_strikes = not struck.is_empty()
  signed = if has_strikes {
    list.signed_without(keys_to_strike(list, struck), @today)
  } else {
    DisposalList { ..list, state: :signed(@today) }
  }

  if disposal.find_obstacle(review, signed) is some(obstacle) {
    fail Refused {
      why: "Destroy nothing. {refusal_to_sign(review, signed, has_strikes, obstacle)}",
    }
  }

  var ledger = review.ledger
  if has_strikes { ledger.cancel_approvals(signed.struck, @today) }
  prove if has_strikes { is_split(list, signed) }
  prove is_safe(review, named_by(review, signed))
  spec entries = signed.struck
  ledger.lists[ledger.lists.size - 1] = signed
  prove if has_strikes {
    cancels_approvals(review.ledger, ledger, entries, review.today)
  }

  prove if has_strikes { keeps_decisions(review.ledger, ledger) }
  prove if has_strikes { signs_with_strikes(review, ledger) }
  prove if not has_strikes { are_next_lists(review, ledger.lists) }
  @commit(town_at, ledger)
}

// Of the first `count` decisions under this key, none is an approval that could still be used.
spec fn has_no_old_approval(ledger: Ledger, key: Text, count: Int) -> Bool {
  history = history_of(ledger, key)
  count <= history.size
    and every at, decision in history { at >= count or not is_open_approval(ledger, key, decision) }
}

// These three say that a struck file is listed again only after a new approval: a strike leaves it
// no old one, no later save brings one back, and until it gets a new one it isn't ready.
pub proof fn a_strike_ends_old_approvals(review: Review, ledger: Ledger) {
  require signs_with_strikes(review, ledger) and ledger.certificates == review.ledger.certificates
  claim if ledger.lists.last() is some(list) {
    every entry in list.struck {
      has_no_old_approval(ledger, entry.key, history_of(ledger, entry.key).size)
    }
  }
}

pub proof fn no_save_revives_an_approval(review: Review, ledger: Ledger, key: Text, count: Int) {
  require may_follow(review, ledger) and has_no_old_approval(review.ledger, key, count)
  claim has_no_old_approval(ledger, key, count)
}

pub proof fn only_a_new_approval_lists_it(review: Review, at: Size, count: Int) {
  require at < review.verdicts.size and review.verdicts[at] is :ready and not review.destroyed[at]
  require has_no_old_approval(review.ledger, review.town.files[at].key(), count)
  claim any position, decision in history_of(review.ledger, review.town.files[at].key()) {
    position >= count and decision.choice is :approve and decision.taken_back is none
  }
}
