// Recording a signature on a list from which the town has struck some files.
part of office

// Returns the keys of the files to strike, if these numbers are some of the list's and not all.
pub fn keys_to_strike(list: DisposalList, ids: [Text]) -> Set<Text> {
  if ids.is_empty() {
    fail Refused { why: "Type the number of each file that was struck." }
  }

  listed = Set.of(list.files.map(entry => entry.key))
  if ids.first_where(id => not listed.has(cells.key(id))) is some(id) {
    fail Refused { why: "{id} isn't on list {list.number}." }
  }

  keys = Set.of(ids.map(id => cells.key(id)))
  if list.files.all(entry => keys.has(entry.key)) {
    fail Refused {
      why: "That strikes every file on list {list.number}, and leaves none to sign for.",
    }
  }

  keys
}

fn strike_obstacle_text(review: Review, keys: Set<Text>, obstacle: Obstacle) -> Text {
  files = review.town.files
  if obstacle is :needed(at, by) and keys.has(files[by].key()) {
    "{files[at].id} is needed by {files[by].id}, which is struck"
  } else {
    obstacle_text(review, obstacle)
  }
}

// Records that the town has signed this list for all but the files with these numbers, if the rest
// may be destroyed while those stay.
pub fn Office.sign_with_strikes(edit self, name: Str, number: Size, ids: [Text]) {
  at = @reload_town(name)
  review = @reviews[at]
  list = waiting_list(review, number)
  keys = keys_to_strike(list, ids)
  signed = list.signed_without(keys, @today)
  if disposal.find_obstacle(review, signed) is some(obstacle) {
    why = strike_obstacle_text(review, keys, obstacle)
    fail Refused { why: "Destroy nothing. {name}'s list {number} still waits: {why}." }
  }

  var ledger = review.ledger
  ledger.cancel_approvals(signed.struck, @today)
  ledger.lists[ledger.lists.size - 1] = signed
  @commit(at, ledger)
}
