// Writing a town's list, and saying when one that's out has to be recalled.
part of office

fn list_not_written(error: io.Error) -> Refused {
  Refused { why: "The list wasn't written: {error.reason}. Write it again once that's mended." }
}

// While a list is being saved, the old sheet has gone and the new one isn't written yet.
fn list_not_saved(refused: Refused) -> Refused {
  Refused { why: "There's no sheet to send. {refused.why} Write it again once that's mended." }
}

fn new_list(review: Review, ready: [Size], number: Size) -> DisposalList {
  proved require ready == disposal.ready_files(review)
  claim is_new_list(review, result)

  files = ready.map(at => Entry.of(review.town.files[at]))
  DisposalList { number, written: review.today, files }
}

// Withdraws the town's unsigned list, if it has one, and writes a new one of the files that are
// ready. Returns that list, or none if no file is ready.
pub fn Office.write_list(edit self, name: Str) -> DisposalList? {
  // The list and its sheet come from tables that were read for the purpose.
  claim before Office.commit(office, _, _) {
    last Office.open returned fresh and identical(office, fresh)
  }

  claim before sheet.text(review, _, _) {
    last Office.open returned fresh and any each in fresh.reviews { identical(each, review) }
  }

  claim before folder.save_list(_, _, _, text) {
    Office.commit returned _ and last sheet.text returned text
  }

  // The only sheet that's removed is that of the town's unsigned list.
  claim before folder.remove_list(_, owner, removed) {
    last Office.open returned fresh and any each in fresh.reviews {
      each.town.name == owner.name
        and each.ledger.lists.last() is some(list)
        and list.state is :unsigned
        and list.number == removed
    }
  }

  // Writing a list records no signature.
  claim before Office.commit(office, changed, saved) {
    changed < office.reviews.size and every list in saved.lists {
      if list.state is :signed(_) { office.reviews[changed].ledger.lists.has(list) }
    }
  }

  town_at = @reload_town(name)
  review = @reviews[town_at]
  town = review.town
  ready = disposal.ready_files(review)
  var ledger = review.ledger
  if review.ledger.unsigned_list() is some(earlier) {
    folder.remove_list(@path, town.value, earlier.number) catch e { fail list_not_written(e) }
    ledger.close_list(:withdrawn(@today))
  } else if ready.is_empty() {
    fail Refused { why: "{name} has no file that's ready to be listed." }
  }

  if ready.is_empty() {
    @commit(town_at, ledger) catch e { fail list_not_saved(e) }
    return none
  }

  latest = ledger.lists.last()?.number else 0
  number = folder.free_list_number(@path, town.value, latest) catch e { fail list_not_written(e) }
  list = new_list(review, ready, number)
  text = sheet.text(review, number, ready)
  ledger.lists.push(list)

  // The list is saved first, so that after a crash no two sheets can have the same number.
  @commit(town_at, ledger) catch e { fail list_not_saved(e) }
  folder.save_list(@path, town.value, number, text) catch e { fail list_not_written(e) }
  list
}

fn missing_text(id: Str, entry: Entry) -> Text {
  "the inventory no longer has {id} with the title \"{entry.title}\""
}

fn obstacle_text(review: Review, obstacle: Obstacle) -> Text {
  files = review.town.files
  match obstacle {
    :missing(entry) => missing_text(entry.key, entry)
    :not_ready(at) => "{files[at].id} may no longer go ({review.status(at).label.lower_ascii()})"
    :needed(at, by) => "{files[at].id} is needed by {files[by].id}, which isn't on it"
  }
}

fn recall_text(review: Review, list: DisposalList, obstacle: Obstacle) -> Text {
  "Recall {review.town.name}'s list {list.number}: {obstacle_text(review, obstacle)}."
}

// Says why a town's unsigned list must no longer be acted on, if that's so.
pub fn recall_warning(review: Review) -> Text? {
  claim if result is none and review.ledger.lists.last() is some(list) and list.state is :unsigned {
    is_safe(review, named_by(review, list))
  }

  list = try review.ledger.unsigned_list()
  recall_text(review, list, try disposal.find_obstacle(review, list))
}
