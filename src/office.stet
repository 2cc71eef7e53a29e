// All the towns that the officer serves, as they stand today. Each change is saved before it's
// shown.
part office_destruction, office_rules, office_strikes

import io
import time { Date }
import ./cells { Mistakes, Unread }
import ./decisions {
  Certificate, Choice, Decision, DestroyedFile, DisposalList, Entry, Ledger, differ_only_in,
  cancels_approvals, history_of, is_certified, is_final, is_open_approval,
}
import ./destruction { is_record_of, may_be_certified }
import ./disposal { Obstacle, is_safe, named_by }
import ./explain
import ./folder
import ./inventory { BadTables }
import ./keepings { has_all_it_keeps }
import ./records { File, Town }
import ./review { Review }
import ./sheet

// A file's position: which town, and which of its files.
pub data Place { town: Size, at: Size }

// Why something that the officer asked for wasn't done, or can't be relied on.
pub data Refused { why: Text }

pub type Office {
  path: Path,
  pub readonly today: Date,
  pub readonly reviews: List<Review>,
  pub readonly warning: Text? = none,  // It's set if a town has decisions and no marker.
}
  claim every review in @reviews { review.today == @today }

// Call this only once the town has saved decisions. Returns a warning if it can't be marked.
fn mark_as_decided(path: Path, town: Town) -> Text? {
  folder.save_marker(path, town) catch e {
    return "Can't write has-decisions/{town.name}.txt: {e.reason}. Until you mend that and reload, a loss of {town.name}'s decisions may go unnoticed."
  }

  none
}

// A new number may also leave a hold or a need without its file. Shown alone, that mistake would
// invite changing the hold, when it's the row that has to come back.
fn with_lost_rows(path: Path, bad: BadTables, today: Date) -> Mistakes {
  // Mistakes in the decisions are shown once the tables have none.
  ledgers = folder.load_ledgers(path, bad.towns) catch _ { return Mistakes { lines: bad.lines } }
  Mistakes { lines: keepings.lost_rows(bad.towns, bad.unread, ledgers, today) + bad.lines }
}

pub fn Office.open(path: Path, today: Date) -> Office {
  // Every town that's read is reviewed, with the decisions that were loaded for it.
  claim if succeeds {
    last folder.load_towns returned read
      and last folder.load_ledgers returned loaded
      and result.reviews.size == read.size
      and every at, review in result.reviews {
        identical(review.town.value, read[at]) and identical(review.ledger, loaded[at])
      }
  }

  // No file that a decision keeps has dropped out of the inventory.
  claim if succeeds {
    every review in result.reviews { has_all_it_keeps(review.town.value, review.ledger, today) }
  }

  towns = folder.load_towns(path) catch bad { fail with_lost_rows(path, bad, today) }
  ledgers = folder.load_ledgers(path, towns)
  lines = keepings.lost_rows(towns, Unread {}, ledgers, today)
  if not lines.is_empty() { fail Mistakes { lines } }

  var reviews = List<Review>(), warning: Text? = none
  for at, town in take towns {
    // An older version, or a crash after a town's first save, leaves decisions with no marker.
    if ledgers[at] != Ledger {} { warning = mark_as_decided(path, town) else warning }
    reviews.push(Review.new(Frozen.of(town), ledgers[at], today))
  }

  Office { path, today, reviews, warning }
}

// Reads the folder again, and changes nothing if it has mistakes. Old Places no longer apply.
pub fn Office.reload(edit self) { self = Office.open(@path, @today) }

pub fn Office.move_to(edit self, today: Date) {
  @today = today
  @reviews = @reviews.map(review => Review.new(review.town, review.ledger, today))
}

pub fn Office.file(self, place: Place) -> read File { @reviews[place.town].town.files[place.at] }

fn Office.commit(edit self, town: Size, take ledger: Ledger) {
  proved require town < @reviews.size and may_follow(@reviews[town], ledger)
  claim if succeeds {
    identical(@reviews[town].ledger, old ledger)
      and any folder.save_ledger(_, records, saved) returned _ {
        records.name == @reviews[town].town.name and identical(saved, old ledger)
      }
  }

  // The loss of what was saved will be noticed, or else there's a warning that it may not be.
  claim if succeeds {
    @warning is not none
      or any folder.save_marker(_, marked) returned _ { marked.name == @reviews[town].town.name }
  }

  claim if fails and not folder.has_ledger returned true { identical(self, old self) }

  // `may_follow` is about the ledger in memory, so the one on the disk has to be the same.
  claim before folder.save_ledger(_, records, _) {
    any folder.has_other_ledger(_, checked, loaded) returned false {
      checked.name == records.name and identical(loaded, (old self).reviews[town].ledger)
    }
  }

  records = @reviews[town].town
  is_stale = folder.has_other_ledger(@path, records.value, @reviews[town].ledger) catch e {
    fail Refused { why: "Not saved: {e.reason}." }
  }

  if is_stale {
    fail Refused {
      why: "Not saved: decisions/{records.name}.json has changed since it was loaded. Reload first.",
    }
  }

  folder.save_ledger(@path, records.value, ledger) catch e {
    // A save can fail after it has replaced the file. The next list would act on that change, so
    // the screen mustn't deny it.
    is_made = folder.has_ledger(@path, records.value, ledger) catch _ {
      fail Refused { why: "It may not have been saved: {e.reason}. Reload to find out." }
    }

    if not is_made { fail Refused { why: "Not saved: {e.reason}." } }
    @reviews[town] = Review.new(records, ledger, @today)
    @warning = mark_as_decided(@path, records.value) else @warning
    fail Refused { why: "The change was made, but may not survive a power cut: {e.reason}." }
  }

  @reviews[town] = Review.new(records, ledger, @today)
  @warning = mark_as_decided(@path, records.value) else @warning
}

// The file is kept at least through this day, even if an open hold or a missing date hides its end.
fn last_known_day(review: Review, at: Size) -> Date? {
  explain.own_reasons(review, at)
    .filter_map(reason => if reason.term is :through(last) { last } else { none })
    .max()
}

fn objection(review: Review, at: Size, choice: Choice) -> Text? {
  if review.destroyed[at] { return "it's been destroyed" }
  match choice {
    :approve => match review.verdicts[at] {
      :due => none
      :stays => "it isn't due ({explain.status(review, at).label.lower_ascii()})"
      :ready | :waits_for(_) => "it's already approved"
      :signed_kept | :signed_needed | :signed_off => "its town has signed for it"
    }
    _ if review.datings[at].own is :forever => "it's already kept permanently"
    :extend(last) if last < review.today => "{last} has passed"
    :extend(last) if last_known_day(review, at) is some(end) and last <= end =>
      "it's already kept through {end}"
    :extend(_) | :keep_permanently => none
  }
}

pub fn Office.decide(edit self, place: Place, choice: Choice) {
  // If it returns, the decision stands in what was saved.
  claim if succeeds {
    any folder.save_ledger(_, _, saved) returned _ {
      saved.standing((old self).file(place))
        .any(each => each.choice == choice and each.on == @today)
    }
  }

  // It adds that decision, and takes none back.
  claim before Office.commit(office, town, saved) {
    decided = office.file(place)
    was = office.reviews[place.town].ledger
    made = Decision { on: office.today, title: decided.title, choice }
    town == place.town
      and differ_only_in(was, saved, decided)
      and history_of(saved, decided.key()) == history_of(was, decided.key()) + [made]
  }

  file = @file(place)
  if objection(@reviews[place.town], place.at, choice) is some(why) {
    fail Refused { why: "{file.id} wasn't changed: {why}." }
  }

  var ledger = @reviews[place.town].ledger
  ledger.record(file, choice, @today)
  @commit(place.town, ledger)
}

fn objection_to_undo(review: Review, at: Size) -> Text? {
  if review.destroyed[at] { return "it's been destroyed" }
  file = review.town.files[at]
  latest = review.ledger.latest(file) else {
    return if explain.strikes_text(review, at) is none { none } else { "a strike can't be undone" }
  }

  is_approval = latest.choice is :approve
  if is_approval and review.verdicts[at].is_signed() { return "its town has signed for it" }

  // A row that was retitled still has the decisions that were made under its old title.
  decided = Entry { key: file.key(), title: latest.title }
  if is_approval and review.ledger.has_signed_for(decided) {
    return "its town signed for that approval, under the title \"{latest.title}\""
  }

  if review.ledger.certified().has(decided) {
    return "that decision was about the destroyed file \"{latest.title}\""
  }

  none
}

// Returns the latest decision about a file, if it may be taken back.
pub fn Office.choice_to_undo(self, place: Place) -> Choice {
  (review, file) = (@reviews[place.town], @file(place))
  if objection_to_undo(review, place.at) is some(why) {
    fail Refused { why: "{file.id} wasn't changed: {why}." }
  }

  review.ledger.latest(file)?.choice
    else fail Refused { why: "{file.id} has no decision to take back." }
}

// Takes back the latest decision about a file, and returns it.
pub fn Office.take_back(edit self, place: Place) -> Choice {
  claim if succeeds { Office.commit returned _ }
  claim before Office.commit(office, town, saved) {
    town == place.town and differ_only_in(office.reviews[town].ledger, saved, office.file(place))
  }

  claim if (old self).reviews[place.town].destroyed[place.at] { Office.commit never called }

  choice = @choice_to_undo(place)
  var ledger = @reviews[place.town].ledger
  _ = ledger.take_back(@file(place), @today)
  @commit(place.town, ledger)
  choice
}

// An extension adds to the file's own period, or runs from today if that's over or unknown.
pub fn Office.extension_start(self, place: Place) -> Date {
  own = @reviews[place.town].datings[place.at].own
  if own is :through(end) and @today < end { end } else { @today }
}

// A hold may have been added since the folder was read, so work on a list or a certificate starts
// by reading it again. Returns the town's new position.
fn Office.reload_town(edit self, name: Str) -> Size {
  @reload()
  @reviews.find_where(review => review.town.name == name)
    else fail Refused { why: "{name} no longer has a table." }
}

fn list_failure(error: io.Error) -> Refused {
  Refused { why: "The list wasn't written: {error.reason}. Write it again once that's mended." }
}

// While a list is being recorded, the old sheet has gone and the new one isn't written yet.
fn record_failure(refused: Refused) -> Refused {
  Refused { why: "There's no sheet to send. {refused.why} Write it again once that's mended." }
}

fn new_list(review: Review, ready: [Size], number: Size) -> DisposalList {
  proved require ready == disposal.ready_files(review)
  claim is_new_list(review, result)

  files = ready.map(at => Entry.of(review.town.files[at]))
  DisposalList { number, written: review.today, files }
}

// Withdraws the town's unsigned list, if it has one, and writes a new one of the files that are
// ready. Returns that list, or none if no file is ready.
pub fn Office.write_list(edit self, name: Str) -> DisposalList? {
  // The list and its sheet come from tables that were read for the purpose.
  claim before Office.commit(office, _, _) {
    last Office.open returned fresh and identical(office, fresh)
  }

  claim before sheet.text(review, _, _) {
    last Office.open returned fresh and any each in fresh.reviews { identical(each, review) }
  }

  claim before folder.save_list(_, _, _, text) {
    Office.commit returned _ and last sheet.text returned text
  }

  // The only sheet that's removed is that of the town's unsigned list.
  claim before folder.remove_list(_, records, removed) {
    last Office.open returned fresh and any each in fresh.reviews {
      each.town.name == records.name
        and each.ledger.lists.last() is some(list)
        and list.state is :unsigned
        and list.number == removed
    }
  }

  // Writing a list records no signature.
  claim before Office.commit(office, changed, saved) {
    changed < office.reviews.size and every list in saved.lists {
      if list.state is :signed(_) { office.reviews[changed].ledger.lists.has(list) }
    }
  }

  at = @reload_town(name)
  review = @reviews[at]
  town = review.town
  ready = disposal.ready_files(review)
  var ledger = review.ledger
  if review.ledger.unsigned_list() is some(earlier) {
    folder.remove_list(@path, town.value, earlier.number) catch e { fail list_failure(e) }
    ledger.close_list(:withdrawn(@today))
  } else if ready.is_empty() {
    fail Refused { why: "{name} has no file that's ready to be listed." }
  }

  if ready.is_empty() {
    @commit(at, ledger) catch e { fail record_failure(e) }
    return none
  }

  latest = ledger.lists.last()?.number else 0
  number = folder.free_list_number(@path, town.value, latest) catch e { fail list_failure(e) }
  list = new_list(review, ready, number)
  text = sheet.text(review, number, ready)
  ledger.lists.push(list)

  // The list is recorded first, so that after a crash no two sheets can have the same number.
  @commit(at, ledger) catch e { fail record_failure(e) }
  folder.save_list(@path, town.value, number, text) catch e { fail list_failure(e) }
  list
}

fn missing_text(id: Str, entry: Entry) -> Text {
  "the inventory no longer has {id} with the title \"{entry.title}\""
}

fn obstacle_text(review: Review, obstacle: Obstacle) -> Text {
  files = review.town.files
  match obstacle {
    :missing(entry) => missing_text(entry.key, entry)
    :not_ready(at) =>
      "{files[at].id} may no longer go ({explain.status(review, at).label.lower_ascii()})"
    :needed(at, by) => "{files[at].id} is needed by {files[by].id}, which isn't on it"
  }
}

// Says why a town's unsigned list must no longer be acted on, if that's so.
pub fn recall_warning(review: Review) -> Text? {
  claim if result is none and review.ledger.lists.last() is some(list) and list.state is :unsigned {
    is_safe(review, named_by(review, list))
  }

  list = try review.ledger.unsigned_list()
  obstacle = try disposal.find_obstacle(review, list)
  "Recall {review.town.name}'s list {list.number}: {obstacle_text(review, obstacle)}."
}

fn waiting_list(review: Review, number: Size) -> read DisposalList {
  if review.ledger.unsigned_list() is some(list) and list.number == number { return list }
  fail Refused { why: "{review.town.name}'s list {number} isn't waiting for a signature." }
}

// Records that the town has signed this list, if every file on it may still be destroyed.
pub fn Office.sign_list(edit self, name: Str, number: Size) {
  claim before Office.commit(office, _, _) {
    last Office.open returned fresh and identical(office, fresh)
  }

  claim before Office.commit(office, town, ledger) {
    town < office.reviews.size
      and office.reviews[town].town.name == name
      and ledger.lists.last() is some(list)
      and list.number == number
      and list.state is :signed(_)
  }

  claim if succeeds { Office.commit returned _ }

  at = @reload_town(name)
  review = @reviews[at]
  _ = waiting_list(review, number)
  if recall_warning(review) is some(warning) { fail Refused { why: "Destroy nothing. {warning}" } }
  var ledger = review.ledger
  ledger.close_list(:signed(@today))
  prove are_next_lists(review, ledger.lists)
  @commit(at, ledger)
}
