// Approving, extending and keeping a file, taking that back, and when each is refused.
part of office

// The file is kept at least through this day, even if an open hold or a missing date hides its end.
fn last_known_day(review: Review, at: Size) -> Date? {
  file = review.town.files[at]
  ends = file.rules.flat_map(rule => review.town.known_ends(at, rule.period))
    + file.holds.filter_map(hold => hold.released)
    + review.ledger.standing(file)
      .filter_map(decision => if decision.choice is :extend(last) { last } else { none })
  ends.max()
}

fn objection(review: Review, at: Size, choice: Choice) -> Text? {
  if review.destroyed[at] { return "it's been destroyed" }
  match choice {
    :approve => match review.verdicts[at] {
      :due => none
      :stays => "it isn't due ({review.status(at).label.lower_ascii()})"
      :ready | :waits_for(_) => "it's already approved"
      :signed_kept | :signed_needed | :signed_off => "its town has signed for it"
    }
    _ if review.datings[at].own is :forever => "it's already kept permanently"
    :extend(last) if last < review.today => "{last} has passed"
    :extend(last) if last_known_day(review, at) is some(end) and last <= end =>
      "it's already kept through {end}"
    :extend(_) | :keep_permanently => none
  }
}

pub fn Office.decide(edit self, place: Place, choice: Choice) {
  // If it returns, the decision stands in what was saved.
  claim if succeeds {
    any folder.save_ledger(_, _, saved) returned _ {
      saved.standing((old self).file(place))
        .any(each => each.choice == choice and each.on == @today)
    }
  }

  // It adds that decision, and takes none back.
  claim before Office.commit(office, town_at, saved) {
    decided = office.file(place)
    was = office.reviews[place.town].ledger
    made = Decision { on: office.today, title: decided.title, choice }
    town_at == place.town
      and differ_only_in(was, saved, decided)
      and history_of(saved, decided.key()) == history_of(was, decided.key()) + [made]
  }

  file = @file(place)
  if objection(@reviews[place.town], place.at, choice) is some(why) {
    fail Refused { why: "{file.id} wasn't changed: {why}." }
  }

  var ledger = @reviews[place.town].ledger
  ledger.record(file, choice, @today)
  @commit(place.town, ledger)
}

// An extension adds to the file's own period, or runs from today if that's over or unknown.
pub fn Office.extension_start(self, place: Place) -> Date {
  own = @reviews[place.town].datings[place.at].own
  if own is :through(end) and @today < end { end } else { @today }
}

fn objection_to_undo(review: Review, at: Size) -> Text? {
  if review.destroyed[at] { return "it's been destroyed" }
  file = review.town.files[at]
  latest = review.ledger.latest(file) else {
    return if review.ledger.was_struck(file) { "a strike can't be undone" } else { none }
  }

  is_approval = latest.choice is :approve
  if is_approval and review.verdicts[at].is_signed() { return "its town has signed for it" }

  // A row that was retitled still has the decisions that were made under its old title.
  decided = Entry { key: file.key(), title: latest.title }
  if is_approval and review.ledger.has_signed_for(decided) {
    return "its town signed for that approval, under the title \"{latest.title}\""
  }

  if review.ledger.certified().has(decided) {
    return "that decision was about the destroyed file \"{latest.title}\""
  }

  none
}

// Returns the latest decision about a file, if it may be taken back.
pub fn Office.choice_to_undo(self, place: Place) -> Choice {
  (review, file) = (@reviews[place.town], @file(place))
  if objection_to_undo(review, place.at) is some(why) {
    fail Refused { why: "{file.id} wasn't changed: {why}." }
  }

  review.ledger.latest(file)?.choice
    else fail Refused { why: "{file.id} has no decision to take back." }
}

// Takes back the latest decision about a file, and returns it.
pub fn Office.take_back(edit self, place: Place) -> Choice {
  claim if succeeds { Office.commit returned _ }
  claim before Office.commit(office, town_at, saved) {
    town_at == place.town
      and differ_only_in(office.reviews[town_at].ledger, saved, office.file(place))
  }

  claim if (old self).reviews[place.town].destroyed[place.at] { Office.commit never called }

  choice = @choice_to_undo(place)
  var ledger = @reviews[place.town].ledger
  _ = ledger.take_back(@file(place), @today)
  @commit(place.town, ledger)
  choice
}
