// Puts a file's dates, status and history into words. What may be done with it is decided
// elsewhere.
import time { Date }
import ./decisions { Certificate, Choice, Decision, DestroyedFile, Entry, Signing }
import ./needs { marked_needer }
import ./records { File, Rule, term_from }
import ./review { Review }
import ./terms { Term }

// One reason to keep a file. `depth` is above 0 for a reason that belongs to a file that needs it.
pub data Reason { term: Term, text: Text, depth: Size = 0 }

pub fn term_text(term: Term) -> Text {
  match term {
    :through(last) => "{last}"
    :undated => "no end yet"
    :forever => "forever"
  }
}

pub fn earliest_text(term: Term) -> Text {
  if term is :undated { return "unknown" }
  "{term.first_free_day() else return "never"}"
}

pub fn titled(id: Str, title: Str) -> Text {
  if title.is_empty() { id } else { "{id} ({title})" }
}

pub fn name(file: File) -> Text { titled(file.id, file.title) }

pub fn choice_text(choice: Choice) -> Text {
  match choice {
    :approve => "approved for destruction"
    :extend(last) => "extended through {last}"
    :keep_permanently => "kept permanently"
  }
}

fn start_text(start: Date?) -> Text { "{start else return "date missing"}" }

fn rule_reasons(review: Review, at: Size, rule: Rule) -> List<Reason> {
  file = review.town.files[at]
  series = if rule.title.is_empty() { rule.series } else { "{rule.series} {rule.title}" }
  why = match rule.period {
    :permanent => "permanent"
    :unlisted => "not in {review.town.name}'s table"
    :after(length, :opened) => "{length} after opening ({start_text(file.opened)})"
    :after(length, :closed) => "{length} after closing ({start_text(file.closed)})"
    :after(length, :permit_ends) =>
      "{length} after the permit ends ({start_text(file.permit_ends)})"
    :after(length, :case_closes) if file.cases.is_empty() =>
      "{length} after a case closes (none is linked)"
    :after(length, :case_closes) => return file.cases.map(position => {
      case = review.town.files[position]
      text = "{series}: {length} after case {case.id} closes ({start_text(case.closed)})"
      Reason { term: term_from(case.closed, length), text }
    })
  }

  [Reason { term: review.town.period_term(at, rule.period), text: "{series}: {why}" }]
}

fn decision_reason(decision: Decision) -> Reason? {
  match decision.choice {
    :approve => none
    :extend(last) => Reason { term: :through(last), text: "Extended on {decision.on}" }
    :keep_permanently => Reason { term: :forever, text: "Kept permanently, decided {decision.on}" }
  }
}

// Returns the file's periods, holds and decisions.
pub fn own_reasons(review: Review, at: Size) -> List<Reason> {
  file = review.town.files[at]
  var reasons = file.rules.flat_map(rule => rule_reasons(review, at, rule.value))
  if file.rules.is_empty() {
    reasons.push(Reason { term: :undated, text: "It has no series" })
  }

  for hold in file.holds {
    state = if hold.released is some(day) { "release on {day}" } else { "not released" }
    reasons.push(Reason { term: hold.term(), text: "Hold, {state}: {hold.reason}" })
  }

  reasons + review.ledger.standing(file).filter_map(decision => decision_reason(decision))
}

pub fn need_reason(review: Review, other: Size, depth: Size = 0) -> Reason {
  text = "Needed by {name(review.town.files[other])}"
  Reason { term: review.datings[other].term, text, depth }
}

// Follows the needs that set a file's date, up to the period, hold or decision at their end.
fn chain_from(review: Review, first: Size) -> List<Reason> {
  var chain: List<Reason> = [need_reason(review, first)], at = first
  while review.datings[at].kept_for is some(next) {
    chain.push(need_reason(review, next, depth: 1))
    at = next
  }

  ruling = own_reasons(review, at).filter(reason => reason.term == review.datings[at].own)
  id = review.town.files[at].id
  chain + ruling.map(reason => Reason { term: reason.term, text: "{id}: {reason.text}", depth: 1 })
}

// Returns every reason, with those that end latest first.
pub fn reasons(review: Review, at: Size) -> List<Reason> {
  kept_for = review.datings[at].kept_for
  var others = own_reasons(review, at)
  for other, file in review.town.files {
    if file.needs.has(at) and other != at and kept_for != other {
      others.push(need_reason(review, other))
    }
  }

  others.sort_by(reason => -reason.term.rank())
  chain_from(review, kept_for else return others) + others
}

// Its dates or its table have changed since, or it's another file with the same number and title.
fn was_too_soon(review: Review, at: Size, signing: Signing) -> Bool {
  not review.town.scheduled_term(at).is_over(signing.on)
}

const old_number_advice = "If it's a new file with an old number, give it a new title."

fn signing_text(review: Review, at: Size) -> Text {
  signing = review.signing(at)
  when = "on {signing.on}, in {review.town.name}'s list {signing.list}"
  if review.status(at) is :signed_off { return "Signed off for destruction {when}." }
  if was_too_soon(review, at, signing) {
    "Don't destroy it. It was signed for {when}, but by these dates it wasn't due then. {old_number_advice}"
  } else {
    "Don't destroy it. It was signed for {when}, but it has to be kept now."
  }
}

// Says which lists the file was struck from, if any. Like a decision, a strike follows its number.
pub fn strikes_text(review: Review, at: Size) -> Text? {
  file = Entry.of(review.town.files[at])
  strikes = review.ledger.lists.filter_map(list => {
    :signed(on) = list.state else return none
    struck = try list.struck.first_where(entry => entry.key == file.key)
    old_title = if struck == file { "" } else { ", under the title \"{struck.title}\"" }
    "from list {list.number} on {on}{old_title}"
  })

  if strikes.is_empty() { none } else { "It was struck {strikes.join(", and ")}." }
}

pub fn destruction_text(certificate: Certificate, file: DestroyedFile) -> Text {
  Certificate { town, number, on, method, witness, .. } = certificate
  "Destroyed on {on}, in {town}'s certificate {number}.\n"
    + "Method: {method}. Witness: {witness}.\n"
    + "It was signed for on {file.signing.on}, in list {file.signing.list}."
}

// Returns a file that isn't signed for, and needs this signed one through some chain.
fn unsigned_needer(review: Review, at: Size) -> Size? {
  are_unsigned = review.verdicts.map(verdict => not verdict.is_signed())
  marked_needer(review.town.files.map(file => file.needs), are_unsigned, at)
}

fn gone_text(review: Review, at: Size) -> Text {
  if review.status(at) is :destroyed { return "It's gone, and nothing would keep it." }
  if was_too_soon(review, at, review.signing(at)) {
    return "It's gone, but by these dates it wasn't due when it was signed for. {old_number_advice}"
  }

  if not review.datings[at].term.is_over(review.today) {
    return "It's gone, but it would have to be kept now."
  }

  // Every date in its reasons has passed, so they don't show what would keep it.
  other = unsigned_needer(review, at)
    else return "It's gone, but a file that needs it wasn't due when that was signed for."
  "It's gone, but it's needed by {review.town.files[other].id}, which isn't signed for."
}

fn waiting_text(review: Review, other: Size) -> Text {
  id = review.town.files[other].id
  text = "Approved, but it can't be listed before {id}, which needs it."
  if review.destroyed[other] {
    "{text} {id} is gone, but is still wanted."
  } else if review.verdicts[other].is_signed() {
    "{text} {id} was signed for, but is still being kept."
  } else {
    text
  }
}

// Says in a sentence what happens to the file next.
pub fn outlook(review: Review, at: Size) -> Text {
  term = review.datings[at].term
  match review.verdicts[at] {
    :signed_off | :signed_kept | :signed_needed if review.destroyed[at] => gone_text(review, at)
    :signed_off | :signed_kept | :signed_needed => signing_text(review, at)
    :ready => "Approved, and ready for {review.town.name}'s list."
    :waits_for(other) => waiting_text(review, other)
    :due => if review.ledger.standing(review.town.files[at]).any(each => each.choice is :approve) {
      "Due since {earliest_text(term)}. Its facts changed after it was approved, so decide again."
    } else {
      "Due since {earliest_text(term)}."
    }
    :stays if term is :undated => "It stays, and has no destruction date yet."
    :stays => if term.first_free_day() is some(first) {
      "It comes due on {first}."
    } else {
      "It's kept forever."
    }
  }
}
