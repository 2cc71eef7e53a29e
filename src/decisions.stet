// What the officer has decided about one town's files. Nothing is ever removed from this record.
import json { Json }
import time { Date }
import ./records { File }
import ./terms { Term, later }

pub type Choice = approve | extend(through: Date) | keep_permanently

// `title` is the file's title at the time, in case its number is later given to another file.
pub data Decision { on: Date, title: Text, choice: Choice, taken_back: Date? = none }

// A file as a list names it. One with the same number and another title is another file.
pub data Entry { key: Text, title: Text }

pub fn Entry.of(file: File) -> Entry { Entry { key: file.key(), title: file.title } }

pub type ListState = unsigned | withdrawn(on: Date) | signed(on: Date)

// A file that the town crosses out moves from `files` to `struck`, so a signature covers `files`.
pub data DisposalList {
  number: Size,
  written: Date,
  files: List<Entry>,
  state: ListState = :unsigned,
  struck: List<Entry> = [],
}

// The list as it's signed, with the files that have these keys crossed out.
pub fn DisposalList.signed_without(self, keys: Set<Text>, on: Date) -> DisposalList {
  DisposalList {
    ..self,
    files: @files.filter(entry => not keys.has(entry.key)),
    struck: @files.filter(entry => keys.has(entry.key)),
    state: :signed(on),
  }
}

// A list that a town signed.
pub data Signing { on: Date, list: Size }

pub data DestroyedFile { entry: Entry, id: Text, series: List<Text>, signing: Signing }

// The record of one destruction. It has all that its sheet says, since the tables may change.
pub data Certificate {
  town: Text,
  number: Size,
  on: Date,
  method: Text,
  witness: Text,
  files: List<DestroyedFile>,
}

// The decisions are filed under `File.key`. All three have the oldest first, and only the last list
// can be unsigned.
pub data Ledger {
  decisions: Map<Text, List<Decision>> = Map(),
  lists: List<DisposalList> = [],
  certificates: List<Certificate> = [],
}

pub Ledger is Json { is_saved = true }

// All that was ever decided under a key, including what was taken back.
pub spec fn history_of(ledger: Ledger, key: Str) -> [Decision] {
  if ledger.decisions.get(key) is some(history) { history } else { [] }
}

// The lists and certificates are the same, and so are the decisions about every other file.
pub spec fn differ_only_in(before: Ledger, after: Ledger, file: File) -> Bool {
  after.lists == before.lists and after.certificates == before.certificates and every key: Text {
    key == file.key() or history_of(after, key) == history_of(before, key)
  }
}

// Returns the decisions about a file that haven't been taken back.
pub fn Ledger.standing(self, file: File) -> List<Decision> {
  claim every decision: Decision {
    result.has(decision)
      == (history_of(self, file.key()).has(decision) and decision.taken_back is none)
  }

  history = @decisions.get(file.key()) else return []
  history.filter(decision => decision.taken_back is none)
}

pub fn Ledger.record(edit self, file: File, choice: Choice, today: Date) {
  spec made = Decision { on: today, title: file.title, choice }
  claim history_of(self, file.key()) == history_of(old self, file.key()) + [made]
  claim differ_only_in(old self, self, file)

  // It's found again by the file's number, whatever else about the file has changed.
  claim every changed: File {
    if changed.id == file.id { @standing(changed).has(made) }
  }

  @decisions.get_or_insert(file.key(), []).push(Decision { on: today, title: file.title, choice })
}

// Returns the decision that `take_back` would take back.
pub fn Ledger.latest(self, file: File) -> read Decision? {
  history = try @decisions.get(file.key())
  history.last_where(each => each.taken_back is none)
}

// Takes back the latest decision that still stands, and returns it.
pub fn Ledger.take_back(edit self, file: File, today: Date) -> Choice? {
  spec before = history_of(old self, file.key())
  claim differ_only_in(old self, self, file)
  claim result == (old self).latest(file)?.choice
  claim if before.find_last_where(each => each.taken_back is none) is some(at) {
    result == before[at].choice
      and history_of(self, file.key())
        == before.with_item_at(at, Decision { ..before[at], taken_back: today })
  } else {
    result is none and history_of(self, file.key()) == before
  }

  edit history = @decisions.get(file.key()) else return none
  edit decision = history.last_where(each => each.taken_back is none) else return none
  decision.taken_back = today
  decision.choice
}

pub fn Ledger.unsigned_list(self) -> read DisposalList? {
  last = try @lists.last()
  if last.state is :unsigned { last } else { none }
}

// Does nothing if there's no unsigned list.
pub fn Ledger.close_list(edit self, state: ListState) {
  if edit @lists.last() is some(last) and last.state is :unsigned { last.state = state }
}

pub spec fn is_signed_for(ledger: Ledger, entry: Entry) -> Bool {
  any list in ledger.lists { list.state is :signed(_) and list.files.has(entry) }
}

pub spec fn is_signed_off(ledger: Ledger, file: File) -> Bool {
  is_signed_for(ledger, Entry.of(file))
}

pub fn Ledger.has_signed_for(self, entry: Entry) -> Bool {
  claim result == is_signed_for(self, entry)

  @lists.any(list => list.state is :signed(_) and list.files.has(entry))
}

// Like a decision, a strike follows a file's number.
pub fn Ledger.was_struck(self, file: File) -> Bool {
  key = file.key()
  @lists.any(list => list.state is :signed(_) and list.struck.any(entry => entry.key == key))
}

// Says which list signed for each file, and when. No save puts a file on two signed lists, but if
// it's on two anyway, the earlier day counts.
pub fn Ledger.signings(self) -> Map<Entry, Signing> {
  claim are_first_signings(@lists, result)

  var found = Map<Entry, Signing>()
  for done, list in @lists {
    invariant are_first_signings(@lists[..done], found)

    :signed(on) = list.state else continue
    signing = Signing { on, list: list.number }
    spec before = found
    for seen, entry in list.files {
      invariant every other: Entry {
        found.get(other)
          == if list.files[..seen].has(other) {
            some(earlier(before.get(other), signing))
          } else {
            before.get(other)
          }
      }

      found[entry] = earlier(found.get(entry), signing)
    }
  }

  found
}

fn earlier(known: Signing?, next: Signing) -> Signing {
  if known is some(first) and first.on <= next.on { first } else { next }
}

// One of the lists signed for the file just as `signing` says, and none did sooner. If there's no
// signing, none did at all.
pub spec fn is_first_signing(lists: [DisposalList], entry: Entry, signing: Signing?) -> Bool {
  (if signing is some(first) {
    any list in lists {
      list.number == first.list and list.state == :signed(first.on) and list.files.has(entry)
    }
  })
    and every list in lists {
      if list.state is :signed(on) and list.files.has(entry) {
        signing is some(first) and first.on <= on
      }
    }
}

spec fn are_first_signings(lists: [DisposalList], found: Map<Entry, Signing>) -> Bool {
  every entry: Entry { is_first_signing(lists, entry, found.get(entry)) }
}

pub spec fn is_certified(certificates: [Certificate], entry: Entry) -> Bool {
  any certificate in certificates {
    any file in certificate.files { file.entry == entry }
  }
}

pub fn Ledger.certified(self) -> Set<Entry> {
  claim every entry: Entry { result.has(entry) == is_certified(@certificates, entry) }

  Set.of(@certificates.flat_map(certificate => certificate.files.map(file => file.entry)))
}

// A town signed for this approval, or the file that the decision was about has been destroyed.
pub spec fn is_final(ledger: Ledger, key: Text, decision: Decision) -> Bool {
  entry = Entry { key, title: decision.title }
  (decision.choice is :approve and is_signed_for(ledger, entry))
    or is_certified(ledger.certificates, entry)
}

pub spec fn is_open_approval(ledger: Ledger, key: Text, decision: Decision) -> Bool {
  decision.choice is :approve
    and decision.taken_back is none
    and not is_final(ledger, key, decision)
}

spec fn once_struck(ledger: Ledger, key: Text, decision: Decision, today: Date) -> Decision {
  if is_open_approval(ledger, key, decision) {
    Decision { ..decision, taken_back: today }
  } else {
    decision
  }
}

// The open approvals under these files' numbers are taken back, and no other decision changes.
pub spec fn cancels_approvals(before: Ledger, after: Ledger, struck: [Entry], today: Date) -> Bool {
  every key: Text {
    was = history_of(before, key)
    now = history_of(after, key)
    if struck.any(file => file.key == key) {
      now.size == was.size
        and every at, decision in was { now[at] == once_struck(before, key, decision, today) }
    } else {
      now == was
    }
  }
}

// Takes back every approval under these files' numbers, whatever its title. One that was signed for
// stays, since it's about an earlier file with that number.
pub fn Ledger.cancel_approvals(edit self, struck: [Entry], today: Date) {
  claim @lists == old @lists and @certificates == old @certificates
  claim cancels_approvals(old self, self, struck, today)

  (signed, certified) = (@signings(), @certified())
  prove every entry: Entry { signed.has(entry) == is_signed_for(old self, entry) }
  for done, file in struck {
    invariant cancels_approvals(old self, self, struck[..done], today)

    edit history = @decisions.get(file.key) else continue
    spec was = history
    for seen, edit decision in history {
      invariant history.size == was.size and every at, each in was {
        history[at] == if at < seen { once_struck(old self, file.key, each, today) } else { each }
      }

      entry = Entry { key: file.key, title: decision.title }
      if signed.has(entry) or certified.has(entry) { continue }
      if decision.choice is :approve and decision.taken_back is none { decision.taken_back = today }
    }
  }
}

pub spec fn is_retained(standing: [Decision], day: Date) -> Bool {
  any decision in standing {
    decision.choice is :keep_permanently or (decision.choice is :extend(last) and day <= last)
  }
}

// A decision can lengthen the term that's required, but never shorten it.
pub fn lengthen(required: Term, standing: [Decision]) -> Term {
  claim every day: Date {
    result.is_over(day) == (required.is_over(day) and not is_retained(standing, day))
  }

  var term = required
  for decision in standing {
    match decision.choice {
      :approve => {}
      :extend(last) => term = later(term, :through(last))
      :keep_permanently => term = :forever
    }
  }

  term
}

// An approval counts only if the file was due on that day, by the facts as they're known now. So
// after a later hold, extension or correction, the file comes back for a new decision.
pub fn Decision.approves(self, file: File, term: Term) -> Bool {
  @choice is :approve and @title == file.title and term.is_over(@on)
}
