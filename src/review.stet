// Puts a town's periods, holds, needs and decisions together, and says where each file stands.
part review_status

import time { Date }
import ./decisions {
  Entry, Ledger, Signing, is_certified, is_first_signing, is_retained, is_signed_off, lengthen,
}
import ./needs { find_keepers }
import ./records { File, Town, all_periods_have_run, is_held }
import ./terms { Term }

// How long a file is kept. `own` leaves out the files that need it.
pub data Dating {
  own: Term,
  term: Term,
  kept_for: Size?,  // The file that needs it, if that's why `term` is later than `own`.
}

pub type Verdict =
  | stays
  | due
  | waits_for(Size)  // It's approved, but this file needs it and can't be listed yet.
  | ready
  | signed_kept    // Its town has signed for its destruction, but it's still being kept.
  | signed_needed  // The same, but all that keeps it is files that are ready.
  | signed_off     // Its town has signed, and nothing keeps it.

pub fn Verdict.is_signed(self) -> Bool { self is :signed_kept | :signed_needed | :signed_off }

// Nothing would keep the file once the files that are ready had been signed for.
pub spec fn Verdict.can_go(self) -> Bool { self is :ready | :signed_needed | :signed_off }

pub type Review {
  pub readonly town: Frozen<Town>,
  pub readonly ledger: Ledger,
  pub readonly today: Date,
  pub readonly datings: List<Dating>,
  pub readonly signings: List<Signing?>,
  pub readonly verdicts: List<Verdict>,
  // This is apart from the verdicts, since a destroyed file's row counts for others as it did.
  pub readonly destroyed: List<Bool>,
}
  where datings.size == town.files.size
    and signings.size == town.files.size
    and verdicts.size == town.files.size
    and destroyed.size == town.files.size
  claim are_dated(@town.value, @ledger, @datings)
  claim are_signings(@town.value, @ledger, @signings)
  claim are_judged(@town.value, @ledger, @today, @datings, @verdicts)
  claim none_is_overkept(@town.value, @ledger, @datings)
  claim none_waits_in_vain(@town.value, @ledger, @today, @verdicts)
  claim every at, file in @town.files {
    @destroyed[at] == is_certified(@ledger.certificates, Entry.of(file))
  }

// Nothing about the file itself keeps it on this day.
pub spec fn is_free(town: Town, ledger: Ledger, file: File, day: Date) -> Bool {
  all_periods_have_run(town, file, day)
    and not is_held(file, day)
    and not is_retained(ledger.standing(file), day)
}

// Its town has signed for it, its periods had run by then, and nothing of its own keeps it today.
pub spec fn is_spent(town: Town, ledger: Ledger, file: File, today: Date) -> Bool {
  is_signed_off(ledger, file)
    and is_free(town, ledger, file, today)
    and every list in ledger.lists {
      if list.state is :signed(on) and list.files.has(Entry.of(file)) {
        all_periods_have_run(town, file, on)
      }
    }
}

// No file outside the group needs one that's in it, directly or through any chain.
pub spec fn is_unneeded(town: Town, group: [Int]) -> Bool {
  every at, file in town.files {
    group.has(at) or every needed in file.needs { not group.has(needed) }
  }
}

pub spec fn are_dated(town: Town, ledger: Ledger, datings: [Dating]) -> Bool {
  datings.size == town.files.size and every at, file in town.files {
    dating = datings[at]
    (every day: Date { dating.own.is_over(day) == is_free(town, ledger, file, day) })
      and (every needed in file.needs { datings[needed].term.rank() >= dating.term.rank() })
      and if dating.kept_for is some(other) {
        other < datings.size
          and town.files[other].needs.has(at)
          and dating.own.rank() < dating.term.rank() <= datings[other].term.rank()
      } else {
        dating.term == dating.own
      }
  }
}

pub spec fn are_signings(town: Town, ledger: Ledger, signings: [Signing?]) -> Bool {
  signings.size == town.files.size and every at, file in town.files {
    is_first_signing(ledger.lists, Entry.of(file), signings[at])
  }
}

// An approval stands that was given for a file with this title, after its term had ended.
pub spec fn was_approved_when_due(ledger: Ledger, file: File, term: Term) -> Bool {
  any decision in ledger.standing(file) {
    decision.choice is :approve and decision.title == file.title and term.is_over(decision.on)
  }
}

pub spec fn are_judged(
  town: Town,
  ledger: Ledger,
  today: Date,
  datings: [Dating],
  verdicts: [Verdict],
) -> Bool {
  datings.size == town.files.size
    and verdicts.size == town.files.size
    and every at, file in town.files {
      term = datings[at].term
      verdict = verdicts[at]
      is_unsigned = not is_signed_off(ledger, file)
      verdict.is_signed() != is_unsigned
        and (if verdict is :signed_needed | :signed_off { is_spent(town, ledger, file, today) })
        and (verdict is :stays) == (is_unsigned and not term.is_over(today))
        and (verdict is :ready | :waits_for(_))
          == (is_unsigned and term.is_over(today) and was_approved_when_due(ledger, file, term))
        and (every needed in file.needs {
          (if verdicts[needed].can_go() { verdict.can_go() })
            and if verdicts[needed] is :signed_off { verdict is :signed_off }
        })
        and if verdict is :waits_for(other) {
          other < verdicts.size and town.files[other].needs.has(at) and not verdicts[other].can_go()
        }
    }
}

// Some files are all free on a day, and no other file needs any of them. Then they're all due on
// that day, even if they need each other in a ring.
pub spec fn none_is_overkept(town: Town, ledger: Ledger, datings: [Dating]) -> Bool {
  every group: List<Int> {
    every day: Date {
      if is_free_together(town, ledger, group, day) {
        every at, dating in datings {
          if group.has(at) { dating.term.is_over(day) }
        }
      }
    }
  }
}

spec fn is_free_together(town: Town, ledger: Ledger, group: [Int], day: Date) -> Bool {
  every at, file in town.files {
    if group.has(at) {
      is_free(town, ledger, file, day)
    } else {
      every needed in file.needs { not group.has(needed) }
    }
  }
}

// Some files are all approved or spent, and no other file needs any of them. Then they can all go.
pub spec fn none_waits_in_vain(
  town: Town,
  ledger: Ledger,
  today: Date,
  verdicts: [Verdict],
) -> Bool {
  verdicts.size == town.files.size and every group: List<Int> {
    if is_unneeded(town, group) and every at, file in town.files {
      if group.has(at) {
        verdicts[at] is :ready | :waits_for(_) or is_spent(town, ledger, file, today)
      }
    } {
      every at, verdict in verdicts {
        if group.has(at) { verdict.can_go() }
      }
    }
  }
}

fn is_approved(ledger: Ledger, file: File, term: Term, today: Date) -> Bool {
  claim result == (term.is_over(today) and was_approved_when_due(ledger, file, term))

  term.is_over(today) and ledger.standing(file).any(decision => decision.approves(file, term))
}

fn date_files(town: Town, ledger: Ledger) -> List<Dating> {
  claim are_dated(town, ledger, result)
  claim none_is_overkept(town, ledger, result)

  own = List.filled_by(town.files.size, at => {
    lengthen(town.required_term(at), ledger.standing(town.files[at]))
  })

  keepers = find_keepers(town.files.map(file => file.needs), own.map(term => term.rank()))
  List.filled_by(own.size, at => {
    Dating { own: own[at], term: own[keepers[at].source], kept_for: keepers[at].via }
  })
}

fn signings_of(town: Town, ledger: Ledger) -> List<Signing?> {
  claim are_signings(town, ledger, result)

  by_entry = ledger.signings()
  town.files.map(file => by_entry.get(Entry.of(file)))
}

// How firmly a file is kept. It's kept as firmly as any file that needs it.
type Grip = spent | approved | kept

fn own_grip(
  town: Town,
  ledger: Ledger,
  today: Date,
  at: Size,
  dating: Dating,
  signing: Signing?,
) -> Grip {
  require at < town.files.size

  if signing?.on is some(on) {
    // If its periods hadn't run, it may be a new file with an old number and title.
    if dating.own.is_over(today) and town.scheduled_term(at).is_over(on) { :spent } else { :kept }
  } else {
    if is_approved(ledger, town.files[at], dating.term, today) { :approved } else { :kept }
  }
}

table signed_verdict(grip: Grip) -> Verdict {
  :spent    => :signed_off
  :approved => :signed_needed
  :kept     => :signed_kept
}

fn judge_files(
  town: Town,
  ledger: Ledger,
  today: Date,
  datings: [Dating],
  signings: [Signing?],
) -> List<Verdict> {
  proved require are_dated(town, ledger, datings) and are_signings(town, ledger, signings)
  claim are_judged(town, ledger, today, datings, result)
  claim none_waits_in_vain(town, ledger, today, result)

  grips =
    List.filled_by(datings.size, at => own_grip(town, ledger, today, at, datings[at], signings[at]))
  links = town.files.map(file => file.needs)
  keepers = find_keepers(links, grips.map(grip => Int(grip)))
  prove every group: List<Int> {
    if is_unneeded(town, group) { needs.is_closed(links, group) }
  }

  prove every at, file in town.files {
    (grips[at] is :spent) == is_spent(town, ledger, file, today)
  }

  List.filled_by(datings.size, at => {
    if signings[at] is not none { return signed_verdict(grips[keepers[at].source]) }
    if not datings[at].term.is_over(today) { return :stays }
    if grips[at] is :kept { return :due }
    if keepers[at].via is some(other) { :waits_for(other) } else { :ready }
  })
}

pub fn Review.new(town: Frozen<Town>, take ledger: Ledger, today: Date) -> Review {
  datings = date_files(town.value, ledger)
  signings = signings_of(town.value, ledger)
  verdicts = judge_files(town.value, ledger, today, datings, signings)
  certified = ledger.certified()
  destroyed = town.files.map(file => not certified.is_empty() and certified.has(Entry.of(file)))
  Review { town, ledger, today, datings, signings, verdicts, destroyed }
}

// Which list signed for this file, and when. Call this only if its verdict is a signed one.
pub fn Review.signing(self, at: Size) -> Signing {
  require at < @signings.size
  claim is_first_signing(@ledger.lists, Entry.of(@town.files[at]), result)

  @signings[at] else panic("a file that's signed off is on a signed list")
}

// Recording a destruction changes no file's date, and no verdict.
pub proof fn certificates_change_nothing_else(
  town: Frozen<Town>,
  before: Ledger,
  after: Ledger,
  today: Date,
) {
  require identical(before.decisions, after.decisions) and before.lists == after.lists

  claim if Review.new(town, before, today) returns was {
    if Review.new(town, after, today) returns now {
      was.datings == now.datings and was.verdicts == now.verdicts
    }
  }

  dates_ignore_certificates(town.value, before, after)
  if date_files(town.value, before) returns datings {
    if signings_of(town.value, before) returns signings {
      verdicts_ignore_certificates(town.value, before, after, today, datings, signings)
    }
  }
}

proof fn dates_ignore_certificates(town: Town, before: Ledger, after: Ledger) {
  require identical(before.decisions, after.decisions)
  claim if date_files(town, before) returns was {
    if date_files(town, after) returns now { was == now }
  }
}

proof fn verdicts_ignore_certificates(
  town: Town,
  before: Ledger,
  after: Ledger,
  today: Date,
  datings: [Dating],
  signings: [Signing?],
) {
  require identical(before.decisions, after.decisions) and before.lists == after.lists
  require are_dated(town, before, datings) and are_dated(town, after, datings)
  require are_signings(town, before, signings) and are_signings(town, after, signings)
  claim if judge_files(town, before, today, datings, signings) returns was {
    if judge_files(town, after, today, datings, signings) returns now { was == now }
  }
}
