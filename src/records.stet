// A town's files, and how long its table says that each has to be kept.
import time { Date }
import unicode
import ./terms { Length, Term, has_passed, later }

pub table Trigger | phrase: Str {
  opened          | "opened"
  closed          | "closed"
  permit_ends     | "permit ends"
  case_closes     | "case closes"
}

pub type Period =
  | after(Length, Trigger)
  | permanent
  | unlisted  // The file's series isn't in its town's table.

// A row of a town's table. A series can have several.
pub data Rule { series: Text, title: Text, period: Period }

// A hold is in force through the day on which it's released.
pub data Hold { reason: Text, released: Date? = none }

pub fn Hold.term(self) -> Term { :through(@released else return :undated) }

pub data File {
  id: Text,
  title: Text = "",
  rules: List<Frozen<Rule>> = [],
  opened: Date? = none,
  closed: Date? = none,
  permit_ends: Date? = none,
  cases: List<Size> = [],  // The positions of its related cases among its town's files.
  needs: List<Size> = [],  // The same for the files that have to be kept as long as it is.
  holds: List<Frozen<Hold>> = [],
}

// Numbers that differ only in case name the same file.
pub fn File.key(self) -> Text { unicode.name_key(@id) }

pub data Town { name: Text, files: List<File> }
  where every file in files {
    (every case in file.cases { case < files.size }) and every at in file.needs { at < files.size }
  }

// A file may be destroyed on this day as far as this period goes.
pub spec fn has_run(town: Town, file: File, period: Period, day: Date) -> Bool {
  match period {
    :after(length, :opened) => file.opened is some(start) and has_passed(length, start, day)
    :after(length, :closed) => file.closed is some(start) and has_passed(length, start, day)
    :after(length, :permit_ends) =>
      file.permit_ends is some(start) and has_passed(length, start, day)
    :after(length, :case_closes) => file.cases.size > 0 and every case in file.cases {
      case < town.files.size
        and town.files[case].closed is some(start)
        and has_passed(length, start, day)
    }
    :permanent | :unlisted => false
  }
}

// Returns the term that ends last. With nothing to go by, a file stays.
fn latest(candidates: [Term]) -> Term {
  claim every day: Date {
    result.is_over(day) == (candidates.size > 0 and every term in candidates { term.is_over(day) })
  }

  candidates.max_by(term => term.rank()) else :undated
}

pub fn term_from(start: Date?, length: Length) -> Term {
  length.counted_from(start else return :undated)
}

pub fn Town.period_term(self, at: Size, period: Period) -> Term {
  require at < @files.size
  claim every day: Date {
    result.is_over(day) == has_run(self, @files[at], period, day)
  }

  file = @files[at]
  match period {
    :after(length, :opened) => term_from(file.opened, length)
    :after(length, :closed) => term_from(file.closed, length)
    :after(length, :permit_ends) => term_from(file.permit_ends, length)
    :after(length, :case_closes) =>
      latest(file.cases.map(case => term_from(@files[case].closed, length)))
    :permanent => :forever
    :unlisted => :undated
  }
}

// Returns the days through which a period is known to run. Unlike `period_term`, it has one for
// each case that has closed, even while another is open.
pub fn Town.known_ends(self, at: Size, period: Period) -> List<Date> {
  terms: List<Term> = if period is :after(length, :case_closes) {
    @files[at].cases.map(case => term_from(@files[case].closed, length))
  } else {
    [@period_term(at, period)]
  }

  terms.filter_map(term => if term is :through(last) { last } else { none })
}

pub spec fn all_periods_have_run(town: Town, file: File, day: Date) -> Bool {
  file.rules.size > 0 and every rule in file.rules { has_run(town, file, rule.period, day) }
}

// When several periods apply, the one ending latest wins.
pub fn Town.scheduled_term(self, at: Size) -> Term {
  require at < @files.size
  claim every day: Date {
    result.is_over(day) == all_periods_have_run(self, @files[at], day)
  }

  latest(@files[at].rules.map(rule => @period_term(at, rule.period)))
}

pub spec fn is_held(file: File, day: Date) -> Bool {
  any hold in file.holds { not (hold.released is some(released) and released < day) }
}

// How long the table and the holds keep a file, before any decision or need.
pub fn Town.required_term(self, at: Size) -> Term {
  require at < @files.size
  claim every day: Date {
    result.is_over(day)
      == (all_periods_have_run(self, @files[at], day) and not is_held(@files[at], day))
  }

  scheduled = @scheduled_term(at)
  longest = @files[at].holds.max_by(hold => hold.term().rank()) else return scheduled
  later(scheduled, longest.term())
}
