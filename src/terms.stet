// How long something has to be kept, and the calendar arithmetic behind it.
import time { Date }

// The cases are in order, so each outlasts the ones above it.
pub type Term =
  | through(Date)  // This day is the last on which the file has to be kept.
  | undated  // The end isn't known yet, as when a trigger date is missing or a hold is in force.
  | forever

const last_day_number = 2_932_896  // 9999-12-31

// A term that ends later has a higher rank.
pub fn Term.rank(self) -> Int {
  match self {
    :through(last) => last.day_number()
    :undated => last_day_number + 1
    :forever => last_day_number + 2
  }
}

pub fn Term.is_over(self, day: Date) -> Bool {
  claim result == (self is :through(last) and last < day)

  @rank() < day.day_number()
}

// Returns the earliest destruction date, if the calendar has one.
pub fn Term.first_free_day(self) -> Date? {
  claim every day: Date { @is_over(day) == (result is some(first) and first <= day) }

  :through(last) = self else return none
  last.plus_days(1)
}

pub fn later(a: Term, b: Term) -> Term {
  if b.rank() > a.rank() { b } else { a }
}

pub table Unit | singular: Str {
  days         | "day"
  months       | "month"
  years        | "year"
}

pub data Length { count: Size, unit: Unit }

pub Length is Shown {
  fn text(self) -> Text { @count.with_noun(@unit.singular, @unit.name) }
}

// Says whether the whole length lies between the two days, without working out when it ends.
pub spec fn has_passed(length: Length, start: Date, day: Date) -> Bool {
  match length.unit {
    :days => day.day_number() - start.day_number() > length.count
    :months => is_past_month_mark(start, length.count, day)
    :years => is_past_month_mark(start, length.count * 12, day)
  }
}

spec fn is_past_month_mark(start: Date, months: Int, day: Date) -> Bool {
  elapsed = (day.year - start.year) * 12 + day.month - start.month
  elapsed > months or (elapsed == months and day.day > start.day)
}

pub fn Length.counted_from(self, start: Date) -> Term {
  claim every day: Date { result.is_over(day) == has_passed(self, start, day) }

  end = match @unit {
    :days => start.plus_days(@count)
    :months => start.plus_months(@count)
    :years => start.plus_months(@count * 12)
  }

  // Inventories write 9999-12-31 for "never", so a period can run off the end of the calendar.
  :through(end else return :forever)
}
