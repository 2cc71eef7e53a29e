import ./decisions { Choice }
import ./helpers { date, years_after }
import ./records { Hold }

const today = date("2027-01-07")

// It's kept for five years after it closes.
fn file(id: Str, closed: Str, take needs: List<Size> = []) -> File {
  File { id, rules: [years_after(5, :closed)], closed: Date.parse(closed), needs }
}

fn held(take plain: File, released: Date? = none) -> File {
  File { ..plain, holds: [Frozen.of(Hold { reason: "Lawsuit", released })] }
}

fn review_of(take files: List<File>, choices: [(Size, Choice)], day: Date = today) -> Review {
  var ledger = Ledger {}
  for (at, choice) in choices { ledger.record(files[at], choice, today) }
  Review.new(Frozen.of(Town { name: "Ashby", files }), ledger, day)
}

test "a file comes due, and is ready only once it's approved" {
  files = [file("A", "2022-01-06"), file("B", "2022-01-07"), file("C", "")]
  expect review_of(files, []).verdicts == [:due, :stays, :stays]
  expect review_of(files, [(0, :approve), (1, :approve), (2, :approve)]).verdicts
    == [:ready, :stays, :stays]
}

test "a hold keeps an approved file, and all that it needs" {
  files = [
    held(file("A", "2001-01-01", [1])),
    file("B", "2001-01-01", [2]),
    file("C", "2001-01-01"),
  ]
  review = review_of(files, [(0, :approve), (1, :approve), (2, :approve)])
  expect review.verdicts == [:stays, :stays, :stays]
  expect review.datings[2]
    == Dating { own: :through(date("2006-01-01")), term: :undated, kept_for: 1 }
}

test "after a hold that outlasted its approval, a file needs a new one" {
  files = [held(file("A", "2001-01-01"), date("2027-03-01"))]
  expect review_of(files, [(0, :approve)], date("2027-03-02")).verdicts == [:due]
}

test "an approved file waits while one that needs it is undecided, and stays if that's kept" {
  files = [file("A", "2001-01-01", [1]), file("B", "2001-01-01")]
  expect review_of(files, [(1, :approve)]).verdicts == [:due, :waits_for(0)]
  expect review_of(files, [(1, :approve), (0, :approve)]).verdicts == [:ready, :ready]
  kept = each(Choice.keep_permanently, Choice.extend(today))
  expect review_of(files, [(1, :approve), (0, kept)]).verdicts == [:stays, :stays]
}

test "files that need each other go together" {
  files = [file("A", "2001-01-01", [1]), file("B", "2001-01-01", [0])]
  expect review_of(files, [(0, :approve)]).verdicts == [:waits_for(1), :due]
  expect review_of(files, [(0, :approve), (1, :approve)]).verdicts == [:ready, :ready]
}

test "an approved file stays if the clock is put back before its date" {
  expect review_of([file("A", "2021-01-01")], [(0, :approve)], date("2025-01-01")).verdicts
    == [:stays]
}
