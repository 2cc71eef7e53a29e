import ./decisions { Certificate, DestroyedFile, DisposalList, Ledger }
import ./helpers { ashby, date }
import ./review { Status }

const today = date("2027-01-07")

fn review_of(file_rows: Str, hold_rows: Str = "") -> Review {
  Review.new(ashby(file_rows, hold_rows), Ledger {}, today)
}

fn lines(review: Review, at: Size) -> List<Text> {
  reasons(review, at).map(each => "{term_text(each.term)} {"> ".repeat(each.depth)}{each.text}")
}

test "every period and hold is shown, the latest first" {
  review = review_of("Ashby,P-1,Elm,P,,2020-01-01,2012-05-05,,", "Ashby,P-1,,Audit,2021-03-01")
  expect lines(review, 0) == [
    "2022-01-01 P Permits: 2 years after closing (2020-01-01)",
    "2021-03-01 Hold, release on 2021-03-01: Audit",
    "2017-05-05 P Permits: 5 years after the permit ends (2012-05-05)",
  ]
  expect outlook(review, 0) == "Due since 2022-01-02."
}

test "each related case is shown with its date" {
  review = review_of("Ashby,E-1,,E,,,,C-1;C-2,\nAshby,C-1,,C,,2020-01-01,,,\nAshby,C-2,,C,,,,,")
  expect lines(review, 0) == [
    "no end yet E Evidence: 3 years after case C-2 closes (date missing)",
    "2023-01-01 E Evidence: 3 years after case C-1 closes (2020-01-01)",
  ]
}

test "a chain of needs is followed to the reason at its end" {
  rows = """
    Ashby,A,Survey,C,,2001-01-01,,,
    Ashby,B,Plan,C,,2002-01-01,,,A
    Ashby,C,Appeal,C,,2003-01-01,,,B
    Ashby,D,Letter,C,,2004-01-01,,,A
    """

  expect lines(review_of(rows, "Ashby,C,,Lawsuit,"), 0) == [
    "no end yet Needed by B (Plan)",
    "no end yet > Needed by C (Appeal)",
    "no end yet > C: Hold, not released: Lawsuit",
    "2006-01-01 Needed by D (Letter)",
    "2003-01-01 C Cases: 2 years after closing (2001-01-01)",
  ]
}

test "a file that stays says why" {
  rows = """
    Ashby,A,,M,,,,,B
    Ashby,B,,C,,2001-01-01,,,
    Ashby,C,,C,,2026-01-01,,,
    Ashby,D,,E,,2001-01-01,,,
    Ashby,E,,X,,2001-01-01,,,
    Ashby,F,,,,2001-01-01,,,
    Ashby,G,,C,,2001-01-01,,,
    Ashby,H,,C,,2001-01-01,,,
    """

  town = ashby(rows, "Ashby,G,,Audit,2027-01-07")
  var ledger = Ledger {}
  ledger.record(town.files[7], :extend(date("2030-01-01")), today)
  review = Review.new(town, ledger, today)
  expect List.filled_by(8, at => review.status(at))
    == [:permanent, :needed, :running, :undated, :unscheduled, :unscheduled, :held, :extended]
  expect review.datings.map(dating => earliest_text(dating.term))
    == ["never", "never", "2028-01-02", "unknown", "unknown", "unknown", "2027-01-08", "2030-01-02"]

  // The reason that's shown first is always the one that sets the date.
  for at, dating in review.datings { expect reasons(review, at)[0].term == dating.term }
}

test "an approval that can't be acted on says why" {
  town = ashby("Ashby,A,,C,,2001-01-01,,,B\nAshby,B,,C,,2001-01-01,,,")
  var ledger = Ledger {}
  ledger.record(town.files[0], :approve, date("2002-01-01"))
  ledger.record(town.files[1], :approve, today)
  review = Review.new(town, ledger, today)
  expect outlook(review, 0).ends_with("Its facts changed after it was approved, so decide again.")
  expect outlook(review, 1) == "Approved, but it can't be listed before A, which needs it."
  expect review.status(1) == :waiting
}

// Ashby signed for A on 2020-01-01, and it was destroyed that day.
fn ledger_without_a() -> Ledger {
  (entry, on) = (Entry { key: "a", title: "" }, date("2020-01-01"))
  file = DestroyedFile { entry, id: "A", series: ["C"], signing: Signing { on, list: 1 } }
  Ledger {
    lists: [DisposalList { number: 1, written: on, files: [entry], state: :signed(on) }],
    certificates: [
      Certificate { town: "Ashby", number: 1, on, method: "Fire", witness: "Al", files: [file] },
    ],
  }
}

test "a destroyed file is wanted whenever it would have been kept" {
  gone = "Ashby,A,,C,,2001-01-01,,,\n"
  (rows, hold, expected, ending) = each(
    (gone, "", Status.destroyed, "nothing would keep it."),
    (gone, "Ashby,,,Audit,2027-01-06", Status.destroyed, "nothing would keep it."),
    (gone, "Ashby,,,Audit,2027-01-07", Status.wanted, "would have to be kept now."),
    ("{gone}Ashby,B,,C,,2001-01-01,,,A", "", Status.wanted, "by B, which isn't signed for."),
    ("{gone}Ashby,B,,C,,2026-01-01,,,A", "", Status.wanted, "would have to be kept now."),
    ("Ashby,A,,C,,2019-01-01,,,", "", Status.wanted, "give it a new title."),
    ("Ashby,A,New,C,,2001-01-01,,,", "", Status.due, "Due since 2003-01-02."),
  )

  review = Review.new(ashby(rows, hold), ledger_without_a(), today)
  expect review.status(0) == expected and outlook(review, 0).ends_with(ending)
}

test "an approved file that waits for a destroyed one says so" {
  town = ashby("Ashby,A,,C,,2019-01-01,,,B\nAshby,B,,C,,2001-01-01,,,")
  var ledger = ledger_without_a()
  ledger.record(town.files[1], :approve, today)
  expect outlook(Review.new(town, ledger, today), 1)
    == "Approved, but it can't be listed before A, which needs it. A is gone, but is still wanted."
}

test "a destroyed file that no date keeps names the file at the end of its chain" {
  var ledger = ledger_without_a()
  ledger.lists[0].files.push(Entry { key: "b", title: "" })
  (rows, ending) = each(
    ("Ashby,B,,C,,2001-01-01,,,A\nAshby,C,,C,,2001-01-01,,,B", "by C, which isn't signed for."),
    ("Ashby,B,,C,,2019-01-01,,,A", "needs it wasn't due when that was signed for."),
  )

  review = Review.new(ashby("Ashby,A,,C,,2001-01-01,,,\n{rows}"), ledger, today)
  expect outlook(review, 0).ends_with(ending)
}
