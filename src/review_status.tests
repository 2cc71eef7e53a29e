import ./decisions { DisposalList }
import ./helpers { ashby }

test "a signed file is to be kept while it's held or needed, and not once that has ended" {
  signed = "Ashby,A,,C,,2001-01-01,,,\n"
  (other, hold, expected) = each(
    ("", "", Status.signed_off),
    ("", "Ashby,,,Audit,2027-01-07", Status.signed_kept),
    ("", "Ashby,,,Audit,2027-01-06", Status.signed_off),
    ("Ashby,B,,C,,2001-01-01,,,A", "", Status.signed_kept),
    ("Ashby,C,,C,,2001-01-01,,,A", "", Status.signed_off),
    ("Ashby,C,,C,,2001-01-01,,,A", "Ashby,C,,Audit,", Status.signed_kept),
  )

  files = ["a", "c"].map(key => Entry { key, title: "" })
  on = helpers.date("2020-01-01")
  ledger = Ledger { lists: [DisposalList { number: 1, written: on, files, state: :signed(on) }] }
  expect Review.new(ashby(signed + other, hold), ledger, today).status(0) == expected
}
