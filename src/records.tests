import ./helpers { date, rule_for, years_after }

fn term_of_first(take files: List<File>) -> Term { Town { name: "Ashby", files }.required_term(0) }

test "the period that ends latest wins, even if it's the shortest" {
  var file = File {
    id: "P-1",
    rules: [years_after(10, :opened), years_after(2, :permit_ends), years_after(5, :closed)],
    opened: date("2001-01-01"),
    closed: date("2002-01-01"),
    permit_ends: date("2020-05-05"),
  }

  if each(false, true) { file.rules.reverse() }
  expect term_of_first([file]) == :through(date("2022-05-05"))
}

test "a missing trigger date keeps a file whose other periods have run" {
  missing = each(Trigger.closed, Trigger.permit_ends, Trigger.case_closes)
  rules: List<Frozen<Rule>> = [years_after(1, :opened), years_after(1, missing)]
  expect term_of_first([File { id: "P-1", rules, opened: date("2001-01-01") }]) == :undated
}

test "a period starts when the last related case closes" {
  file = File { id: "E-1", rules: [years_after(3, :case_closes)], cases: [1, 2] }
  late = File { id: "C-1", closed: date("2020-03-01") }
  early = File { id: "C-2", closed: date("2015-03-01") }
  expect term_of_first([file, late, early]) == :through(date("2023-03-01"))
  expect term_of_first([file, late, File { id: "C-2" }]) == :undated
}

test "a file with no period stays, and so does a permanent one" {
  expect term_of_first([File { id: "A" }]) == :undated
  expect term_of_first([File { id: "A", rules: [rule_for(:unlisted)] }]) == :undated
  expect term_of_first([File { id: "A", rules: [rule_for(:permanent)] }]) == :forever
}

fn term_under(holds: [Date?]) -> Term {
  file = File {
    id: "A",
    rules: [years_after(1, :closed)],
    closed: date("2010-01-01"),
    holds: holds.map(released => Frozen.of(Hold { reason: "Audit", released })),
  }

  term_of_first([file])
}

test "a file stays until the last of its holds is released" {
  expect term_under([date("2020-01-01"), none]) == :undated
  expect term_under([date("2021-01-01"), date("2020-01-01")]) == :through(date("2021-01-01"))
}

test "an old hold doesn't shorten a period" {
  expect term_under([date("2010-06-01")]) == :through(date("2011-01-01"))
}
