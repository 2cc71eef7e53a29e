import ./helpers { date }

const permit = File { id: "P-1", title: "12 Elm St" }

fn ledger_with(choices: [Choice]) -> Ledger {
  var ledger = Ledger {}
  for choice in choices { ledger.record(permit, choice, date("2027-01-07")) }
  ledger
}

fn term_after(choices: [Choice]) -> Term {
  lengthen(:through(date("2026-01-01")), ledger_with(choices).standing(permit))
}

test "the longest extension wins, and none shortens a period" {
  expect term_after([:extend(date("2030-01-01")), :extend(date("2028-01-01")), :approve])
    == :through(date("2030-01-01"))
  expect term_after([:extend(date("2020-01-01"))]) == :through(date("2026-01-01"))
  expect term_after([:keep_permanently, :extend(date("2028-01-01"))]) == :forever
}

test "decisions are taken back from the latest, and stay in the record" {
  var ledger = ledger_with([:approve, :keep_permanently])
  today = date("2027-01-08")
  expect ledger.take_back(permit, today) == :keep_permanently
  expect ledger.standing(permit).map(decision => decision.choice) == [:approve]
  expect ledger.take_back(permit, today) == :approve
  expect ledger.take_back(permit, today) is none
  expect ledger.decisions["p-1"].map(decision => decision.taken_back) == [today, today]
}

test "a decision follows its file when the number's case changes" {
  expect ledger_with([:keep_permanently]).standing(File { id: "p-1" }).size == 1
}

test "an approval lapses if the file turns out not to have been due, or to be another file" {
  approval = ledger_with([:approve]).standing(permit)[0]
  expect approval.approves(permit, :through(date("2027-01-06")))
  expect not approval.approves(permit, :through(date("2027-01-07")))
  expect not approval.approves(File { ..permit, title: "3 Oak St" }, :through(date("2020-01-01")))
}
