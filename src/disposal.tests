import ./decisions { Ledger, ListState }
import ./helpers { ashby, date }

const today = date("2027-01-07")
const plan = "Ashby,A,Plan,C,,2001-01-01,,,B\n"
const survey = "Ashby,B,Survey,C,,2001-01-01,,,\n"

const survey_list = DisposalList {
  number: 1,
  written: today,
  files: [Entry { key: "b", title: "Survey" }],
}

fn all_approved(
  file_rows: Str,
  hold_rows: Str = "",
  take lists: List<DisposalList> = [],
) -> Review {
  town = ashby(file_rows, hold_rows)
  var ledger = Ledger { lists }
  for file in town.files { ledger.record(file, :approve, today) }
  Review.new(town, ledger, today)
}

test "a list still stands when other files have become ready" {
  review = all_approved(survey + "Ashby,C,Letter,C,,2001-01-01,,,")
  expect ready_files(review) == [0, 1] and find_obstacle(review, survey_list) is none
}

test "a list falls to a new hold, or to a change of title" {
  expect find_obstacle(all_approved(survey, "Ashby,B,,Audit,"), survey_list) == :not_ready(0)
  expect find_obstacle(all_approved(survey.replace("Survey", "Deed")), survey_list)
    == :missing(survey_list.files[0])
}

test "a list falls to a file that needs one of its files, even if that's approved too" {
  expect find_obstacle(all_approved(plan + survey), survey_list) == :needed(file: 1, by: 0)
}

test "only a signed list ends a file's need for another" {
  state = each(ListState.unsigned, ListState.withdrawn(today), ListState.signed(today))
  town = ashby(plan + survey)
  var ledger = Ledger {}
  ledger.record(town.files[1], :approve, today)
  ledger.lists.push(DisposalList {
    number: 1,
    written: today,
    files: [Entry.of(town.files[0])],
    state,
  })

  expect Review.new(town, ledger, today).verdicts
    == if state is :signed(_) { [:signed_off, :ready] } else { [:due, :waits_for(0)] }
}

test "a file that's signed off isn't listed again, and a new file with its number isn't lost" {
  signed = DisposalList { ..survey_list, state: :signed(today) }
  expect ready_files(all_approved(survey, lists: [signed])).is_empty()
  expect all_approved(survey.replace("Survey", "Deed"), lists: [signed]).verdicts == [:ready]
}
