import ./decisions { Ledger, ListState }
import ./helpers { ashby, chain_of, date }
import ./records { Hold }

const today = date("2027-01-07")
const plan = "Ashby,A,Plan,C,,2001-01-01,,,B\n"
const survey = "Ashby,B,Survey,C,,2001-01-01,,,\n"

const survey_list = DisposalList {
  number: 1,
  written: today,
  files: [Entry { key: "b", title: "Survey" }],
}

fn all_approved(
  file_rows: Str,
  hold_rows: Str = "",
  take lists: List<DisposalList> = [],
) -> Review {
  town = ashby(file_rows, hold_rows)
  var ledger = Ledger { lists }
  for file in town.files { ledger.record(file, :approve, today) }
  Review.new(town, ledger, today)
}

test "a list still stands when other files have become ready" {
  review = all_approved(survey + "Ashby,C,Letter,C,,2001-01-01,,,")
  expect ready_files(review) == [0, 1] and find_obstacle(review, survey_list) is none
}

test "a list falls to a new hold, or to a change of title" {
  expect find_obstacle(all_approved(survey, "Ashby,B,,Audit,"), survey_list) == :not_ready(0)
  expect find_obstacle(all_approved(survey.replace("Survey", "Deed")), survey_list)
    == :missing(survey_list.files[0])
}

test "a list falls to a file that needs one of its files, even if that's approved too" {
  expect find_obstacle(all_approved(plan + survey), survey_list) == :needed(file: 1, by: 0)
}

test "only a signed list ends a file's need for another" {
  state = each(ListState.unsigned, ListState.withdrawn(today), ListState.signed(today))
  town = ashby(plan + survey)
  var ledger = Ledger {}
  ledger.record(town.files[1], :approve, today)
  ledger.lists.push(DisposalList {
    number: 1,
    written: today,
    files: [Entry.of(town.files[0])],
    state,
  })

  expect Review.new(town, ledger, today).verdicts
    == if state is :signed(_) { [:signed_off, :ready] } else { [:due, :waits_for(0)] }
}

test "a file that's signed off isn't listed again, and a new file with its number isn't lost" {
  signed = DisposalList { ..survey_list, state: :signed(today) }
  expect ready_files(all_approved(survey, lists: [signed])).is_empty()
  expect all_approved(survey.replace("Survey", "Deed"), lists: [signed]).verdicts == [:ready]
}

type Standing = undecided | approved | signed | signed_too_soon | signed_and_held

fn list_of(files: [File], positions: [Size], state: ListState) -> DisposalList {
  entries = positions.map(at => Entry.of(files[at]))
  DisposalList { number: 1, written: today, files: entries, state }
}

fn review_of(standings: [Standing], is_ring: Bool) -> Review {
  var files = chain_of(standings.size, is_ring), ledger = Ledger {}
  for at, standing in standings {
    if standing is :signed_and_held { files[at].holds.push(Frozen.of(Hold { reason: "Audit" })) }
    match standing {
      :undecided => {}
      :approved => ledger.record(files[at], :approve, today)
      :signed_too_soon => ledger.lists.push(list_of(files, [at], :signed(date("2011-01-01"))))
      else => ledger.lists.push(list_of(files, [at], :signed(date("2011-01-02"))))
    }
  }

  Review.new(Frozen.of(Town { name: "Ashby", files }), ledger, today)
}

test "a list can be signed just if no file that I'd then be told to keep needs anything on it" {
  standings = [each(Standing.all), each(Standing.all), each(Standing.all), :approved]
  review = review_of(standings, is_ring: each(false, true))
  var signable = Set<Size>()
  for bits in 1..16 {
    listed = List.filled_by(4, at => Size(at)).filter(at => ((bits >> at) & 1) == 1)
    if listed.any(at => standings[at] is not :approved) { continue }
    list = list_of(review.town.files, listed, :signed(today))
    ledger = Ledger { ..review.ledger, lists: review.ledger.lists + [list] }
    after = Review.new(review.town, ledger, today)
    last = if review.town.files[3].needs.is_empty() { listed[listed.size - 1] } else { 3 }
    is_harmless =
      List.filled_by(last + 1, at => after.status(at)).all(status => status is :signed_off)
    expect (find_obstacle(review, list) is none) == is_harmless
    if is_harmless { signable.extend(listed) }
  }

  expect Set.of(ready_files(review)) == signable
}
