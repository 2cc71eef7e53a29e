// What a file reads on the screen. Only one that reads "Signed off" may be destroyed.
part of review

pub table Status | label: Str {
  destroyed      | "Destroyed"
  wanted         | "Gone but wanted"
  signed_off     | "Signed off"
  signed_kept    | "Signed, keep it"
  due            | "Due"
  ready          | "Approved"
  waiting        | "Approved, waits"
  held           | "On hold"
  permanent      | "Permanent"
  undated        | "Date missing"
  unscheduled    | "No period"
  needed         | "Needed"
  extended       | "Extended"
  running        | "Not yet due"
}

// Its periods had run when its town signed, nothing of its own keeps it today, and the same
// goes for every file that needs it.
spec fn is_cleared(review: Review, at: Int) -> Bool {
  (town, ledger) = (review.town.value, review.ledger)
  file = town.files[at]
  is_spent(town, ledger, file, review.today) and every position, other in town.files {
    if other.needs.has(at) { review.verdicts[position] is :signed_off }
  }
}

pub fn Review.status(self, at: Size) -> Status {
  // This status tells the officer that she may destroy the file.
  claim if result is :signed_off { is_cleared(self, at) }
  claim (result is :signed_off | :destroyed) == (@verdicts[at] is :signed_off)
  claim (result is :destroyed | :wanted) == @destroyed[at]

  match @verdicts[at] {
    :signed_off if @destroyed[at] => :destroyed
    _ if @destroyed[at] => :wanted
    :signed_off => :signed_off
    :signed_kept | :signed_needed => :signed_kept
    :due => :due
    :ready => :ready
    :waits_for(_) => :waiting
    :stays => why_it_stays(self, at)
  }
}

fn why_it_stays(review: Review, at: Size) -> Status {
  file = review.town.files[at]
  own = review.datings[at].own
  if file.holds.any(hold => not hold.term().is_over(review.today)) { return :held }
  if own.is_over(review.today) { return :needed }
  match own {
    :forever => :permanent
    :undated if file.rules.is_empty() or file.rules.any(rule => rule.period is :unlisted) =>
      :unscheduled
    :undated => :undated
    :through(_) => if own == review.town.required_term(at) { :running } else { :extended }
  }
}
