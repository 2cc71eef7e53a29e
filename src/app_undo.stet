// What u does. Straight after a decision it takes that one back, and straight after a record it
// says that it can't. Otherwise it's about the selected file, and asks before it ends a keeping.
part of app

// What the last key did, if that changes the meaning of u. Only this file sets it.
type Act = decided(row: Size) | recorded

// Call this before the selection moves on from the file that was decided.
fn App.remember_decision(edit self) { @last_act = :decided(@selected) }

// The record can stand after a failure, as when its certificate couldn't be written.
fn App.remember_record(edit self, offer: Offer) {
  if @office.has_recorded(offer) { @last_act = :recorded }
}

// Any other key ends "straight after", and so does choosing another row or tab with the mouse.
pub fn App.forget_last_act(edit self) { @last_act = none }

pub fn App.has_just_recorded(self) -> Bool { @last_act is some(:recorded) }

spec fn has_keeping_to_undo(office: Office, place: Place) -> Bool {
  office.reviews.get(place.town) is some(review)
    and review.town.files.get(place.at) is some(file)
    and review.ledger.latest(file) is some(decision)
    and decision.choice is not :approve
}

pub fn App.undo(edit self) {
  // By itself, u takes back only an approval, or the decision that the last key made.
  claim before Office.take_back(office, place) {
    if (old @last_act) is some(:decided(row)) {
      (old @rows).get(row) == place
    } else {
      not has_keeping_to_undo(office, place)
    }
  }

  match @last_act.take() else return @undo_selected() {
    :recorded => @refuse("A record can't be undone.")
    :decided(row) => {
      // The selection goes back first, so that if the save fails, another try is about this file.
      @selected = row
      @take_back(@rows[row])
    }
  }
}

fn App.undo_selected(edit self) {
  if @current_gone() is some(gone) { return @refuse_change(gone) }
  place = @rows[@selected]
  choice = @office.choice_to_undo(place) catch refused { return @refuse(refused.why) }
  if choice is :approve { @take_back(place) } else { @dialog = :confirm_undo(place, choice) }
}

pub fn App.take_back(edit self, place: Place) {
  claim if @notice is some(:done(_)) { Office.take_back(place: place) returned _ }

  @dialog = none
  choice = @office.take_back(place) catch refused { return @show_failure(refused) }
  @notice = :done("Taken back: {@office.file(place).id} {choice_text(choice)}.")
  _ = @recount()
}
