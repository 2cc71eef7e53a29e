// All the towns that the officer serves, as they stand today. Each change is saved before it's
// shown.
import time { Date }
import ./decisions { Choice, Ledger }
import ./explain
import ./folder
import ./records { File }
import ./review { Review }

// A file's position: which town, and which of its files.
pub data Place { town: Size, at: Size }

// Why something that the officer asked for wasn't done.
pub data Refused { why: Text }

pub type Office { path: Path, pub readonly today: Date, pub readonly reviews: List<Review> }

pub fn Office.open(path: Path, today: Date) -> Office {
  towns = folder.load_towns(path)
  ledgers = folder.load_ledgers(path, towns)
  var reviews = List<Review>()
  for at, town in take towns {
    reviews.push(Review.new(Frozen.of(town), ledgers[at], today))
  }

  Office { path, today, reviews }
}

// Reads the folder again, and changes nothing if it has mistakes. Old Places no longer apply.
pub fn Office.reload(edit self) { self = Office.open(@path, @today) }

pub fn Office.move_to(edit self, today: Date) {
  @today = today
  @reviews = @reviews.map(review => Review.new(review.town, review.ledger, today))
}

pub fn Office.file(self, place: Place) -> read File { @reviews[place.town].town.files[place.at] }

fn Office.commit(edit self, town: Size, take ledger: Ledger) {
  records = @reviews[town].town
  folder.save_ledger(@path, records.value, ledger) catch e {
    fail Refused { why: "Not saved: {e.reason}." }
  }

  @reviews[town] = Review.new(records, ledger, @today)
}

fn objection(review: Review, at: Size, choice: Choice) -> Text? {
  own = review.datings[at].own
  match choice {
    :approve => match review.verdicts[at] {
      :due => none
      :stays => "it isn't due ({explain.status(review, at).label.lower_ascii()})"
      :ready | :waits_for(_) | :signed_off => "it's already approved"
    }
    _ if own is :forever => "it's already kept permanently"
    :extend(last) if last < review.today => "{last} has passed"
    :extend(last) if own is :through(end) and last <= end => "it's already kept through {end}"
    :extend(_) | :keep_permanently => none
  }
}

fn Office.refuse_if_signed_off(self, place: Place) {
  if @reviews[place.town].verdicts[place.at] is :signed_off {
    fail Refused { why: "{@file(place).id} wasn't changed: its town has signed for it." }
  }
}

pub fn Office.decide(edit self, place: Place, choice: Choice) {
  @refuse_if_signed_off(place)
  file = @file(place)
  if objection(@reviews[place.town], place.at, choice) is some(why) {
    fail Refused { why: "{file.id} wasn't changed: {why}." }
  }

  var ledger = @reviews[place.town].ledger
  ledger.record(file, choice, @today)
  @commit(place.town, ledger)
}

// Takes back the latest decision about a file, and returns it.
pub fn Office.take_back(edit self, place: Place) -> Choice {
  @refuse_if_signed_off(place)
  file = @file(place)
  var ledger = @reviews[place.town].ledger
  choice = ledger.take_back(file, @today)
    else fail Refused { why: "{file.id} has no decision to take back." }
  @commit(place.town, ledger)
  choice
}

// An extension adds to the file's own period, or runs from today if that's over or unknown.
pub fn Office.extension_start(self, place: Place) -> Date {
  own = @reviews[place.town].datings[place.at].own
  if own is :through(end) and @today < end { end } else { @today }
}
