// Recording that files were destroyed, and writing their certificates.
part of office

// Which of a town's files are being destroyed. One is named by its entry, since a reload moves it.
pub type Scope = whole_town | one_file(id: Text, entry: Entry)

pub fn Scope.of(file: File) -> Scope { :one_file(id: file.id, entry: Entry.of(file)) }

// The files that the officer is asked to confirm.
pub data Offer {
  town: Text,
  scope: Scope,
  files: Map<Entry, Text>,  // Each has its number as the inventory spelled it.
  left_out: List<Text>,     // The numbers of those that read "Signed, keep it".
}

// A method or a witness.
pub type Answer = Text where not cells.appearance(it).is_empty()

fn not_recorded(why: Str) -> Refused { Refused { why: "Nothing was recorded: {why}." } }

fn certificate_not_written(why: Str) -> Refused {
  Refused {
    why: "The destruction is recorded, but its certificate isn't written: {why}. Once that's mended, press c in Destroyed.",
  }
}

fn row_of(review: Review, entry: Entry) -> Size? {
  review.town.files.find_where(file => Entry.of(file) == entry)
}

fn reading_text(review: Review, at: Size) -> Text {
  "{review.town.files[at].id} reads \"{review.status(at).label}\""
}

fn files_in(review: Review, scope: Scope) -> List<Size> {
  claim if succeeds { may_be_certified(review, result) }

  :one_file(id, entry) = scope else return destruction.signed_off_files(review)
  at = row_of(review, entry) else fail not_recorded(missing_text(id, entry))
  is_signed_off = review.status(at) is :signed_off
  if destruction.remaining_needer(review, at) is some(other) {
    subject = if is_signed_off { id } else { "{reading_text(review, at)}, and" }
    fail not_recorded("{subject} is needed by {review.town.files[other].id}, which isn't destroyed")
  }

  if not is_signed_off { fail not_recorded(reading_text(review, at)) }
  [at]
}

// Reads the tables again, and returns what would be recorded.
pub fn Office.offer_destruction(edit self, name: Str, scope: Scope) -> Offer {
  claim Office.commit never called

  town_at = @reload_town(name)
  review = @reviews[town_at]
  rows = review.town.files
  files = Map.of(files_in(review, scope), at => (Entry.of(rows[at]), rows[at].id))
  if files.is_empty() {
    fail not_recorded("{name} has no file that reads \"Signed off\"")
  }

  left_out = if scope is :whole_town { destruction.kept_files(review) } else { [] }
  Offer { town: name, scope, files, left_out }
}

spec fn are_offered(offer: Offer, files: [DestroyedFile]) -> Bool {
  (every file in files { offer.files.has(file.entry) }) and every entry, _ in offer.files {
    any file in files { file.entry == entry }
  }
}

// Says how these files differ from the ones that were offered, if they do.
fn change_since(offer: Offer, review: Review, files: [DestroyedFile]) -> Text? {
  claim (result is none) == are_offered(offer, files)

  taken = Set.of(files.map(file => file.entry))
  for entry, id in offer.files {
    if taken.has(entry) { continue }
    at = row_of(review, entry) else return missing_text(id, entry)
    return "{reading_text(review, at)} now"
  }

  added = try files.first_where(file => not offer.files.has(file.entry))
  "{added.id} reads \"Signed off\" now, and wasn't offered"
}

// Saves the ledger, and then the sheet of one of its certificates. Returns that sheet's path.
fn Office.commit_with_sheet(edit self, town_at: Size, take ledger: Ledger, position: Size) -> Text {
  proved require town_at < @reviews.size and may_follow(@reviews[town_at], ledger)
  claim if succeeds {
    Office.commit returned _ and folder.save_certificate returned true
  }

  // A sheet is written only once its record is safely on the disk.
  claim before folder.save_certificate(_, issuer, number, text) {
    any folder.save_ledger(_, owner, saved) returned _ {
      owner.name == issuer.name and any certificate in saved.certificates {
        certificate.number == number and last sheet.certificate_text(certificate) returned text
      }
    }
  }

  town = @reviews[town_at].town
  certificate = ledger.certificates[position]
  @commit(town_at, ledger) catch refused {
    fail Refused { why: "{refused.why} No certificate was written." }
  }

  name = "certificates/{folder.sheet_name(town.name, certificate.number)}"
  text = sheet.certificate_text(certificate)
  is_saved = folder.save_certificate(@path, town.value, certificate.number, text) catch e {
    fail certificate_not_written("{e.reason}")
  }

  if not is_saved {
    fail certificate_not_written("{name} has other words, so move it away")
  }

  name
}

// Records that the files that were offered have been destroyed, if the tables still give just
// those. Returns the path of their certificate.
pub fn Office.record_destruction(edit self, offer: Offer, method: Answer, witness: Answer) -> Text {
  claim before Office.commit(office, _, _) {
    last Office.open returned fresh and identical(office, fresh)
  }

  claim before Office.commit(office, town_at, saved) {
    town_at < office.reviews.size
      and office.reviews[town_at].town.name == offer.town
      and saved.certificates.last() is some(made)
      and made.method == method
      and made.witness == witness
      and are_offered(offer, made.files)
  }

  claim if succeeds { Office.commit returned _ }

  town_at = @reload_town(offer.town)
  review = @reviews[town_at]
  taken = files_in(review, offer.scope)
  latest = review.ledger.certificates.last()?.number else 0

  // Trouble with certificates/ mustn't stop the record. It's reported when the sheet is written.
  number = folder.free_certificate_number(@path, review.town.value, latest) catch _ { latest + 1 }
  certificate = destruction.certify(review, taken, number, method, witness)
  if change_since(offer, review, certificate.files) is some(why) { fail not_recorded(why) }

  var ledger = review.ledger
  ledger.certificates.push(certificate)
  @commit_with_sheet(town_at, ledger, ledger.certificates.size - 1)
}

pub fn Office.has_recorded(self, offer: Offer) -> Bool {
  review = @reviews.first_where(each => each.town.name == offer.town) else return false
  latest = review.ledger.certificates.last() else return false
  latest.files.any(file => offer.files.has(file.entry))
}

// The record is saved again first, since it may have gone from the disk or never have been synced.
pub fn Office.write_certificate(edit self, town_at: Size, position: Size) -> Text {
  claim before Office.commit(office, changed, saved) {
    changed < office.reviews.size and identical(saved, office.reviews[changed].ledger)
  }

  @commit_with_sheet(town_at, @reviews[town_at].ledger, position)
}
