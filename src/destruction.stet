// Chooses the files that may be recorded as destroyed, and makes the record of them.
import ./cells
import ./decisions { Certificate, DestroyedFile, Entry }
import ./explain
import ./needs { marked, marked_needer }
import ./records { File }
import ./review { Review, is_unneeded }

// The group has the files that are taken and all that need them, and the rest of it is destroyed.
spec fn is_gone_with(review: Review, taken: [Int], group: [Int]) -> Bool {
  is_unneeded(review.town.value, group) and every at, is_destroyed in review.destroyed {
    if taken.has(at) { group.has(at) } else { not group.has(at) or is_destroyed }
  }
}

// No file that's left needs one of these, through any chain.
pub spec fn leaves_no_needer(review: Review, taken: [Int]) -> Bool {
  any group: List<Int> { is_gone_with(review, taken, group) }
}

// Each of these files reads "Signed off", and all that need it are destroyed or among them.
pub spec fn may_be_certified(review: Review, taken: [Int]) -> Bool {
  leaves_no_needer(review, taken) and every at in taken {
    0 <= at < review.verdicts.size
      and review.verdicts[at] is :signed_off
      and not review.destroyed[at]
  }
}

pub fn signed_off_files(review: Review) -> List<Size> {
  claim may_be_certified(review, result)
  claim every at, verdict in review.verdicts {
    result.has(at) == (verdict is :signed_off and not review.destroyed[at])
  }

  var taken = List<Size>()
  for at, verdict in review.verdicts {
    if verdict is :signed_off and not review.destroyed[at] { taken.push(at) }
  }

  prove is_gone_with(review, taken, marked(review.verdicts.map(verdict => verdict is :signed_off)))
  taken
}

// Returns the numbers of the files that read "Signed, keep it".
pub fn kept_files(review: Review) -> List<Text> {
  var ids = List<Text>()
  for at, file in review.town.files {
    if review.status(at) is :signed_kept { ids.push(file.id) }
  }

  ids
}

// Returns another file that isn't destroyed, and needs this one through some chain.
pub fn remaining_needer(review: Review, at: Size) -> Size? {
  require at < review.destroyed.size
  claim if result is none { leaves_no_needer(review, [at]) }

  remains =
    List.filled_by(review.destroyed.size, other => other != at and not review.destroyed[other])
  marked_needer(review.town.files.map(file => file.needs), remains, at)
}

// A series has a rule for each of its periods.
fn series_of(file: File) -> List<Text> {
  var series = file.rules.map(rule => rule.series)
  series.dedup_by(name => cells.key(name))
  series
}

// The certificate is dated today, and names just these files.
pub spec fn is_record_of(review: Review, taken: [Int], certificate: Certificate) -> Bool {
  files = review.town.files
  certificate.on == review.today
    and certificate.files.size == taken.size
    and every line, at in taken {
      0 <= at < files.size and certificate.files[line].entry == Entry.of(files[at])
    }
}

pub fn certify(
  review: Review,
  taken: [Size],
  number: Size,
  method: Str,
  witness: Str,
) -> Certificate {
  proved require may_be_certified(review, taken)
  claim is_record_of(review, taken, result)

  files = taken.map(at => {
    file = review.town.files[at]
    DestroyedFile {
      entry: Entry.of(file),
      id: file.id,
      series: series_of(file),
      signing: review.signing(at),
    }
  })

  Certificate { town: review.town.name, number, on: review.today, method, witness, files }
}
