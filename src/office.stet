// All the towns that the officer serves, as they stand today. This file opens the folder, and each
// kind of change has a part of its own. Each change is saved before it's shown.
part office_decisions, office_destruction, office_lists, office_rules, office_saving, office_signing

import io
import time { Date }
import ./cells { Mistakes }
import ./decisions {
  Certificate, Choice, Decision, DestroyedFile, DisposalList, Entry, Ledger, differ_only_in,
  cancels_approvals, history_of, is_certified, is_final, is_open_approval,
}
import ./destruction { is_record_of, may_be_certified }
import ./disposal { Obstacle, is_safe, named_by }
import ./explain
import ./folder
import ./keepings { has_all_it_keeps }
import ./records { File, Town }
import ./review { Review }
import ./sheet

// A file's position: which town, and which of its files.
pub data Place { town: Size, at: Size }

// Why something that the officer asked for wasn't done, or can't be relied on.
pub data Refused { why: Text }

pub type Office {
  path: Path,
  pub readonly today: Date,
  pub readonly reviews: List<Review>,
  pub readonly warning: Text? = none,  // It's set if a town has decisions and no marker.
}
  claim every review in @reviews { review.today == @today }

// One mistake refuses everything, since a row that was skipped could be the hold or the need that
// protects a file.
pub fn Office.open(path: Path, today: Date) -> Office {
  // The tables have no mistake, and every town in them is reviewed with its own decisions.
  claim if succeeds {
    last folder.load_tables returned read
      and read.mistakes.lines.is_empty()
      and last folder.load_ledgers returned loaded
      and result.reviews.size == read.towns.size
      and every at, review in result.reviews {
        identical(review.town.value, read.towns[at]) and identical(review.ledger, loaded[at])
      }
  }

  // No file that a decision keeps has dropped out of the inventory.
  claim if succeeds {
    every review in result.reviews { has_all_it_keeps(review.town.value, review.ledger, today) }
  }

  tables = folder.load_tables(path)
  ledgers = folder.load_ledgers(path, tables.towns) catch in_decisions {
    // Mistakes in the decisions are shown once the tables have none.
    fail if tables.mistakes.lines.is_empty() { in_decisions } else { tables.mistakes }
  }

  // Lost rows come first. A new number may also leave a hold or a need without its file, and that
  // mistake alone would invite changing the hold, when it's the row that has to come back.
  var mistakes = keepings.lost_rows(tables, ledgers, today)
  mistakes.lines.extend(tables.mistakes.lines)
  if not mistakes.lines.is_empty() { fail mistakes }

  var reviews = List<Review>(), warning: Text? = none
  for at, town in take tables.towns {
    // An older version, or a crash after a town's first save, leaves decisions with no marker.
    if ledgers[at] != Ledger {} { warning = mark_as_decided(path, town) else warning }
    reviews.push(Review.new(Frozen.of(town), ledgers[at], today))
  }

  Office { path, today, reviews, warning }
}

// Reads the folder again, and changes nothing if it has mistakes. Old Places no longer apply.
pub fn Office.reload(edit self) { self = Office.open(@path, @today) }

pub fn Office.move_to(edit self, today: Date) {
  @today = today
  @reviews = @reviews.map(review => Review.new(review.town, review.ledger, today))
}

pub fn Office.file(self, place: Place) -> read File { @reviews[place.town].town.files[place.at] }

// A hold may have been added since the folder was read, so work on a list or a certificate starts
// by reading it again. Returns the town's new position.
fn Office.reload_town(edit self, name: Str) -> Size {
  @reload()
  @reviews.find_where(review => review.town.name == name)
    else fail Refused { why: "{name} no longer has a table." }
}
