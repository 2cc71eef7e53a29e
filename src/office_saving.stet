// The one way in which a change to a town's ledger reaches the disk, and then the screen.
part of office

// Call this only once the town has saved decisions. Returns a warning if it can't be marked.
fn mark_as_decided(path: Path, town: Town) -> Text? {
  folder.save_marker(path, town) catch e {
    return "Can't write has-decisions/{town.name}.txt: {e.reason}. Until you mend that and reload, a loss of {town.name}'s decisions may go unnoticed."
  }

  none
}

fn Office.commit(edit self, town: Size, take ledger: Ledger) {
  proved require town < @reviews.size and may_follow(@reviews[town], ledger)
  claim if succeeds {
    identical(@reviews[town].ledger, old ledger)
      and any folder.save_ledger(_, records, saved) returned _ {
        records.name == @reviews[town].town.name and identical(saved, old ledger)
      }
  }

  // The loss of what was saved will be noticed, or else there's a warning that it may not be.
  claim if succeeds {
    @warning is not none
      or any folder.save_marker(_, marked) returned _ { marked.name == @reviews[town].town.name }
  }

  claim if fails and not folder.has_ledger returned true { identical(self, old self) }

  // `may_follow` is about the ledger in memory, so the one on the disk has to be the same.
  claim before folder.save_ledger(_, records, _) {
    any folder.has_other_ledger(_, checked, loaded) returned false {
      checked.name == records.name and identical(loaded, (old self).reviews[town].ledger)
    }
  }

  records = @reviews[town].town
  is_stale = folder.has_other_ledger(@path, records.value, @reviews[town].ledger) catch e {
    fail Refused { why: "Not saved: {e.reason}." }
  }

  if is_stale {
    fail Refused {
      why: "Not saved: decisions/{records.name}.json has changed since it was loaded. Reload first.",
    }
  }

  folder.save_ledger(@path, records.value, ledger) catch e {
    // A save can fail after it has replaced the file. The next list would act on that change, so
    // the screen mustn't deny it.
    is_made = folder.has_ledger(@path, records.value, ledger) catch _ {
      fail Refused { why: "It may not have been saved: {e.reason}. Reload to find out." }
    }

    if not is_made { fail Refused { why: "Not saved: {e.reason}." } }
    @reviews[town] = Review.new(records, ledger, @today)
    @warning = mark_as_decided(@path, records.value) else @warning
    fail Refused { why: "The change was made, but may not survive a power cut: {e.reason}." }
  }

  @reviews[town] = Review.new(records, ledger, @today)
  @warning = mark_as_decided(@path, records.value) else @warning
}
