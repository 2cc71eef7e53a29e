// The one way in which a change to a town's ledger reaches the disk, and then the screen.
part of office

// Call this only once the town has saved decisions. Returns a warning if it can't be marked.
fn mark_as_decided(path: Path, town: Town) -> Text? {
  folder.save_marker(path, town) catch e {
    return "Can't write has-decisions/{town.name}.txt: {e.reason}. Until you mend that and reload, a loss of {town.name}'s decisions may go unnoticed."
  }

  none
}

fn Office.commit(edit self, town_at: Size, take ledger: Ledger) {
  proved require town_at < @reviews.size and may_follow(@reviews[town_at], ledger)
  claim if succeeds {
    identical(@reviews[town_at].ledger, old ledger)
      and any folder.save_ledger(_, owner, saved) returned _ {
        owner.name == @reviews[town_at].town.name and identical(saved, old ledger)
      }
  }

  // The loss of what was saved will be noticed, or else there's a warning that it may not be.
  claim if succeeds {
    @warning is not none
      or any folder.save_marker(_, marked) returned _ { marked.name == @reviews[town_at].town.name }
  }

  claim if fails and not folder.has_ledger returned true { identical(self, old self) }

  // `may_follow` is about the ledger in memory, so the one on the disk has to be the same.
  claim before folder.save_ledger(_, owner, _) {
    any folder.has_other_ledger(_, checked, loaded) returned false {
      checked.name == owner.name and identical(loaded, (old self).reviews[town_at].ledger)
    }
  }

  town = @reviews[town_at].town
  is_stale = folder.has_other_ledger(@path, town.value, @reviews[town_at].ledger) catch e {
    fail Refused { why: "Not saved: {e.reason}." }
  }

  if is_stale {
    fail Refused {
      why: "Not saved: decisions/{town.name}.json has changed since it was loaded. Reload first.",
    }
  }

  var late_failure: Refused? = none
  folder.save_ledger(@path, town.value, ledger) catch e {
    // A save can fail after it has replaced the file. The next list would act on that change, so
    // the screen mustn't deny it.
    is_made = folder.has_ledger(@path, town.value, ledger) catch _ {
      fail Refused { why: "It may not have been saved: {e.reason}. Reload to find out." }
    }

    if not is_made { fail Refused { why: "Not saved: {e.reason}." } }
    late_failure = Refused {
      why: "The change was made, but may not survive a power cut: {e.reason}.",
    }
  }

  @reviews[town_at] = Review.new(town, ledger, @today)
  @warning = mark_as_decided(@path, town.value) else @warning
  if late_failure is some(refused) { fail refused }
}
