import system { FakeDisk }
import ./helpers { three_files, write_ash }
import ./office_helpers {
  confirm, destroy, listed, open_folder, open_sample, place_of, saved_ledger,
}

with Fs, Disk, FileInfo, FileControl = FakeDisk.new()

test "an approval that's reported as not saved doesn't get its file listed" {
  var office = open_sample(["EX-4"])
  Fs.syncs_before_failure = each(0..4)
  var is_denied = false
  office.decide(place_of(office, "LC-4"), :approve) catch e {
    is_denied = e.why.starts_with("Not saved")
  }

  Fs.syncs_before_failure = none
  expect office.reviews[0].verdicts[place_of(office, "LC-4").at]
    == if is_denied { :due } else { :ready }
  expect listed(edit office) == if is_denied { ["ex-4"] } else { ["lc-4", "ex-4"] }
}

test "a failed save that can't be read back isn't reported as made or as not made" {
  var office = open_sample(["EX-4"])
  Disk.power_loss_after = 2
  expect office.decide(place_of(office, "LC-4"), :approve) fails Refused { why }
    and why.starts_with("It may not have been saved")
}

test "a decision doesn't overwrite decisions that were restored while the program was open" {
  var office = open_sample()
  office.decide(place_of(office, "EX-4"), :keep_permanently)
  io.rename("office/decisions/Ashby.json", "backup.json")
  io.remove("office/has-decisions/Ashby.txt")
  office.reload()
  io.copy_file("backup.json", "office/decisions/Ashby.json")
  expect office.decide(place_of(office, "LC-4"), :approve) fails Refused {
    why: "Not saved: decisions/Ashby.json has changed since it was loaded. Reload first.",
  }

  office.reload()
  expect office.reviews[0].verdicts[place_of(office, "EX-4").at] is :stays
  office.decide(place_of(office, "LC-4"), :approve)
}

test "decisions that can't be read aren't written over" {
  var office = open_sample(["EX-4"])
  if each(false, true) {
    Fs.denied = ["office/decisions/Ashby.json"]
  } else {
    io.save("office/decisions/Ashby.json", `{"newer":1}`)
  }

  expect office.decide(place_of(office, "LC-4"), :approve) fails Refused { why }
    and why.starts_with("Not saved")
}

test "decisions whose file has gone are saved again with the next one" {
  var office = open_sample(["EX-4"])
  io.remove_tree("office/decisions")
  office.decide(place_of(office, "LC-4"), :approve)
  office.reload()
  expect listed(edit office) == ["lc-4", "ex-4"]
}

type Work = approve | keep | take_back | write_list | sign_list | strike | destroy | reload
type DueFile = Int where 0 <= it < 3

fn Office.attempt(edit self, work: Work, file: DueFile) {
  place = place_of(self, ["EX-4", "LC-4", "AP-2016"][file])
  number = @reviews[0].ledger.lists.last()?.number else 0
  match work {
    :approve => @decide(place, :approve)
    :keep => @decide(place, :keep_permanently)
    :take_back => _ = @take_back(place)
    :write_list => _ = listed(edit self)
    :sign_list => @sign_list("Ashby", number)
    :strike => @sign_list("Ashby", number, [@file(place).id])
    :destroy => {
      offer = @offer_destruction("Ashby", Scope.of(@file(place)))
      _ = confirm(edit self, offer)
    }
    :reload => @reload()
  }
}

test "two computers that share the folder can't undo each other's saves" (
  is_signed: Bool,
  steps: List<(Bool, Work, DueFile)>,
) {
  var first = open_sample(["EX-4"])
  if is_signed {
    _ = listed(edit first)
    first.sign_list("Ashby", 1)
  }

  var offices = [first, first], before = saved_ledger()
  for (is_second, work, file) in steps.first_items(12) {
    offices[if is_second { 1 } else { 0 }].attempt(work, file) catch _ {}
    after = saved_ledger()
    for key, history in before.decisions {
      for at, was in history {
        expect after.decisions.get(key)?.get(at) is some(now)
          and Decision { ..now, taken_back: was.taken_back } == was
          and (was.taken_back is none or now == was)
      }
    }

    for at, was in before.lists {
      expect after.lists.get(at) is some(now) and (was.state is :unsigned or now == was)
    }

    expect after.certificates.first_items(before.certificates.size) == before.certificates
    expect after.certified().size == after.certificates.sum(each => each.files.size)
    before = after
  }
}

fn Office.is_permanent(self, id: Str) -> Bool {
  @reviews[0].datings[place_of(self, id).at].own is :forever
}

test "a town's lost decisions aren't read as no decisions" {
  write_ash(three_files)
  var office = open_folder()
  office.decide(place_of(office, "F1"), :keep_permanently)
  io.rename("office/decisions", "moved")
  for _ in 0..2 {
    expect open_folder() fails Mistakes { lines }
      and lines.size == 1
      and lines[0].starts_with("decisions/Ash.json: ")
  }

  io.rename("moved", "office/decisions")
  expect open_folder().is_permanent("F1")
  io.save("office/schedules/Oak.csv", helpers.periods)
  expect open_folder().reviews.size == 2
}

type Saver = this_program | an_older_program | another_computer | until_a_power_cut(changes: Int)

// Keeps F1 permanently, and returns an office that's open on the folder.
fn kept_by(saver: Saver) -> Office {
  write_ash(three_files)
  var office = open_folder()
  match saver {
    :this_program => office.decide(place_of(office, "F1"), :keep_permanently)
    :an_older_program => {
      io.make_folders("office/decisions")
      io.save(
        "office/decisions/Ash.json",
        `{"decisions":{"f1":[{"on":"2027-01-01","title":"Box","choice":"keep_permanently"}]}}`,
      )
      office = open_folder()
    }
    :another_computer => {
      var other = copy office
      other.decide(place_of(other, "F1"), :keep_permanently)
    }
    :until_a_power_cut(changes) => {
      Disk.power_loss_after = changes
      office.decide(place_of(office, "F1"), :keep_permanently) catch _ {}
      Disk.restart(changes)

      // A first decision that was cut short mustn't look like a loss.
      office = open_folder()
      if not office.is_permanent("F1") { office.decide(place_of(office, "F1"), :keep_permanently) }
    }
  }

  office
}

type Loss = the_file | the_folder | the_file_in_a_rename

test "however decisions were saved and then lost, nothing loads without them" {
  savers = [Saver.this_program, :an_older_program, :another_computer]
    + List.filled_by(20, changes => Saver.until_a_power_cut(changes))
  var office = kept_by(each(savers))
  match each(Loss.all) {
    :the_file => io.remove("office/decisions/Ash.json")
    :the_folder => io.remove_tree("office/decisions")
    :the_file_in_a_rename => {
      io.remove("office/decisions/Ash.json")
      io.rename("office/schedules/Ash.csv", "office/schedules/ASH.csv")
    }
  }

  // A later save mustn't hide the loss.
  if each(false, true) {
    office.decide(place_of(office, "F2"), :approve) catch _ {}
  }

  office.reload() catch mistakes {
    expect mistakes.lines[0].starts_with("decisions/Ash.json: ")
    return
  }

  expect office.is_permanent("F1")
}

test "wherever the disk fails in a first decision, its loss is noticed or I'm warned" {
  write_ash(three_files)
  var office = open_folder()
  Fs.failing_changes = [each(0..20)]
  office.decide(place_of(office, "F1"), :keep_permanently) catch _ {}
  Fs.failing_changes = []
  io.remove_tree("office/decisions")
  if not office.is_permanent("F1") {
    office.reload()
  } else if office.warning is none {
    expect office.reload() fails Mistakes { .. }
  }
}

test "a town can be started afresh, renamed or retired, as README.md says" {
  var office = kept_by(:this_program)
  match each("afresh", "renamed", "retired") {
    "afresh" => io.remove("office/decisions/Ash.json")
    "renamed" => {
      io.rename("office/schedules/Ash.csv", "office/schedules/Oak.csv")
      io.save("office/inventory.csv", helpers.file_headings + three_files.replace("Ash", "Oak"))
      io.rename("office/decisions/Ash.json", "office/decisions/Oak.json")
    }
    else => {
      write_ash("")
      io.rename("office/schedules/Ash.csv", "office/schedules/Elm.csv")
      io.remove("office/decisions/Ash.json")
    }
  }

  expect office.reload() fails Mistakes {
    lines: [
      "decisions/Ash.json: it's missing, so restore it from a backup. To start Ash afresh on purpose, or if it's been renamed or retired, delete has-decisions/Ash.txt",
    ],
  }

  io.remove("office/has-decisions/Ash.txt")
  office.reload()
  is_renamed = office.reviews[0].town.name == "Oak"
  expect (office.reviews[0].ledger != Ledger {}) == is_renamed
  expect io.exists("office/has-decisions/Oak.txt") == is_renamed
}
