// What's saved, and what's said when a save fails or would overwrite another.
import io
import system { FakeDisk }
import ./decisions { Decision }
import ./helpers { f1_needs_f2, with_own_titles, write_ash }
import ./office { Office, Refused, Scope }
import ./office_helpers {
  confirm, destroy, listed, open_folder, open_sample, place_of, saved_ledger,
}
import ./screen_helpers { Screen, left, record, to_lists, up }

with Fs, Disk, FileInfo, FileControl = FakeDisk.new()

// An earlier version wrote these files, for the keys and the day in the test below.
const saved_files: [(Str, [u8])] = embed "../test/saved_folder/"

type Work = approve | keep | take_back | write_list | sign_list | strike | destroy | reload
type DueFile = Int where 0 <= it < 3

fn Office.attempt(edit self, work: Work, file: DueFile) {
  place = place_of(self, ["EX-4", "LC-4", "AP-2016"][file])
  number = @reviews[0].ledger.lists.last()?.number else 0
  match work {
    :approve => @decide(place, :approve)
    :keep => @decide(place, :keep_permanently)
    :take_back => _ = @take_back(place)
    :write_list => _ = listed(edit self)
    :sign_list => @sign_list("Ashby", number)
    :strike => @sign_list("Ashby", number, [@file(place).id])
    :destroy => {
      offer = @offer_destruction("Ashby", Scope.of(@file(place)))
      _ = confirm(edit self, offer)
    }
    :reload => @reload()
  }
}

test "a day's work saves the same bytes as ever" {
  write_ash(with_own_titles(f1_needs_f2))
  var screen = Screen(open_folder("2027-01-07"))
  expect screen.press("aaa" + to_lists + "wsy" + left + left + "d" + record)
    .contains("Recorded 1 file")
  var found = List<(Text, List<u8>)>()
  for part in ["certificates", "decisions", "has-decisions", "lists"] {
    for name in io.list_names("office/{part}") {
      found.push(("{part}/{name}", io.read("office/{part}/{name}")))
    }
  }

  expect found == saved_files.map(((name, contents)) => ("{name}", copy contents))
}

test "a decision that can't be saved isn't shown as made" {
  var screen = Screen(open_sample())
  Fs.free_bytes = 0
  shown = screen.press("p")
  expect shown.contains("Not saved") and shown.contains("Due 10") and screen.app.selected == 0
}

test "after a save that fails late, the screen shows what's on the disk" {
  var screen = Screen(open_sample())
  _ = screen.press("a")
  (keys, counts) = each(("a", "Due 8   Approved 2"), (up + "u", "Due 10   Approved 0"))
  Fs.syncs_before_failure = 2
  shown = screen.press(keys)
  expect shown.contains("may not survive a power cut") and shown.contains(counts)
  expect screen.press("r").contains(counts)
}

test "an approval that's reported as not saved doesn't get its file listed" {
  var office = open_sample(["EX-4"])
  Fs.syncs_before_failure = each(0..4)
  var is_denied = false
  office.decide(place_of(office, "LC-4"), :approve) catch e {
    is_denied = e.why.starts_with("Not saved")
  }

  Fs.syncs_before_failure = none
  expect office.reviews[0].verdicts[place_of(office, "LC-4").at]
    == if is_denied { :due } else { :ready }
  expect listed(edit office) == if is_denied { ["ex-4"] } else { ["lc-4", "ex-4"] }
}

test "a failed save that can't be read back isn't reported as made or as not made" {
  var office = open_sample(["EX-4"])
  Disk.power_loss_after = 2
  expect office.decide(place_of(office, "LC-4"), :approve) fails Refused { why }
    and why.starts_with("It may not have been saved")
}

test "a decision doesn't overwrite decisions that were restored while the program was open" {
  var office = open_sample()
  office.decide(place_of(office, "EX-4"), :keep_permanently)
  io.rename("office/decisions/Ashby.json", "backup.json")
  io.remove("office/has-decisions/Ashby.txt")
  office.reload()
  io.copy_file("backup.json", "office/decisions/Ashby.json")
  expect office.decide(place_of(office, "LC-4"), :approve) fails Refused {
    why: "Not saved: decisions/Ashby.json has changed since it was loaded. Reload first.",
  }

  office.reload()
  expect office.reviews[0].verdicts[place_of(office, "EX-4").at] is :stays
  office.decide(place_of(office, "LC-4"), :approve)
}

test "decisions that can't be read aren't written over" {
  var office = open_sample(["EX-4"])
  if each(false, true) {
    Fs.denied = ["office/decisions/Ashby.json"]
  } else {
    io.save("office/decisions/Ashby.json", `{"newer":1}`)
  }

  expect office.decide(place_of(office, "LC-4"), :approve) fails Refused { why }
    and why.starts_with("Not saved")
}

test "two computers that share the folder can't undo each other's saves" (
  is_signed: Bool,
  steps: List<(Bool, Work, DueFile)>,
) {
  var first = open_sample(["EX-4"])
  if is_signed {
    _ = listed(edit first)
    first.sign_list("Ashby", 1)
  }

  var offices = [first, first], before = saved_ledger()
  for (is_second, work, file) in steps.first_items(12) {
    offices[if is_second { 1 } else { 0 }].attempt(work, file) catch _ {}
    after = saved_ledger()
    for key, history in before.decisions {
      for at, was in history {
        expect after.decisions.get(key)?.get(at) is some(now)
          and Decision { ..now, taken_back: was.taken_back } == was
          and (was.taken_back is none or now == was)
      }
    }

    for at, was in before.lists {
      expect after.lists.get(at) is some(now) and (was.state is :unsigned or now == was)
    }

    expect after.certificates.first_items(before.certificates.size) == before.certificates
    expect after.certified().size == after.certificates.sum(each => each.files.size)
    before = after
  }
}
