import system { FakeDisk }
import ./helpers { ash_row, date, f1_needs_f2, three_files, write_ash }
import ./office_helpers {
  certificate, certified, confirm, destroy, listed, offer_of, open_folder, open_sample, place_of,
  saved_ledger, with_three_signed,
}

with Fs, Disk, FileInfo, FileControl = FakeDisk.new()

test "an approval that's reported as not saved doesn't get its file listed" {
  var office = open_sample(["EX-4"])
  Fs.syncs_before_failure = each(0..4)
  var is_denied = false
  office.decide(place_of(office, "LC-4"), :approve) catch e {
    is_denied = e.why.starts_with("Not saved")
  }

  Fs.syncs_before_failure = none
  expect office.reviews[0].verdicts[place_of(office, "LC-4").at]
    == if is_denied { :due } else { :ready }
  expect listed(edit office) == if is_denied { ["ex-4"] } else { ["lc-4", "ex-4"] }
}

test "a failed save that can't be read back isn't reported as made or as not made" {
  var office = open_sample(["EX-4"])
  Disk.power_loss_after = 2
  expect office.decide(place_of(office, "LC-4"), :approve) fails Refused { why }
    and why.starts_with("It may not have been saved")
}

test "a decision doesn't overwrite decisions that were restored while the program was open" {
  var office = open_sample()
  office.decide(place_of(office, "EX-4"), :keep_permanently)
  io.rename("office/decisions/Ashby.json", "backup.json")
  io.remove("office/has-decisions/Ashby.txt")
  office.reload()
  io.copy_file("backup.json", "office/decisions/Ashby.json")
  expect office.decide(place_of(office, "LC-4"), :approve) fails Refused {
    why: "Not saved: decisions/Ashby.json has changed since it was loaded. Reload first.",
  }

  office.reload()
  expect office.reviews[0].verdicts[place_of(office, "EX-4").at] is :stays
  office.decide(place_of(office, "LC-4"), :approve)
}

test "decisions that can't be read aren't written over" {
  var office = open_sample(["EX-4"])
  if each(false, true) {
    Fs.denied = ["office/decisions/Ashby.json"]
  } else {
    io.save("office/decisions/Ashby.json", `{"newer":1}`)
  }

  expect office.decide(place_of(office, "LC-4"), :approve) fails Refused { why }
    and why.starts_with("Not saved")
}

test "decisions whose file has gone are saved again with the next one" {
  var office = open_sample(["EX-4"])
  io.remove_tree("office/decisions")
  office.decide(place_of(office, "LC-4"), :approve)
  office.reload()
  expect listed(edit office) == ["lc-4", "ex-4"]
}

type Work = approve | keep | take_back | write_list | sign_list | strike | destroy | reload
type DueFile = Int where 0 <= it < 3

fn Office.attempt(edit self, work: Work, file: DueFile) {
  place = place_of(self, ["EX-4", "LC-4", "AP-2016"][file])
  number = @reviews[0].ledger.lists.last()?.number else 0
  match work {
    :approve => @decide(place, :approve)
    :keep => @decide(place, :keep_permanently)
    :take_back => _ = @take_back(place)
    :write_list => _ = listed(edit self)
    :sign_list => @sign_list("Ashby", number)
    :strike => @sign_list("Ashby", number, [@file(place).id])
    :destroy => {
      offer = @offer_destruction("Ashby", Scope.of(@file(place)))
      _ = confirm(edit self, offer)
    }
    :reload => @reload()
  }
}

test "two computers that share the folder can't undo each other's saves" (
  is_signed: Bool,
  steps: List<(Bool, Work, DueFile)>,
) {
  var first = open_sample(["EX-4"])
  if is_signed {
    _ = listed(edit first)
    first.sign_list("Ashby", 1)
  }

  var offices = [first, first], before = saved_ledger()
  for (is_second, work, file) in steps.first_items(12) {
    offices[if is_second { 1 } else { 0 }].attempt(work, file) catch _ {}
    after = saved_ledger()
    for key, history in before.decisions {
      for at, was in history {
        expect after.decisions.get(key)?.get(at) is some(now)
          and Decision { ..now, taken_back: was.taken_back } == was
          and (was.taken_back is none or now == was)
      }
    }

    for at, was in before.lists {
      expect after.lists.get(at) is some(now) and (was.state is :unsigned or now == was)
    }

    expect after.certificates.first_items(before.certificates.size) == before.certificates
    expect after.certified().size == after.certificates.sum(each => each.files.size)
    before = after
  }
}

fn Office.is_permanent(self, id: Str) -> Bool {
  @reviews[0].datings[place_of(self, id).at].own is :forever
}

test "a town's lost decisions aren't read as no decisions" {
  write_ash(three_files)
  var office = open_folder()
  office.decide(place_of(office, "F1"), :keep_permanently)
  io.rename("office/decisions", "moved")
  for _ in 0..2 {
    expect open_folder() fails Mistakes { lines }
      and lines.size == 1
      and lines[0].starts_with("decisions/Ash.json: ")
  }

  io.rename("moved", "office/decisions")
  expect open_folder().is_permanent("F1")
  io.save("office/schedules/Oak.csv", helpers.periods)
  expect open_folder().reviews.size == 2
}

type Saver = this_program | an_older_program | another_computer | until_a_power_cut(changes: Int)

// Keeps F1 permanently, and returns an office that's open on the folder.
fn kept_by(saver: Saver) -> Office {
  write_ash(three_files)
  var office = open_folder()
  match saver {
    :this_program => office.decide(place_of(office, "F1"), :keep_permanently)
    :an_older_program => {
      io.make_folders("office/decisions")
      io.save(
        "office/decisions/Ash.json",
        `{"decisions":{"f1":[{"on":"2027-01-01","title":"Box","choice":"keep_permanently"}]}}`,
      )
      office = open_folder()
    }
    :another_computer => {
      var other = copy office
      other.decide(place_of(other, "F1"), :keep_permanently)
    }
    :until_a_power_cut(changes) => {
      Disk.power_loss_after = changes
      office.decide(place_of(office, "F1"), :keep_permanently) catch _ {}
      Disk.restart(changes)

      // A first decision that was cut short mustn't look like a loss.
      office = open_folder()
      if not office.is_permanent("F1") { office.decide(place_of(office, "F1"), :keep_permanently) }
    }
  }

  office
}

type Loss = the_file | the_folder | the_file_in_a_rename

test "however decisions were saved and then lost, nothing loads without them" {
  savers = [Saver.this_program, :an_older_program, :another_computer]
    + List.filled_by(20, changes => Saver.until_a_power_cut(changes))
  var office = kept_by(each(savers))
  match each(Loss.all) {
    :the_file => io.remove("office/decisions/Ash.json")
    :the_folder => io.remove_tree("office/decisions")
    :the_file_in_a_rename => {
      io.remove("office/decisions/Ash.json")
      io.rename("office/schedules/Ash.csv", "office/schedules/ASH.csv")
    }
  }

  // A later save mustn't hide the loss.
  if each(false, true) {
    office.decide(place_of(office, "F2"), :approve) catch _ {}
  }

  office.reload() catch mistakes {
    expect mistakes.lines[0].starts_with("decisions/Ash.json: ")
    return
  }

  expect office.is_permanent("F1")
}

test "wherever the disk fails in a first decision, its loss is noticed or I'm warned" {
  write_ash(three_files)
  var office = open_folder()
  Fs.failing_changes = [each(0..20)]
  office.decide(place_of(office, "F1"), :keep_permanently) catch _ {}
  Fs.failing_changes = []
  io.remove_tree("office/decisions")
  if not office.is_permanent("F1") {
    office.reload()
  } else if office.warning is none {
    expect office.reload() fails Mistakes { .. }
  }
}

test "a town can be started afresh, renamed or retired, as README.md says" {
  var office = kept_by(:this_program)
  match each("afresh", "renamed", "retired") {
    "afresh" => io.remove("office/decisions/Ash.json")
    "renamed" => {
      io.rename("office/schedules/Ash.csv", "office/schedules/Oak.csv")
      io.save("office/inventory.csv", helpers.file_headings + three_files.replace("Ash", "Oak"))
      io.rename("office/decisions/Ash.json", "office/decisions/Oak.json")
    }
    else => {
      write_ash("")
      io.rename("office/schedules/Ash.csv", "office/schedules/Elm.csv")
      io.remove("office/decisions/Ash.json")
    }
  }

  expect office.reload() fails Mistakes {
    lines: [
      "decisions/Ash.json: it's missing, so restore it from a backup. To start Ash afresh on purpose, or if it's been renamed or retired, delete has-decisions/Ash.txt",
    ],
  }

  io.remove("office/has-decisions/Ash.txt")
  office.reload()
  is_renamed = office.reviews[0].town.name == "Oak"
  expect (office.reviews[0].ledger != Ledger {}) == is_renamed
  expect io.exists("office/has-decisions/Oak.txt") == is_renamed
}

test "a town's signed files are taken from all its lists, and only once" {
  var office = with_three_signed()
  write_ash(three_files + ash_row("F4", "2004-01-01"))
  office.reload()
  office.decide(place_of(office, "F4"), :approve)
  _ = office.write_list("Ash")
  office.sign_list("Ash", 2)
  offer = offer_of(edit office)
  expect confirm(edit office, offer) == "certificates/Ash-1.txt"
  expect confirm(edit office, offer) fails Refused {
    why: "Nothing was recorded: F1 reads \"Destroyed\" now.",
  }

  expect offer_of(edit office) fails Refused { why } and why.contains("Ash has no file that reads")
  expect certified() == ["F1 F2 F3 F4"]
}

test "nothing is recorded unless the tables still give just the files that were offered" {
  var office = with_three_signed()
  held = "Ash,F3,,Audit,\n"
  write_ash(three_files, held)
  offer = offer_of(edit office)
  (rows, holds, expected) = each(
    (three_files, "{held}Ash,F2,,Audit,", "F2 reads \"Signed, keep it\" now"),
    (three_files, "", "F3 reads \"Signed off\" now, and wasn't offered"),
    (three_files, "Ash,F1,,Audit,", "F1 reads \"Signed, keep it\" now"),
    (three_files, "Ash,,,Audit,", "F1 reads \"Signed, keep it\" now"),
    (
      three_files.replace("F2,Box", "F2,Crate"),
      held,
      "the inventory no longer has F2 with the title \"Box\"",
    ),
  )

  write_ash(rows, holds)
  expect confirm(edit office, offer) fails Refused { why }
    and why == "Nothing was recorded: {expected}."
  expect certified().is_empty()
}

test "rows that were moved since the offer are still the same files" {
  var office = with_three_signed()
  (id, expected) = each((some("F1"), "F1"), (none, "F3 F2 F1"))
  offer = offer_of(edit office, id)
  write_ash(three_files.lines().reversed().join("\n"))
  _ = confirm(edit office, offer)
  expect certified() == [expected]
}

test "one file is checked again at both steps" {
  var office = with_three_signed()
  offer = offer_of(edit office, "F2")
  (rows, holds, expected) = each(
    (three_files, "Ash,F2,,Audit,", "F2 reads \"Signed, keep it\""),
    (f1_needs_f2, "", "F2 is needed by F1, which isn't destroyed"),
    (
      f1_needs_f2,
      "Ash,F1,,Audit,",
      "F2 reads \"Signed, keep it\", and is needed by F1, which isn't destroyed",
    ),
    ("", "", "the inventory no longer has F2 with the title \"Box\""),
  )

  write_ash(rows, holds)
  message = "Nothing was recorded: {expected}."
  expect confirm(edit office, offer) fails Refused { why } and why == message
  expect office.offer_destruction("Ash", offer.scope) fails Refused { why } and why == message
  expect certified().is_empty()
}

const first_sheet = "office/certificates/Ash-1.txt"

test "a certificate has the day, the method, the witness, its files and room to sign" {
  var office = with_three_signed(three_files.replace("F2,Box,F", "F2,,F;L"))
  office.move_to(date("2027-04-05"))
  method = "Shredded at the county depot, then pulped and baled under the eye of the clerk"
  offer = offer_of(edit office)
  _ = office.record_destruction(offer, method, "Town clerk")
  expect io.read_text(first_sheet) == """
    CERTIFICATE OF DESTRUCTION 1

    Town:       Ash
    Destroyed:  2027-04-05
    Method:     Shredded at the county depot, then pulped and baled under the
                eye of the clerk
    Witness:    Town clerk

      1. F1 (Box)
         Series F, on list 1, signed on 2027-03-01.

      2. F2
         Series F; L, on list 1, signed on 2027-03-01.

      3. F3 (Box)
         Series F, on list 1, signed on 2027-03-01.

    Certificate 1 ends here, with 3 files.

    We certify that the files above were destroyed on that day, by that method.


    Witness          ____________________________________  Date ________________


    Records officer  ____________________________________  Date ________________

    """
}

test "a number isn't used again after a backup is restored, or a sheet is deleted" {
  var office = with_three_signed()
  io.copy_file("office/decisions/Ash.json", "backup.json")
  _ = destroy(edit office, "F1")
  first = io.read(first_sheet)
  io.copy_file("backup.json", "office/decisions/Ash.json")
  expect destroy(edit office, "F2") == "certificates/Ash-2.txt"
  expect io.read(first_sheet) == first
  io.remove_tree("office/certificates")
  expect destroy(edit office, "F3") == "certificates/Ash-3.txt"
}

test "a certificate is written again only where no other sheet stands" {
  var office = with_three_signed()
  _ = destroy(edit office)
  expect office.write_certificate(0, 0) == "certificates/Ash-1.txt"
  io.save(first_sheet, "another")
  expect office.write_certificate(0, 0) fails Refused { why }
    and why.contains("certificates/Ash-1.txt has other words")
  expect io.read_text(first_sheet) == "another"
}

test "a certificate isn't written again without its record on the disk" {
  var office = with_three_signed()
  io.copy_file("office/decisions/Ash.json", "backup.json")
  _ = destroy(edit office)
  io.remove(first_sheet)
  is_restored = each(false, true)
  io.remove("office/decisions/Ash.json")
  if is_restored { io.copy_file("backup.json", "office/decisions/Ash.json") }
  _ = office.write_certificate(0, 0) catch _ {}
  expect io.exists(first_sheet) == not is_restored and certified().is_empty() == is_restored
}

test "a town that's renamed gets its old certificate word for word" {
  var office = with_three_signed()
  _ = destroy(edit office)
  io.rename("office/schedules/Ash.csv", "office/schedules/Oak.csv")
  io.rename("office/decisions/Ash.json", "office/decisions/Oak.json")
  io.remove("office/has-decisions/Ash.txt")
  io.save("office/inventory.csv", helpers.file_headings)
  office.reload()
  expect office.write_certificate(0, 0) == "certificates/Oak-1.txt"
  expect io.read("office/certificates/Oak-1.txt") == io.read(first_sheet)
}

test "a destruction is recorded even if certificates/ can't be opened" {
  var office = with_three_signed()
  io.make_folders("office/certificates")
  Fs.denied = ["office/certificates", first_sheet]
  expect destroy(edit office) fails Refused { why }
    and why.starts_with("The destruction is recorded, but its certificate isn't written")
  expect certified() == ["F1 F2 F3"]
}

test "whenever the disk or the power fails, a sheet has its record, and what's confirmed is kept" {
  var office = with_three_signed()
  offer = offer_of(edit office)
  (is_power_cut, changes) = (each(false, true), each(0..30))
  if is_power_cut { Disk.power_loss_after = changes } else { Fs.failing_changes = [changes] }
  said = confirm(edit office, offer) catch e {
    if e is Refused(refused) { refused.why } else { "" }
  }

  Fs.failing_changes = []
  Disk.restart(each(0..4))

  is_recorded = not certified().is_empty()
  if said.starts_with("certificates/") { expect io.exists(first_sheet) }
  if io.exists(first_sheet) or said.starts_with("The destruction is recorded") {
    expect is_recorded
  }

  if said.starts_with("Not saved") { expect not is_recorded }

  // The last choice comes after all of the work.
  if changes == 29 { expect said == "certificates/Ash-1.txt" }

  // Whatever happened, she can finish the job, and it's recorded once.
  office = open_folder()
  _ = if is_recorded { office.write_certificate(0, 0) } else { destroy(edit office) }
  expect certified() == ["F1 F2 F3"] and io.read_text(first_sheet).contains("with 3 files")
}
