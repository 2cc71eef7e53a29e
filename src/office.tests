import system { FakeDisk }
import ./helpers { ash_row, date, f1_needs_f2, three_files, write_ash }
import ./office_helpers {
  add_hold, certificate, certified, confirm, destroy, listed, offer_of, open_folder, open_sample,
  place_of, saved_ledger, with_three_listed, with_three_signed,
}
import ./review { Verdict }

with Fs, Disk, FileInfo, FileControl = FakeDisk.new()

test "a town's list has its approved files, their dates and room to sign" {
  var office = open_sample(["IN-77", "BP-104"])
  expect listed(edit office) == ["bp-104", "in-77"]
  expect io.read_text("office/lists/Ashby-1.txt") == """
    RECORDS DESTRUCTION LIST 1

    Town:      Ashby
    Prepared:  2027-03-01

      1. BP-104 (Garage, 12 Elm St)
         Due since 2019-04-03. Approved on 2027-03-01.
         Kept through 2019-04-02: B-1 Building permits: 6 years after the permit
                                  ends (2013-04-02)
         Kept through 2015-01-20: B-1 Building permits: 3 years after closing
                                  (2012-01-20)

      2. IN-77 (Foundation check, 12 Elm St)
         Due since 2019-04-03. Approved on 2027-03-01.
         Kept through 2019-04-02: Needed by BP-104 (Garage, 12 Elm St)
         Kept through 2016-06-14: B-2 Inspections: 5 years after closing
                                  (2011-06-14)

    List 1 ends here, with 2 files.

    The town may cross files out and sign for the rest. Any file that a
    crossed-out one needs has to stay too.

    On behalf of Ashby, I authorize the destruction of the files above that
    aren't crossed out.


    For the town     ____________________________________  Date ________________


    Records officer  ____________________________________  Date ________________

    """
}

test "a hold that was added since the last reload keeps a file off the list" {
  var office = open_sample(["IN-77", "BP-104", "AP-2016"])
  add_hold("BP-104")
  expect listed(edit office) == ["ap-2016"]
}

test "no list is written or signed while the tables have a mistake" {
  var office = open_sample(["AP-2016"])
  _ = listed(edit office)
  add_hold("AP2016")
  expect listed(edit office) fails Mistakes { .. }
  expect office.sign_list("Ashby", 1) fails Mistakes { .. }
}

test "a hold that comes while a list is out stops it from being signed" {
  var office = open_sample(["AP-2016", "EX-4"])
  _ = listed(edit office)
  add_hold("EX-4")
  expect office.sign_list("Ashby", 1) fails Refused {
    why: "Destroy nothing. Recall Ashby's list 1: EX-4 may no longer go (on hold).",
  }

  expect listed(edit office) == ["ap-2016"] and io.list_names("office/lists") == ["Ashby-2.txt"]
  expect io.read_text("office/lists/Ashby-2.txt").contains("This replaces list 1")
  expect office.sign_list("Ashby", 1) fails Refused { .. }
  office.sign_list("Ashby", 2)
}

test "a list with nothing left on it is just withdrawn" {
  var office = open_sample(["EX-4"])
  _ = listed(edit office)
  _ = office.take_back(place_of(office, "EX-4"))
  expect listed(edit office).is_empty() and io.list_names("office/lists").is_empty()
  expect recall_warning(office.reviews[0]) is none
}

test "signing covers only the files on the list, and their approvals are final" {
  var office = open_sample(["EX-4"])
  _ = listed(edit office)
  office.decide(place_of(office, "LC-4"), :approve)
  office.sign_list("Ashby", 1)
  expect office.take_back(place_of(office, "EX-4")) fails Refused { .. }
  expect office.decide(place_of(office, "EX-4"), :approve) fails Refused {
    why: "EX-4 wasn't changed: its town has signed for it.",
  }

  expect listed(edit office) == ["lc-4"]
  expect io.list_names("office/lists") == ["Ashby-1.txt", "Ashby-2.txt"]
}

test "a list that the decisions don't know of isn't written over" {
  var office = open_sample(["EX-4"])
  io.make_folders("office/lists")
  io.save("office/lists/Ashby-1.txt", "from before the backup")
  expect office.write_list("Ashby")?.number == 2
}

test "whenever the power fails, a sheet on the disk is the list that's recorded" {
  var office = open_sample(["EX-4"])
  _ = listed(edit office)
  office.decide(place_of(office, "LC-4"), :approve)
  Disk.power_loss_after = each(0..24)
  _ = listed(edit office) catch _ {}
  Disk.restart(each(0..4))

  again = open_folder()
  list = again.reviews[0].ledger.unsigned_list() else panic("the old list or the new one is there")
  expect list.files.size == list.number
  sheets = io.list_names("office/lists").filter(name => name.ends_with(".txt"))
  expect sheets.all(name => name == "Ashby-{list.number}.txt")
}

test "a recall names the file that has changed in the inventory" {
  var office = open_sample(["AP-2016"])
  _ = listed(edit office)
  before = io.read_text("office/inventory.csv")
  io.save("office/inventory.csv", before + "Ashby,AU-1,Audit,F-1,,2001-01-01,,,AP-2016\n")
  office.reload()
  office.decide(place_of(office, "AU-1"), :approve)
  expect recall_warning(office.reviews[0])
    == "Recall Ashby's list 1: AP-2016 is needed by AU-1, which isn't on it."

  io.save("office/inventory.csv", before.replace("Invoices for 2016", "Deeds"))
  office.reload()
  expect recall_warning(office.reviews[0]) is some(warning)
    and warning.ends_with("no longer has ap-2016 with the title \"Invoices for 2016\".")
}

test "no list is written or signed for a town that has left the tables" {
  var office = open_sample(["EX-4"])
  io.remove("office/schedules/Brookfield.csv")
  io.save("office/inventory.csv", helpers.file_headings)
  io.save("office/holds.csv", helpers.hold_headings)
  expect office.write_list("Brookfield") fails Refused { why: "Brookfield no longer has a table." }
  expect office.sign_list("Brookfield", 1) fails Refused {
    why: "Brookfield no longer has a table.",
  }
}

test "an approval that's reported as not saved doesn't get its file listed" {
  var office = open_sample(["EX-4"])
  Fs.syncs_before_failure = each(0..4)
  var is_denied = false
  office.decide(place_of(office, "LC-4"), :approve) catch e {
    is_denied = e.why.starts_with("Not saved")
  }

  Fs.syncs_before_failure = none
  expect office.reviews[0].verdicts[place_of(office, "LC-4").at]
    == if is_denied { :due } else { :ready }
  expect listed(edit office) == if is_denied { ["ex-4"] } else { ["lc-4", "ex-4"] }
}

test "a failed save that can't be read back isn't reported as made or as not made" {
  var office = open_sample(["EX-4"])
  Disk.power_loss_after = 2
  expect office.decide(place_of(office, "LC-4"), :approve) fails Refused { why }
    and why.starts_with("It may not have been saved")
}

test "a sheet cancels the list that the town has, even if the one between was never sent" {
  var office = open_sample(["AP-2016", "EX-4"])
  _ = listed(edit office)
  add_hold("EX-4")
  _ = listed(edit office)
  _ = listed(edit office)
  expect io.read_text("office/lists/Ashby-3.txt")
    .contains("This replaces lists 1, 2, which must not be acted on.")
}

test "a decision doesn't overwrite decisions that were restored while the program was open" {
  var office = open_sample()
  office.decide(place_of(office, "EX-4"), :keep_permanently)
  io.rename("office/decisions/Ashby.json", "backup.json")
  io.remove("office/has-decisions/Ashby.txt")
  office.reload()
  io.copy_file("backup.json", "office/decisions/Ashby.json")
  expect office.decide(place_of(office, "LC-4"), :approve) fails Refused {
    why: "Not saved: decisions/Ashby.json has changed since it was loaded. Reload first.",
  }

  office.reload()
  expect office.reviews[0].verdicts[place_of(office, "EX-4").at] is :stays
  office.decide(place_of(office, "LC-4"), :approve)
}

test "decisions that can't be read aren't written over" {
  var office = open_sample(["EX-4"])
  if each(false, true) {
    Fs.denied = ["office/decisions/Ashby.json"]
  } else {
    io.save("office/decisions/Ashby.json", `{"newer":1}`)
  }

  expect office.decide(place_of(office, "LC-4"), :approve) fails Refused { why }
    and why.starts_with("Not saved")
}

test "decisions whose file has gone are saved again with the next one" {
  var office = open_sample(["EX-4"])
  io.remove_tree("office/decisions")
  office.decide(place_of(office, "LC-4"), :approve)
  office.reload()
  expect listed(edit office) == ["lc-4", "ex-4"]
}

type Work = approve | keep | take_back | write_list | sign_list | strike | destroy | reload
type DueFile = Int where 0 <= it < 3

fn Office.attempt(edit self, work: Work, file: DueFile) {
  place = place_of(self, ["EX-4", "LC-4", "AP-2016"][file])
  number = @reviews[0].ledger.lists.last()?.number else 0
  match work {
    :approve => @decide(place, :approve)
    :keep => @decide(place, :keep_permanently)
    :take_back => _ = @take_back(place)
    :write_list => _ = listed(edit self)
    :sign_list => @sign_list("Ashby", number)
    :strike => @sign_list("Ashby", number, [@file(place).id])
    :destroy => {
      offer = @offer_destruction("Ashby", Scope.of(@file(place)))
      _ = confirm(edit self, offer)
    }
    :reload => @reload()
  }
}

test "two computers that share the folder can't undo each other's saves" (
  is_signed: Bool,
  steps: List<(Bool, Work, DueFile)>,
) {
  var first = open_sample(["EX-4"])
  if is_signed {
    _ = listed(edit first)
    first.sign_list("Ashby", 1)
  }

  var offices = [first, first], before = saved_ledger()
  for (is_second, work, file) in steps.first_items(12) {
    offices[if is_second { 1 } else { 0 }].attempt(work, file) catch _ {}
    after = saved_ledger()
    for key, history in before.decisions {
      for at, was in history {
        expect after.decisions.get(key)?.get(at) is some(now)
          and Decision { ..now, taken_back: was.taken_back } == was
          and (was.taken_back is none or now == was)
      }
    }

    for at, was in before.lists {
      expect after.lists.get(at) is some(now) and (was.state is :unsigned or now == was)
    }

    expect after.certificates.first_items(before.certificates.size) == before.certificates
    expect after.certified().size == after.certificates.sum(each => each.files.size)
    before = after
  }
}

test "a list that's recorded without its sheet isn't reported as made" {
  var office = open_sample(["EX-4"])
  Fs.syncs_before_failure = 2
  expect listed(edit office) fails Refused { why } and why.contains("Write it again")
  expect office.reviews[0].ledger.lists.size == 1 and not io.exists("office/lists/Ashby-1.txt")
}

test "wherever the disk fails, a list is left with its sheet or I'm told to write it again" {
  var office = open_sample(["EX-4"])
  if each(false, true) { _ = listed(edit office) }
  if each(false, true) { _ = office.take_back(place_of(office, "EX-4")) }
  Fs.failing_changes = [each(0..20)]
  var why = ""
  _ = listed(edit office) catch Refused(refused) { why = refused.why }
  Fs.failing_changes = []

  if saved_ledger().unsigned_list() is some(list) {
    expect io.exists("office/lists/Ashby-{list.number}.txt") or why.contains("Write it again")
  }
}

test "replacing a list removes its own sheet, and not one that was signed" {
  var office = open_sample(["EX-4"])
  _ = listed(edit office)
  office.sign_list("Ashby", 1)
  office.decide(place_of(office, "LC-4"), :approve)
  _ = listed(edit office)
  _ = listed(edit office)
  expect io.list_names("office/lists") == ["Ashby-1.txt", "Ashby-3.txt"]
}

fn Office.is_permanent(self, id: Str) -> Bool {
  @reviews[0].datings[place_of(self, id).at].own is :forever
}

test "a town's lost decisions aren't read as no decisions" {
  write_ash(three_files)
  var office = open_folder()
  office.decide(place_of(office, "F1"), :keep_permanently)
  io.rename("office/decisions", "moved")
  for _ in 0..2 {
    expect open_folder() fails Mistakes { lines }
      and lines.size == 1
      and lines[0].starts_with("decisions/Ash.json: ")
  }

  io.rename("moved", "office/decisions")
  expect open_folder().is_permanent("F1")
  io.save("office/schedules/Oak.csv", helpers.periods)
  expect open_folder().reviews.size == 2
}

type Saver = this_program | an_older_program | another_computer | until_a_power_cut(changes: Int)

// Keeps F1 permanently, and returns an office that's open on the folder.
fn kept_by(saver: Saver) -> Office {
  write_ash(three_files)
  var office = open_folder()
  match saver {
    :this_program => office.decide(place_of(office, "F1"), :keep_permanently)
    :an_older_program => {
      io.make_folders("office/decisions")
      io.save(
        "office/decisions/Ash.json",
        `{"decisions":{"f1":[{"on":"2027-01-01","title":"Box","choice":"keep_permanently"}]}}`,
      )
      office = open_folder()
    }
    :another_computer => {
      var other = copy office
      other.decide(place_of(other, "F1"), :keep_permanently)
    }
    :until_a_power_cut(changes) => {
      Disk.power_loss_after = changes
      office.decide(place_of(office, "F1"), :keep_permanently) catch _ {}
      Disk.restart(changes)

      // A first decision that was cut short mustn't look like a loss.
      office = open_folder()
      if not office.is_permanent("F1") { office.decide(place_of(office, "F1"), :keep_permanently) }
    }
  }

  office
}

type Loss = the_file | the_folder | the_file_in_a_rename

test "however decisions were saved and then lost, nothing loads without them" {
  savers = [Saver.this_program, :an_older_program, :another_computer]
    + List.filled_by(20, changes => Saver.until_a_power_cut(changes))
  var office = kept_by(each(savers))
  match each(Loss.all) {
    :the_file => io.remove("office/decisions/Ash.json")
    :the_folder => io.remove_tree("office/decisions")
    :the_file_in_a_rename => {
      io.remove("office/decisions/Ash.json")
      io.rename("office/schedules/Ash.csv", "office/schedules/ASH.csv")
    }
  }

  // A later save mustn't hide the loss.
  if each(false, true) {
    office.decide(place_of(office, "F2"), :approve) catch _ {}
  }

  office.reload() catch mistakes {
    expect mistakes.lines[0].starts_with("decisions/Ash.json: ")
    return
  }

  expect office.is_permanent("F1")
}

test "wherever the disk fails in a first decision, its loss is noticed or I'm warned" {
  write_ash(three_files)
  var office = open_folder()
  Fs.failing_changes = [each(0..20)]
  office.decide(place_of(office, "F1"), :keep_permanently) catch _ {}
  Fs.failing_changes = []
  io.remove_tree("office/decisions")
  if not office.is_permanent("F1") {
    office.reload()
  } else if office.warning is none {
    expect office.reload() fails Mistakes { .. }
  }
}

test "a town can be started afresh, renamed or retired, as README.md says" {
  var office = kept_by(:this_program)
  match each("afresh", "renamed", "retired") {
    "afresh" => io.remove("office/decisions/Ash.json")
    "renamed" => {
      io.rename("office/schedules/Ash.csv", "office/schedules/Oak.csv")
      io.save("office/inventory.csv", helpers.file_headings + three_files.replace("Ash", "Oak"))
      io.rename("office/decisions/Ash.json", "office/decisions/Oak.json")
    }
    else => {
      write_ash("")
      io.rename("office/schedules/Ash.csv", "office/schedules/Elm.csv")
      io.remove("office/decisions/Ash.json")
    }
  }

  expect office.reload() fails Mistakes {
    lines: [
      "decisions/Ash.json: it's missing, so restore it from a backup. To start Ash afresh on purpose, or if it's been renamed or retired, delete has-decisions/Ash.txt",
    ],
  }

  io.remove("office/has-decisions/Ash.txt")
  office.reload()
  is_renamed = office.reviews[0].town.name == "Oak"
  expect (office.reviews[0].ledger != Ledger {}) == is_renamed
  expect io.exists("office/has-decisions/Oak.txt") == is_renamed
}

test "a list that's out can't be signed once a signed file that's being kept needs one of its files" {
  write_ash(three_files)
  var office = open_folder()
  office.decide(place_of(office, "F2"), :approve)
  _ = office.write_list("Ash")
  office.sign_list("Ash", 1)
  office.decide(place_of(office, "F3"), :approve)
  _ = office.write_list("Ash")
  office.decide(place_of(office, "F1"), :approve)
  write_ash(
    ash_row("F1", "2001-01-01", needs: "F2")
      + ash_row("F2", "2002-01-01", needs: "F3")
      + ash_row("F3", "2003-01-01")
  )
  expect office.sign_list("Ash", 2) fails Refused {
    why: "Destroy nothing. Recall Ash's list 2: F3 is needed by F2, which isn't on it.",
  }
}

test "a town's signed files are taken from all its lists, and only once" {
  var office = with_three_signed()
  write_ash(three_files + ash_row("F4", "2004-01-01"))
  office.reload()
  office.decide(place_of(office, "F4"), :approve)
  _ = office.write_list("Ash")
  office.sign_list("Ash", 2)
  offer = offer_of(edit office)
  expect confirm(edit office, offer) == "certificates/Ash-1.txt"
  expect confirm(edit office, offer) fails Refused {
    why: "Nothing was recorded: F1 reads \"Destroyed\" now.",
  }

  expect offer_of(edit office) fails Refused { why } and why.contains("Ash has no file that reads")
  expect certified() == ["F1 F2 F3 F4"]
}

test "nothing is recorded unless the tables still give just the files that were offered" {
  var office = with_three_signed()
  held = "Ash,F3,,Audit,\n"
  write_ash(three_files, held)
  offer = offer_of(edit office)
  (rows, holds, expected) = each(
    (three_files, "{held}Ash,F2,,Audit,", "F2 reads \"Signed, keep it\" now"),
    (three_files, "", "F3 reads \"Signed off\" now, and wasn't offered"),
    (three_files, "Ash,F1,,Audit,", "F1 reads \"Signed, keep it\" now"),
    (three_files, "Ash,,,Audit,", "F1 reads \"Signed, keep it\" now"),
    (
      three_files.replace("F2,Box", "F2,Crate"),
      held,
      "the inventory no longer has F2 with the title \"Box\"",
    ),
  )

  write_ash(rows, holds)
  expect confirm(edit office, offer) fails Refused { why }
    and why == "Nothing was recorded: {expected}."
  expect certified().is_empty()
}

test "rows that were moved since the offer are still the same files" {
  var office = with_three_signed()
  (id, expected) = each((some("F1"), "F1"), (none, "F3 F2 F1"))
  offer = offer_of(edit office, id)
  write_ash(three_files.lines().reversed().join("\n"))
  _ = confirm(edit office, offer)
  expect certified() == [expected]
}

test "one file is checked again at both steps" {
  var office = with_three_signed()
  offer = offer_of(edit office, "F2")
  (rows, holds, expected) = each(
    (three_files, "Ash,F2,,Audit,", "F2 reads \"Signed, keep it\""),
    (f1_needs_f2, "", "F2 is needed by F1, which isn't destroyed"),
    (
      f1_needs_f2,
      "Ash,F1,,Audit,",
      "F2 reads \"Signed, keep it\", and is needed by F1, which isn't destroyed",
    ),
    ("", "", "the inventory no longer has F2 with the title \"Box\""),
  )

  write_ash(rows, holds)
  message = "Nothing was recorded: {expected}."
  expect confirm(edit office, offer) fails Refused { why } and why == message
  expect office.offer_destruction("Ash", offer.scope) fails Refused { why } and why == message
  expect certified().is_empty()
}

const first_sheet = "office/certificates/Ash-1.txt"

test "a certificate has the day, the method, the witness, its files and room to sign" {
  var office = with_three_signed(three_files.replace("F2,Box,F", "F2,,F;L"))
  office.move_to(date("2027-04-05"))
  method = "Shredded at the county depot, then pulped and baled under the eye of the clerk"
  offer = offer_of(edit office)
  _ = office.record_destruction(offer, method, "Town clerk")
  expect io.read_text(first_sheet) == """
    CERTIFICATE OF DESTRUCTION 1

    Town:       Ash
    Destroyed:  2027-04-05
    Method:     Shredded at the county depot, then pulped and baled under the
                eye of the clerk
    Witness:    Town clerk

      1. F1 (Box)
         Series F, on list 1, signed on 2027-03-01.

      2. F2
         Series F; L, on list 1, signed on 2027-03-01.

      3. F3 (Box)
         Series F, on list 1, signed on 2027-03-01.

    Certificate 1 ends here, with 3 files.

    We certify that the files above were destroyed on that day, by that method.


    Witness          ____________________________________  Date ________________


    Records officer  ____________________________________  Date ________________

    """
}

test "a number isn't used again after a backup is restored, or a sheet is deleted" {
  var office = with_three_signed()
  io.copy_file("office/decisions/Ash.json", "backup.json")
  _ = destroy(edit office, "F1")
  first = io.read(first_sheet)
  io.copy_file("backup.json", "office/decisions/Ash.json")
  expect destroy(edit office, "F2") == "certificates/Ash-2.txt"
  expect io.read(first_sheet) == first
  io.remove_tree("office/certificates")
  expect destroy(edit office, "F3") == "certificates/Ash-3.txt"
}

test "a certificate is written again only where no other sheet stands" {
  var office = with_three_signed()
  _ = destroy(edit office)
  expect office.write_certificate(0, 0) == "certificates/Ash-1.txt"
  io.save(first_sheet, "another")
  expect office.write_certificate(0, 0) fails Refused { why }
    and why.contains("certificates/Ash-1.txt has other words")
  expect io.read_text(first_sheet) == "another"
}

test "a certificate isn't written again without its record on the disk" {
  var office = with_three_signed()
  io.copy_file("office/decisions/Ash.json", "backup.json")
  _ = destroy(edit office)
  io.remove(first_sheet)
  is_restored = each(false, true)
  io.remove("office/decisions/Ash.json")
  if is_restored { io.copy_file("backup.json", "office/decisions/Ash.json") }
  _ = office.write_certificate(0, 0) catch _ {}
  expect io.exists(first_sheet) == not is_restored and certified().is_empty() == is_restored
}

test "a town that's renamed gets its old certificate word for word" {
  var office = with_three_signed()
  _ = destroy(edit office)
  io.rename("office/schedules/Ash.csv", "office/schedules/Oak.csv")
  io.rename("office/decisions/Ash.json", "office/decisions/Oak.json")
  io.remove("office/has-decisions/Ash.txt")
  io.save("office/inventory.csv", helpers.file_headings)
  office.reload()
  expect office.write_certificate(0, 0) == "certificates/Oak-1.txt"
  expect io.read("office/certificates/Oak-1.txt") == io.read(first_sheet)
}

test "a destruction is recorded even if certificates/ can't be opened" {
  var office = with_three_signed()
  io.make_folders("office/certificates")
  Fs.denied = ["office/certificates", first_sheet]
  expect destroy(edit office) fails Refused { why }
    and why.starts_with("The destruction is recorded, but its certificate isn't written")
  expect certified() == ["F1 F2 F3"]
}

test "whenever the disk or the power fails, a sheet has its record, and what's confirmed is kept" {
  var office = with_three_signed()
  offer = offer_of(edit office)
  (is_power_cut, changes) = (each(false, true), each(0..30))
  if is_power_cut { Disk.power_loss_after = changes } else { Fs.failing_changes = [changes] }
  said = confirm(edit office, offer) catch e {
    if e is Refused(refused) { refused.why } else { "" }
  }

  Fs.failing_changes = []
  Disk.restart(each(0..4))

  is_recorded = not certified().is_empty()
  if said.starts_with("certificates/") { expect io.exists(first_sheet) }
  if io.exists(first_sheet) or said.starts_with("The destruction is recorded") {
    expect is_recorded
  }

  if said.starts_with("Not saved") { expect not is_recorded }

  // The last choice comes after all of the work.
  if changes == 29 { expect said == "certificates/Ash-1.txt" }

  // Whatever happened, she can finish the job, and it's recorded once.
  office = open_folder()
  _ = if is_recorded { office.write_certificate(0, 0) } else { destroy(edit office) }
  expect certified() == ["F1 F2 F3"] and io.read_text(first_sheet).contains("with 3 files")
}

fn Office.strike(edit self, typed: Str, number: Size = 1) {
  @sign_list("Ash", number, cells.items(typed))
}

fn saved_verdicts() -> List<Verdict> { open_folder().reviews[0].verdicts }

test "a struck file that needs another on the list stops the signature, unless that's struck too" {
  var office = with_three_listed(f1_needs_f2)
  if each(false, true) { write_ash(f1_needs_f2.replace("F1,Box", "F1,Crate")) }
  before = saved_ledger()
  expect office.strike("F1") fails Refused {
    why: "Destroy nothing. Ash's list 1 still waits: F2 is needed by F1, which is struck.",
  }

  expect saved_ledger() == before
  office.strike("F1;F2")
  expect saved_verdicts() == [:due, :due, :signed_off]
}

test "a file may be struck though one that's signed for needs it" {
  var office = with_three_listed(f1_needs_f2)
  office.strike("F2")
  expect saved_verdicts() == [:signed_off, :due, :signed_off]
}

test "no approval from before a strike counts again, whatever is taken back or retitled" {
  var office = with_three_listed()
  f2 = place_of(office, "F2")

  // F2 gets a second approval after an extension, and a third under another title.
  office.decide(f2, :extend(date("2027-03-01")))
  office.move_to(date("2027-03-02"))
  office.decide(f2, :approve)
  write_ash(three_files.replace("F2,Box", "F2,Crate"))
  office.reload()
  office.decide(f2, :approve)

  office.strike("F2")
  expect office.reviews[0].verdicts == [:signed_off, :due, :signed_off]
  write_ash(three_files)
  office.reload()
  expect office.take_back(f2) == :extend(date("2027-03-01"))
  expect saved_verdicts() == [:signed_off, :due, :signed_off]
}

test "a strike leaves the approval that was signed for under an earlier title" {
  var office = with_three_signed()
  write_ash(three_files.replace("Box", "Crate"))
  office.reload()
  for at in 0..3 { office.decide(Place { town: 0, at }, :approve) }
  _ = office.write_list("Ash")
  office.strike("F2", 2)
  expect saved_verdicts() == [:signed_off, :due, :signed_off]
  expect saved_ledger().decisions["f2"].map(each => each.taken_back) == [none, office.today]
}

test "strikes are checked against the list that's on the disk" {
  var office = with_three_listed(), other = open_folder()
  other.decide(place_of(other, "F2"), :keep_permanently)
  _ = other.write_list("Ash")
  expect office.strike("F1") fails Refused { why: "Ash's list 1 isn't waiting for a signature." }
  expect office.strike("F2", 2) fails Refused { why: "F2 isn't on list 2." }
  expect saved_verdicts() == [:ready, :stays, :ready]
}

test "whenever the disk or the power fails, a signature has its strikes or isn't there" {
  var office = with_three_listed()
  before = saved_ledger()
  (is_power_cut, changes) = (each(false, true), each(0..16))
  if is_power_cut { Disk.power_loss_after = changes } else { Fs.failing_changes = [changes] }
  var is_confirmed = true
  office.strike("F2") catch _ { is_confirmed = false }
  Fs.failing_changes = []
  Disk.restart(each(0..4))

  // The last choice comes after all of the work.
  if changes == 15 { expect is_confirmed }
  if is_confirmed or saved_ledger() != before {
    expect saved_verdicts() == [:signed_off, :due, :signed_off]
    expect saved_ledger().lists[0].struck == [Entry { key: "f2", title: "Box" }]
  }
}
