// A certificate's words and number, and writing it again.
import io
import system { FakeDisk }
import ./helpers { ash_row, date, three_files, with_own_titles, write_ash }
import ./office { Refused }
import ./office_helpers {
  certificate, certified, confirm, destroy, files_on, offer_of, open_folder, with_three_signed,
}
import ./screen_helpers { Screen, left, record, to_destroyed }

with Fs, Disk, FileInfo, FileControl = FakeDisk.new()

const first_sheet = "office/certificates/Ash-1.txt"

test "a certificate has the day, the method, the witness, its files and room to sign" {
  var office = with_three_signed(three_files.replace("F2,Box,F", "F2,,F;L"))
  office.move_to(date("2027-04-05"))
  method = "Shredded at the county depot, then pulped and baled under the eye of the clerk"
  offer = offer_of(edit office)
  _ = office.record_destruction(offer, method, "Town clerk")
  expect io.read_text(first_sheet) == """
    CERTIFICATE OF DESTRUCTION 1

    Town:       Ash
    Destroyed:  2027-04-05
    Method:     Shredded at the county depot, then pulped and baled under the
                eye of the clerk
    Witness:    Town clerk

      1. F1 (Box)
         Series F, on list 1, signed on 2027-03-01.

      2. F2
         Series F; L, on list 1, signed on 2027-03-01.

      3. F3 (Box)
         Series F, on list 1, signed on 2027-03-01.

    Certificate 1 ends here, with 3 files.

    We certify that the files above were destroyed on that day, by that method.


    Witness          ____________________________________  Date ________________


    Records officer  ____________________________________  Date ________________

    """
}

test "a number isn't used again after a backup is restored, or a sheet is deleted" {
  var office = with_three_signed()
  io.copy_file("office/decisions/Ash.json", "backup.json")
  _ = destroy(edit office, "F1")
  first = io.read(first_sheet)
  io.copy_file("backup.json", "office/decisions/Ash.json")
  expect destroy(edit office, "F2") == "certificates/Ash-2.txt"
  expect io.read(first_sheet) == first
  io.remove_tree("office/certificates")
  expect destroy(edit office, "F3") == "certificates/Ash-3.txt"
}

test "a certificate is written again only where no other sheet stands" {
  var office = with_three_signed()
  _ = destroy(edit office)
  expect office.write_certificate(0, 0) == "certificates/Ash-1.txt"
  io.save(first_sheet, "another")
  expect office.write_certificate(0, 0) fails Refused { why }
    and why.contains("certificates/Ash-1.txt has other words")
  expect io.read_text(first_sheet) == "another"
}

test "neither d nor c writes over a sheet that has other words" {
  var screen = Screen(with_three_signed(with_own_titles(three_files)), :lists)
  io.make_folders("office/certificates")
  io.save("office/certificates/Ash-1.txt", "other words")
  expect screen.press("d" + record)
    .contains("Recorded 3 files as destroyed, and wrote certificates/Ash-2.txt.")
  sheet = certificate(2)
  io.save("office/certificates/Ash-2.txt", "altered")
  _ = screen.press(left + "c")
  expect screen.app.notice is some(:problem(why)) and why.contains("Ash-2.txt has other words")
  io.remove("office/certificates/Ash-2.txt")
  expect screen.press("c").contains("Wrote certificates/Ash-2.txt again.")
  expect certificate(2) == sheet and certificate(1) == "other words"
}

test "a record outlasts its row, and c writes its certificate again" {
  var office = with_three_signed()
  _ = destroy(edit office)
  sheet = io.read("office/certificates/Ash-1.txt")
  write_ash(ash_row("F2", "2002-01-01").replace("Box", "Crate") + ash_row("F3", "2003-01-01"))
  io.remove("office/certificates/Ash-1.txt")
  var screen = Screen(open_folder("2031-05-05"))
  expect screen.press("").contains("Due since 2009-01-02.") and screen.ids() == "F2"
  shown = screen.press(to_destroyed)
  expect screen.destroyed_ids() == "F1 F2 F3" and not shown.contains("Crate")
  expect screen.on_file("F1", "c").contains("Wrote certificates/Ash-1.txt again.")
  expect screen.destroyed_ids() == "F1" and io.read("office/certificates/Ash-1.txt") == sheet
}

test "a certificate isn't written again without its record on the disk" {
  var office = with_three_signed()
  io.copy_file("office/decisions/Ash.json", "backup.json")
  _ = destroy(edit office)
  io.remove(first_sheet)
  is_restored = each(false, true)
  io.remove("office/decisions/Ash.json")
  if is_restored { io.copy_file("backup.json", "office/decisions/Ash.json") }
  _ = office.write_certificate(0, 0) catch _ {}
  expect io.exists(first_sheet) == not is_restored and certified().is_empty() == is_restored
}

test "a town that's renamed gets its old certificate word for word" {
  var office = with_three_signed()
  _ = destroy(edit office)
  io.rename("office/schedules/Ash.csv", "office/schedules/Oak.csv")
  io.rename("office/decisions/Ash.json", "office/decisions/Oak.json")
  io.remove("office/has-decisions/Ash.txt")
  io.save("office/inventory.csv", helpers.file_headings)
  office.reload()
  expect office.write_certificate(0, 0) == "certificates/Oak-1.txt"
  expect io.read("office/certificates/Oak-1.txt") == io.read(first_sheet)
}

test "a record stands without its certificate, which c writes later" {
  var screen = Screen(with_three_signed(), :lists)
  io.save("office/certificates", "a file in its place")
  shown = screen.press("d" + record)
  expect shown.contains("The destruction is recorded, but its certificate isn't written")
  expect screen.statuses() == [:destroyed, :destroyed, :destroyed]
  expect screen.on_file("F2", "c").contains("its certificate isn't written")
  io.remove("office/certificates")
  _ = screen.press("c")
  expect files_on(1) == "F1 F2 F3"
}

test "a destruction is recorded even if certificates/ can't be opened" {
  var office = with_three_signed()
  io.make_folders("office/certificates")
  Fs.denied = ["office/certificates", first_sheet]
  expect destroy(edit office) fails Refused { why }
    and why.starts_with("The destruction is recorded, but its certificate isn't written")
  expect certified() == ["F1 F2 F3"]
}

test "whenever the disk or the power fails, a sheet has its record, and what's confirmed is kept" {
  var office = with_three_signed()
  offer = offer_of(edit office)
  (is_power_cut, changes) = (each(false, true), each(0..30))
  if is_power_cut { Disk.power_loss_after = changes } else { Fs.failing_changes = [changes] }
  said = confirm(edit office, offer) catch e {
    if e is Refused(refused) { refused.why } else { "" }
  }

  Fs.failing_changes = []
  Disk.restart(each(0..4))

  is_recorded = not certified().is_empty()
  if said.starts_with("certificates/") { expect io.exists(first_sheet) }
  if io.exists(first_sheet) or said.starts_with("The destruction is recorded") {
    expect is_recorded
  }

  if said.starts_with("Not saved") { expect not is_recorded }

  // The last choice comes after all of the work.
  if changes == 29 { expect said == "certificates/Ash-1.txt" }

  // Whatever happened, she can finish the job, and it's recorded once.
  office = open_folder()
  _ = if is_recorded { office.write_certificate(0, 0) } else { destroy(edit office) }
  expect certified() == ["F1 F2 F3"] and io.read_text(first_sheet).contains("with 3 files")
}
