// Recording that files were destroyed: which files d takes, and what it asks.
import io
import system { FakeDisk }
import ./helpers { ash_row, f1_needs_f2, three_files, write_ash }
import ./office { Refused }
import ./office_helpers {
  certificate, certified, confirm, files_on, has_no_record, offer_of, open_folder, place_of,
  with_three_signed,
}
import ./screen_helpers { Screen, answers, down, escape, left, record, right, up }

with Fs, Disk, FileInfo, FileControl = FakeDisk.new()

test "d in Lists records the town's signed files, after a method, a witness and y" {
  var screen = Screen(with_three_signed(), :lists)
  expect screen.press("d").contains("Record 3 files of Ash's as destroyed today.")
  expect screen.press("\r").contains("The method can't be blank.")
  blank = each("   ", "\u{a0}\u{200b}")
  expect screen.press("Shredded\r{blank}\r").contains("The witness can't be blank.")
  expect not screen.press("y" + escape).contains("Record a destruction") and has_no_record()

  shown = screen.press("d" + record)
  expect shown.contains("Recorded 3 files as destroyed, and wrote certificates/Ash-1.txt.")
  expect shown.contains("Signed off 0   Destroyed 3")
  screen = Screen(open_folder())
  expect screen.press("").contains("Signed off 0   Destroyed 3")
  sheet = certificate(1)
  expect sheet.contains("Destroyed:  2027-03-01\nMethod:     Shredded\nWitness:    Town clerk\n")
  expect sheet.count("Series F, on list 1,") == 3

  saved = io.read("office/decisions/Ash.json")
  expect screen.in_lists("d").contains("Ash has no file that reads \"Signed off\".")
  expect screen.app.dialog is none and io.read("office/decisions/Ash.json") == saved
  expect io.list_names("office/certificates") == ["Ash-1.txt"] and certificate(1) == sheet
}

test "Esc cancels at any step, and Enter doesn't confirm" {
  var screen = Screen(with_three_signed(), :lists)
  typed = each("", "Fire", "Fire\r", "Fire\rAl", "Fire\rAl\r", "Fire\rAl\r\r")
  expect screen.press("d{typed}").contains("Record a destruction")
  _ = screen.press(escape + "y")
  expect screen.app.dialog is none and has_no_record()
  _ = screen.press("d" + record)
  expect certificate(1).contains("Method:     Shredded\n")
}

test "d in Lists takes the whole town whatever the search, and no other town" {
  var screen = Screen(with_three_signed(), :lists)
  io.save("office/schedules/Oak.csv", helpers.periods)
  _ = screen.press("r/F2\r")
  expect screen.in_lists(down + "d").contains("Oak has no file that reads")
  expect screen.press(up + "d" + record).contains("Recorded 3 files")
}

test "files that have come to be kept are named and left out, until they're released" {
  var screen = Screen(with_three_signed(f1_needs_f2), :lists)
  write_ash(f1_needs_f2, "Ash,F1,,Lawsuit,")
  shown = screen.press("d")
  expect shown.contains("Record 1 file of") and shown.contains("F1, F2")
  expect shown.contains("2 files read \"Signed, keep it\", and are left out:")
  _ = screen.press(record)
  first = certificate(1)
  write_ash(f1_needs_f2, "Ash,F1,,Lawsuit,2020-06-30")
  _ = screen.press("d" + record)
  expect files_on(1) == "F3" and files_on(2) == "F1 F2" and certificate(1) == first
}

test "a town's signed files are taken from all its lists, and only once" {
  var office = with_three_signed()
  write_ash(three_files + ash_row("F4", "2004-01-01"))
  office.reload()
  office.decide(place_of(office, "F4"), :approve)
  _ = office.write_list("Ash")
  office.sign_list("Ash", 2)
  offer = offer_of(edit office)
  expect confirm(edit office, offer) == "certificates/Ash-1.txt"
  expect confirm(edit office, offer) fails Refused {
    why: "Nothing was recorded: F1 reads \"Destroyed\" now.",
  }

  expect offer_of(edit office) fails Refused { why } and why.contains("Ash has no file that reads")
  expect certified() == ["F1 F2 F3 F4"]
}

test "d in Signed off records one file, once all that need it are destroyed" {
  var screen = Screen(with_three_signed(f1_needs_f2), :lists)
  shown = screen.press(left + left + down + "d")
  expect shown.contains("F2 is needed by F1, which isn't destroyed.") and screen.app.dialog is none
  expect screen.press(up + "d").contains("Record Ash's file F1 (Box) as destroyed today.")
  _ = screen.press(record + "d" + record)
  expect files_on(1) == "F1" and files_on(2) == "F2" and screen.ids() == "F3"
  expect screen.statuses() == [:destroyed, :destroyed, :signed_off]
}

test "files that need each other go only from Lists" {
  var screen =
    Screen(with_three_signed(f1_needs_f2.replace("2002-01-01,,,", "2002-01-01,,,F1")), :lists)
  expect screen.on_file("F1", "d").contains("F1 is needed by F2")
  expect screen.on_file("F2", "d").contains("F2 is needed by F1")
  expect screen.in_lists("d").contains("Record 3 files")
}

test "the selection stays on its file when d is canceled or refused, though the rows move" {
  var screen = Screen(with_three_signed(), :lists)
  _ = screen.press(left + left + down + down)
  write_ash(
    three_files.replace("2003-01-01", "2000-01-01"),
    each("", "Ash,F3,,Audit,", "Ash,F9,,Audit,"),
  )
  expect screen.press("d" + escape + "p").contains("F3 is kept permanently.")
}

test "d does nothing on a file that isn't signed for" {
  write_ash(three_files)
  var screen = Screen(open_folder())
  _ = screen.press("ap" + right.repeat(each(0..3)) + "d")
  expect screen.app.dialog is none and has_no_record()
}

test "a hold or a mistake that comes before y stops the record" {
  var screen = Screen(with_three_signed(), :lists)
  _ = screen.press("d" + answers)
  is_mistake = each(false, true)
  write_ash(three_files, if is_mistake { "Ash,F-2,,Lawsuit," } else { "Ash,F2,,Lawsuit," })
  shown = screen.press("y")
  expect shown.contains("Nothing was recorded")
  if is_mistake {
    expect shown.contains("files names F-2")
    expect screen.press(escape + "d").contains("files names F-2")
    write_ash(three_files)
  } else {
    expect shown.contains("F2 reads \"Signed, keep it\" now.")
    expect screen.statuses() == [:signed_off, :signed_kept, :signed_off]
  }

  expect has_no_record()
}

test "nothing is recorded unless the tables still give just the files that were offered" {
  var office = with_three_signed()
  held = "Ash,F3,,Audit,\n"
  write_ash(three_files, held)
  offer = offer_of(edit office)
  (rows, holds, expected) = each(
    (three_files, "{held}Ash,F2,,Audit,", "F2 reads \"Signed, keep it\" now"),
    (three_files, "", "F3 reads \"Signed off\" now, and wasn't offered"),
    (three_files, "Ash,F1,,Audit,", "F1 reads \"Signed, keep it\" now"),
    (three_files, "Ash,,,Audit,", "F1 reads \"Signed, keep it\" now"),
    (
      three_files.replace("F2,Box", "F2,Crate"),
      held,
      "the inventory no longer has F2 with the title \"Box\"",
    ),
  )

  write_ash(rows, holds)
  expect confirm(edit office, offer) fails Refused { why }
    and why == "Nothing was recorded: {expected}."
  expect certified().is_empty()
}

test "rows that were moved since the offer are still the same files" {
  var office = with_three_signed()
  (id, expected) = each((some("F1"), "F1"), (none, "F3 F2 F1"))
  offer = offer_of(edit office, id)
  write_ash(three_files.lines().reversed().join("\n"))
  _ = confirm(edit office, offer)
  expect certified() == [expected]
}

test "one file is checked again at both steps" {
  var office = with_three_signed()
  offer = offer_of(edit office, "F2")
  (rows, holds, expected) = each(
    (three_files, "Ash,F2,,Audit,", "F2 reads \"Signed, keep it\""),
    (f1_needs_f2, "", "F2 is needed by F1, which isn't destroyed"),
    (
      f1_needs_f2,
      "Ash,F1,,Audit,",
      "F2 reads \"Signed, keep it\", and is needed by F1, which isn't destroyed",
    ),
    ("", "", "the inventory no longer has F2 with the title \"Box\""),
  )

  write_ash(rows, holds)
  message = "Nothing was recorded: {expected}."
  expect confirm(edit office, offer) fails Refused { why } and why == message
  expect office.offer_destruction("Ash", offer.scope) fails Refused { why } and why == message
  expect certified().is_empty()
}
