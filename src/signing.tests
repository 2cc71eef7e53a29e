// Recording a signature, and what can still keep a file after it. strikes.tests has the rest.
import io
import system { FakeDisk }
import ./explain
import ./helpers { ash_row, three_files, with_own_titles, write_ash }
import ./office { Refused }
import ./office_helpers { add_hold, listed, open_folder, open_sample, place_of, with_three_listed }
import ./screen_helpers { Screen, down, escape, left, to_lists }

with Fs, Disk, FileInfo, FileControl = FakeDisk.new()

fn with_ex_4_signed() -> Screen {
  var screen = Screen(open_sample())
  expect screen.press("a" + to_lists + "wsy" + left + left).contains("Signed off for destruction")
  screen
}

test "a list is written, and then signed only after y" {
  var screen = Screen(open_sample())
  _ = screen.press("a")
  expect screen.press(to_lists + "s").contains("Ashby has no list that's waiting")
  expect screen.press("w").contains("Wrote lists/Ashby-1.txt, with 1 file.")
  expect screen.press("s").contains("Has Ashby signed list 1")
  expect screen.press("\r" + escape).contains("Signed off 0")
  expect screen.press("sy").contains("The files on Ashby's list 1 may now be destroyed.")
  expect screen.press(down + "w").contains("Brookfield has no file that's ready to be listed.")
  expect screen.press(left + left)
    .contains("Signed off for destruction on 2027-03-01, in Ashby's list 1.")
}

test "signing covers only the files on the list, and their approvals are final" {
  var office = open_sample(["EX-4"])
  _ = listed(edit office)
  office.decide(place_of(office, "LC-4"), :approve)
  office.sign_list("Ashby", 1)
  expect office.take_back(place_of(office, "EX-4")) fails Refused { .. }
  expect office.decide(place_of(office, "EX-4"), :approve) fails Refused {
    why: "EX-4 wasn't changed: its town has signed for it.",
  }

  expect listed(edit office) == ["lc-4"]
  expect io.list_names("office/lists") == ["Ashby-1.txt", "Ashby-2.txt"]
}

test "a hold that comes while a list is out stops it from being signed" {
  var office = open_sample(["AP-2016", "EX-4"])
  _ = listed(edit office)
  add_hold("EX-4")
  expect office.sign_list("Ashby", 1) fails Refused {
    why: "Destroy nothing. Recall Ashby's list 1: EX-4 may no longer go (on hold).",
  }

  expect listed(edit office) == ["ap-2016"] and io.list_names("office/lists") == ["Ashby-2.txt"]
  expect io.read_text("office/lists/Ashby-2.txt").contains("This replaces list 1")
  expect office.sign_list("Ashby", 1) fails Refused { .. }
  office.sign_list("Ashby", 2)
}

test "a list that's out can't be signed once a signed file that's being kept needs one of its files" {
  write_ash(three_files)
  var office = open_folder()
  office.decide(place_of(office, "F2"), :approve)
  _ = office.write_list("Ash")
  office.sign_list("Ash", 1)
  office.decide(place_of(office, "F3"), :approve)
  _ = office.write_list("Ash")
  office.decide(place_of(office, "F1"), :approve)
  write_ash(
    ash_row("F1", "2001-01-01", needs: "F2")
      + ash_row("F2", "2002-01-01", needs: "F3")
      + ash_row("F3", "2003-01-01")
  )
  expect office.sign_list("Ash", 2) fails Refused {
    why: "Destroy nothing. Recall Ash's list 2: F3 is needed by F2, which isn't on it.",
  }
}

test "a retitled file stops the signature, with or without strikes, until it's struck itself" {
  rows = with_own_titles(three_files)
  var screen = Screen(with_three_listed(rows), :lists)
  write_ash(rows.replace("File F3", "Deeds"))
  why = "the inventory no longer has f3 with the title \"File F3\"."
  _ = screen.press("sy")
  expect screen.app.notice == :problem("Destroy nothing. Recall Ash's list 1: {why}")
  _ = screen.strike("F2")
  expect screen.app.notice == :problem("Destroy nothing. Ash's list 1 still waits: {why}")
  expect screen.strike("F3").contains("No. 1, 1 of 3 struck")
  expect screen.statuses() == [:signed_off, :signed_off, :due]
}

test "a hold that comes after the signature says to keep the file" {
  var screen = with_ex_4_signed()
  add_hold("EX-4")
  shown = screen.press("r")
  expect shown.contains("Signed, keep it") and shown.contains("Don't destroy it.")
  expect not shown.contains("Signed off for destruction")
}

test "a new file with the number and title of a destroyed one isn't cleared by its signature" {
  var screen = with_ex_4_signed()
  before = io.read_text("office/inventory.csv")
  io.save("office/inventory.csv", before.replace("2012-02-01,2012-02-01,,LC-4", "2027-03-01,,,"))
  shown = screen.press("r")
  expect shown.contains("Signed, keep it") and shown.contains("a new file with an old number")
}

test "what a new file with a signed-off number needs waits until that file is listed" {
  write_ash(three_files)
  var screen = Screen(open_folder("2010-01-07"))
  _ = screen.approve("F1")
  _ = screen.in_lists("wsy")
  rows = three_files.replace("F,,2001-01-01,,,", "F,2011-01-01,2012-01-01,,,F2")
  write_ash(rows)
  screen = Screen(open_folder())
  expect screen.approve("F2").contains("it can't be listed before F1, which needs it.")
  expect screen.statuses() == [:signed_kept, :waiting, :due]
  expect explain.outlook(screen.app.office.reviews[0], 1)
    .ends_with("F1 was signed for, but is still being kept.")
  expect screen.in_lists("w").contains("Ash has no file that's ready")

  write_ash(rows.replace("F1,Box", "F1,Crate"))
  _ = screen.press("r")
  expect screen.statuses()[0] == :due and screen.earliest_dates()[0] == "2019-01-02"
  _ = screen.approve("F1")
  _ = screen.in_lists("w")
  expect screen.listed_keys() == ["f1", "f2"]
}

test "a need passes through a signed file, until one list releases both ends" {
  write_ash(three_files)
  var screen = Screen(open_folder())
  _ = screen.approve("F2")
  _ = screen.in_lists("wsy")
  write_ash(
    ash_row("F1", "2001-01-01", needs: "F2")
      + ash_row("F2", "2002-01-01", needs: "F3")
      + ash_row("F3", "2003-01-01")
  )
  _ = screen.press("r")
  expect screen.approve("F3").contains("it can't be listed before F2, which needs it.")
  expect screen.statuses() == [:due, :signed_kept, :waiting]
  expect screen.in_lists("w").contains("Ash has no file that's ready")

  _ = screen.approve("F1")
  _ = screen.in_lists("w")
  expect screen.listed_keys() == ["f1", "f3"]
  expect screen.statuses() == [:ready, :signed_kept, :ready]
  expect screen.press("sy").contains("may now be destroyed")
  expect screen.statuses() == [:signed_off, :signed_off, :signed_off]
}
