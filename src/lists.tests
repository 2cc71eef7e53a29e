// Writing a town's list, replacing it, and recalling it once it's out of date.
import io
import system { FakeDisk }
import ./cells { Mistakes }
import ./helpers
import ./office { Refused, recall_warning }
import ./office_helpers { add_hold, listed, open_folder, open_sample, place_of, saved_ledger }
import ./screen_helpers { Screen, escape, left, right, to_lists }

with Fs, Disk, FileInfo, FileControl = FakeDisk.new()

test "a town's list has its approved files, their dates and room to sign" {
  var office = open_sample(["IN-77", "BP-104"])
  expect listed(edit office) == ["bp-104", "in-77"]
  expect io.read_text("office/lists/Ashby-1.txt") == """
    RECORDS DESTRUCTION LIST 1

    Town:      Ashby
    Prepared:  2027-03-01

      1. BP-104 (Garage, 12 Elm St)
         Due since 2019-04-03. Approved on 2027-03-01.
         Kept through 2019-04-02: B-1 Building permits: 6 years after the permit
                                  ends (2013-04-02)
         Kept through 2015-01-20: B-1 Building permits: 3 years after closing
                                  (2012-01-20)

      2. IN-77 (Foundation check, 12 Elm St)
         Due since 2019-04-03. Approved on 2027-03-01.
         Kept through 2019-04-02: Needed by BP-104 (Garage, 12 Elm St)
         Kept through 2016-06-14: B-2 Inspections: 5 years after closing
                                  (2011-06-14)

    List 1 ends here, with 2 files.

    The town may cross files out and sign for the rest. Any file that a
    crossed-out one needs has to stay too.

    On behalf of Ashby, I authorize the destruction of the files above that
    aren't crossed out.


    For the town     ____________________________________  Date ________________


    Records officer  ____________________________________  Date ________________

    """
}

test "a hold that was added since the last reload keeps a file off the list" {
  var office = open_sample(["IN-77", "BP-104", "AP-2016"])
  add_hold("BP-104")
  expect listed(edit office) == ["ap-2016"]
}

test "a list with nothing left on it is just withdrawn" {
  var office = open_sample(["EX-4"])
  _ = listed(edit office)
  _ = office.take_back(place_of(office, "EX-4"))
  expect listed(edit office).is_empty() and io.list_names("office/lists").is_empty()
  expect recall_warning(office.reviews[0]) is none
}

test "a list that the decisions don't know of isn't written over" {
  var office = open_sample(["EX-4"])
  io.make_folders("office/lists")
  io.save("office/lists/Ashby-1.txt", "from before the backup")
  expect office.write_list("Ashby")?.number == 2
}

test "replacing a list removes its own sheet, and not one that was signed" {
  var office = open_sample(["EX-4"])
  _ = listed(edit office)
  office.sign_list("Ashby", 1)
  office.decide(place_of(office, "LC-4"), :approve)
  _ = listed(edit office)
  _ = listed(edit office)
  expect io.list_names("office/lists") == ["Ashby-1.txt", "Ashby-3.txt"]
}

test "a sheet cancels the list that the town has, even if the one between was never sent" {
  var office = open_sample(["AP-2016", "EX-4"])
  _ = listed(edit office)
  add_hold("EX-4")
  _ = listed(edit office)
  _ = listed(edit office)
  expect io.read_text("office/lists/Ashby-3.txt")
    .contains("This replaces lists 1, 2, which must not be acted on.")
}

test "a recall names the file that has changed in the inventory" {
  var office = open_sample(["AP-2016"])
  _ = listed(edit office)
  before = io.read_text("office/inventory.csv")
  io.save("office/inventory.csv", before + "Ashby,AU-1,Audit,F-1,,2001-01-01,,,AP-2016\n")
  office.reload()
  office.decide(place_of(office, "AU-1"), :approve)
  expect recall_warning(office.reviews[0])
    == "Recall Ashby's list 1: AP-2016 is needed by AU-1, which isn't on it."

  io.save("office/inventory.csv", before.replace("Invoices for 2016", "Deeds"))
  office.reload()
  expect recall_warning(office.reviews[0]) is some(warning)
    and warning.ends_with("no longer has ap-2016 with the title \"Invoices for 2016\".")
}

test "a list that has gone out of date is flagged until it's replaced" {
  var screen = Screen(open_sample())
  _ = screen.press("aa" + to_lists + "w")
  add_hold("EX-4")
  warning = "Recall Ashby's list 1: EX-4 may no longer go (on hold)."
  expect screen.press("r" + left).contains(warning)
  expect screen.press(right + "sy").contains("Destroy nothing.")
  expect screen.press("w" + escape).contains(warning)
  shown = screen.press("wy")
  expect shown.contains("Wrote lists/Ashby-2.txt") and not shown.contains("Recall")
}

test "no list is written or signed while the tables have a mistake" {
  var office = open_sample(["AP-2016"])
  _ = listed(edit office)
  add_hold("AP2016")
  expect listed(edit office) fails Mistakes { .. }
  expect office.sign_list("Ashby", 1) fails Mistakes { .. }
}

test "no list is written or signed for a town that has left the tables" {
  var office = open_sample(["EX-4"])
  io.remove("office/schedules/Brookfield.csv")
  io.save("office/inventory.csv", helpers.file_headings)
  io.save("office/holds.csv", helpers.hold_headings)
  expect office.write_list("Brookfield") fails Refused { why: "Brookfield no longer has a table." }
  expect office.sign_list("Brookfield", 1) fails Refused {
    why: "Brookfield no longer has a table.",
  }
}

test "whenever the power fails, a sheet on the disk is the list that's recorded" {
  var office = open_sample(["EX-4"])
  _ = listed(edit office)
  office.decide(place_of(office, "LC-4"), :approve)
  Disk.power_loss_after = each(0..24)
  _ = listed(edit office) catch _ {}
  Disk.restart(each(0..4))

  again = open_folder()
  list = again.reviews[0].ledger.unsigned_list() else panic("the old list or the new one is there")
  expect list.files.size == list.number
  sheets = io.list_names("office/lists").filter(name => name.ends_with(".txt"))
  expect sheets.all(name => name == "Ashby-{list.number}.txt")
}

test "a list that's recorded without its sheet isn't reported as made" {
  var office = open_sample(["EX-4"])
  Fs.syncs_before_failure = 2
  expect listed(edit office) fails Refused { why } and why.contains("Write it again")
  expect office.reviews[0].ledger.lists.size == 1 and not io.exists("office/lists/Ashby-1.txt")
}

test "wherever the disk fails, a list is left with its sheet or I'm told to write it again" {
  var office = open_sample(["EX-4"])
  if each(false, true) { _ = listed(edit office) }
  if each(false, true) { _ = office.take_back(place_of(office, "EX-4")) }
  Fs.failing_changes = [each(0..20)]
  var why = ""
  _ = listed(edit office) catch Refused(refused) { why = refused.why }
  Fs.failing_changes = []

  if saved_ledger().unsigned_list() is some(list) {
    expect io.exists("office/lists/Ashby-{list.number}.txt") or why.contains("Write it again")
  }
}
