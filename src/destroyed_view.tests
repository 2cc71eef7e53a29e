// The Destroyed tab.
import io
import system { FakeDisk }
import ./helpers { ash_row, three_files, write_ash }
import ./office_helpers { destroy, open_folder, with_three_signed }
import ./screen_helpers { Screen, down, escape, to_destroyed }

with Fs, Disk, FileInfo, FileControl = FakeDisk.new()

// Records a destruction without the keys, for one of Ash's files or for all that are signed off.
fn destroy_on(day: Str, id: Str? = none) {
  var office = open_folder(day)
  _ = destroy(edit office, id)
}

test "Destroyed has the newest first, and each file's reasons give its record" {
  _ = with_three_signed()
  destroy_on("2027-03-05", "F2")
  destroy_on("2027-03-05", "F3")
  destroy_on("2027-03-02", "F1")
  var screen = Screen(open_folder("2027-03-09"))
  shown = screen.press(to_destroyed + down)
  expect screen.destroyed_ids() == "F3 F2 F1"
    and shown.contains("Signed off 0   Destroyed 3   Lists")
  expect shown.contains("2027-03-05 Destroyed") and shown.contains("2027-03-02 Destroyed")
  for reasons in [shown, screen.press("\r")] {
    expect reasons.contains("Destroyed on 2027-03-05, in Ash's certificate 1.")
    expect reasons.contains("Method: Shredded. Witness: Town clerk.")
    expect reasons.contains("It was signed for on 2027-03-01, in list 1.")
    expect not reasons.contains("It's gone")
  }
}

test "a destroyed file that's wanted says why, keeps others, and can't be changed" {
  _ = with_three_signed()
  destroy_on("2027-03-01")
  write_ash(
    three_files.replace("2001-01-01,,,", "2001-01-01,,,X2")
      + ash_row("X1", "2001-01-01", cases: "F1")
      + ash_row("X2", "2001-01-01"),
    "Ash,F1,,Lawsuit,",
  )
  var screen = Screen(open_folder())
  expect screen.statuses() == [:wanted, :destroyed, :destroyed, :held, :needed]
  for shown in [screen.on_file("F1", ""), screen.press("\r")] {
    expect shown.contains("certificate 1") and shown.contains("Hold, not released: Lawsuit")
  }

  expect screen.press(escape).contains("2027-03-01 Gone but wanted")
  saved = io.read("office/decisions/Ash.json")
  expect screen.press(each("a", "e", "p", "u", "d"))
    .contains("F1 wasn't changed: it's been destroyed.")
  expect screen.app.dialog is none and io.read("office/decisions/Ash.json") == saved
}

test "a new file with a destroyed one's number and title gets advice" {
  _ = with_three_signed()
  destroy_on("2027-03-01")
  write_ash(ash_row("F1", "2026-01-01"))
  var screen = Screen(open_folder())
  shown = screen.on_file("F1", "")
  expect shown.contains("Gone but wanted") and shown.contains("new file with an old number")
}
