// The keys that answer, cancel and close a dialog.
import system { FakeDisk }
import ./helpers { three_files, with_own_titles, write_ash }
import ./office_helpers {
  has_no_record, open_folder, open_sample, with_three_listed, with_three_signed,
}
import ./screen_helpers { Screen, escape }

with Fs, Disk, FileInfo, FileControl = FakeDisk.new()

test "no key in a dialog decides a file" {
  var screen = Screen(open_sample())
  expect screen.press(each("e", "ed", "\r") + "ap" + escape).contains("Due 10")
}

test "a does nothing among the keys, the reasons or the mistakes, and Enter or Esc closes them" {
  rows = with_own_titles(three_files)
  write_ash(rows)
  var screen = Screen(open_folder())
  write_ash(rows, "Ash,F9,,Audit,")
  (key, words) = each(("?", "Approve the file's"), ("\r", "F1 (File F1)"), ("r", "files names F9"))
  shown = screen.press(key)
  expect shown.contains(words) and shown.contains("escape close") and screen.press("a") == shown
  _ = screen.press(each("\r", escape))
  expect screen.app.dialog is none and screen.statuses() == [:due, :due, :due]
}

test "at a question about a list, Enter does nothing and n cancels" {
  var screen = Screen(with_three_listed(with_own_titles(three_files)), :lists)
  question = screen.press(each("w", "s", "xF2\r"))
  expect question.contains("y yes  n no") and screen.press("\r") == question
  expect screen.press("n").contains("No. 1, 3 files, not yet signed") and screen.app.dialog is none
}

test "as many files are named as fit, and the rest are counted" {
  names: List<Text> = ["F1", "F2", "F3", "F4", "F5", "F6", "F7"]
  expect names_that_fit(names, 15, 2) == ["F1, F2, F3, F4,", "F5, F6, F7"]
  expect names_that_fit(names, 11, 2) == ["F1, F2, F3", "and 4 more"]
  expect names_that_fit(names, 11, each(0, 1)).is_empty()
}

test "n is text as a method or a witness, and cancels only at the last question" {
  var screen = Screen(with_three_signed(with_own_titles(three_files)), :lists)
  shown = screen.press("dn\rn\r")
  expect shown.contains("Method: n ") and shown.contains("Witness: n ")
  expect shown.contains("Record it?") and shown.contains("y yes  escape cancel")
  expect not screen.press("n").contains("Record it?") and has_no_record()
}
