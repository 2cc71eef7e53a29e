// Finding files by /, and showing one town by t.
import io
import system { FakeDisk }
import ./app { Tab }
import ./helpers { ash_row, three_files, write_ash }
import ./office_helpers { destroy, open_folder, open_sample, with_three_signed }
import ./screen_helpers { Screen, escape, record, right, to_lists }

with Fs, Disk, FileInfo, FileControl = FakeDisk.new()

test "a search finds a file by number, title or series, in whichever tab it is" {
  var screen = Screen(open_sample())
  _ = screen.press("/elm st\r")
  expect screen.ids() == "BP-104 IN-77"
  _ = screen.press("/f-1\r")
  expect screen.ids() == "AP-2016"
  expect screen.press("/cm-19\r").contains("It's kept forever.") and screen.app.tab == :staying
  expect screen.press("/zebra\r").contains("Nothing here matches.")
  expect screen.press(escape).contains("Due 10")
}

test "a search goes by part of a number or a title, or a whole series, whether or not it's destroyed" {
  write_ash(["1", "2", "3"].map(id => ash_row(id, "200{id}-01-01", series: "AB")).join(""))
  io.save("office/schedules/Ash.csv", "series,title,keep,after\nAB,Invoices,7 years,closed")
  var screen = Screen(open_folder())
  _ = screen.press("a" + to_lists + "wsyd" + record + right)
  for search in ["ab", "OX"] {
    expect screen.press("/{search}\r")
      .contains("Due 2   Approved 0   Staying 0   Signed off 0   Destroyed 1")
  }

  for search in ["a", "invoices"] {
    expect screen.press("/{search}\r").contains("Nothing here matches.")
    expect Tab.all.all(tab => screen.app.count(tab) == 0)
  }

  _ = screen.press("/1\r")
  expect screen.app.tab == :destroyed and screen.destroyed_ids() == "1"
}

test "t goes through the towns" {
  var screen = Screen(open_sample())
  _ = screen.press("t")
  expect screen.ids() == "EX-4 BP-104 IN-77 AP-2016 LC-4"
  expect screen.press("t").contains("Brookfield (Esc shows all)")
  expect screen.press("t").contains("Due 10")
}

test "/ and t work on destroyed files that have left the inventory" {
  var office = with_three_signed(three_files.replace("F2,Box,F", "F2,Deeds,L"))
  _ = destroy(edit office)
  write_ash("")
  io.save("office/schedules/Oak.csv", helpers.periods)
  var screen = Screen(open_folder())
  _ = screen.press("/{each("f2", "DEED", "l")}\r")
  expect screen.app.tab == :destroyed and screen.destroyed_ids() == "F2"
  expect screen.press(escape + "t").contains("Destroyed 3")
  expect screen.press("t").contains("Destroyed 0") and screen.press("").contains("Nothing here")
}
