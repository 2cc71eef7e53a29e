// Follows the example in README.md.
import io
import system { FakeDisk }
import ./helpers { write_sample }
import ./office_helpers { open_folder }
import ./screen_helpers { Screen, right }

with Fs, Disk, FileInfo, FileControl = FakeDisk.new()

const readme: [u8] = embed "../README.md"

test "the example has the screen that it shows, and ends with a list and a certificate" {
  write_sample()
  var screen = Screen(open_folder("2027-01-07"))
  picture = screen.press("").lines().map(line => "{line.trim_end()}\n").join("")
  expect readme.contains("```\n{picture}```")

  _ = screen.press("a" + right.repeat(5) + "w" + "sy" + "dShredded\rTown clerk\ry")
  expect io.read_text("office/lists/Ashby-1.txt").contains("1. EX-4 (Boundary maps)")
  expect io.read_text("office/certificates/Ashby-1.txt").contains("1. EX-4 (Boundary maps)")
}
