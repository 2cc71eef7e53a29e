// These tests type into the view with no terminal, on a copy of the sample.
import system { FakeDisk }
import ./helpers { date, write_sample }
import ./office { Office }

with Fs, Disk, FileInfo, FileControl = FakeDisk.new()

const down = "\x1b[B"
const right = "\x1b[C"
const escape = "\x1b"

type Screen { app: App, session: ui.Session }

fn open_sample() -> Screen {
  write_sample()
  app = App.new(Office.open("office", date("2027-03-01")))
  Screen { app, session: ui.Session.new((80, 24)) }
}

// Types the keys, and returns what the screen then shows.
fn Screen.press(edit self, keys: Str) -> Text {
  @session.send_keys(keys, uses_alt: false)
  edit app = @app
  @session.render((edit provider) => with ui.View = edit provider { show(edit app) }).text()
}

fn Screen.ids(self) -> Text { @app.rows.map(place => @app.office.file(place).id).join(" ") }

test "the queue has the files that are due, the longest overdue first" {
  var screen = open_sample()
  expect screen.ids() == "EX-4 BP-104 IN-77 C-2019 AP-2016 L-33 K-12 CE-5 CP-5 LC-4"
  shown = screen.press("")
  expect shown.contains("Due 10") and shown.contains("Staying 10")
  expect shown.contains("▶ 2018-10-23    L-2 Case exhibits: 3 years after case LC-4 closes")
}

test "the reasons follow the selection, and Enter shows them in full" {
  var screen = open_sample()
  expect screen.press(down + down).contains("▶ 2019-04-02    Needed by BP-104")
  expect screen.press("\r").contains("escape close")
  expect not screen.press(escape).contains("escape close")
}

test "the files that stay have their own tab" {
  var screen = open_sample()
  expect screen.press(right).contains("Nothing is approved.")
  expect screen.press(right).contains("It comes due on 2030-05-01.")
  expect screen.ids() == "K-20 AP-2025 BP-131 BP-150 IN-90 LC-9 EX-9 AP-2017 M-1 CM-1998"
}
