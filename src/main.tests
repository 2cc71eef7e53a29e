// These tests run the real main on a simulated machine, where today is 2027-03-01.
import extra/tui
import server/scenarios {
  HostProcess, becomes_true, move_clock, wait, power_loss, read_file, run_command, start_command,
  write_file,
}
import ./helpers { sample_files, three_files }
import ./screen_helpers { to_lists }

fn with_sample(scene: fn()) {
  scenarios.run(main, autostart: false, () => {
    for (name, contents) in sample_files { write_file("office/{name}", contents) }
    scene()
  })
}

fn shows(running: HostProcess, text: Str) -> Bool {
  becomes_true(2s, () => {
    var pane = tui.Pane.new(80, 24, 0)
    _ = pane.push(running.terminal_output().bytes)
    pane.frame(0).text().contains(text)
  })
}

fn start() -> HostProcess {
  running = start_command("office", has_terminal: true)
  expect shows(running, "Keep or Destroy")
  running
}

fn with_ash(rows: Str, scene: fn()) {
  scenarios.run(main, autostart: false, () => {
    write_file("office/schedules/Ash.csv", helpers.ash_periods)
    write_file("office/inventory.csv", helpers.file_headings + rows)
    write_file("office/holds.csv", helpers.hold_headings)
    scene()
  })
}

// EX-4 is signed for, and only y is left to record its destruction.
fn about_to_record() -> HostProcess {
  running = start()
  running.type_text("a{"\x1b[C".repeat(5)}wsydShredded\rTown clerk\r")
  expect shows(running, "Record it?")
  running
}

// EX-4 and BP-104 are on list 1, and only y is left to strike EX-4.
fn about_to_strike() -> HostProcess {
  running = start()
  running.type_text("aa{"\x1b[C".repeat(5)}wxEX-4\r")
  expect shows(running, "with 1 file struck?")
  running
}

// Each way to save something: the keys that lead up to it, and the one that saves.
table Save        | first_keys: Str                           | last_key: Str {
  approval        | ""                                        | "a"
  keeping         | ""                                        | "p"
  extension       | "e"                                       | "1"
  dated_extension | "ed2050-01-01"                            | "\r"
  undo            | "p"                                       | "u"
  list            | "a{to_lists}"                             | "w"
  second_list     | "a{to_lists}ww"                           | "y"
  withdrawal      | "a{to_lists}w/F1\ru{"\x1b[C".repeat(4)}w" | "y"
  signature       | "a{to_lists}ws"                           | "y"
  strike          | "aa{to_lists}wxF1\r"                      | "y"
  destruction     | "a{to_lists}wsydFire\rAl\r"               | "y"
}

fn saved_decisions() -> Text { read_file("office/decisions/Ash.json") else "" }

// Starting and stopping.

test "q quits, and Ctrl-C isn't a success" with scenarios {
  with_sample(() => {
    for (key, code) in [("q", 0), ("\x03", 130)] {
      running = start()
      expect shows(running, "2027-03-01") and shows(running, "Due 10")
      running.type_text(key)
      expect running.wait_for_exit(1s) == code
    }
  })
}

test "the terminal is put back after SIGTERM" with scenarios {
  with_sample(() => {
    running = start()
    running.signal(:term)
    expect running.wait_for_exit(6s) == 143
    expect running.terminal_output().contains("\x1b[?1049l")
  })
}

test "mistakes in the tables are printed, and nothing is shown" with scenarios {
  with_sample(() => {
    write_file("office/holds.csv", "{helpers.hold_headings}Ashby,LC9,,Lawsuit,")
    result = run_command("office")
    expect result.exit_code == 1
      and result.stderr.lines() == [
        "holds.csv, row 2: files names LC9, which isn't among Ashby's files",
        "keep-or-destroy: nothing was loaded, because of 1 mistake",
      ]
  })
}

test "it says so if there's no terminal" with scenarios {
  with_sample(() => {
    result = run_command("office")
    expect result.exit_code == 1 and result.stderr.contains("can't use the terminal")
  })
}

test "a second copy is refused, and can't lose the first one's decisions" with scenarios {
  with_sample(() => {
    first = start()
    second = start_command("office", has_terminal: true)
    first.type_text("a")
    second.type_text("p")
    expect second.wait_for_exit(2s) == 1
    expect second.terminal_output().contains("another copy has that folder open")
    first.type_text("q")
    expect first.wait_for_exit(2s) == 0
    expect shows(start(), "Due 9   Approved 1")
  })
}

// Crashes.

test "a decision that was confirmed survives any crash" with scenarios {
  with_sample(() => {
    first = start()
    first.type_text("p")
    expect shows(first, "EX-4 is kept permanently.")
    var was_confirmed = false
    simulate(() => {
      first.type_text("a")
      was_confirmed = shows(first, "BP-104 is approved")
    })

    power_loss()
    second = start()
    expect shows(second, "Due 8   Approved 1   Staying 11")
      or not was_confirmed and shows(second, "Due 9   Approved 0   Staying 11")
  })
}

test "a signature and its strikes survive any crash together, or neither does" with scenarios {
  with_sample(() => {
    first = about_to_strike()
    var was_confirmed = false
    simulate(() => {
      first.type_text("y")
      was_confirmed = shows(first, "The rest may now be destroyed.")
    })

    power_loss()
    second = start()
    expect shows(second, "Due 9   Approved 0   Staying 10   Signed off 1")
      or not was_confirmed and shows(second, "Due 8   Approved 2   Staying 10   Signed off 0")
  })
}

test "a destruction that was confirmed survives any crash, and no sheet lacks its record"
    with scenarios {
  with_sample(() => {
    first = about_to_record()
    var was_confirmed = false
    simulate(() => {
      first.type_text("y")
      was_confirmed = shows(first, "Recorded 1 file")
    })

    power_loss()
    has_sheet = read_file("office/certificates/Ashby-1.txt") is not none
    second = start()
    expect has_sheet or not was_confirmed
    expect shows(second, "Signed off 0   Destroyed 1")
      or not has_sheet and shows(second, "Signed off 1   Destroyed 0")
  })
}

// The computer's date.

test "a file comes due while the program is left open" with scenarios {
  with_sample(() => {
    write_file("office/holds.csv", "{helpers.hold_headings}Brookfield,,,Audit,2027-03-01")
    running = start()
    expect shows(running, "Due 6 ")
    move_clock(24h)
    wait(1m)
    expect shows(running, "2027-03-02") and shows(running, "Due 11 ")
  })
}

test "a record is dated today, even straight after the computer wakes" with scenarios {
  with_sample(() => {
    running = about_to_record()
    move_clock(72h)
    running.type_text("y")
    expect shows(running, "Recorded 1 file")
    expect read_file("office/certificates/Ashby-1.txt") is some(sheet)
      and sheet.contains("Destroyed:  2027-03-04")
  })
}

test "a strike is dated today, even straight after the computer wakes" with scenarios {
  with_sample(() => {
    running = about_to_strike()
    move_clock(72h)
    running.type_text("y")
    expect shows(running, "1 of 2 struck, signed 2027-03-04")
  })
}

test "a signature is dated today, even straight after the computer wakes" with scenarios {
  with_ash(three_files, () => {
    running = start()
    running.type_text("aaa{to_lists}w")
    expect shows(running, "Wrote lists/Ash-1.txt, with 3 files.")
    move_clock(72h)
    running.type_text("sy")
    expect shows(running, "No. 1, 3 files, signed 2027-03-04") and shows(running, "   2027-03-04\n")
    running.type_text("dShredded\rTown clerk\ry")
    expect shows(running, "Recorded 3 files")
    expect read_file("office/certificates/Ash-1.txt") is some(sheet)
      and sheet.count("signed on 2027-03-04.") == 3
  })
}

test "whatever is saved bears the computer's date at its key, as does the screen" with scenarios {
  save = each(Save.all)
  (jump, day) = each((24h, "2027-03-02"), (-24h, "2027-02-28"))
  with_ash(three_files, () => {
    running = start()
    running.type_text(save.first_keys)
    wait(1s)
    before = saved_decisions()
    move_clock(jump)
    running.type_text(save.last_key)
    expect shows(running, "   {day}\n")
    expect saved_decisions().contains(day)

    // A record repeats the day of its file's signature.
    repeats = if save is :destruction { 1 } else { 0 }
    expect saved_decisions().count("2027-03-01") == before.count("2027-03-01") + repeats
  })
}

test "the first key after midnight doesn't decide a file that wasn't on the screen" with scenarios {
  with_ash(helpers.ash_row("F1", "2020-03-01"), () => {
    running = start()
    expect shows(running, "Nothing is waiting for a decision.")
    move_clock(24h)
    running.type_text(each("a", "p"))
    expect shows(running, "Due since 2027-03-02.") and saved_decisions().is_empty()
    running.type_text("a")
    expect shows(running, "F1 is approved")
  })
}
