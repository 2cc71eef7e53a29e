// These tests run the real main on a simulated machine, where today is 2027-03-01.
import extra/tui
import server/scenarios {
  HostProcess, becomes_true, move_clock, wait, power_loss, run_command, start_command, write_file,
}
import ./helpers { sample_files }

fn with_sample(scene: fn()) {
  scenarios.run(main, autostart: false, () => {
    for (name, contents) in sample_files { write_file("office/{name}", contents) }
    scene()
  })
}

fn shows(running: HostProcess, text: Str) -> Bool {
  becomes_true(2s, () => {
    var pane = tui.Pane.new(80, 24, 0)
    _ = pane.push(running.terminal_output().bytes)
    pane.frame(0).text().contains(text)
  })
}

fn start() -> HostProcess {
  running = start_command("office", has_terminal: true)
  expect shows(running, "Keep or Destroy")
  running
}

test "q quits, and Ctrl-C isn't a success" with scenarios {
  with_sample(() => {
    for (key, code) in [("q", 0), ("\x03", 130)] {
      running = start()
      expect shows(running, "2027-03-01") and shows(running, "Due 10")
      running.type_text(key)
      expect running.wait_for_exit(1s) == code
    }
  })
}

test "the terminal is put back after SIGTERM" with scenarios {
  with_sample(() => {
    running = start()
    running.signal(:term)
    expect running.wait_for_exit(6s) == 143
    expect running.terminal_output().contains("\x1b[?1049l")
  })
}

test "mistakes in the tables are printed, and nothing is shown" with scenarios {
  with_sample(() => {
    write_file("office/holds.csv", "{helpers.hold_headings}Ashby,LC9,,Lawsuit,")
    result = run_command("office")
    expect result.exit_code == 1
      and result.stderr.lines() == [
        "holds.csv, row 2: files names LC9, which isn't among Ashby's files",
        "keep-or-destroy: nothing was loaded, because of 1 mistake",
      ]
  })
}

test "it says so if there's no terminal" with scenarios {
  with_sample(() => {
    result = run_command("office")
    expect result.exit_code == 1 and result.stderr.contains("can't use the terminal")
  })
}

test "a second copy is refused, and can't lose the first one's decisions" with scenarios {
  with_sample(() => {
    first = start()
    second = start_command("office", has_terminal: true)
    first.type_text("a")
    second.type_text("p")
    expect second.wait_for_exit(2s) == 1
    expect second.terminal_output().contains("another copy has that folder open")
    first.type_text("q")
    expect first.wait_for_exit(2s) == 0
    expect shows(start(), "Due 9   Approved 1")
  })
}

test "a decision that was confirmed survives any crash" with scenarios {
  with_sample(() => {
    first = start()
    first.type_text("p")
    expect shows(first, "EX-4 is kept permanently.")
    var was_confirmed = false
    simulate(() => {
      first.type_text("a")
      was_confirmed = shows(first, "BP-104 is approved")
    })

    power_loss()
    second = start()
    expect shows(second, "Due 8   Approved 1   Staying 11")
      or not was_confirmed and shows(second, "Due 9   Approved 0   Staying 11")
  })
}

test "a file comes due while the program is left open" with scenarios {
  with_sample(() => {
    write_file("office/holds.csv", "{helpers.hold_headings}Brookfield,,,Audit,2027-03-01")
    running = start()
    expect shows(running, "Due 6 ")
    move_clock(24h)
    wait(1m)
    expect shows(running, "2027-03-02") and shows(running, "Due 11 ")
  })
}
