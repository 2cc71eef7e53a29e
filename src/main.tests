// These tests run the real main on a simulated machine, where today is 2027-03-01.
import extra/tui
import server/scenarios { HostProcess, becomes_true, run_command, start_command, write_file }
import ./helpers { sample_files }

fn with_sample(scene: fn()) {
  scenarios.run(main, autostart: false, () => {
    for (name, contents) in sample_files { write_file("office/{name}", contents) }
    scene()
  })
}

fn shows(running: HostProcess, text: Str) -> Bool {
  becomes_true(2s, () => {
    var pane = tui.Pane.new(80, 24, 0)
    _ = pane.push(running.terminal_output().bytes)
    pane.frame(0).text().contains(text)
  })
}

fn start() -> HostProcess {
  running = start_command("office", has_terminal: true)
  expect shows(running, "Keep or Destroy")
  running
}

test "q quits, and Ctrl-C isn't a success" with scenarios {
  with_sample(() => {
    for (key, code) in [("q", 0), ("\x03", 130)] {
      running = start()
      expect shows(running, "2027-03-01") and shows(running, "Due 10")
      running.type_text(key)
      expect running.wait_for_exit(1s) == code
    }
  })
}

test "the terminal is put back after SIGTERM" with scenarios {
  with_sample(() => {
    running = start()
    running.signal(:term)
    expect running.wait_for_exit(6s) == 143
    expect running.terminal_output().contains("\x1b[?1049l")
  })
}

test "mistakes in the tables are printed, and nothing is shown" with scenarios {
  with_sample(() => {
    write_file("office/holds.csv", "{helpers.hold_headings}Ashby,LC9,,Lawsuit,")
    result = run_command("office")
    expect result.exit_code == 1
      and result.stderr.lines() == [
        "holds.csv, row 2: files names LC9, which isn't among Ashby's files",
        "keep-or-destroy: nothing was loaded, because of 1 mistake",
      ]
  })
}

test "it says so if there's no terminal" with scenarios {
  with_sample(() => {
    result = run_command("office")
    expect result.exit_code == 1 and result.stderr.contains("can't use the terminal")
  })
}
