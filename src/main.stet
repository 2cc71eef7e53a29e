// keep-or-destroy FOLDER
//
// Shows a records officer which of her towns' files have come due, and why.
import cli
import io
import screen_io { ScreenIo }
import system
import terminal
import time
import zone
import extra/term_ui as ui
import ./app { App }
import ./folder
import ./office { Office }
import ./view

// The rules about what's saved are on the functions of Office that are named below, so nothing may
// go round them. The officer's own tables are never written.
claim never uses files except [
  files.read,
  io.lock,
  folder.save_ledger,
  folder.save_marker,
  folder.save_list,
  folder.remove_list,
  folder.save_certificate,
]

claim never uses folder.save_ledger except [Office.commit]
claim never uses folder.save_list except [Office.write_list]
claim never uses folder.remove_list except [Office.write_list]
claim never uses folder.save_certificate except [Office.commit_with_sheet]

// Reviews the files that have come due. FOLDER has inventory.csv, holds.csv and a table for each
// town in schedules/.
data Options { folder: cli.File }

Options is cli.Cli { folder as "FOLDER" }

// How long the program has to finish after a signal such as SIGTERM.
const time_to_stop = 5s

const date_check_interval = 1m

fn today(local: zone.Zone) -> time.Date { local.to_local(Clock.now()).date }

// `ui.run` would undo an event that panics, and then the screen could differ from what was saved.
fn run_on_screen(edit app: App, local: zone.Zone) -> ui.Ending {
  (ending, received) = terminal.full_screen(time_to_stop, screen => with ScreenIo = screen.io() {
    ui.run_without_undo((edit provider) => with ui.View = edit provider {
      // Any key may save something, and can't wait for the timer after midnight or a sleep.
      ui.intercept_keys(_ => {
        app.set_date(today(local))
        false
      })

      view.show(edit app)
      if ui.every("date", date_check_interval) { app.set_date(today(local)) }
    })
  })

  // If a signal stopped the program, it exits by that signal once main has returned.
  if received is some(signal) { Signals.exit_with_signal(signal) }
  ending
}

fn stop(message: Str) -> u8 {
  io.report(1, "keep-or-destroy: {system.unquoted_line(message)}")
}

fn main() -> u8 {
  options = cli.read<Options>("keep-or-destroy") catch e { return cli.report(e) }
  local = zone.local(system.time_zone()) catch e { return stop("can't tell today's date: {e}") }
  path = options.folder.path()

  // Two copies would save over each other's decisions.
  _lock = io.lock("{path}/", 0s) catch e {
    return stop(if e.reason is :busy { "another copy has that folder open" } else { "{e}" })
  }

  opened = Office.open(path, today(local)) catch mistakes {
    for line in mistakes.lines { io.print_error(line) }
    return stop(
      "nothing was loaded, because of {mistakes.lines.size.with_noun("mistake", "mistakes")}"
    )
  }

  var app = App.new(opened)
  ending = run_on_screen(edit app, local) catch e { return stop("can't use the terminal: {e}") }
  match ending {
    :quit => 0
    :interrupted => 130  // as a shell reports Ctrl-C
  }
}
