// Where things are kept in the officer's folder, and how they're read and written.
import io
import ./cells { Mistakes, Source }
import ./inventory
import ./records { Town }

fn read_source(path: Path, name: Str, edit mistakes: Mistakes) -> Source {
  text = io.read_text(path) catch e {
    mistakes.add(name, if e.reason is :not_utf8 { "save it as CSV in UTF-8" } else { "{e.reason}" })
    ""
  }

  Source { name, text }
}

// Spreadsheets leave lock files, such as ~$Ashby.csv, beside a table that's open.
fn town_named_by(file_name: Str, extension: Str) -> Text? {
  if file_name.starts_with(".") or file_name.starts_with("~$") { return none }
  if not file_name.lower_ascii().ends_with(extension) { return none }
  file_name[..file_name.size - extension.size]
}

pub fn load_towns(folder: Path) -> List<Town> {
  var mistakes = Mistakes {}, schedules = List<(Text, Source)>()
  names = io.list_names("{folder}/schedules") catch e {
    mistakes.add("schedules/", "{e.reason}")
    fail mistakes
  }

  for name in names {
    town = town_named_by(name, ".csv") else continue
    source = read_source("{folder}/schedules/{name}", "schedules/{name}", edit mistakes)
    schedules.push((town, source))
  }

  if schedules.is_empty() {
    mistakes.add("schedules/", "it has no table, such as Ashby.csv")
  }

  files = read_source("{folder}/inventory.csv", "inventory.csv", edit mistakes)

  // A missing file doesn't mean that there are no holds, since it may have been moved or misnamed.
  holds = read_source("{folder}/holds.csv", "holds.csv", edit mistakes)
  if not mistakes.lines.is_empty() { fail mistakes }
  inventory.read_towns(schedules, files, holds)
}
