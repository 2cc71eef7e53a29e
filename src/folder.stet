// Where things are kept in the officer's folder, and how they're read and written.
import io
import json
import ./cells { Mistakes, Source, Unread }
import ./decisions { Ledger }
import ./tables { Tables }
import ./records { Town }

fn read_source(path: Path, name: Str) -> Source {
  text = io.read_text(path) catch e {
    failure = if e.reason is :not_utf8 { "save it as CSV in UTF-8" } else { "{e.reason}" }
    return Source { name, text: "", failure }
  }

  Source { name, text }
}

// Spreadsheets leave lock files, such as ~$Ashby.csv, beside a table that's open.
fn town_named_by(file_name: Str, extension: Str) -> Text? {
  if file_name.starts_with(".") or file_name.starts_with("~$") { return none }
  if not file_name.lower_ascii().ends_with(extension) { return none }
  file_name[..file_name.size - extension.size]
}

// Fails only if there's no town. Any other mistakes are in the result.
pub fn load_tables(folder: Path) -> Tables {
  claim if succeeds and result.mistakes.lines.is_empty() { result.unread == Unread {} }

  var schedules = List<(Text, Source)>()
  names = io.list_names("{folder}/schedules") catch e {
    fail Mistakes { lines: ["schedules/: {e.reason}"] }
  }

  for name in names {
    town = town_named_by(name, ".csv") else continue
    schedules.push((town, read_source("{folder}/schedules/{name}", "schedules/{name}")))
  }

  if schedules.is_empty() {
    fail Mistakes { lines: ["schedules/: it has no table, such as Ashby.csv"] }
  }

  files = read_source("{folder}/inventory.csv", "inventory.csv")

  // A missing file doesn't mean that there are no holds, since it may have been moved or misnamed.
  holds = read_source("{folder}/holds.csv", "holds.csv")
  Tables.read(schedules, files, holds)
}

// Lists one of the folders that the program makes when it first needs them.
fn names_in(folder: Path, name: Str) -> List<Text> {
  io.list_names("{folder}/{name}") catch e {
    if e.reason is :missing { return [] }
    var mistakes = Mistakes {}
    mistakes.add("{name}/", "{e.reason}")
    fail mistakes
  }
}

// Returns each town's decisions, in the same order.
pub fn load_ledgers(folder: Path, towns: [Town]) -> List<Ledger> {
  var mistakes = Mistakes {}, ledgers = List.filled(towns.size, Ledger {})
  names = names_in(folder, "decisions")

  // A marker counts even if it has no table, since its town may have been renamed.
  for marker in names_in(folder, "has-decisions") {
    town = town_named_by(marker, ".txt") else continue
    if names.has("{town}.json") { continue }
    mistakes.add(
      "decisions/{town}.json",
      "it's missing, so restore it from a backup. To start {town} afresh on purpose, or if it's been renamed or retired, delete has-decisions/{marker}",
    )
  }

  for name in names {
    if town_named_by(name, ".json") is none { continue }

    // If a town's table was renamed, its files would otherwise come back as if never decided.
    at = towns.find_where(town => name == "{town.name}.json") else {
      mistakes.add("decisions/{name}", "no table in schedules/ has this name")
      continue
    }

    ledgers[at] = json.decode_saved<Ledger>(io.read("{folder}/decisions/{name}")) catch e {
      mistakes.add("decisions/{name}", "{e}")
      continue
    }
  }

  if not mistakes.lines.is_empty() { fail mistakes }
  ledgers
}

fn ledger_path(folder: Path, town: Town) -> Path { "{folder}/decisions/{town.name}.json" }

pub fn save_ledger(folder: Path, town: Town, ledger: Ledger) {
  io.make_folders("{folder}/decisions")
  io.save(ledger_path(folder, town), json.encode(ledger))
}

fn marker_path(folder: Path, town: Town) -> Path { "{folder}/has-decisions/{town.name}.txt" }

// A marker says that a town has saved decisions. It's outside decisions/, so that it outlasts them.
pub fn save_marker(folder: Path, town: Town) {
  if io.exists(marker_path(folder, town)) { return }
  io.make_folders("{folder}/has-decisions")
  io.save(
    marker_path(folder, town),
    "While this file is here, Keep or Destroy won't open without this town's file in decisions/.\n",
  )
}

// Says whether this is the ledger that would now be loaded for the town.
pub fn has_ledger(folder: Path, town: Town, ledger: Ledger) -> Bool {
  saved = io.read(ledger_path(folder, town)) catch io.Error { reason: :missing, .. } {
    return false
  }

  saved == json.encode(ledger).bytes
}

// Says whether the town has saved anything but this ledger. A missing file may be saved again from
// what was loaded, but if nothing was, that would only hide the loss.
pub fn has_other_ledger(folder: Path, town: Town, ledger: Ledger) -> Bool {
  saved = io.read(ledger_path(folder, town)) catch io.Error { reason: :missing, .. } {
    return ledger == Ledger {} and io.exists(marker_path(folder, town))
  }

  (json.decode_saved<Ledger>(saved) catch _ { return true }) != ledger
}

pub fn sheet_name(town: Str, number: Size) -> Text { "{town}-{number}.txt" }

// Skips the numbers of sheets that are already there, as they would be after decisions were
// restored from a backup.
fn free_number(sheets: Path, town: Town, after: Size) -> Size {
  var number = after + 1
  while io.exists("{sheets}/{sheet_name(town.name, number)}") { number += 1 }
  number
}

pub fn free_list_number(folder: Path, town: Town, after: Size) -> Size {
  free_number("{folder}/lists", town, after)
}

pub fn save_list(folder: Path, town: Town, number: Size, text: Str) {
  io.make_folders("{folder}/lists")
  io.save("{folder}/lists/{sheet_name(town.name, number)}", text)
}

pub fn remove_list(folder: Path, town: Town, number: Size) {
  io.remove("{folder}/lists/{sheet_name(town.name, number)}")
}

pub fn free_certificate_number(folder: Path, town: Town, after: Size) -> Size {
  free_number("{folder}/certificates", town, after)
}

// Returns false if a sheet with other words has that name. It may be another certificate, so it
// stays.
pub fn save_certificate(folder: Path, town: Town, number: Size, text: Str) -> Bool {
  claim never uses files except [files.read, io.make_folders, io.save_new]

  io.make_folders("{folder}/certificates")
  path: Path = "{folder}/certificates/{sheet_name(town.name, number)}"
  if io.exists(path) { return io.read(path) == text.bytes }
  io.save_new(path, text)
  true
}
