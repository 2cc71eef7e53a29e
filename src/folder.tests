import system { FakeDisk }
import ./helpers { ashby, write_sample }
import ./office_helpers { mistakes_at_start }

with Fs, Disk, FileInfo, FileControl = FakeDisk.new()

test "each table in schedules/ is a town, and a spreadsheet's lock files aren't" {
  write_sample()
  for name in ["~$Ashby.csv", ".~lock.Ashby.csv", "notes.txt"] {
    io.save("office/schedules/{name}", "junk")
  }

  expect load_tables("office").towns.map(town => town.name) == ["Ashby", "Brookfield"]
  expect mistakes_at_start().is_empty()
}

test "a missing holds.csv isn't read as no holds" {
  write_sample()
  io.remove("office/holds.csv")
  expect mistakes_at_start() == ["holds.csv: no such file or folder"]
}

test "a table in another encoding is refused" {
  write_sample()
  io.save("office/inventory.csv", [0xe9])
  expect mistakes_at_start() == ["inventory.csv: save it as CSV in UTF-8"]
}

test "a town can't have two tables" {
  write_sample()
  io.copy_file("office/schedules/Ashby.csv", "office/schedules/ashby.CSV")
  expect mistakes_at_start() == ["schedules/ashby.CSV: ashby has two tables"]
}

test "a series that's in just one of a town's two tables isn't called missing" {
  helpers.write_ash(helpers.three_files, "Ash,,F;M,Audit,")
  io.save("office/schedules/ash.csv", helpers.periods)
  expect mistakes_at_start() == ["schedules/ash.csv: ash has two tables"]
}

test "each of many towns gets back its own decisions and lists" {
  write_sample()
  for name in ["Ash", "Ashby-1", "St. Mary's", "Évry"] {
    io.save("office/schedules/{name}.csv", helpers.periods)
  }

  towns = load_tables("office").towns
  today = helpers.date("2027-03-01")
  ledgers = towns.map(town => {
    file = records.File { id: "Ä-1", title: town.name }
    files = [decisions.Entry.of(file)]
    var ledger = Ledger {
      lists: [decisions.DisposalList { number: 1, written: today, files, state: :signed(today) }],
    }

    for choice in [decisions.Choice.approve, :extend(today), :keep_permanently] {
      ledger.record(file, choice, today)
    }

    _ = ledger.take_back(file, today)
    ledger
  })

  for at, town in towns { save_ledger("office", town, ledgers[at]) }
  expect load_ledgers("office", towns) == ledgers
}

test "decisions that were saved before certificates and strikes have nothing destroyed or struck" {
  write_sample()
  io.make_folders("office/decisions")
  io.save(
    "office/decisions/Ashby.json",
    `{"decisions":{},"lists":[{"number":1,"written":"2027-01-07","files":[{"key":"ex-4","title":"Photos"}],"state":{"signed":"2027-01-07"}}]}`,
  )
  ledger = load_ledgers("office", load_tables("office").towns)[0]
  expect ledger.lists[0].state is :signed(_) and ledger.certificates.is_empty()
  expect ledger.lists[0].files.size == 1 and ledger.lists[0].struck.is_empty()
}
