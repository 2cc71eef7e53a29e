import system { FakeDisk }
import ./helpers { write_sample }
import ./office_helpers { mistakes_at_start }

with Fs, Disk, FileInfo, FileControl = FakeDisk.new()

test "each table in schedules/ is a town, and a spreadsheet's lock files aren't" {
  write_sample()
  for name in ["~$Ashby.csv", ".~lock.Ashby.csv", "notes.txt"] {
    io.save("office/schedules/{name}", "junk")
  }

  expect load_tables("office").towns.map(town => town.name) == ["Ashby", "Brookfield"]
  expect mistakes_at_start().is_empty()
}

test "each of many towns gets back its own decisions and lists" {
  write_sample()
  for name in ["Ash", "Ashby-1", "St. Mary's", "Évry"] {
    io.save("office/schedules/{name}.csv", helpers.periods)
  }

  towns = load_tables("office").towns
  today = helpers.date("2027-03-01")
  ledgers = towns.map(town => {
    file = records.File { id: "Ä-1", title: town.name }
    files = [decisions.Entry.of(file)]
    var ledger = Ledger {
      lists: [decisions.DisposalList { number: 1, written: today, files, state: :signed(today) }],
    }

    for choice in [decisions.Choice.approve, :extend(today), :keep_permanently] {
      ledger.record(file, choice, today)
    }

    _ = ledger.take_back(file, today)
    ledger
  })

  for at, town in towns { save_ledger("office", town, ledgers[at]) }
  expect load_ledgers("office", towns) == ledgers
}

test "decisions that were saved before certificates and strikes have nothing destroyed or struck" {
  write_sample()
  io.make_folders("office/decisions")
  io.save(
    "office/decisions/Ashby.json",
    `{"decisions":{},"lists":[{"number":1,"written":"2027-01-07","files":[{"key":"ex-4","title":"Photos"}],"state":{"signed":"2027-01-07"}}]}`,
  )
  ledger = load_ledgers("office", load_tables("office").towns)[0]
  expect ledger.lists[0].state is :signed(_) and ledger.certificates.is_empty()
  expect ledger.lists[0].files.size == 1 and ledger.lists[0].struck.is_empty()
}
