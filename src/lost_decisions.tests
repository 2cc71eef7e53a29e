// Noticing that a town's decisions have gone missing, or can't be read.
import io
import system { FakeDisk }
import ./cells { Mistakes }
import ./decisions { Ledger }
import ./helpers { three_files, write_ash, write_sample }
import ./office { Office }
import ./office_helpers { listed, mistakes_at_start, open_folder, open_sample, place_of }
import ./screen_helpers { Screen, right, to_lists }

with Fs, Disk, FileInfo, FileControl = FakeDisk.new()

fn Office.is_permanent(self, id: Str) -> Bool {
  @reviews[0].datings[place_of(self, id).at].own is :forever
}

type Saver = this_program | an_older_program | another_computer | until_a_power_cut(changes: Int)

// Keeps F1 permanently, and returns an office that's open on the folder.
fn kept_by(saver: Saver) -> Office {
  write_ash(three_files)
  var office = open_folder()
  match saver {
    :this_program => office.decide(place_of(office, "F1"), :keep_permanently)
    :an_older_program => {
      io.make_folders("office/decisions")
      io.save(
        "office/decisions/Ash.json",
        `{"decisions":{"f1":[{"on":"2027-01-01","title":"Box","choice":"keep_permanently"}]}}`,
      )
      office = open_folder()
    }
    :another_computer => {
      var other = copy office
      other.decide(place_of(other, "F1"), :keep_permanently)
    }
    :until_a_power_cut(changes) => {
      Disk.power_loss_after = changes
      office.decide(place_of(office, "F1"), :keep_permanently) catch _ {}
      Disk.restart(changes)

      // A first decision that was cut short mustn't look like a loss.
      office = open_folder()
      if not office.is_permanent("F1") { office.decide(place_of(office, "F1"), :keep_permanently) }
    }
  }

  office
}

type Loss = the_file | the_folder | the_file_in_a_rename

test "a town's lost decisions aren't read as no decisions" {
  write_ash(three_files)
  var office = open_folder()
  office.decide(place_of(office, "F1"), :keep_permanently)
  io.rename("office/decisions", "moved")
  for _ in 0..2 {
    expect open_folder() fails Mistakes { lines }
      and lines.size == 1
      and lines[0].starts_with("decisions/Ash.json: ")
  }

  io.rename("moved", "office/decisions")
  expect open_folder().is_permanent("F1")
  io.save("office/schedules/Oak.csv", helpers.periods)
  expect open_folder().reviews.size == 2
}

test "however decisions were saved and then lost, nothing loads without them" {
  savers = [Saver.this_program, :an_older_program, :another_computer]
    + List.filled_by(20, changes => Saver.until_a_power_cut(changes))
  var office = kept_by(each(savers))
  match each(Loss.all) {
    :the_file => io.remove("office/decisions/Ash.json")
    :the_folder => io.remove_tree("office/decisions")
    :the_file_in_a_rename => {
      io.remove("office/decisions/Ash.json")
      io.rename("office/schedules/Ash.csv", "office/schedules/ASH.csv")
    }
  }

  // A later save mustn't hide the loss.
  if each(false, true) {
    office.decide(place_of(office, "F2"), :approve) catch _ {}
  }

  office.reload() catch mistakes {
    expect mistakes.lines[0].starts_with("decisions/Ash.json: ")
    return
  }

  expect office.is_permanent("F1")
}

test "wherever the disk fails in a first decision, its loss is noticed or I'm warned" {
  write_ash(three_files)
  var office = open_folder()
  Fs.failing_changes = [each(0..20)]
  office.decide(place_of(office, "F1"), :keep_permanently) catch _ {}
  Fs.failing_changes = []
  io.remove_tree("office/decisions")
  if not office.is_permanent("F1") {
    office.reload()
  } else if office.warning is none {
    expect office.reload() fails Mistakes { .. }
  }
}

test "decisions whose file has gone are saved again with the next one" {
  var office = open_sample(["EX-4"])
  io.remove_tree("office/decisions")
  office.decide(place_of(office, "LC-4"), :approve)
  office.reload()
  expect listed(edit office) == ["lc-4", "ex-4"]
}

test "a town can be started afresh, renamed or retired, as README.md says" {
  var office = kept_by(:this_program)
  match each("afresh", "renamed", "retired") {
    "afresh" => io.remove("office/decisions/Ash.json")
    "renamed" => {
      io.rename("office/schedules/Ash.csv", "office/schedules/Oak.csv")
      io.save("office/inventory.csv", helpers.file_headings + three_files.replace("Ash", "Oak"))
      io.rename("office/decisions/Ash.json", "office/decisions/Oak.json")
    }
    else => {
      write_ash("")
      io.rename("office/schedules/Ash.csv", "office/schedules/Elm.csv")
      io.remove("office/decisions/Ash.json")
    }
  }

  expect office.reload() fails Mistakes {
    lines: [
      "decisions/Ash.json: it's missing, so restore it from a backup. To start Ash afresh on purpose, or if it's been renamed or retired, delete has-decisions/Ash.txt",
    ],
  }

  io.remove("office/has-decisions/Ash.txt")
  office.reload()
  is_renamed = office.reviews[0].town.name == "Oak"
  expect (office.reviews[0].ledger != Ledger {}) == is_renamed
  expect io.exists("office/has-decisions/Oak.txt") == is_renamed
}

test "while a town's decisions are missing, no list is written" {
  write_ash(three_files)
  var screen = Screen(open_folder())
  _ = screen.press("pa" + to_lists)
  io.remove_tree("office/decisions")
  expect screen.press(each("r", "w")).contains("decisions/Ash.json: it's missing")
  expect screen.statuses() == [:permanent, :ready, :due] and not io.exists("office/lists")
}

test "a folder whose markers can't be written opens with a warning, until they can" {
  write_ash(three_files)
  var screen = Screen(open_folder())
  _ = screen.press("p")
  io.remove_tree("office/has-decisions")
  Fs.free_bytes = 0
  screen = Screen(open_folder())
  expect screen.press(right).contains("Can't write has-decisions/Ash.txt")
  Fs.free_bytes = 1_000_000
  expect not screen.press("r").contains("Can't write") and io.exists("office/has-decisions/Ash.txt")
}

test "decisions that can't be read, or have lost their town, aren't taken for none" {
  write_sample()
  io.make_folders("office/decisions")
  io.save("office/decisions/Ashby.json", each("", "\{", `{"newer":1}`))
  io.save("office/decisions/Brook.json", "\{}")
  [damaged, lost] = mistakes_at_start() else panic("both are reported")
  expect damaged.starts_with("decisions/Ashby.json: ")
  expect lost == "decisions/Brook.json: no table in schedules/ has this name"
}

test "a folder of decisions or markers that can't be opened isn't taken for an empty one" {
  write_sample()
  name = each("decisions", "has-decisions")
  io.save("office/{name}", "a file in its place")
  [mistake] = mistakes_at_start() else panic("it's reported")
  expect mistake.starts_with("{name}/: ")
}
