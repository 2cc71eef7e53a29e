// Compares the office, from its CSV files to the sheet that it writes, with a plain model of the
// spec. The model counts in whole years: every event is on June 30, and today is always March 1.
import io
import system { FakeDisk }
import time { Date }
import ./decisions { Choice }
import ./helpers { file_headings, hold_headings, periods }
import ./office { Office, Place }

with Fs, Disk, FileInfo, FileControl = FakeDisk.new()

const file_count = 4
const no_end = 9999

type Id = Int where 0 <= it < file_count

table When | year: Int | cell: Str {
  long_ago | 2001      | "2001-06-30"
  earlier  | 2010      | "2010-06-30"
  lately   | 2024      | "2024-06-30"
  missing  | no_end    | ""
}

table Series | cell: Str {
  cases      | "C"
  permits    | "P"
  evidence   | "E"
  both       | "C;E"
  minutes    | "M"
}

type Row { series: Series, closed: When, permit_ends: When, case: Id?, needs: Id? }

type Step =
  | approve(Id)
  | approve_all
  | extend(Id)
  | keep(Id)
  | take_back(Id)
  | hold(Id)
  | need(Id, Id)
  | release_holds
  | next_year
  | write_list
  | sign_list

type Decided = approved_in(Int) | kept_through(Int)

type Model {
  rows: [Row; file_count],
  needs: List<(Id, Id)>,
  year: Int = 2027,
  holds: List<(Id, Int)> = [],  // Each has the year of its release.
  decided: List<List<Decided>> = List.filled(file_count, List<Decided>()),
  unsigned: List<Int> = [],
  gone: List<Int> = [],
}

fn Model.own_end(self, id: Int) -> Int {
  row = @rows[id]
  case_closed = if row.case is some(case) { @rows[case].closed.year } else { no_end }
  var end = match row.series {
    :cases => row.closed.year + 2
    :permits => max(row.permit_ends.year + 5, row.closed.year + 2)
    :evidence => case_closed + 3
    :both => max(row.closed.year + 2, case_closed + 3)
    :minutes => no_end
  }

  for (held, released) in @holds {
    if held == id or row.case == held { end = max(end, released) }
  }

  for decision in @decided[id] {
    if decision is :kept_through(year) { end = max(end, year) }
  }

  end
}

fn Model.end(self, id: Int) -> Int {
  var ends = List.filled_by(file_count, at => @own_end(at))
  for _ in 0..file_count {
    for (from, to) in @needs { ends[to] = max(ends[to], ends[from]) }
  }

  ends[id]
}

fn Model.is_approved(self, id: Int) -> Bool {
  @decided[id].any(decision => decision is :approved_in(year) and @end(id) < year)
}

fn Model.is_due(self, id: Int) -> Bool {
  @end(id) < @year and not @is_approved(id) and not @gone.has(id)
}

// Returns the most of these files that could be destroyed together.
fn Model.may_go(self, candidates: [Int]) -> List<Int> {
  var going = candidates.filter(id => @is_approved(id) and not @gone.has(id))
  for _ in 0..file_count {
    for (from, to) in @needs {
      if not going.has(from) and not @gone.has(from) { going.retain(id => id != to) }
    }
  }

  going
}

fn Model.write_tables(self) {
  var files = copy file_headings, holds = copy hold_headings
  for id, row in @rows {
    needs = @needs.filter(((from, _)) => from == id).map(((_, to)) => "F{to}").join(";")
    case = if row.case is some(case) { "F{case}" } else { "" }
    files.add(
      "Ashby,F{id},,{row.series.cell},,{row.closed.cell},{row.permit_ends.cell},{case},{needs}\n"
    )
  }

  for (id, released) in @holds {
    holds.add("Ashby,F{id},,Audit,{if released == no_end { "" } else { "{released}-06-30" }}\n")
  }

  io.make_folders("office/schedules")
  io.save("office/schedules/Ashby.csv", periods, durable: false)
  io.save("office/inventory.csv", files, durable: false)
  io.save("office/holds.csv", holds, durable: false)
}

fn day(year: Int, month: Int, day_of_month: Int) -> Date {
  Date.of(year, month, day_of_month) else panic("it's a date")
}

fn decide(edit model: Model, edit real: Office, id: Int, choice: Choice) {
  real.decide(Place { town: 0, at: id }, choice) catch _ {}
  if model.gone.has(id) { return }
  match choice {
    :approve => if model.is_due(id) { model.decided[id].push(:approved_in(model.year)) }
    :extend(last) => if not model.is_kept_through(id, last.year) {
      model.decided[id].push(:kept_through(last.year))
    }
    :keep_permanently => if not model.is_permanent(id) {
      model.decided[id].push(:kept_through(no_end))
    }
  }
}

fn Model.is_permanent(self, id: Int) -> Bool {
  @rows[id].series is :minutes or @decided[id].has(:kept_through(no_end))
}

fn Model.is_kept_through(self, id: Int, year: Int) -> Bool {
  @is_permanent(id) or year <= @own_end(id) < no_end
}

fn take_step(edit model: Model, edit real: Office, step: Step) {
  match step {
    :approve(id) => decide(edit model, edit real, id, :approve)
    :approve_all => for id in 0..file_count { decide(edit model, edit real, id, :approve) }
    :extend(id) => decide(edit model, edit real, id, :extend(day(model.year, 6, 30)))
    :keep(id) => decide(edit model, edit real, id, :keep_permanently)
    :take_back(id) => {
      _ = real.take_back(Place { town: 0, at: id }) catch _ {}
      if not model.gone.has(id) { _ = model.decided[id].pop() }
    }
    :hold(id) => model.holds.push((id, no_end))
    :need(from, to) => model.needs.push((from, to))
    :release_holds => for edit hold in model.holds { hold.1 = min(hold.1, model.year) }
    :next_year => model.year += 1
    :write_list => {
      model.unsigned = model.may_go(List.filled_by(file_count, id => id))
      list = real.write_list("Ashby") catch _ { none }
      sheet = if list is some(written) {
        io.read_text("office/lists/Ashby-{written.number}.txt")
      } else {
        ""
      }

      for id in 0..file_count { expect sheet.contains(". F{id}\n") == model.unsigned.has(id) }
    }
    :sign_list => {
      real.sign_list("Ashby", real.reviews[0].ledger.unsigned_list()?.number else 0) catch _ {}
      if model.may_go(model.unsigned) == model.unsigned {
        model.gone.append(replace(edit model.unsigned, []))
      }
    }
  }
}

test "the office agrees with a plain model" (rows: [Row; file_count], steps: List<Step>) {
  var model = Model { rows, needs: [] }
  for id, row in rows {
    if row.needs is some(needed) { model.needs.push((id, needed)) }
  }

  model.write_tables()
  var real = Office.open("office", day(model.year, 3, 1))
  start: List<Step> = [:approve_all, :write_list]
  for step in start + steps.first_items(25) + [:sign_list, :write_list] {
    take_step(edit model, edit real, step)
    model.write_tables()
    real = Office.open("office", day(model.year, 3, 1))
    review = real.reviews[0]
    for id, verdict in review.verdicts {
      end = model.end(id)
      expect review.datings[id].term.first_free_day()
        == if end < no_end { day(end, 7, 1) } else { none }
      expect (verdict is :due) == model.is_due(id)
        and (verdict is :signed_off) == model.gone.has(id)
    }
  }
}
