// Compares the office, from its CSV files to the sheets that it writes, with a plain model of the
// spec. The model has its own calendar, in which a day is a number such as 20270301.
import io
import system { FakeDisk }
import time { Date }
import ./cells { Mistakes }
import ./decisions { Choice }
import ./explain
import ./helpers { file_headings, hold_headings }
import ./office { Office, Place, Scope, recall_warning }
import ./review { Review }
import ./sheet
import ./terms { Term }

with Fs, Disk, FileInfo, FileControl = FakeDisk.new()

const file_count = 4
const unknown = 100_000_000
const forever = unknown + 1

fn days_in(year: Int, month: Int) -> Int {
  is_leap = year % 4 == 0 and (year % 100 != 0 or year % 400 == 0)
  [31, if is_leap { 29 } else { 28 }, 31, 30, 31, 30, 31, 31, 30, 31, 30, 31][month - 1]
}

fn months_after(start: Int, count: Int) -> Int {
  if start == unknown { return unknown }
  months = start / 10_000 * 12 + start / 100 % 100 - 1 + count
  (year, month) = (months / 12, months % 12 + 1)
  year * 10_000 + month * 100 + min(start % 100, days_in(year, month))
}

fn days_after(start: Int, count: Int) -> Int {
  if start == unknown { return unknown }
  var day = start
  for _ in 0..count {
    is_last = day % 100 == days_in(day / 10_000, day / 100 % 100)
    day = if is_last { months_after(day - day % 100 + 1, 1) } else { day + 1 }
  }

  day
}

fn as_date(day: Int) -> Date {
  Date.of(day / 10_000, day / 100 % 100, day % 100) else panic("{day} is a date")
}

fn cell(day: Int) -> Text {
  if day == unknown { "" } else { "{as_date(day)}" }
}

type Id = Int where 0 <= it < file_count
type TownName = ashby | brook
type Series = c | p | e | m

// From the last three, some periods end on the test's first day or the next.
table When | day: Int {
  long_ago | 2001_06_30
  earlier  | 2010_12_31
  missing  | unknown
  leap_day | 2024_02_29
  august   | 2025_08_31
  december | 2026_12_01
}

// The towns have the same series and file numbers, so that mixing them up shows.
const ashby_periods = """
  series,title,keep,after
  C,,18 months,closed
  P,,5 years,permit ends
  P,,2 years,closed
  E,,3 years,case closes
  M,,permanent,
  """

const brook_periods = """
  series,title,keep,after
  C,,3 years,closed
  P,,90 days,permit ends
  E,,1 month,case closes
  E,,45 days,opened
  """

type Row {
  series: Series,
  second_series: Series?,
  lacks_opened: Bool,
  closed: When,
  permit_ends: When,
  case: Id?,
  second_case: Id?,
  needs: Id?,
}

type Decided = approved(on: Int, title: Text) | kept_through(Int, title: Text)

type File {
  title: Text = "Box",
  is_present: Bool = true,
  series: List<Series>,
  opened: Int,
  closed: Int,
  permit_ends: Int,
  cases: List<Id>,
  needs: List<Id>,
  decided: List<Decided> = [],
  signed_on: Map<Text, Int> = Map(),  // By title.
  destroyed: List<Text> = [],         // The titles under which it was destroyed.
  strikes: List<(Int, Int)> = [],     // Each list that it was struck from, and the day.
}

fn File.of(row: Row) -> File {
  File {
    series: [some(row.series), row.second_series].filter_map(each => each),
    opened: if row.lacks_opened { unknown } else { 1999_01_31 },
    closed: row.closed.day,
    permit_ends: row.permit_ends.day,
    cases: [row.case, row.second_case].filter_map(each => each),
    needs: [row.needs].filter_map(each => each),
  }
}

// With no files and no series, it's on the whole town.
type Hold { files: List<Id> = [], series: List<Series> = [], released: Int = unknown }

type Town {
  name: TownName,
  files: List<File>,
  holds: List<Hold> = [],
  unsigned: List<(Int, Text)> = [],  // The number and title of each file on the list that's out.
  // The numbers of the lists that the town may have, and hasn't signed.
  unanswered: List<Int> = [],
  certificates: List<Text> = [],  // Each sheet, as it was first written.
}

fn Town.ids(self) -> List<Int> {
  List.filled_by(file_count, id => Int(id)).filter(id => @files[id].is_present)
}

fn Town.period_ends(self, id: Int, series: Series) -> List<Int> {
  file = @files[id]
  var closings = file.cases.map(case => @files[case].closed)
  if closings.is_empty() { closings.push(unknown) }
  match (@name, series) {
    (:ashby, :c) => [months_after(file.closed, 18)]
    (:ashby, :p) => [months_after(file.permit_ends, 60), months_after(file.closed, 24)]
    (:ashby, :e) => closings.map(closed => months_after(closed, 36))
    (:ashby, :m) => [forever]
    (:brook, :c) => [months_after(file.closed, 36)]
    (:brook, :p) => [days_after(file.permit_ends, 90)]
    (:brook, :e) => closings.map(closed => months_after(closed, 1)) + [days_after(file.opened, 45)]
    (:brook, :m) => [unknown]
  }
}

fn Town.is_named(self, hold: Hold, id: Int) -> Bool {
  (hold.files.is_empty() and hold.series.is_empty())
    or hold.files.any(held => held == id)
    or hold.series.any(series => @files[id].series.has(series))
}

// Looks along chains of up to `steps` cases.
fn Town.is_covered(self, hold: Hold, id: Int, steps: Int) -> Bool {
  @is_named(hold, id)
    or (steps > 0 and @files[id].cases.any(case => @is_covered(hold, case, steps - 1)))
}

fn Town.hold_ends(self, id: Int) -> List<Int> {
  @holds.filter(hold => @is_covered(hold, id, file_count)).map(hold => hold.released)
}

// The last day of each of the file's periods, holds and extensions.
fn Town.own_ends(self, id: Int) -> List<Int> {
  file = @files[id]
  file.series.flat_map(series => @period_ends(id, series))
    + @hold_ends(id)
    + file.decided.filter_map(each => if each is :kept_through(day, _) { day } else { none })
}

fn Town.ends(self) -> List<Int> {
  var ends = List.filled_by(file_count, id => @own_ends(id).max() else unknown)
  for _ in 0..file_count {
    for from in @ids() {
      for to in @files[from].needs { ends[to] = max(ends[to], ends[from]) }
    }
  }

  ends
}

fn File.is_signed(self) -> Bool { @signed_on.has(@title) }

fn File.is_destroyed(self) -> Bool { @destroyed.has(@title) }

type Stage = stays | due | approved | signed

fn File.stage(self, end: Int, today: Int) -> Stage {
  if @is_signed() { return :signed }
  if today <= end { return :stays }
  is_approved = @decided.any(each => each is :approved(on, title) and end < on and title == @title)
  if is_approved { :approved } else { :due }
}

// Whether a file is kept for a reason of its own, which can be that nobody has signed for it.
fn Town.is_kept(self, id: Int, today: Int) -> Bool {
  file = @files[id]
  signed = file.signed_on.get(file.title) else return true
  @own_ends(id).any(end => today <= end)
    or file.series.flat_map(series => @period_ends(id, series)).any(end => signed <= end)
}

// Returns the files that would still be kept if these were signed for.
fn Town.kept_without(self, going: [Int], today: Int) -> List<Int> {
  var kept = @ids().filter(id => not going.has(id) and @is_kept(id, today))
  for _ in 0..file_count {
    for from in copy kept {
      for to in @files[from].needs { kept.push_unique(to) }
    }
  }

  kept
}

// Returns the most of these files that could be destroyed together.
fn Town.may_go(self, candidates: [Int], today: Int) -> List<Int> {
  ends = @ends()
  approved = candidates.filter(id => @files[id].stage(ends[id], today) is :approved)
  kept = @kept_without(approved, today)
  approved.filter(id => not kept.has(id))
}

fn Town.may_sign_for(self, entries: [(Int, Text)], today: Int) -> Bool {
  listed = entries.map(((id, _)) => id)
  entries.all(((id, title)) => @files[id].is_present and @files[id].title == title)
    and @may_go(listed, today) == listed
}

fn Town.must_recall(self, today: Int) -> Bool { not @may_sign_for(@unsigned, today) }

fn Town.accepts(self, id: Int, decision: Decided, today: Int) -> Bool {
  if @files[id].is_destroyed() { return false }
  stage = @files[id].stage(@ends()[id], today)
  :kept_through(last, _) = decision else return stage is :due
  @own_ends(id).all(end => end < last or end == unknown)
}

fn File.can_take_back(self) -> Bool {
  not @is_destroyed() and match @decided.last() else return false {
    :approved(_, title) => not @is_signed() and not @signed_on.has(title)
    :kept_through(_, title) => not @destroyed.has(title)
  }
}

// Looks along chains of up to `steps` needs.
fn Town.is_needed_by(self, id: Int, other: Int, steps: Int) -> Bool {
  steps > 0 and @files[other].needs.any(next => next == id or @is_needed_by(id, next, steps - 1))
}

// Returns the files that d takes, for the town or for one file.
fn Town.may_destroy(self, only: Id?, today: Int) -> List<Int> {
  kept = @kept_without([], today)
  remaining = @ids().filter(id => not @files[id].is_destroyed())
  signed_off = remaining.filter(id => not kept.has(id))
  one = only else return signed_off
  is_needed = remaining.any(other => other != one and @is_needed_by(one, other, file_count))
  signed_off.filter(id => id == one and not is_needed)
}

// The links and holds that name a file have to go with it.
fn Town.remove(edit self, id: Id) {
  @files[id].is_present = false
  for edit file in @files {
    file.cases.retain(case => case != id)
    file.needs.retain(needed => needed != id)
  }

  @holds.retain(hold => not hold.files.has(id))
}

fn numbers(ids: [Id]) -> Text { ids.map(id => "F{id}").join(";") }

fn names(series: [Series]) -> Text { series.map(each => each.name).join(";") }

type World {
  towns: List<Town>,
  today: Int = 2027_02_28,
  is_reversed: Bool = false,  // Whether the tables have their rows in the opposite order.
}

fn World.write_tables(self) {
  var files = List<Text>(), holds = List<Text>()
  for id in 0..file_count {
    for town in @towns {
      file = town.files[id]
      if not file.is_present { continue }
      dates = [file.opened, file.closed, file.permit_ends].map(day => cell(day)).join(",")
      links = "{numbers(file.cases)},{numbers(file.needs)}"
      files.push("{town.name},F{id},{file.title},{names(file.series)},{dates},{links}\n")
    }
  }

  for town in @towns {
    for hold in town.holds {
      holds.push("{town.name},{numbers(hold.files)},{names(hold.series)},,{cell(hold.released)}\n")
    }
  }

  if @is_reversed {
    files.reverse()
    holds.reverse()
  }

  io.save("office/inventory.csv", file_headings + files.join(""), durable: false)
  io.save("office/holds.csv", hold_headings + holds.join(""), durable: false)
}

fn position(review: Review, id: Int) -> Size {
  review.town.files.find_where(file => file.id == "F{id}") else panic("F{id} was loaded")
}

fn as_term(end: Int) -> Term {
  if end == forever { :forever } else if end == unknown { :undated } else { :through(as_date(end)) }
}

fn World.compare(self, real: Office) {
  for at, town in @towns {
    review = real.reviews[at]
    (ends, ready) = (town.ends(), town.may_go(town.ids(), @today))
    kept = town.kept_without([], @today)
    expect review.town.files.size == town.ids().size
    expect (recall_warning(review) is not none) == town.must_recall(@today)
    for id in town.ids() {
      found = position(review, id)
      expect review.datings[found].term == as_term(ends[id])

      // A missing date or an open hold would hide a second hold that was lost.
      expect Set.of(review.town.files[found].holds.map(hold => hold.term().rank()))
        == Set.of(town.hold_ends(id).map(end => as_term(end).rank()))
      stage: Stage = match review.verdicts[found] {
        :stays => :stays
        :due => :due
        :ready | :waits_for(_) => :approved
        :signed_kept | :signed_needed | :signed_off => :signed
      }

      expect stage == town.files[id].stage(ends[id], @today)
      expect (review.verdicts[found] is :ready) == ready.has(id)
      status = review.status(found)
      expect (status is :signed_off | :destroyed) == not kept.has(id)
      expect (status is :destroyed | :wanted) == town.files[id].is_destroyed()
      strikes = explain.strikes_text(review, found) else ""
      expect strikes.count("from list") == town.files[id].strikes.size
      for (list, day) in town.files[id].strikes {
        expect strikes.contains("from list {list} on {as_date(day)}")
      }
    }

    expect review.ledger.certificates.map(each => sheet.certificate_text(each)) == town.certificates
  }
}

type Span = a_day | a_month | a_year

fn Span.after(self, start: Int) -> Int {
  match self {
    :a_day => days_after(start, 1)
    :a_month => months_after(start, 1)
    :a_year => months_after(start, 12)
  }
}

// What the officer does in the program.
type Action =
  | approve(Id)
  | approve_all
  | extend(Id, Span)
  | keep(Id)
  | take_back(Id)
  | write_list
  | sign_list
  | strike(Id, Id?)
  | destroy(Id?)

// What she does to a town's rows in the tables.
type Edit =
  | hold_files(Id, Id?)
  | hold_series(Series, Series?, Id?)
  | hold_town
  | release_holds
  | delete_hold
  | need(Id, Id)
  | close(Id, When)
  | retitle(Id)
  | remove(Id)
  | put_back(Id)

type Step = act(TownName, Action) | change(TownName, Edit) | wait(Span) | reverse_rows

fn Town.change(edit self, change: Edit, today: Int) {
  match change {
    :hold_files(first, second) => @add_hold([first, second else first], [])
    :hold_series(first, second, file) =>
      @add_hold([file].filter_map(id => id), [first, second else first])
    :hold_town => @add_hold([], [])
    :release_holds => for edit hold in @holds { hold.released = min(hold.released, today) }
    :delete_hold => _ = @holds.pop()
    :need(from, to) => if @files[to].is_present { @files[from].needs.push(to) }
    :close(id, when) => @files[id].closed = when.day
    :retitle(id) => @files[id].title = if @files[id].title == "Box" { "Crate" } else { "Box" }
    :remove(id) => @remove(id)
    :put_back(id) => @files[id].is_present = true
  }
}

// A hold on a file or a series that the town lacks is a mistake, which mistakes.tests covers.
fn Town.add_hold(edit self, files: [Id], series: [Series]) {
  if files.any(id => not @files[id].is_present) or (@name is :brook and series.has(:m)) { return }
  @holds.push(Hold { files, series })
}

fn Town.place(self, real: Office, id: Int) -> Place {
  Place { town: Int(@name), at: position(real.reviews[Int(@name)], id) }
}

fn Town.decide(edit self, edit real: Office, id: Int, decision: Decided, today: Int) {
  if not @files[id].is_present { return }
  choice: Choice = match decision {
    :approved(_, _) => :approve
    :kept_through(last, _) => if last == forever {
      :keep_permanently
    } else {
      :extend(as_date(last))
    }
  }

  var is_accepted = true
  real.decide(@place(real, id), choice) catch _ { is_accepted = false }
  expect is_accepted == @accepts(id, decision, today)
  if is_accepted { @files[id].decided.push(decision) }
}

fn files_on(page: Str) -> List<Text> {
  page.lines().filter_map(line => line.cut_text(". F").1).map(rest => "{rest}").sorted()
}

fn Town.destroy(edit self, edit real: Office, only: Id?, today: Int) {
  if only is some(id) and not @files[id].is_present { return }
  scope: Scope = if only is some(id) { Scope.of(real.file(@place(real, id))) } else { :whole_town }
  taken = @may_destroy(only, today)
  _ = real.record_destruction(real.offer_destruction(@name.name, scope), "Fire", "Al") catch _ {}
  path: Path = "office/certificates/{@name}-{@certificates.size + 1}.txt"
  expect io.exists(path) == not taken.is_empty()
  if taken.is_empty() { return }

  page = io.read_text(path)
  expect files_on(page) == taken.map(id => "{id} ({@files[id].title})")
  expect page.contains("Destroyed:  {as_date(today)}")
  for id in taken {
    edit file = @files[id]
    expect page.cut_text(". F{id}").1?.lines().get(1) is some(line)
      and line.ends_with("signed on {as_date(file.signed_on[file.title])}.")
    file.destroyed.push(file.title)
  }

  @certificates.push(page)
}

fn Town.write_list(edit self, edit real: Office, today: Int) {
  @unsigned = @may_go(@ids(), today).map(id => (id, @files[id].title))
  list = real.write_list(@name.name) catch _ { none }
  page = if list is some(written) {
    io.read_text("office/lists/{@name}-{written.number}.txt")
  } else {
    ""
  }

  expect files_on(page) == @unsigned.map(((id, title)) => "{id} ({title})")

  written = list else return
  replaced = page.cut_text("This replaces").1?.cut_text("which").0 else ""
  expect replaced.words().filter_map(word => word.trim_suffix(",").to_int()) == @unanswered
  @unanswered.push(written.number)
}

fn Town.waiting_number(self, real: Office) -> Size {
  real.reviews[Int(@name)].ledger.unsigned_list()?.number else 0
}

fn Town.sign_for(edit self, entries: [(Int, Text)], today: Int) {
  for (id, title) in entries { @files[id].signed_on[title] = today }
  (@unsigned, @unanswered) = ([], [])
}

fn Town.strike(edit self, edit real: Office, struck: [Id], today: Int) {
  number = @waiting_number(real)
  rest = @unsigned.filter(((id, _)) => not struck.any(each => each == id))
  var is_accepted = true
  real.sign_list(@name.name, number, struck.map(id => "F{id}")) catch _ { is_accepted = false }

  are_listed = struck.all(id => @unsigned.any(((listed, _)) => listed == id))
  expect is_accepted == (are_listed and not rest.is_empty() and @may_sign_for(rest, today))
  if not is_accepted { return }

  @sign_for(rest, today)
  for id in Set.of(struck) {
    edit file = @files[id]
    file.strikes.push((number, today))
    file.decided.retain(
      each => each is not :approved(_, _)
        or each is :approved(_, title) and file.signed_on.has(title)
    )
  }
}

fn Town.act(edit self, edit real: Office, action: Action, today: Int) {
  match action {
    :approve(id) => @decide(edit real, id, :approved(today, @files[id].title), today)
    :approve_all => for id in 0..file_count { @act(edit real, :approve(id), today) }
    :extend(id, span) =>
      @decide(edit real, id, :kept_through(span.after(today), @files[id].title), today)
    :keep(id) => @decide(edit real, id, :kept_through(forever, @files[id].title), today)
    :take_back(id) => if @files[id].is_present {
      _ = real.take_back(@place(real, id)) catch _ {}
      if @files[id].can_take_back() { _ = @files[id].decided.pop() }
    }
    :write_list => @write_list(edit real, today)
    :destroy(only) => @destroy(edit real, only, today)
    :sign_list => {
      real.sign_list(@name.name, @waiting_number(real)) catch _ {}
      if @must_recall(today) or @unsigned.is_empty() { return }
      @sign_for(@unsigned, today)
    }
    :strike(first, second) => @strike(edit real, [first, second else first], today)
  }
}

// Nothing loads without the row of a file that a decision keeps, so she puts it straight back.
fn World.lose_kept_row(self, edit real: Office, name: TownName, id: Id, title: Text) {
  var without = copy self
  without.towns[Int(name)].remove(id)
  without.write_tables()
  expect real.reload() fails Mistakes { lines }
    and lines.size == 1
    and lines[0].contains("{name} no longer has F{id} ({title})")
  @write_tables()
}

// Returns the title under which the file was last extended or kept, if that lasts through today.
fn File.kept_as(self, today: Int) -> Text? {
  titles = @decided.filter_map(each => {
    if each is :kept_through(last, title) and today <= last { title } else { none }
  })

  titles.last()
}

fn World.take_step(edit self, edit real: Office, step: Step) {
  match step {
    :change(town, :remove(id)) if @towns[Int(town)].files[id].kept_as(@today) is some(title) =>
      @lose_kept_row(edit real, town, id, title)
    :act(town, action) => @towns[Int(town)].act(edit real, action, @today)
    :change(town, change) => @towns[Int(town)].change(change, @today)
    :reverse_rows => @is_reversed = not @is_reversed
    :wait(span) => {
      @today = span.after(@today)
      real.move_to(as_date(@today))
    }
  }

  // The office has to be right both as the step left it, and as it's read back from the disk.
  if step is :change(_, _) | :reverse_rows { @write_tables() } else { @compare(real) }
  real.reload()
  @compare(real)
}

fn in_each_town(actions: [Action]) -> List<Step> {
  actions.flat_map(action => TownName.all.map(town => Step.act(town, action)))
}

fn compare_steps(rows: [[Row; file_count]; 2], steps: [Step]) {
  io.make_folders("office/schedules")
  io.save("office/schedules/ashby.csv", ashby_periods)
  io.save("office/schedules/brook.csv", brook_periods)
  towns = TownName.all.map(name => Town { name, files: rows[Int(name)].map(row => File.of(row)) })
  var world = World { towns }
  world.write_tables()
  var real = Office.open("office", as_date(world.today))
  for step in steps { world.take_step(edit real, step) }
}

test "the office agrees with a plain model" (rows: [[Row; file_count]; 2], steps: List<Step>) {
  set_time_limit(120s)
  start = in_each_town([:approve_all, :write_list])
  finish = in_each_town([:sign_list, :approve_all, :write_list, :write_list, :write_list])
  compare_steps(rows, start + steps.first_items(25) + finish)
}

// Few generated rows are ever signed for, so these are all due, and only their links vary.
fn due_rows(links: [(Id?, Id?); file_count]) -> [[Row; file_count]; 2] {
  due = Row {
    series: :c,
    second_series: none,
    lacks_opened: false,
    closed: :long_ago,
    permit_ends: :missing,
    case: none,
    second_case: none,
    needs: none,
  }

  var rows = [due; file_count]
  for id, (case, needs) in links { rows[id] = Row { ..due, case, needs } }
  [rows, rows]
}

test "it agrees once files are signed for and destroyed" (
  links: [(Id?, Id?); file_count],
  first: Id,
  steps: List<Step>,
) {
  set_time_limit(120s)
  start = in_each_town([:approve_all, :write_list, :sign_list, :destroy(first)])
  compare_steps(due_rows(links), start + steps.first_items(25) + in_each_town([:destroy(none)]))
}

test "it agrees when files are struck, whatever comes before and after" (
  links: [(Id?, Id?); file_count],
  struck: (Id, Id?),
  before: List<Step>,
  after: List<Step>,
) {
  set_time_limit(120s)
  steps = in_each_town([:approve_all, :write_list])
    + before.first_items(4)
    + in_each_town([:strike(struck.0, struck.1)])
    + after.first_items(12)
    + in_each_town([:take_back(struck.0), :write_list, :approve_all, :write_list, :sign_list])
  compare_steps(due_rows(links), steps + in_each_town([:destroy(none)]))
}

// Drawn steps seldom remove the very file that they've decided.
test "it agrees on which decisions may lose their rows" {
  decisions = [Action.approve(0), :extend(0, :a_day), :keep(0), :take_back(0)]
  between = each(Step.wait(:a_day), :wait(:a_month), :change(:ashby, :retitle(0)))
  steps = [Step.act(:ashby, each(decisions)), between, :act(:ashby, each(decisions))]
  removals = TownName.all.map(town => Step.change(town, :remove(0)))
  compare_steps(due_rows([(none, none); file_count]), steps + removals)
}
