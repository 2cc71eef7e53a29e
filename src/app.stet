// The state of the interface, and what the officer can do with it.
import time { Date }
import unicode
import ./cells { Mistakes }
import ./decisions { Choice }
import ./folder
import ./office { Office, Place, Refused, recall_warning }
import ./records { File }
import ./review { Verdict }

pub table Tab | title: Str   | if_empty: Str {
  due         | "Due"        | "Nothing is waiting for a decision."
  approved    | "Approved"   | "Nothing is approved."
  staying     | "Staying"    | "Nothing is staying."
  signed_off  | "Signed off" | "No town has signed a list yet."
  lists       | "Lists"      | ""  // This has a row for each town, and not for each file.
}

table tab_for(verdict: Verdict) -> Tab {
  :due                    => :due
  :ready or :waits_for(_) => :approved
  :signed_kept or :signed_needed or :signed_off => :signed_off
  :stays                  => :staying
}

pub type Dialog =
  | help
  | find
  | reasons(Place)
  | extend(Place)
  | extend_to_date(Place)
  | mistakes(List<Text>)
  | replace_list(town: Size)
  | sign_list(town: Size)

pub type Notice = done(Text) | problem(Text)

pub type App {
  pub readonly office: Office,
  pub readonly tab: Tab = :due,
  pub readonly rows: List<Place> = [],
  pub readonly recalls: Map<Size, Text> = Map(),  // By town, for lists that are out of date.
  pub selected_town: Size = 0,
  pub readonly selected: Size = 0,
  pub just_decided: Size? = none,  // The row that the last key made a decision about.
  pub dialog: Dialog? = none,
  pub typed: Text = "",  // What's in the input of the dialog that's open.
  pub readonly search: Text = "",
  pub readonly only_town: Text? = none,
  pub notice: Notice? = none,
  counts: Map<Tab, Int> = Map(),
}

pub fn App.new(take office: Office) -> App {
  var app = App { office }
  app.open_tab(:due)
  app
}

pub fn App.count(self, tab: Tab) -> Int { @counts.get(tab) else 0 }

pub fn App.current(self) -> Place? { @rows.get(@selected) }

pub fn App.select(edit self, row: Size) {
  if row != @selected { (@selected, @just_decided) = (row, none) }
}

fn matches(file: File, search_key: Str) -> Bool {
  file.key().contains(search_key)
    or unicode.name_key(file.title).contains(search_key)
    or file.rules.any(rule => unicode.name_key(rule.series) == search_key)
}

pub fn App.is_filtered(self) -> Bool { not @search.is_empty() or @only_town is not none }

pub fn App.find(edit self, search: Str) {
  (@search, @dialog) = (cells.tidy(search), none)
  @open_tab(@tab)

  // The officer needn't know which tab her file is in.
  if @rows.is_empty() and Tab.all.first_where(tab => @count(tab) > 0) is some(tab) {
    @open_tab(tab)
  }
}

// Goes through the towns one at a time, and then back to all of them.
pub fn App.next_town(edit self) {
  shown = @office.reviews.find_where(review => @only_town == review.town.name)
  next = if shown is some(town) { town + 1 } else { 0 }
  @only_town = @office.reviews.get(next)?.town.name
  @open_tab(@tab)
}

pub fn App.show_all(edit self) {
  (@search, @only_town) = ("", none)
  @open_tab(@tab)
}

// Sorts the files that pass the filter into tabs, and returns those of the tab that's open.
fn App.recount(edit self) -> List<Place> {
  search_key = unicode.name_key(@search)
  var places = List<Place>()
  @counts = Map()
  @recalls = Map()
  for town, review in @office.reviews {
    if recall_warning(review) is some(warning) { @recalls[town] = warning }
    if @only_town is some(name) and name != review.town.name { continue }
    for at, verdict in review.verdicts {
      if not search_key.is_empty() and not matches(review.town.files[at], search_key) { continue }
      tab = tab_for(verdict)
      @counts.increment(tab)
      if tab == @tab { places.push(Place { town, at }) }
    }
  }

  places
}

// Gives a row to each file of the open tab that has none, the earliest date first.
fn App.add_missing_rows(edit self) {
  shown = Set.of(@rows)
  var added = @recount().filter(place => not shown.has(place))
  added.sort_by_int(place => @office.reviews[place.town].datings[place.at].term.rank())
  @rows.append(added)
}

pub fn App.open_tab(edit self, tab: Tab) {
  (@tab, @rows, @selected, @just_decided) = (tab, [], 0, none)
  @add_missing_rows()
}

// Runs work that reads the folder again, and shows the message that it returns, or else its
// failure.
fn App.after_reload(edit self, work: fn(edit Office) -> Text fails Mistakes | Refused) {
  @dialog = none
  {
    @notice = :done(work(edit @office))
  } catch e {
    match e {
      Mistakes(mistakes) => @dialog = :mistakes(mistakes.lines)
      Refused(refused) => @refuse(refused.why)
    }
  }

  @open_tab(@tab)
}

pub fn App.reload(edit self) {
  @after_reload((edit current) => {
    current.reload()
    "The tables were loaded again."
  })
}

// A list that's out with its town is replaced only after a question.
pub fn App.ask_to_write_list(edit self, town: Size) {
  if @office.reviews[town].ledger.unsigned_list() is none { return @write_list(town) }
  @dialog = :replace_list(town)
}

pub fn App.write_list(edit self, town: Size) {
  name = @office.reviews[town].town.name
  @after_reload((edit current) => {
    list = current.write_list(name)
      else return "The list is withdrawn, and no file is ready for another."
    "Wrote lists/{folder.sheet_name(name, list.number)}, with {list.files.size.with_noun("file", "files")}."
  })
}

pub fn App.ask_to_sign_list(edit self, town: Size) {
  review = @office.reviews[town]
  if review.ledger.unsigned_list() is none {
    return @refuse("{review.town.name} has no list that's waiting for a signature.")
  }

  @dialog = :sign_list(town)
}

pub fn App.sign_list(edit self, town: Size, number: Size) {
  // The screen releases files for destruction only if the signature was accepted.
  claim if @notice is some(:done(_)) and @dialog is none {
    Office.sign_list(number: number) returned _
  }

  name = @office.reviews[town].town.name
  @after_reload((edit current) => {
    current.sign_list(name, number)
    "The files on {name}'s list {number} may now be destroyed."
  })
}

// The rows stay put, so that a key that's pressed at midnight can't land on another file.
pub fn App.set_date(edit self, today: Date) {
  if today == @office.today { return }
  @office.move_to(today)
  @add_missing_rows()
}

fn choice_text(choice: Choice) -> Text {
  match choice {
    :approve => "approved for destruction"
    :extend(last) => "extended through {last}"
    :keep_permanently => "kept permanently"
  }
}

// The file keeps its row until the tab is opened again, so that a slip is easy to take back.
pub fn App.decide(edit self, place: Place, choice: Choice) {
  // The screen confirms only a decision that was saved.
  claim if @notice is some(:done(_)) { Office.decide(place: place, choice: choice) returned _ }

  @dialog = none
  @office.decide(place, choice) catch refused { return @show_failure(refused) }
  @notice = :done("{@office.file(place).id} is {choice_text(choice)}.")
  _ = @recount()
  @just_decided = @selected
  if @selected + 1 < @rows.size { @selected += 1 }
}

pub fn App.extend_by_years(edit self, place: Place, years: Int) {
  last = @office.extension_start(place).plus_months(years * 12)
    else return @refuse("That's past the year 9999.")
  @decide(place, :extend(last))
}

pub fn App.extend_to_typed_date(edit self, place: Place) {
  last = Date.parse(@typed.trim()) else return @refuse("Write the date like 2035-06-30.")
  @decide(place, :extend(last))
}

// The selection goes back first, so that if the save fails, another try is about the same file.
pub fn App.undo(edit self) {
  if @just_decided.take() is some(row) { @selected = row }
  @take_back(@rows[@selected])
}

fn App.take_back(edit self, place: Place) {
  claim if @notice is some(:done(_)) { Office.take_back(place: place) returned _ }

  choice = @office.take_back(place) catch refused { return @show_failure(refused) }
  @notice = :done("Taken back: {@office.file(place).id} {choice_text(choice)}.")
  _ = @recount()
}

// A change whose save failed late has still been made, so the counts may have changed.
fn App.show_failure(edit self, refused: Refused) {
  @refuse(refused.why)
  _ = @recount()
}

fn App.refuse(edit self, why: Str) { @notice = :problem(why) }
