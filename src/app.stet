// The state of the interface, and what the officer can do with it.
part app_undo

import time { Date }
import unicode
import ./cells { Mistakes }
import ./decisions { Certificate, Choice, DestroyedFile, Entry }
import ./explain { choice_text }
import ./folder
import ./office { Answer, Offer, Office, Place, Refused, Scope, keys_to_strike, recall_warning }
import ./review { Review, Verdict }

pub table Tab | title: Str   | if_empty: Str {
  due         | "Due"        | "Nothing is waiting for a decision."
  approved    | "Approved"   | "Nothing is approved."
  staying     | "Staying"    | "Nothing is staying."
  signed_off  | "Signed off" | "No signed file is waiting to be destroyed."
  destroyed   | "Destroyed"  | "Nothing has been destroyed."
  lists       | "Lists"      | ""  // This has a row for each town, and not for each file.
}

table tab_for(verdict: Verdict) -> Tab {
  :due                    => :due
  :ready or :waits_for(_) => :approved
  :signed_kept or :signed_needed or :signed_off => :signed_off
  :stays                  => :staying
}

// A destroyed file's position: which town, which of its certificates and which line of that. `at`
// is its position among the town's files, if the inventory still has it under the same title.
pub data Gone { town: Size, certificate: Size, line: Size, at: Size? }

// What's being asked while a destruction is recorded, with the answers so far.
pub type Step = method | witness(method: Answer) | confirm(method: Answer, witness: Answer)

pub type Dialog =
  | help
  | find
  | reasons(Place)
  | destroyed_reasons(Gone)
  | extend(Place)
  | extend_to_date(Place)
  | confirm_undo(Place, Choice)
  | mistakes(List<Text>)
  | replace_list(town: Size)
  | ask_for_strikes(town: Size)
  | sign_list(town: Size, struck: List<Text>)
  | recording(Frozen<Offer>, Step)

pub type Notice = done(Text) | problem(Text)

pub type App {
  pub readonly office: Office,
  pub readonly tab: Tab = :due,
  pub readonly rows: List<Place> = [],
  pub readonly destroyed_rows: List<Gone> = [],   // Destroyed has these in place of `rows`.
  pub readonly recalls: Map<Size, Text> = Map(),  // By town, for lists that are out of date.
  pub selected_town: Size = 0,
  pub readonly selected: Size = 0,
  pub dialog: Dialog? = none,
  pub typed: Text = "",  // What's in the input of the dialog that's open.
  pub readonly search: Text = "",
  pub readonly only_town: Text? = none,
  pub notice: Notice? = none,
  counts: Map<Tab, Int> = Map(),
  last_act: Act? = none,
}

pub fn App.new(take office: Office) -> App {
  var app = App { office }
  app.open_tab(:due)
  app
}

pub fn App.count(self, tab: Tab) -> Int {
  if tab is :destroyed { @destroyed_rows.size } else { @counts.get(tab) else 0 }
}

pub fn App.current(self) -> Place? { @rows.get(@selected) }

pub fn App.current_gone(self) -> Gone? {
  if @tab is :destroyed { @destroyed_rows.get(@selected) } else { none }
}

pub fn App.certificate(self, gone: Gone) -> read Certificate {
  @office.reviews[gone.town].ledger.certificates[gone.certificate]
}

pub fn App.destroyed_file(self, gone: Gone) -> read DestroyedFile {
  @certificate(gone).files[gone.line]
}

pub fn App.select(edit self, row: Size) {
  if row != @selected { @forget_last_act() }
  @selected = row
}

// The one rule for a search, whether a file is in the inventory or on a certificate. It finds part
// of a number or a title, but only the whole of a series.
fn matches<T>(search_key: Str, key: Str, title: Str, series: [T], name_of: fn(T) -> Str) -> Bool {
  key.contains(search_key)
    or unicode.name_key(title).contains(search_key)
    or series.any(each => unicode.name_key(name_of(each)) == search_key)
}

pub fn App.is_filtered(self) -> Bool { not @search.is_empty() or @only_town is not none }

fn App.shows_town(self, review: Review) -> Bool {
  @only_town is none or @only_town == review.town.name
}

pub fn App.find(edit self, search: Str) {
  (@search, @dialog) = (cells.tidy(search), none)
  @open_tab(@tab)

  // The officer needn't know which tab her file is in.
  if @count(@tab) == 0 and Tab.all.first_where(tab => @count(tab) > 0) is some(tab) {
    @open_tab(tab)
  }
}

// Goes through the towns one at a time, and then back to all of them.
pub fn App.next_town(edit self) {
  shown = @office.reviews.find_where(review => @only_town == review.town.name)
  next = if shown is some(town) { town + 1 } else { 0 }
  @only_town = @office.reviews.get(next)?.town.name
  @open_tab(@tab)
}

pub fn App.show_all(edit self) {
  (@search, @only_town) = ("", none)
  @open_tab(@tab)
}

// Returns the town's destroyed files that match, with its latest certificate first.
fn destroyed_in(review: Review, town: Size, search_key: Str) -> List<Gone> {
  var positions = Map<Entry, Size>(), found = List<Gone>()
  for at, file in review.town.files {
    if review.destroyed[at] { positions[Entry.of(file)] = at }
  }

  for certificate, record in reverse review.ledger.certificates {
    for line, file in record.files {
      is_shown = search_key.is_empty()
        or matches(search_key, file.entry.key, file.entry.title, file.series, name => name)
      if not is_shown { continue }
      found.push(Gone { town, certificate, line, at: positions.get(file.entry) })
    }
  }

  found
}

// Neither a decision nor the date changes these, so they're found only when a tab is opened.
fn App.find_destroyed(self) -> List<Gone> {
  search_key = unicode.name_key(@search)
  var found = List<Gone>()
  for town, review in @office.reviews {
    if @shows_town(review) { found.append(destroyed_in(review, town, search_key)) }
  }

  found.sort_by_int(gone => -@certificate(gone).on.day_number())
  found
}

// Sorts the files that pass the filter into tabs, and returns those of the tab that's open.
fn App.recount(edit self) -> List<Place> {
  search_key = unicode.name_key(@search)
  var places = List<Place>()
  @counts = Map()
  @recalls = Map()
  for town, review in @office.reviews {
    if recall_warning(review) is some(warning) { @recalls[town] = warning }
    if not @shows_town(review) { continue }
    for at, verdict in review.verdicts {
      if review.destroyed[at] { continue }
      file = review.town.files[at]
      is_shown = search_key.is_empty()
        or matches(search_key, file.key(), file.title, file.rules, rule => rule.series)
      if not is_shown { continue }
      tab = tab_for(verdict)
      @counts.increment(tab)
      if tab == @tab { places.push(Place { town, at }) }
    }
  }

  places
}

// Gives a row to each file of the open tab that has none, the earliest date first.
fn App.add_missing_rows(edit self) {
  shown = Set.of(@rows)
  var added = @recount().filter(place => not shown.has(place))
  added.sort_by_int(place => @office.reviews[place.town].datings[place.at].term.rank())
  @rows.append(added)
}

pub fn App.open_tab(edit self, tab: Tab) {
  (@tab, @rows, @selected) = (tab, [], 0)
  @forget_last_act()
  @destroyed_rows = @find_destroyed()
  @add_missing_rows()
}

// Runs work that reads the folder again, and shows any message that it returns, or else its
// failure.
fn App.after_reload(edit self, work: fn(edit Office) -> Text? fails Mistakes | Refused) {
  @dialog = none
  {
    @notice = work(edit @office).map(text => Notice.done(text))
  } catch e {
    match e {
      Mistakes(mistakes) => @dialog = :mistakes(mistakes.lines)
      Refused(refused) => @refuse(refused.why)
    }
  }

  @open_tab(@tab)
}

pub fn App.reload(edit self) {
  @after_reload((edit current) => {
    current.reload()
    "The tables were loaded again."
  })
}

// A list that's out with its town is replaced only after a question.
pub fn App.ask_to_write_list(edit self, town: Size) {
  if @office.reviews[town].ledger.unsigned_list() is none { return @write_list(town) }
  @dialog = :replace_list(town)
}

pub fn App.write_list(edit self, town: Size) {
  name = @office.reviews[town].town.name
  @after_reload((edit current) => {
    list = current.write_list(name)
      else return "The list is withdrawn, and no file is ready for another."
    "Wrote lists/{folder.sheet_name(name, list.number)}, with {list.files.size.with_noun("file", "files")}."
  })
}

// Opens a dialog about the town's signature, if it has a list that waits for one.
pub fn App.ask_about_signature(edit self, town: Size, take dialog: Dialog) {
  review = @office.reviews[town]
  if review.ledger.unsigned_list() is none {
    return @refuse("{review.town.name} has no list that's waiting for a signature.")
  }

  (@dialog, @typed) = (dialog, "")
}

pub fn App.give_strikes(edit self, town: Size) {
  list = @office.reviews[town].ledger.unsigned_list() else panic("the dialog is about a list")
  ids = Map.of(cells.items(@typed), id => (cells.key(id), id)).values()  // A repeat counts once.
  _ = keys_to_strike(list, ids) catch refused { return @refuse(refused.why) }
  @dialog = :sign_list(town, ids)
}

pub fn App.sign_list(edit self, town: Size, number: Size, struck: [Text]) {
  // The screen releases files for destruction only if the signature was accepted.
  claim if @notice is some(:done(_)) and @dialog is none {
    Office.sign_list(number: number, struck: struck) returned _
  }

  name = @office.reviews[town].town.name
  @after_reload((edit current) => {
    current.sign_list(name, number, struck)
    if struck.is_empty() {
      return "The files on {name}'s list {number} may now be destroyed."
    }

    "{name}'s list {number} is signed, with {struck.size.with_noun("file", "files")} struck. The rest may now be destroyed."
  })
}

// Like `after_reload`, but the selection stays on the file that's being destroyed, so that the next
// key is about the same one. Once that has left the tab, the row below it is selected.
fn App.after_recheck(
  edit self,
  name: Str,
  scope: Scope,
  work: fn(edit Office) -> Text? fails Mistakes | Refused,
) {
  was_selected = @selected
  @after_reload(work)
  if @dialog is some(:mistakes(_)) { @refuse("Nothing was recorded: the tables have mistakes.") }

  :one_file(_, entry) = scope else return
  found = @rows.find_where(place => {
    @office.reviews[place.town].town.name == name and Entry.of(@office.file(place)) == entry
  })

  @selected = found else min(was_selected, max(@rows.size - 1, 0))
}

pub fn App.ask_to_record(edit self, town: Size, scope: Scope) {
  name = @office.reviews[town].town.name
  var offer: Offer? = none
  @after_recheck(name, scope, (edit current) => {
    offer = current.offer_destruction(name, scope)
    none
  })

  (@dialog, @typed) = (:recording(Frozen.of(offer else return), :method), "")
}

pub fn App.give_method(edit self, offer: Frozen<Offer>) {
  method = Answer.of(cells.tidy(@typed)) else return @refuse("The method can't be blank.")
  (@dialog, @typed) = (:recording(offer, :witness(method)), "")
}

pub fn App.give_witness(edit self, offer: Frozen<Offer>, method: Answer) {
  witness = Answer.of(cells.tidy(@typed)) else return @refuse("The witness can't be blank.")
  @dialog = :recording(offer, :confirm(method, witness))
}

pub fn App.record_destruction(edit self, offer: Offer, method: Answer, witness: Answer) {
  // The screen confirms only a destruction that was saved.
  claim if @notice is some(:done(_)) { Office.record_destruction returned _ }

  @after_recheck(offer.town, offer.scope, (edit current) => {
    sheet = current.record_destruction(offer, method, witness)
    "Recorded {offer.files.size.with_noun("file", "files")} as destroyed, and wrote {sheet}."
  })

  @remember_record(offer)
}

pub fn App.write_certificate(edit self, gone: Gone) {
  sheet = @office.write_certificate(gone.town, gone.certificate) catch refused {
    return @refuse(refused.why)
  }

  @notice = :done("Wrote {sheet} again.")
}

pub fn App.refuse_change(edit self, gone: Gone) {
  @refuse("{@destroyed_file(gone).id} wasn't changed: it's been destroyed.")
}

// The rows stay put, so that a key that's pressed at midnight can't land on another file.
pub fn App.set_date(edit self, today: Date) {
  if today == @office.today { return }
  @office.move_to(today)
  @add_missing_rows()
}

// The file keeps its row until the tab is opened again, so that a slip is easy to take back.
pub fn App.decide(edit self, place: Place, choice: Choice) {
  // The screen confirms only a decision that was saved.
  claim if @notice is some(:done(_)) { Office.decide(place: place, choice: choice) returned _ }

  @dialog = none
  @office.decide(place, choice) catch refused { return @show_failure(refused) }
  @notice = :done("{@office.file(place).id} is {choice_text(choice)}.")
  _ = @recount()
  @remember_decision()
  if @selected + 1 < @rows.size { @selected += 1 }
}

pub fn App.extend_by_years(edit self, place: Place, years: Int) {
  last = @office.extension_start(place).plus_months(years * 12)
    else return @refuse("That's past the year 9999.")
  @decide(place, :extend(last))
}

pub fn App.extend_to_typed_date(edit self, place: Place) {
  last = Date.parse(@typed.trim()) else return @refuse("Write the date like 2035-06-30.")
  @decide(place, :extend(last))
}

// A change whose save failed late has still been made, so the counts may have changed.
fn App.show_failure(edit self, refused: Refused) {
  @refuse(refused.why)
  _ = @recount()
}

fn App.refuse(edit self, why: Str) { @notice = :problem(why) }
