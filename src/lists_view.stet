// The tab that has each town's lists.
part of view

const town_columns = [
  ui.TableColumn { title: "Town", width: :percent(25) },
  ui.TableColumn { title: "To decide", width: :fixed(10) },
  ui.TableColumn { title: "Ready", width: :fixed(7) },
  ui.TableColumn { title: "Latest list" },
]

// This shows on every tab, since paper that's out with a town can't correct itself.
fn recall_line(app: App) {
  warnings = app.recalls.values()
  first = app.recalls.get(app.selected_town) else warnings.first() else return
  others = app.recalls.size - 1
  more = if others > 0 { " The Lists tab has {others} more to recall." } else { "" }
  ui.text("{first}{more}", style: alarm)
}

fn list_summary(list: DisposalList) -> Text {
  state = match list.state {
    :unsigned => "not yet signed"
    :withdrawn(on) => "withdrawn {on}"
    :signed(on) => "signed {on}"
  }

  written = list.files.size + list.struck.size
  files = if list.struck.is_empty() {
    written.with_noun("file", "files")
  } else {
    "{list.struck.size.with_commas()} of {written.with_commas()} struck"
  }

  "No. {list.number}, {files}, {state}"
}

fn town_cell(app: App, town: Size, column: Size) {
  review = app.office.reviews[town]
  match column {
    0 => ui.label(review.town.name)
    1 => ui.label("{review.verdicts.count(verdict => verdict is :due)}")
    2 => ui.label("{review.verdicts.count(verdict => verdict is :ready)}")
    _ if app.recalls.has(town) => ui.label("Recall it", style: alarm)
    else => if review.ledger.lists.last() is some(list) { ui.label(list_summary(list)) }
  }
}

fn town_list(edit app: App) {
  reviews = app.office.reviews
  app.selected_town = ui.table_list(
    "towns",
    town_columns,
    reviews.size,
    app.selected_town,
    (town, column) => { town_cell(app, town, column) },
  )

  town = app.selected_town
  ui.panel("{reviews[town].town.name}'s lists", height: :percent(40), padding: (1, 0), () => {
    list_history(reviews[town])
  })

  if ui.is_pressed(:char('w'), help: "write the list") { app.ask_to_write_list(town) }
  if ui.is_pressed(:char('s'), help: "it's signed") {
    app.ask_about_signature(town, :sign_list(town, []))
  }

  if ui.is_pressed(:char('x'), help: "strike") {
    app.ask_about_signature(town, :ask_for_strikes(town))
  }

  if ui.is_pressed(:char('d'), help: "destroyed") { app.ask_to_record(town, :whole_town) }
}

fn list_history(review: Review) {
  if review.ledger.unsigned_list() is some(list) {
    sheet = folder.sheet_name(review.town.name, list.number)
    ui.text(
      "Send lists/{sheet} to the town. When it's signed, press s before you destroy anything, or x if files are crossed out."
    )
  } else {
    ui.text("Press w to write a list of the files that are ready.")
  }

  for list in reverse review.ledger.lists {
    ui.label("Written {list.written}: {list_summary(list)}")
  }
}

fn unsigned_number(app: App, town: Size) -> Size {
  app.office.reviews[town].ledger.unsigned_list()?.number else panic("the dialog is about a list")
}

fn replace_dialog(edit app: App, town: Size) {
  name = app.office.reviews[town].town.name
  question = "{name} hasn't signed list {unsigned_number(app, town)}. Withdraw it, and write a new one? Recall any copy that you've sent."
  if confirm(edit app, "Replace the list", question) { app.write_list(town) }
}

fn strikes_dialog(edit app: App, town: Size) {
  name = app.office.reviews[town].town.name
  ui.dialog("strikes", "Strike files", width: :percent(85), () => {
    ui.text("Which files has {name} struck from list {unsigned_number(app, town)}?")
    if labeled_input(edit app, "Numbers", "Separated by semicolons") { app.give_strikes(town) }
    cancel_keys(edit app)
  })
}

// The room for the numbers, which leaves the question in view however many there are.
const struck_columns = 56
const struck_rows = 6

fn sign_dialog(edit app: App, town: Size, struck: [Text]) {
  number = unsigned_number(app, town)
  opening = "Has {app.office.reviews[town].town.name} signed list {number}"
  ending = "checked once more, and then released for destruction. This can't be undone."
  question = if struck.is_empty() {
    "{opening}? Its files are {ending}"
  } else {
    "{opening}, with {struck.size.with_noun("file", "files")} struck?\n"
      + "{names_that_fit(struck, struck_columns, struck_rows).join("\n")}\n"
      + "The rest are {ending}"
  }

  if confirm(edit app, "Record a signature", question) { app.sign_list(town, number, struck) }
}
