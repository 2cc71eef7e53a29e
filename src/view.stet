// What the screen shows, and what each key does. The view runs again after every key, so it changes
// the state only inside a handler.
part destroyed_view, dialogs, lists_view, recording_view, undo_view

import unicode
import extra/term_ui as ui
import extra/tui { Style }
import unicode/wrapping
import ./app { App, Dialog, Gone, Step, Tab }
import ./decisions { Choice, DisposalList }
import ./explain { Reason, choice_text }
import ./folder
import ./office { Offer, Place, Scope }
import ./review { Review, Status }
import ./terms { Term }

// Laying out a chain of thousands for a small panel would slow every key.
const reasons_in_panel = 30

const muted = Style { dim: true }
const strong = Style { bold: true }
const alarm = Style { color: :red, bold: true }

const file_columns = [
  ui.TableColumn { title: "Town", width: :percent(14) },
  ui.TableColumn { title: "File", width: :percent(15) },
  ui.TableColumn { title: "Title" },
  ui.TableColumn { title: "Earliest", width: :fixed(10) },
  ui.TableColumn { title: "Status", width: :fixed(15) },
]

const key_guide: [(Str, Str)] = [
  ("← →  ↑ ↓", "Change the tab, and choose a row"),
  ("Enter", "Show all of a file's reasons"),
  ("a", "Approve the file's destruction"),
  ("e", "Extend its period, even if it's signed off"),
  ("p", "Keep it permanently, even if it's signed off"),
  ("u", "Undo the decision just made, or this file's last"),
  ("w", "In Lists: write the town's list to sign"),
  ("s", "In Lists: record that the town has signed"),
  ("x", "In Lists: the same, with some files struck out"),
  ("d", "In Lists: record the town's files as destroyed"),
  ("", "In Signed off: record this file as destroyed"),
  ("c", "In Destroyed: write the certificate again"),
  ("/", "Find files by number, title or series"),
  ("t", "Show one town at a time"),
  ("Esc", "Show all files again"),
  ("r", "Reload the tables, the inventory and the holds"),
  ("q", "Quit. Every decision is already saved"),
]

table color_of(status: Status) -> tui.Color {
  :due or :running or :signed_off or :destroyed => :usual
  :ready or :waiting                            => :green
  :held or :signed_kept or :wanted              => :red
  :undated or :unscheduled                      => :yellow
  :permanent or :needed or :extended            => :cyan
}

pub fn show(edit app: App) {
  // A notice lasts until the next key, though not one such as Ctrl-L, which only redraws.
  ui.intercept_keys(event => {
    if event is :key(_, :plain) { app.notice = none }
    watch_for_other_keys(edit app, event)
    false
  })

  ui.row(() => {
    ui.label(" Keep or Destroy", style: strong)
    ui.label(filter_text(app), style: Style { color: :yellow }, width: :fill)
    ui.label(" {app.office.today} ", style: muted)
  })

  tab_bar(edit app)
  ui.separator()
  match app.tab {
    :due | :approved | :staying | :signed_off => file_list(edit app)
    :destroyed => destroyed_list(edit app)
    :lists => town_list(edit app)
  }

  // The last line lists the keys in the order of these calls.
  undo_key(edit app)
  reasons_key(edit app)
  recall_line(app)
  if app.office.warning is some(warning) { ui.text(warning, style: alarm) }
  notice_line(app)
  if ui.is_pressed(:char('/'), help: "find") { (app.dialog, app.typed) = (:find, "") }
  if ui.is_pressed(:char('t')) { app.next_town() }
  if app.is_filtered() and ui.is_pressed(:escape) { app.show_all() }
  if ui.is_pressed(:char('r')) { app.reload() }
  if ui.is_pressed(:char('?'), help: "keys") { app.dialog = :help }
  if ui.is_pressed(:char('q'), help: "quit") { ui.quit() }
  if app.dialog is none { ui.key_help() } else { ui.label("") }

  match app.dialog else return {
    :help => help_dialog(edit app)
    :find => find_dialog(edit app)
    :reasons(place) => reasons_dialog(edit app, place)
    :destroyed_reasons(gone) => destroyed_reasons_dialog(edit app, gone)
    :extend(place) => extend_dialog(edit app, place)
    :extend_to_date(place) => date_dialog(edit app, place)
    :confirm_undo(place, choice) => undo_dialog(edit app, place, choice)
    :mistakes(lines) => mistakes_dialog(edit app, lines)
    :replace_list(town) => replace_dialog(edit app, town)
    :ask_for_strikes(town) => strikes_dialog(edit app, town)
    :sign_list(town, struck) => sign_dialog(edit app, town, struck)
    :recording(offer, step) => recording_dialog(edit app, offer, step)
  }
}

fn filter_text(app: App) -> Text {
  if not app.is_filtered() { return "" }
  search = if app.search.is_empty() { "" } else { ", matching \"{app.search}\"" }
  "   {app.only_town else "All towns"}{search} (Esc shows all)"
}

fn notice_line(app: App) {
  match app.notice else return ui.label("") {
    :done(text) => ui.text(text, style: Style { color: :green })
    :problem(text) => ui.text(text, style: alarm)
  }
}

fn tab_bar(edit app: App) {
  var chosen: Size = Int(app.tab)
  titles =
    Tab.all.map(tab => if tab is :lists { "{tab.title}" } else { "{tab.title} {app.count(tab)}" })
  ui.tabs("tabs", titles.map(title => title[..]), edit chosen, takes_focus: false)
  if chosen != Int(app.tab) { app.open_tab(Tab.all[chosen]) }
}

fn empty_tab(app: App) {
  ui.label(if app.is_filtered() { "Nothing here matches." } else { app.tab.if_empty }, style: muted)
  ui.spacer()
}

fn file_list(edit app: App) {
  if app.rows.is_empty() { return empty_tab(app) }

  chosen = ui.table_list(app.tab.name, file_columns, app.rows.size, app.selected, (row, column) => {
    file_cell(app, app.rows[row], column)
  })

  app.select(chosen)
  place = app.current() else return
  reasons_panel(app.office.reviews[place.town], place.at)

  // The last line has room for only one of these keys, and a signed file can't be approved.
  is_signed = app.tab is :signed_off
  if ui.is_pressed(:char('a'), help: if is_signed { "" } else { "approve" }) {
    app.decide(place, :approve)
  }

  if is_signed and ui.is_pressed(:char('d'), help: "gone") {
    app.ask_to_record(place.town, Scope.of(app.office.file(place)))
  }

  if ui.is_pressed(:char('e'), help: "extend") { app.dialog = :extend(place) }
  if ui.is_pressed(:char('p'), help: "permanent") { app.decide(place, :keep_permanently) }
}

fn file_cell(app: App, place: Place, column: Size) {
  review = app.office.reviews[place.town]
  match column {
    0 => ui.label(review.town.name)
    1 => ui.label(review.town.files[place.at].id)
    2 => ui.label(review.town.files[place.at].title)
    3 => ui.label(explain.earliest_text(review.datings[place.at].term))
    else => status_label(review.status(place.at))
  }
}

fn status_label(status: Status) {
  ui.label(status.label, style: Style { color: color_of(status) })
}

fn reasons_heading(review: Review, at: Size) {
  color = color_of(review.status(at))
  ui.text(explain.outlook(review, at), style: Style { bold: true, color })
  if explain.strikes_text(review, at) is some(strikes) { ui.text(strikes) }
  ui.label("  Keep through  Because", style: muted)
}

fn reasons_panel(review: Review, at: Size) {
  ui.panel(explain.name(review.town.files[at]), height: :percent(40), padding: (1, 0), () => {
    first_reasons(review, at)
  })
}

// The reasons that set the date come first, so they're the last to be cut off.
fn first_reasons(review: Review, at: Size) {
  reasons_heading(review, at)
  reasons = explain.reasons(review, at)
  for reason in reasons.first_items(reasons_in_panel) {
    reason_row(reason, review.datings[at].term)
  }

  if reasons.size > reasons_in_panel { ui.label("  Enter shows the rest.", style: muted) }
}

fn all_reasons(review: Review, at: Size) {
  reasons_heading(review, at)
  reasons = explain.reasons(review, at)
  ui.scroll_list(
    "all reasons",
    reasons.size,
    row => reason_row(reasons[row], review.datings[at].term),
  )
}

fn reason_row(reason: Reason, ruling: Term) {
  is_ruling = reason.term == ruling
  style = Style { bold: is_ruling }
  ui.row(() => {
    if reason.depth > 0 {
      ui.label("└ ", style: style, align: :right, width: :fixed(18))
    } else {
      mark = if is_ruling { "▶" } else { " " }
      ui.label("{mark} {explain.term_text(reason.term)}", style: style, width: :fixed(16))
    }

    ui.text(reason.text, style: style, width: :fill)
  })
}

fn reasons_key(edit app: App) {
  dialog = app.current().map(place => Dialog.reasons(place))
    else app.current_gone().map(gone => Dialog.destroyed_reasons(gone))
    else return
  if ui.is_pressed(:enter, help: "why") { app.dialog = dialog }
}

fn reasons_dialog(edit app: App, place: Place) {
  review = app.office.reviews[place.town]
  ui.dialog("reasons", review.town.name, width: :percent(96), height: :percent(90), () => {
    ui.text(explain.name(review.town.files[place.at]))
    all_reasons(review, place.at)
    close_keys(edit app)
  })
}

fn extend_dialog(edit app: App, place: Place) {
  ui.dialog("extend", "Extend {app.office.file(place).id}", () => {
    ui.text(
      "Press 1 to 9 to keep it for that many years after {app.office.extension_start(place)}."
    )
    for at, digit in "123456789".char_list() {
      if ui.is_pressed(:char(digit)) { app.extend_by_years(place, at + 1) }
    }

    if ui.is_pressed(:char('d'), help: "type a date") {
      (app.dialog, app.typed) = (:extend_to_date(place), "")
    }

    cancel_keys(edit app)
  })
}

fn date_dialog(edit app: App, place: Place) {
  ui.dialog("date", "Keep {app.office.file(place).id} through", () => {
    if ui.text_input("last day", edit app.typed, placeholder: "YYYY-MM-DD, then Enter") {
      app.extend_to_typed_date(place)
    }

    cancel_keys(edit app)
  })
}

fn mistakes_dialog(edit app: App, lines: [Text]) {
  ui.dialog(
    "mistakes",
    "The tables weren't loaded",
    width: :percent(96),
    height: :percent(70),
    () => {
      ui.text(
        "Mend these and reload. Until then, the screen shows the tables as they were.",
        style: strong,
      )
      ui.scroll_list("lines", lines.size, at => ui.text(lines[at]))
      close_keys(edit app)
    },
  )
}

fn find_dialog(edit app: App) {
  ui.dialog("find", "Find", () => {
    if ui.text_input("search", edit app.typed, placeholder: "Number, title or series, then Enter") {
      app.find(app.typed)
    }

    cancel_keys(edit app)
  })
}

fn help_dialog(edit app: App) {
  ui.dialog("help", "Keys", width: :fixed(64), () => {
    for (keys, meaning) in key_guide {
      ui.row(() => {
        ui.label(keys, style: strong, width: :fixed(11))
        ui.label(meaning)
      })
    }

    close_keys(edit app)
  })
}
