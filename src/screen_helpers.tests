// What the tests share to type into the view, with no terminal.
import extra/term_ui as ui
import ./app { App, Tab }
import ./office { Office }
import ./review { Status }
import ./view
import ./explain

pub const up = "\x1b[A"
pub const down = "\x1b[B"
pub const right = "\x1b[C"
pub const left = "\x1b[D"
pub const escape = "\x1b"

// These start from Due.
pub const to_destroyed = "\x1b[C\x1b[C\x1b[C\x1b[C"
pub const to_lists = "\x1b[C\x1b[C\x1b[C\x1b[C\x1b[C"

// These come after d.
pub const answers = "Shredded\rTown clerk\r"
pub const record = "{answers}y"

pub type Screen { pub app: App, pub session: ui.Session }

pub fn Screen.new(take office: Office, tab: Tab = :due) -> Screen {
  var app = App.new(office)
  app.open_tab(tab)
  Screen { app, session: ui.Session.new((80, 24)) }
}

// Types the keys, and returns what the screen then shows.
pub fn Screen.press(edit self, keys: Str) -> Text {
  @session.send_keys(keys, uses_alt: false)
  edit app = @app
  @session.render((edit provider) => with ui.View = edit provider { view.show(edit app) }).text()
}

// Presses the keys in the Lists tab.
pub fn Screen.in_lists(edit self, keys: Str) -> Text {
  @app.open_tab(:lists)
  @press(keys)
}

// Selects a file by its number, and then presses the keys.
pub fn Screen.on_file(edit self, id: Str, keys: Str) -> Text {
  @app.open_tab(:due)
  @press("/{id}\r{keys}")
}

// Approves a file from whichever tab it's in, and returns the screen with that file selected.
pub fn Screen.approve(edit self, id: Str) -> Text {
  shown = @press("/{id}\ra")
  _ = @press(escape)
  shown
}

pub fn Screen.strike(edit self, numbers: Str) -> Text { @in_lists("x{numbers}\ry") }

pub fn Screen.ids(self) -> Text { @app.rows.map(place => @app.office.file(place).id).join(" ") }

pub fn Screen.destroyed_ids(self) -> Text {
  @app.destroyed_rows.map(gone => @app.destroyed_file(gone).id).join(" ")
}

// In the order of the inventory, whichever tab is open.
pub fn Screen.statuses(self) -> List<Status> {
  review = @app.office.reviews[0]
  List.filled_by(review.verdicts.size, at => review.status(at))
}

pub fn Screen.earliest_dates(self) -> List<Text> {
  @app.office.reviews[0].datings.map(dating => explain.earliest_text(dating.term))
}

pub fn Screen.decision_counts(self) -> List<Int> {
  review = @app.office.reviews[0]
  review.town.files.map(file => review.ledger.standing(file).size)
}

pub fn Screen.listed_keys(self) -> List<Text> {
  list = @app.office.reviews[0].ledger.unsigned_list() else return []
  list.files.map(entry => entry.key)
}
