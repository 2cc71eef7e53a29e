// The key u on every tab, and its question. app_undo.stet says what it takes back.
part of view

// Ctrl-C, Ctrl-L and Ctrl-Z are for the terminal, and don't count.
fn is_key_other_than(char: Char, event: tui.Event) -> Bool {
  match event {
    :key(:char('c' | 'l' | 'z'), :ctrl) => false
    :key(:char(pressed), :plain) => pressed != char
    :key(_, _) => true
    else => false
  }
}

// `show` passes every event here. A handler of its own would run the view once more for each key.
fn watch_for_other_keys(edit app: App, event: tui.Event) {
  if is_key_other_than('u', event) { app.forget_last_act() }
}

fn undo_key(edit app: App) {
  // After a record, even one that leaves no row, and on a destroyed file, u only refuses.
  only_refuses = app.has_just_recorded() or app.current_gone() is not none
  if not only_refuses and app.current() is none { return }
  if ui.is_pressed(:char('u'), help: if only_refuses { "" } else { "undo" }) { app.undo() }
}

// The u may have been a slip, or part of a word, so no key but y does anything here.
fn undo_dialog(edit app: App, place: Place, choice: Choice) {
  ui.intercept_keys(event => {
    is_canceled = is_key_other_than('y', event)
    if is_canceled { app.dialog = none }
    is_canceled
  })

  town = app.office.reviews[place.town].town.name
  ui.dialog("undo", "Take back a decision", width: :percent(85), () => {
    ui.text("{town}'s file {explain.name(app.office.file(place))} was {choice_text(choice)}.")
    ui.text("Take that back? Any key but y cancels.", style: strong)
    if ui.is_pressed(:char('y'), help: "yes") { app.take_back(place) }
    ui.key_help()
  })
}
