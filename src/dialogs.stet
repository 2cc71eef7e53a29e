// What the dialogs share: their last lines, their questions, and a list of names that has to fit.
part of view

// Ends a dialog that only shows something.
fn close_keys(edit app: App) {
  if ui.is_pressed(:escape, help: "close") or ui.is_pressed(:enter) { app.dialog = none }
  ui.key_help()
}

// Ends a dialog that asks something.
fn cancel_keys(edit app: App, help: Str = "cancel") {
  if ui.is_pressed(:escape, help: help) { app.dialog = none }
  ui.key_help()
}

// Returns true at y, and cancels at n.
fn yes_or_no(edit app: App, help_for_no: Str) -> Bool {
  is_yes = ui.is_pressed(:char('y'), help: "yes")
  if ui.is_pressed(:char('n'), help: help_for_no) { app.dialog = none }
  is_yes
}

// A whole dialog, with one question. Returns true when the answer is yes.
fn confirm(edit app: App, title: Str, question: Str) -> Bool {
  var is_confirmed = false
  ui.dialog("confirm", title, width: :fixed(60), () => {
    ui.text(question)
    is_confirmed = yes_or_no(edit app, help_for_no: "no")
    cancel_keys(edit app, help: "")
  })

  is_confirmed
}

// Returns true when Enter is pressed.
fn labeled_input(edit app: App, label: Str, hint: Str) -> Bool {
  var is_answered = false
  ui.row(() => {
    ui.label("{label}: ")
    is_answered = ui.text_input(label, edit app.typed, placeholder: "{hint}, then Enter")
  })

  is_answered
}

// Returns as many of the names as fit in that room, as lines, with a count of the rest.
fn names_that_fit(names: [Text], columns: Size, rows: Size) -> List<Text> {
  counts = List.filled_by(min(names.size, columns * rows), at => at + 1)
  if counts.size == names.size and name_lines(names, names.size, columns).size <= rows {
    return name_lines(names, names.size, columns)
  }

  count = counts.partition_point(each => name_lines(names, each, columns).size <= rows)
  if count == 0 { [] } else { name_lines(names, count, columns) }
}

fn name_lines(names: [Text], count: Size, columns: Size) -> List<Text> {
  rest = if count < names.size { " and {names.size - count} more" } else { "" }
  text = "{names[..count].join(", ")}{rest}"
  wrapping.at_spaces(text, F64(columns), word => F64(unicode.display_width(word)))
}
