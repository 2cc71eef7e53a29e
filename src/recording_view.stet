// The dialog in which the officer records a destruction.
part of view

// Returns as many of the names as fit in that room, as lines, with a count of the rest.
fn names_that_fit(names: [Text], columns: Size, rows: Size) -> List<Text> {
  counts = List.filled_by(min(names.size, columns * rows), at => at + 1)
  if counts.size == names.size and name_lines(names, names.size, columns).size <= rows {
    return name_lines(names, names.size, columns)
  }

  count = counts.partition_point(each => name_lines(names, each, columns).size <= rows)
  if count == 0 { [] } else { name_lines(names, count, columns) }
}

fn name_lines(names: [Text], count: Size, columns: Size) -> List<Text> {
  rest = if count < names.size { " and {names.size - count} more" } else { "" }
  text = "{names[..count].join(", ")}{rest}"
  wrapping.at_spaces(text, F64(columns), word => F64(unicode.display_width(word)))
}

fn offer_text(offer: Offer) {
  files = match offer.scope {
    :whole_town => "{offer.files.size.with_noun("file", "files")} of {offer.town}'s"
    :one_file(id, entry) => "{offer.town}'s file {explain.titled(id, entry.title)}"
  }

  ui.text("Record {files} as destroyed today.", style: strong)
  if offer.scope is :one_file(_, _) { return }
  if offer.left_out.is_empty() { return ui.text("No file is left out.") }

  count = offer.left_out.size.with_noun("file reads", "files read")
  verb = if offer.left_out.size == 1 { "is" } else { "are" }
  ui.text("{count} \"Signed, keep it\", and {verb} left out:", style: alarm)
  ui.with_size((columns, rows) => {
    for line in names_that_fit(offer.left_out, columns, rows) { ui.label(line) }
  })
}

// Returns true when Enter is pressed.
fn question(edit app: App, label: Str, hint: Str) -> Bool {
  var is_answered = false
  ui.row(() => {
    ui.label("{label}: ")
    is_answered = ui.text_input(label, edit app.typed, placeholder: "{hint}, then Enter")
  })

  is_answered
}

fn recording_dialog(edit app: App, offer: Frozen<Offer>, step: Step) {
  height: ui.Length = if offer.left_out.is_empty() { :fit } else { :percent(70) }
  ui.dialog("recording", "Record a destruction", width: :percent(85), height: height, () => {
    offer_text(offer.value)
    ui.separator()
    match step {
      :method => if question(edit app, "Method", "How it was done") { app.give_method(offer) }
      :witness(method) => {
        ui.text("Method: {method}")
        if question(edit app, "Witness", "Who saw it") { app.give_witness(offer, method) }
      }
      :confirm(method, witness) => {
        ui.text("Method: {method}\nWitness: {witness}")
        ui.text("Record it? This can't be undone.", style: strong)
        if ui.is_pressed(:char('y'), help: "yes") {
          app.record_destruction(offer.value, method, witness)
        }

        if ui.is_pressed(:char('n')) { app.dialog = none }
      }
    }

    if ui.is_pressed(:escape, help: "cancel") { app.dialog = none }
    ui.key_help()
  })
}
