// The dialog in which the officer records a destruction.
part of view

fn offer_text(offer: Offer) {
  files = match offer.scope {
    :whole_town => "{offer.files.size.with_noun("file", "files")} of {offer.town}'s"
    :one_file(id, entry) => "{offer.town}'s file {explain.titled(id, entry.title)}"
  }

  ui.text("Record {files} as destroyed today.", style: strong)
  if offer.scope is :one_file(_, _) { return }
  if offer.left_out.is_empty() { return ui.text("No file is left out.") }

  count = offer.left_out.size.with_noun("file reads", "files read")
  verb = if offer.left_out.size == 1 { "is" } else { "are" }
  ui.text("{count} \"Signed, keep it\", and {verb} left out:", style: alarm)
  ui.with_size((columns, rows) => {
    for line in names_that_fit(offer.left_out, columns, rows) { ui.label(line) }
  })
}

fn recording_dialog(edit app: App, offer: Frozen<Offer>, step: Step) {
  height: ui.Length = if offer.left_out.is_empty() { :fit } else { :percent(70) }
  ui.dialog("recording", "Record a destruction", width: :percent(85), height: height, () => {
    offer_text(offer.value)
    ui.separator()
    match step {
      :method => if labeled_input(edit app, "Method", "How it was done") { app.give_method(offer) }
      :witness(method) => {
        ui.text("Method: {method}")
        if labeled_input(edit app, "Witness", "Who saw it") { app.give_witness(offer, method) }
      }
      :confirm(method, witness) => {
        ui.text("Method: {method}\nWitness: {witness}")
        ui.text("Record it? This can't be undone.", style: strong)
        if yes_or_no(edit app, help_for_no: "") {
          app.record_destruction(offer.value, method, witness)
        }
      }
    }

    cancel_keys(edit app)
  })
}
