// The tab that has the files that were destroyed. It shows them as they were recorded.
part of view

const destroyed_columns = [
  file_columns[0],
  file_columns[1],
  file_columns[2],
  ui.TableColumn { title: "Destroyed", width: :fixed(10) },
  file_columns[4],
]

fn destroyed_list(edit app: App) {
  if app.destroyed_rows.is_empty() { return empty_tab(app) }

  count = app.destroyed_rows.size
  chosen = ui.table_list("destroyed", destroyed_columns, count, app.selected, (row, column) => {
    destroyed_cell(app, app.destroyed_rows[row], column)
  })

  app.select(chosen)
  gone = app.destroyed_rows[chosen]
  ui.panel(destroyed_name(app, gone), height: :percent(40), padding: (1, 0), () => {
    record_text(app, gone)
    if wanted_row(app, gone) is some(at) { first_reasons(app.office.reviews[gone.town], at) }
  })

  if ui.is_pressed(:char('c'), help: "write its certificate") { app.write_certificate(gone) }
  for key in "aepd".chars {
    if ui.is_pressed(:char(key)) { app.refuse_change(gone) }
  }
}

// Returns the file's position in its town, if it reads "Gone but wanted".
fn wanted_row(app: App, gone: Gone) -> Size? {
  at = try gone.at
  if app.office.reviews[gone.town].status(at) is :wanted { at } else { none }
}

fn destroyed_name(app: App, gone: Gone) -> Text {
  file = app.destroyed_file(gone)
  explain.titled(file.id, file.entry.title)
}

fn destroyed_cell(app: App, gone: Gone, column: Size) {
  match column {
    0 => ui.label(app.office.reviews[gone.town].town.name)
    1 => ui.label(app.destroyed_file(gone).id)
    2 => ui.label(app.destroyed_file(gone).entry.title)
    3 => ui.label("{app.certificate(gone).on}")
    else => status_label(if wanted_row(app, gone) is none { :destroyed } else { :wanted })
  }
}

fn record_text(app: App, gone: Gone) {
  ui.text(explain.destruction_text(app.certificate(gone), app.destroyed_file(gone)))
}

fn destroyed_reasons_dialog(edit app: App, gone: Gone) {
  review = app.office.reviews[gone.town]
  ui.dialog("record", review.town.name, width: :percent(96), height: :percent(90), () => {
    ui.text(destroyed_name(app, gone))
    record_text(app, gone)
    if wanted_row(app, gone) is some(at) { all_reasons(review, at) } else { ui.spacer() }
    close_keys(edit app)
  })
}
