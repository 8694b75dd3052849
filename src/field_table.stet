// The table of a page's fields, and the table of results that takes its place.
import extra/term_ui as ui
import ./app { App }
import ./display { layer_style, muted, problem, strong, value_text, warning }
import ./field { Field, File }
import ./results { Results }
import ./unknown { Unknown }

const page_columns = [
  ui.TableColumn { title: "Setting" },
  ui.TableColumn { title: "Value" },
  ui.TableColumn { title: "Source", width: :fixed(7) },
  ui.TableColumn { title: "", width: :fixed(11) },
]

// An unknown key may take the value's room, since it's what the user has to find in the file.
fn result_columns(listed: Results, screen_columns: Size) -> List<ui.TableColumn> {
  key_room = max(screen_columns - columns_beside_key, min_key_columns)
  [
    ui.TableColumn { title: "Page", width: :at_most(14) },
    ui.TableColumn {
      title: "Setting",
      width: if listed.unknown_count() > 0 { :at_most(key_room) } else { :weighted(3) },
    },
    ui.TableColumn { title: "Value", width: :weighted(2) },
    ui.TableColumn { title: "Source", width: :fixed(7) },
    ui.TableColumn { title: "", width: :fit },
  ]
}

const columns_beside_key = 40
const min_key_columns = 14

pub fn show_page(edit app: App) {
  takes_focus = app.mode is not :searching
  ui.panel(copy app.pages[app.page].title, width: :fill, () => {
    fields = app.fields_on(app.page)
    app.row = ui.table_list(
      "fields",
      page_columns,
      fields.size,
      app.row,
      takes_focus,
      (row, column) => { field_cell(fields[row], column) },
    )
  })
}

// Returns the selected row.
pub fn show_results(app: App, listed: Results, screen_columns: Size) -> Size {
  takes_focus = app.mode is not :searching
  var selected = 0
  ui.panel(summary(app, listed), width: :fill, () => {
    count = listed.size()
    if count == 0 { return ui.label("No settings match.", style: muted) }
    selected = ui.table_list(
      "fields",
      result_columns(listed, screen_columns),
      count,
      listed.row,
      takes_focus,
      (row, column) => { result_cell(app, listed, row, column) },
    )
  })

  selected
}

fn summary(app: App, listed: Results) -> Text {
  known = "{app.filter.view.title}: {listed.settings.size} of {app.draft.fields.size} settings"
  if app.filter.view is :problems { "{known}, {listed.unknown_count()} unknown" } else { known }
}

fn result_cell(app: App, listed: Results, row: Size, column: Size) {
  if listed.unknown_at(row) is some(found) { return unknown_cell(found, column) }
  index = listed.settings[row]
  if column == 0 {
    return ui.label(app.pages[app.page_of(index)].title, style: muted)
  }

  field_cell(app.draft.fields[index], column - 1)
}

fn unknown_cell(found: Unknown, column: Size) {
  match column {
    0 => ui.label("unknown", style: problem)
    1 => ui.label(display.escaped(found.key))
    2 => ui.label(display.one_line(found.value))
    3 => ui.label(found.file.name, style: layer_style(found.file.layer))
    else => ui.label("line {found.line_number}", style: muted)
  }
}

fn field_cell(field: Field, column: Size) {
  effective = field.effective()
  match column {
    0 => ui.label(field.setting.label)
    1 => ui.label(value_text(effective.value))
    2 => ui.label(effective.source.name, style: layer_style(effective.source))
    else => field_status(field)
  }
}

fn field_status(field: Field) {
  if field.has_hidden_edit() {
    ui.label("edit hidden", style: warning)
  } else if field.edit_count() > 0 {
    ui.label("edited", style: strong)
  } else if File.all.any(file => field.slot(file).saved is :invalid(_)) {
    ui.label("invalid", style: problem)
  }
}
