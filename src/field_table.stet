// The table of a page's fields, and the table of results that takes its place.
import extra/term_ui as ui
import ./app { App }
import ./display { layer_style, muted, problem, strong, value_text, warning }
import ./field { Field, File }
import ./results { Results }

const page_columns = [
  ui.TableColumn { title: "Setting" },
  ui.TableColumn { title: "Value" },
  ui.TableColumn { title: "Source", width: :fixed(7) },
  ui.TableColumn { title: "", width: :fixed(11) },
]

const result_columns = [
  ui.TableColumn { title: "Page", width: :at_most(14) },
  ui.TableColumn { title: "Setting", width: :weighted(3) },
  ui.TableColumn { title: "Value", width: :weighted(2) },
  ui.TableColumn { title: "Source", width: :fixed(7) },
  ui.TableColumn { title: "", width: :fit },
]

pub fn show_page(edit app: App) {
  takes_focus = app.mode is not :searching
  ui.panel(copy app.pages[app.page].title, width: :fill, () => {
    fields = app.fields_on(app.page)
    app.row = ui.table_list(
      "fields",
      page_columns,
      fields.size,
      app.row,
      takes_focus,
      (row, column) => { field_cell(fields[row], column) },
    )
  })
}

// Returns the selected row.
pub fn show_results(app: App, listed: Results) -> Size {
  takes_focus = app.mode is not :searching
  var selected = 0
  ui.panel(summary(app, listed), width: :fill, () => {
    if listed.size() == 0 { return ui.label("No settings match.", style: muted) }
    selected = ui.table_list(
      "fields",
      result_columns,
      listed.size(),
      listed.row,
      takes_focus,
      (row, column) => {
        index = listed.settings[row]
        if column == 0 {
          ui.label(app.pages[app.page_of(index)].title, style: muted)
        } else {
          field_cell(app.draft.fields[index], column - 1)
        }
      },
    )
  })

  selected
}

fn summary(app: App, listed: Results) -> Text {
  "{app.filter.view.title}: {listed.settings.size} of {app.draft.fields.size} settings"
}

fn field_cell(field: Field, column: Size) {
  effective = field.effective()
  match column {
    0 => ui.label(field.setting.label)
    1 => ui.label(value_text(effective.value))
    2 => ui.label(effective.source.name, style: layer_style(effective.source))
    else => field_status(field)
  }
}

fn field_status(field: Field) {
  if field.has_hidden_edit() {
    ui.label("edit hidden", style: warning)
  } else if field.edit_count() > 0 {
    ui.label("edited", style: strong)
  } else if File.all.any(file => field.slot(file).saved is :invalid(_)) {
    ui.label("invalid", style: problem)
  }
}
