// The main screen: a page of fields or the results, and the layers of the selected field.
import extra/term_ui as ui
import extra/tui { Style }
import ./app { App }
import ./conflict_view
import ./display { layer_style, muted, strong, warning }
import ./editor_views
import ./field { Field, File }
import ./field_table
import ./keyboard
import ./layers_view
import ./review_view
import ./saving
import ./storage { Paths }

// A panel needs a row inside its borders, and the table needs one more for its heading.
const min_panel_rows = 3
const min_table_rows = min_panel_rows + 1

// This runs several times for each key, so the state only changes inside handlers.
pub fn show(edit app: App, paths: Paths) {
  ui.intercept_keys(event => {
    // Alt with a key is never a command, and doesn't even clear the notice.
    if keyboard.is_ignored(event, app.is_typing()) { return true }
    app.notice = none

    // The list of pages would take these from the search line, and turn the page.
    app.mode is :searching and event is :key(:up | :down | :page_up | :page_down, _)
  })

  if app.mode is :reviewing(shown) {
    shared = copy shown
    return review_view.show(edit app, shared.value, paths)
  }

  heading(app, paths)
  ui.with_size((columns, rows) => {
    ui.row(height: :fill, () => {
      if app.results is some(listed) {
        app.select_result(field_table.show_results(app, listed, columns))
      } else {
        page_list(edit app)
        field_table.show_page(edit app)
      }
    })

    layer_rows = min(rows / 2, rows - min_table_rows)
    if layer_rows < min_panel_rows { return }
    if app.selected_unknown() is some(found) {
      layers_view.show_unknown(found, app.draft.fields, layer_rows)
    } else if app.selected_index() is not none {
      layers_view.show(app.selected(), app.target, columns, layer_rows)
    }
  })

  notice_line(app)
  ui.autofocus("fields")
  if app.mode is :searching { return search_input(edit app) }
  if app.notice is none or not app.filter.search.is_empty() { hint_line(app) }
  if app.mode is :browsing { ui.key_help() } else { ui.label("") }
  commands(edit app, paths)
  editor_dialog(edit app)
  if copy app.mode is :settling(conflict) { conflict_view.show(edit app, conflict, paths) }
  if app.mode is :confirming_quit { quit_dialog(edit app, paths) }
}

fn search_input(edit app: App) {
  ui.row(gap: 1, () => {
    ui.label("Search:", style: strong)
    var typed = copy app.filter.search
    if ui.text_input("search", edit typed) { app.mode = :browsing }
    if typed != app.filter.search { app.search_for(typed) }
  })

  ui.label("enter go to the results  esc clear and go back", style: muted)
  ui.autofocus("search")
  if ui.is_pressed(:escape) {
    app.mode = :browsing
    app.clear_filter()
  }
}

fn quit_dialog(edit app: App, paths: Paths) {
  ui.dialog("quit", "Quit without saving?", width: :fixed(60), () => {
    if ui.is_pressed(:char('d'), help: "discard and quit") { ui.quit() }
    if ui.is_pressed(:char('s'), help: "review and save") { saving.start(edit app, paths) }
    if ui.is_pressed(:escape, help: "stay") { app.mode = :browsing }
    ui.key_help()
  })
}

fn editor_dialog(edit app: App) {
  if app.mode is not :editing(_) { return }
  setting = app.selected().setting
  if edit app.mode is :editing(editor) {
    outcome = editor_views.show(edit editor, setting, app.target)
    if outcome is :accepted(new) { app.set(new) }
    if outcome is not :still_open { app.mode = :browsing }
  }
}

fn commands(edit app: App, paths: Paths) {
  if ui.is_pressed(:enter, help: "edit") { app.activate() }
  if ui.is_pressed(:char(' ')) { app.activate() }
  if ui.is_pressed(:left) { app.step(:back) }
  if ui.is_pressed(:right) { app.step(:forward) }
  if ui.is_pressed(:char('r'), help: "reset") { app.reset() }
  if ui.is_pressed(:char('u'), help: "undo") { app.undo() }
  if ui.is_pressed(:char('/'), help: "search") { app.mode = :searching }
  if ui.is_pressed(:char('v'), help: "view") { app.next_view() }
  if app.results is none {
    if ui.is_pressed(:tab, help: "page") { app.turn_page(1) }
    if ui.is_pressed(:tab, mods: :shift) { app.turn_page(-1) }
  } else if ui.is_pressed(:escape) {
    app.clear_filter()
  }

  if ui.is_pressed(:char('f'), help: "file") { app.switch_file() }
  if ui.is_pressed(:char('s'), help: "save") { saving.start(edit app, paths) }
  if ui.is_pressed(:char('q'), help: "quit") {
    if app.draft.edit_count() == 0 { ui.quit() } else { app.mode = :confirming_quit }
  }
}

fn heading(app: App, paths: Paths) {
  ui.row(gap: 2, () => {
    ui.label(app.title, style: strong, width: :fill)
    (edits, hidden) = (app.draft.edit_count(), app.draft.hidden_edit_count())
    if edits > 0 { ui.label(edits.with_noun("unsaved edit", "unsaved edits")) }
    if hidden > 0 { ui.label("{hidden} hidden", style: warning) }
  })

  ui.row(gap: 2, () => {
    ui.label("Changing:")
    for file in File.all {
      if file == app.target {
        ui.label("(•) {file.name}", style: Style { ..layer_style(file.layer), bold: true })
      } else {
        ui.label("( ) {file.name}", style: muted)
      }
    }

    ui.label(paths.of_file(app.target).display(), width: :fill)
  })
}

fn notice_line(app: App) {
  match app.notice {
    some(:news(text)) => ui.text(text, style: strong)
    some(:warning(text)) => ui.text(text, style: warning)
    none => {}
  }
}

// The search takes the hint's place, so that a short screen still has room for the layers.
fn hint_line(app: App) {
  // An editor or a question takes the keys.
  has_keys = app.mode is :browsing
  ui.row(gap: 2, () => {
    if not app.filter.search.is_empty() {
      ui.label("Search: {app.filter.search}", width: :fill)
    } else if has_keys and app.selected_index() is not none {
      ui.label("↑ ↓ choose a setting, and ← → change it.", style: muted, width: :fill)
    } else {
      ui.label("", width: :fill)
    }

    // The row of keys below has no room for this one at 80 columns.
    if has_keys and app.results is not none { ui.label("esc back", style: muted) }
  })
}

fn page_list(edit app: App) {
  ui.panel("Pages", width: :percent(22), () => {
    app.open_page(ui.list("pages", app.pages.size, app.page, takes_focus: false, page => {
      ui.row(() => {
        ui.label(app.pages[page].title, width: :fill)
        page_status(app.fields_on(page))
      })
    }))
  })
}

fn page_status(fields: [Field]) {
  if fields.any(field => field.has_hidden_edit()) {
    ui.label("!", style: warning)
  } else if fields.any(field => field.edit_count() > 0) {
    ui.label("*")
  }
}
