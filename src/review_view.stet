// Draws a review, and takes the key that approves it.
import extra/term_ui as ui
import extra/tui { Style }
import ./app { App }
import ./display { muted, strong, warning }
import ./field { File, Resolved }
import ./review { Effect, Review, Row }
import ./saving
import ./storage { Paths }

table Action | verb: Str | sign: Str | style: Style {
  keep       | ""        | " "       | muted
  add        | "add"     | "+"       | Style { color: :green }
  remove     | "remove"  | "-"       | Style { color: :red }
  replace    | "replace" | "-"       | Style { color: :red }
  replace_by | "with"    | "+"       | Style { color: :green }
}

type Item =
  | prose(Text, Style)
  | line(action: Action, old_number: Size?, new_number: Size?, bytes: [u8])
  | effect(read Effect)

pub fn show(edit app: App, shown: Review, paths: Paths) {
  items = items_of(shown, paths)
  ui.panel("Review", height: :fill, () => {
    ui.scroll_list("review", items.size, index => show_item(items[index]))
  })

  // The warnings themselves can be scrolled out of sight.
  if not shown.hidden.is_empty() {
    ui.text("{display.hidden_edits_text(shown.hidden.size)}.", style: warning)
  }

  ui.key_help()
  if ui.is_pressed(:char('y'), help: "save") { saving.approve(edit app, shown, paths) }
  if ui.is_pressed(:escape, help: "back") { app.mode = :browsing }
}

fn items_of(shown: Review, paths: Paths) -> List<Item> {
  var items = shown.hidden.map(each => Item.prose(display.hidden_edit_warning(each), warning))
  for file in File.all {
    rows = shown.of_file(file).rows
    if rows.is_empty() { continue }
    if not items.is_empty() { items.push(:prose(" ", muted)) }
    items.push(:prose("The {file.name} file, {paths.of_file(file).display()}", strong))
    for row in rows { items.append(row_items(row)) }
  }

  // These come last, so that a long list doesn't push the lines out of sight.
  items.push(:prose(" ", muted))
  items.push(:prose("The values in effect", strong))
  for effect in shown.effects { items.push(:effect(effect)) }

  items
}

fn row_items(row: Row) -> List<Item> {
  match row.change {
    :kept(line) => [:line(:keep, line.number, row.new_number, line.bytes)]
    :added(_, bytes) => [:line(:add, none, row.new_number, bytes)]
    :removed(line) => [:line(:remove, line.number, none, line.bytes)]
    :replaced(line, bytes) => {
      [
        :line(:replace, line.number, none, line.bytes),
        :line(:replace_by, none, row.new_number, bytes),
      ]
    }
  }
}

const breaks = ascii_set("\r\n")

fn show_item(item: Item) {
  match item {
    :prose(text, style) => ui.text(text, style: style)
    :effect(effect) => ui.text(effect_text(effect))
    :line(action, old_number, new_number, bytes) => ui.row(gap: 1, style: action.style, () => {
      ui.label(
        "{action.verb.pad_start(7)} {number_cell(old_number)} {number_cell(new_number)} {action.sign}"
      )
      text = display.escaped(bytes.trim_chars(breaks))

      // Context may be cut short, but a line that changes wraps so that all of it can be seen.
      if action is :keep { ui.label(text, width: :fill) } else { ui.text(text, width: :fill) }
    })
  }
}

// Labels needn't be unique, so it gives the key too.
fn effect_text(effect: Effect) -> Text {
  subject = if effect.label == effect.key {
    copy effect.key
  } else {
    "{effect.key}: {effect.label}"
  }

  if effect.before == effect.after { return "{subject} stays {resolved_text(effect.after)}." }
  "{subject} goes from {resolved_text(effect.before)} to {resolved_text(effect.after)}."
}

fn resolved_text(resolved: Resolved) -> Text {
  "{display.value_text(resolved.value)} ({resolved.source.name})"
}

fn number_cell(number: Size?) -> Text { (number.map(known => "{known}") else "").pad_start(3) }
