// The panel that shows what each layer says about the selected setting, or explains an unknown one.
import unicode
import extra/term_ui as ui
import extra/tui { Run }
import ./display { layer_style, muted, problem, strong, value_text, warning }
import ./field { Field, File, Layer, Slot }
import ./unknown { Unknown }
import ./wrapping

// A panel's borders take this many rows, and as many columns.
const border_size = 2

// A layer's row is a marker, its name, its value and a note, with gaps between them.
const name_columns = 8
const columns_around_value = 1 + name_columns + 3

// A remark may quote a long list, so only its start is kept clear of the value.
const rows_kept_for_remark = 2

pub fn show(field: Field, target: File, columns: Size, max_rows: Size) {
  (inner_columns, inner_rows) = (max(columns - border_size, 1), max_rows - border_size)
  layers = Layer.all.filter(layer => {
    inner_rows >= Layer.all.size or layer == field.effective().source
  })

  remarks = remarks_on(field, target)
  remark_rows = remarks.sum(remark => {
    min(unicode.display_width(remark.text).ceil_div(inner_columns), rows_kept_for_remark)
  })

  value_rows = max(inner_rows - (layers.size - 1) - remark_rows, 1)
  ui.panel(field.setting.key, height: :at_most(max_rows), () => {
    for layer in layers { layer_row(field, layer, inner_columns, value_rows) }
    for remark in remarks { ui.text(remark.text, style: remark.style) }

    // The help comes last, so that it's what gets cut off when there's no room.
    if not field.setting.help.is_empty() { ui.text(field.setting.help) }
  })
}

// The table may have had no room for all of the key, or of the value.
pub fn show_unknown(found: Unknown, fields: [Field], max_rows: Size) {
  key = display.escaped(found.key)
  ui.panel(key, height: :at_most(max_rows), () => {
    if unknown.suggestion(found.key, fields.map(field => field.setting.key[..])) is some(meant) {
      ui.text("Did you mean {meant}?", style: warning)
    }

    ui.text("{key} = {display.one_line(found.value)}")
    ui.text("The description doesn't have this key. Its lines are saved as they are.", style: muted)
  })
}

fn remarks_on(field: Field, target: File) -> List<Run> {
  var remarks = List<Run>()
  if field.has_invalid_value() {
    remarks.push(Run { text: "It has to be {field.setting.kind.requirement()}.", style: problem })
  }

  if field.has_hidden_edit() {
    remarks.push(Run { text: display.hidden_edit_warning(field), style: warning })
  } else if field.is_hidden_in(target) {
    text = "The project file sets this, and would hide an edit to the user file."
    remarks.push(Run { text, style: muted })
  }

  remarks
}

// The value in effect wraps over as many as `max_rows`. The others have one row each.
fn layer_row(field: Field, layer: Layer, columns: Size, max_rows: Size) {
  (value, note) = match layer {
    :default => (value_text(field.setting.default), "")
    :user => (slot_text(field.user), slot_note(field.user))
    :project => (slot_text(field.project), slot_note(field.project))
  }

  effective = field.effective()
  is_source = layer == effective.source
  room = max(columns - columns_around_value - note.size, 1)
  rows: List<Text> = if is_source {
    wrapping.rows_of(effective.value, room, max_rows)
  } else {
    [value]
  }

  // With no fixed height, the layout would take rows from the value to make room for the help.
  ui.row(height: :fixed(rows.size), gap: 1, () => {
    ui.label(if is_source { "▸" } else { " " })
    ui.label(layer.name, style: layer_style(layer), width: :fixed(name_columns))
    ui.column(width: :fill, style: if is_source { strong } else { muted }, () => {
      for row in rows { ui.label(row) }
    })

    ui.label(note, style: muted)
  })
}

fn slot_text(slot: Slot) -> Text {
  if slot.value() is some(value) { return value_text(value) }
  if slot.invalid_entry() is some(entry) { return display.one_line(entry.lines) }

  "not set"
}

fn slot_note(slot: Slot) -> Text {
  if slot.pending is not none { return "unsaved" }
  match slot.saved {
    :absent => ""
    :valid(entry, _) => "line {entry.line_number}"
    :invalid(entry) => "line {entry.line_number} is invalid, so it's ignored"
  }
}
