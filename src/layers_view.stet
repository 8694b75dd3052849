// The panel that shows what each layer says about the selected setting.
import extra/term_ui as ui
import ./display { layer_style, muted, problem, strong, value_text, warning }
import ./field { Field, File, Layer, Slot }

// A panel's borders take this many rows, and as many columns.
const border_size = 2

pub fn show(field: Field, target: File, max_rows: Size) {
  setting = field.setting
  ui.panel(setting.key, height: :at_most(max_rows), () => {
    if max_rows - border_size >= Layer.all.size {
      for layer in Layer.all { layer_row(field, layer) }
    } else {
      layer_row(field, field.effective().source)
    }

    if File.all.any(file => field.slot(file) is Slot { saved: :invalid(_), pending: none, .. }) {
      ui.text("It has to be {setting.kind.requirement()}.", style: problem)
    }

    if field.has_hidden_edit() {
      ui.text(display.hidden_edit_warning(field), style: warning)
    } else if field.is_hidden_in(target) {
      ui.text("The project file sets this, and would hide an edit to the user file.", style: muted)
    }

    // The help comes last, so that it's what gets cut off when there's no room.
    if not setting.help.is_empty() { ui.text(setting.help) }
  })
}

fn layer_row(field: Field, layer: Layer) {
  (value, note) = match layer {
    :default => (value_text(field.setting.default), "")
    :user => (slot_text(field.user), slot_note(field.user))
    :project => (slot_text(field.project), slot_note(field.project))
  }

  is_source = field.effective().source == layer
  ui.row(gap: 1, () => {
    ui.label(if is_source { "▸" } else { " " })
    ui.label(layer.name, style: layer_style(layer), width: :fixed(8))
    ui.label(value, style: if is_source { strong } else { muted }, width: :fill)
    ui.label(note, style: muted)
  })
}

fn slot_text(slot: Slot) -> Text {
  if slot.value() is some(value) { return value_text(value) }
  if slot is Slot { saved: :invalid(entry), pending: none, .. } {
    return display.one_line(entry.text)
  }

  "not set"
}

fn slot_note(slot: Slot) -> Text {
  if slot.pending is not none { return "unsaved" }
  match slot.saved {
    :absent => ""
    :valid(entry, _) => "line {entry.line_number}"
    :invalid(entry) => "line {entry.line_number} is invalid, so it's ignored"
  }
}
