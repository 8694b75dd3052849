// Asks what to do with an edit whose setting someone else has changed in the same file.
import extra/term_ui as ui
import ./app { App }
import ./display { escaped, muted, one_line, warning }
import ./draft { Conflict }
import ./field { Saved, Slot }
import ./saving
import ./storage { Paths }

// Neither answer is a key of another screen, so one that's typed ahead, such as y, settles nothing.
pub fn show(edit app: App, conflict: Conflict, paths: Paths) {
  (index, file) = (conflict.index, conflict.file)
  key = copy app.draft.fields[index].setting.key
  ui.dialog("conflict {file.name} {key}", "Changed on disk", width: :percent(80), () => {
    ui.text("Someone else changed {key} in the {file.name} file.", style: warning)
    versions(app.draft.fields[index].slot(file))
    if ui.is_pressed(:char('t'), help: "take theirs") {
      app.draft.fields[index].undo(file)
      saving.start(edit app, paths)
    }

    if ui.is_pressed(:char('k'), help: "keep mine") {
      app.draft.fields[index].keep_edit(file)
      saving.start(edit app, paths)
    }

    if ui.is_pressed(:escape, help: "back") { app.mode = :browsing }
    ui.separator()
    ui.key_help()
  })
}

// Theirs comes first, since it's the one that the user hasn't seen, and any of them may be long.
fn versions(slot: Slot) {
  ui.scroll("versions", height: :fit, () => {
    version("Theirs", saved_text(slot.saved))
    version("Mine", slot.value().map(value => or_empty(escaped(value.spelling()))) else "not set")
    version("It was", saved_text(slot.seen))
  })
}

fn version(title: Str, text: Str) {
  ui.row(gap: 1, () => {
    ui.label(title, style: muted, width: :fixed(7))
    ui.text(text, width: :fill)
  })
}

// A row for each time that the file gives the setting.
fn saved_text(saved: Saved) -> Text {
  if saved is :absent { return "not set" }
  saved.texts().map(lines => or_empty(one_line(lines))).join("\n")
}

fn or_empty(take text: Text) -> Text {
  if text.is_empty() { "(empty)" } else { text }
}
