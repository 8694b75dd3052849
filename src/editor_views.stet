// The small dialogs that edit a choice, a number or a list.
import extra/term_ui as ui
import ./app { Editor, NumberEditor }
import ./description { Setting }
import ./display { escaped, muted, problem }
import ./field { File }
import ./list_editor { ListEditor }
import ./patch { NewValue }
import ./values { Kind }

pub type Outcome = still_open | accepted(NewValue) | canceled

pub fn show(edit editor: Editor, setting: Setting, target: File) -> Outcome {
  var outcome = Outcome.still_open
  ui.dialog("editor", "{setting.label}, in the {target.name} file", width: :percent(80), () => {
    outcome = match edit editor {
      :choice(options, selected) => choice(options, edit selected)
      :number(state) => number(edit state, setting.kind)
      :list(state) => list(edit state)
    }

    if ui.is_pressed(:escape, help: "cancel") { outcome = :canceled }
    ui.separator()
    ui.key_help()
  })

  outcome
}

fn choice(options: [Text], edit selected: Size) -> Outcome {
  selected = ui.list("options", options.size, selected, height: :at_most(12), index => {
    ui.label(escaped(options[index]))
  })

  if ui.is_pressed(:enter, help: "choose") { return :accepted(:single(:choice(options[selected]))) }
  :still_open
}

fn number(edit state: NumberEditor, kind: Kind) -> Outcome {
  var outcome = Outcome.still_open
  if ui.text_input("number", edit state.text, placeholder: state.current.spelling()) {
    value = if state.text.is_empty() { copy state.current } else { kind.parse(state.text) }
    if value is some(valid) {
      outcome = :accepted(:single(valid))
    } else {
      state.was_refused = true
    }
  }

  if state.was_refused {
    ui.text("It has to be {kind.requirement()}.", style: problem)
  } else {
    ui.text("Type {kind.requirement()}, and press Enter.", style: muted)
  }

  outcome
}

fn list(edit state: ListEditor) -> Outcome {
  if edit state.typing is some(typing) {
    is_entered = ui.text_input("item", edit typing.text)
    ui.text("Type the item, and press Enter.", style: muted)
    if is_entered { state.finish_typing() }
    if ui.is_pressed(:escape, help: "back to the list") { state.typing = none }
    return :still_open
  }

  state.selected = ui.list(
    "items",
    state.items.size,
    state.selected,
    height: :at_most(12),
    index => { ui.label(escaped(state.items[index])) },
  )
  if state.items.is_empty() { ui.label("(empty)", style: muted) }
  if ui.is_pressed(:char('a'), help: "add") { state.start_adding() }
  if ui.is_pressed(:char('e'), help: "edit") { state.start_changing() }
  if ui.is_pressed(:char('d'), help: "delete") { state.delete() }
  if ui.is_pressed(:char('['), help: "move up") { state.move_item(-1) }
  if ui.is_pressed(:char(']'), help: "move down") { state.move_item(1) }
  if ui.is_pressed(:enter, help: "done") { return :accepted(:list(state.items, state.history)) }
  :still_open
}
