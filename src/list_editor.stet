// A list while it's being edited.
import ./list_history { History }

// An item that's being typed. `replaces` is none for a new one.
pub data Typing { text: Text, replaces: Size? }

pub data ListEditor {
  items: List<Text>,
  history: History,
  selected: Size = 0,
  typing: Typing? = none,
}

pub fn ListEditor.start_adding(edit self) { @typing = Typing { text: "", replaces: none } }

pub fn ListEditor.start_changing(edit self) {
  item = @items.get(@selected) else return
  @typing = Typing { text: item, replaces: @selected }
}

// If nothing was typed, the list stays as it is.
pub fn ListEditor.finish_typing(edit self) {
  typed = @typing.take() else return
  if typed.text.is_empty() { return }
  match typed.replaces {
    some(index) => @items[index] = typed.text
    none => {
      @selected = @items.size
      @items.push(typed.text)
    }
  }
}

pub fn ListEditor.delete(edit self) {
  if @items.is_empty() { return }
  _ = @items.remove(@selected)
  @history.steps.push(:deleted(@selected))
  if @selected == @items.size and @selected > 0 { @selected -= 1 }
}

pub fn ListEditor.move_item(edit self, offset: Int) {
  to = @selected + offset
  if to < 0 or to >= @items.size { return }
  @items.swap(@selected, to)
  @history.steps.push(:swapped(@selected, to))
  @selected = to
}
