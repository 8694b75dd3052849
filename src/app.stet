// The dialog's state, and what each command does to it. It knows nothing of the screen or the disk.
import ./description { Description }
import ./draft { Conflict, Draft }
import ./field { Field, File }
import ./list_editor { ListEditor }
import ./list_layout { History }
import ./review { Review }
import ./values { Direction, Value }

// A page shows the draft's fields from `start` up to `end`.
pub data Page { title: Text, start: Size, end: Size }

pub type Mode =
  | browsing
  | editing(Editor)
  | settling(Conflict)
  | reviewing(Frozen<Review>)
  | confirming_quit

pub type Editor =
  | choice(options: List<Text>, selected: Size)
  | number(NumberEditor)
  | list(ListEditor)

pub data NumberEditor { current: Value, text: Text = "", was_refused: Bool = false }

pub type Notice = news(Text) | warning(Text)

pub data App {
  title: Text,
  pages: List<Page>,
  draft: Draft,
  page: Size = 0,
  row: Size = 0,
  mode: Mode = :browsing,
  target: File = :user,    // Edits go to this file.
  notice: Notice? = none,  // It lasts until the next key.
}

pub fn App.new(described: Description) -> App {
  var pages = List<Page>(), start = 0
  for page in described.pages {
    end = start + page.settings.size
    pages.push(Page { title: page.title, start, end })
    start = end
  }

  App { title: described.title, pages, draft: Draft.new(described) }
}

pub fn App.fields_on(self, page: Size) -> [Field] {
  @draft.fields[@pages[page].start..@pages[page].end]
}

pub fn App.selected(self) -> edit Field { @draft.fields[@pages[@page].start + @row] }

pub fn App.open_page(edit self, page: Size) {
  if page != @page { (@page, @row) = (page, 0) }
}

pub fn App.turn_page(edit self, offset: Int) { @open_page((@page + offset).floor_mod(@pages.size)) }

pub fn App.switch_file(edit self) {
  @target = if @target is :user { :project } else { :user }
}

// What an edit starts from. A higher layer has no part in it, so a project's value is never copied
// into the user file by accident.
pub fn App.target_value(self) -> Value { @selected().seen_from(@target).value }

pub fn App.set(edit self, value: Value) {
  history = if @mode is :editing(:list(editor)) { copy editor.history } else { History {} }
  @selected().set(@target, value, history)
}

pub fn App.step(edit self, direction: Direction) {
  next = @selected().setting.kind.step(@target_value(), direction)
  if next != @target_value() { @set(next) }
}

// Flips a toggle, and opens an editor for anything else.
pub fn App.activate(edit self) {
  match (@selected().setting.kind, @target_value()) {
    (:toggle, _) => @step(:forward)
    (:choice(options), :choice(option)) if options.find(option) is some(index) => {
      @mode = :editing(:choice(options, index))
    }
    (:number(_), current) => @mode = :editing(:number(NumberEditor { current }))
    (:list, :list(items)) => {
      history = match @selected().slot(@target).pending {
        some(:set(_, so_far)) => copy so_far
        some(:reset) | none => History.new(items)
      }

      @mode = :editing(:list(ListEditor { items, history }))
    }
    else => panic("a value is of its setting's kind")
  }
}

pub fn App.reset(edit self) {
  if @selected().slot(@target) is field.Slot { saved: :absent, pending: none, .. } {
    @notice = :news("The {@target.name} file doesn't set this, so there's nothing to reset.")
  }

  @selected().reset(@target)
}

pub fn App.undo(edit self) {
  if @selected().slot(@target).pending is none {
    @notice = :news("This has no unsaved edit in the {@target.name} file.")
  }

  @selected().undo(@target)
}
