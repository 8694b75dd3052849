// The dialog's state, and what each command does to it. It knows nothing of the screen or the disk.
import ./description { Description }
import ./draft { Conflict, Draft }
import ./field { Field, File }
import ./list_editor { ListEditor }
import ./list_history { History }
import ./patch { NewValue }
import ./results { Filter, Results }
import ./review { Review }
import ./unknown { Unknown }
import ./values { Direction, Value }

// A page shows the draft's fields from `start` up to `end`.
pub data Page { title: Text, start: Size, end: Size }

pub type Mode =
  | browsing
  | searching
  | editing(Editor)
  | settling(Conflict)
  | reviewing(Frozen<Review>)
  | confirming_quit

pub type Editor =
  | choice(options: List<Text>, selected: Size)
  | number(NumberEditor)
  | list(ListEditor)

pub data NumberEditor { current: Value, text: Text = "", was_refused: Bool = false }

pub type Notice = news(Text) | warning(Text)

pub data App {
  title: Text,
  pages: List<Page>,
  draft: Draft,
  page: Size = 0,
  row: Size = 0,
  filter: Filter = Filter {},
  results: Results? = none,  // While there are results, `page` and `row` keep where the user was.
  mode: Mode = :browsing,
  target: File = :user,    // Edits go to this file.
  notice: Notice? = none,  // It lasts until the next key.
}

pub fn App.new(described: Description) -> App {
  var pages = List<Page>(), start = 0
  for page in described.pages {
    end = start + page.settings.size
    pages.push(Page { title: page.title, start, end })
    start = end
  }

  App { title: described.title, pages, draft: Draft.new(described) }
}

pub fn App.fields_on(self, page: Size) -> [Field] {
  @draft.fields[@pages[page].start..@pages[page].end]
}

pub fn App.page_of(self, index: Size) -> Size { @pages.partition_point(page => page.end <= index) }

// The selected field's index in the draft. The results may have none.
pub fn App.selected_index(self) -> Size? {
  if @results is some(listed) { listed.selected_setting() } else { @pages[@page].start + @row }
}

pub fn App.selected(self) -> edit Field {
  index = @selected_index() else panic("a setting is selected")
  @draft.fields[index]
}

pub fn App.selected_unknown(self) -> read Unknown? {
  if @results is some(listed) { listed.unknown_at(listed.row) } else { none }
}

// Whether the keys go to a line of text.
pub fn App.is_typing(self) -> Bool {
  @mode is :searching | :editing(:number(_) | :list(ListEditor { typing: some(_), .. }))
}

pub fn App.select_result(edit self, row: Size) {
  if edit @results is some(listed) { listed.row = row }
}

pub fn App.search_for(edit self, take search: Text) {
  claim identical(@draft, old @draft)

  @filter.search = search

  // The files and the view are as they were, and finding the unknown settings takes time.
  @list_results(if @results is some(listed) { copy listed.unknown } else { Frozen.of([]) })
}

pub fn App.next_view(edit self) {
  claim identical(@draft, old @draft)

  @filter.view = @filter.view.next()
  @update_results()
}

pub fn App.clear_filter(edit self) {
  claim identical(@draft, old @draft)

  @filter = Filter {}
  @update_results()
}

// Works out the rows again, or goes back to the pages. The selection is kept if it can be.
pub fn App.update_results(edit self) {
  claim identical(@draft, old @draft)

  @list_results(Frozen.of(if @filter.view is :problems { @draft.unknown_settings() } else { [] }))
}

fn App.list_results(edit self, take unknown: Frozen<List<Unknown>>) {
  selected = @selected_index()
  if @filter.is_active() {
    var listed = Results.new(@draft.fields, unknown, @filter)
    if selected is some(index) { listed.row = listed.settings.find(index) else 0 }
    if @selected_unknown() is some(wanted) { listed.row = listed.row_of_unknown(wanted) else 0 }
    @results = listed
  } else {
    @results = none
    if selected is some(index) {
      @page = @page_of(index)
      @row = index - @pages[@page].start
    }
  }
}

pub fn App.open_page(edit self, page: Size) {
  if page != @page { (@page, @row) = (page, 0) }
}

pub fn App.turn_page(edit self, offset: Int) { @open_page((@page + offset).floor_mod(@pages.size)) }

pub fn App.switch_file(edit self) {
  @target = if @target is :user { :project } else { :user }
}

// What an edit starts from. A higher layer has no part in it, so a project's value is never copied
// into the user file by accident.
pub fn App.target_value(self) -> Value { @selected().seen_from(@target).value }

// No other field changes, and nor do the rows or the selection.
spec fn edits_only_selected(before: App, after: App) -> Bool {
  identical(after.results, before.results)
    and after.selected_index() == before.selected_index()
    and after.draft.fields.size == before.draft.fields.size
    and every index, each in after.draft.fields {
      before.selected_index() == index or each == before.draft.fields[index]
    }
}

pub fn App.set(edit self, new: NewValue) {
  claim edits_only_selected(old self, self)

  @selected().set(@target, new)
}

// Returns whether a described setting is selected, and says why not if it's an unknown one.
fn App.check_editable(edit self) -> Bool {
  if @selected_unknown() is not none {
    @notice = :news("An unknown setting can't be edited or reset.")
  }

  @selected_index() is not none
}

pub fn App.step(edit self, direction: Direction) {
  claim edits_only_selected(old self, self)

  if not @check_editable() { return }
  next = @selected().setting.kind.step(@target_value(), direction)
  if next != @target_value() { @set(:single(next)) }
}

// Flips a toggle, and opens an editor for anything else.
pub fn App.activate(edit self) {
  claim edits_only_selected(old self, self)

  if not @check_editable() { return }
  match (@selected().setting.kind, @target_value()) {
    (:toggle, _) => @step(:forward)
    (:choice(options), :choice(option)) if options.find(option) is some(index) => {
      @mode = :editing(:choice(options, index))
    }
    (:number(_), current) => @mode = :editing(:number(NumberEditor { current }))
    (:list, :list(items)) => @open_list(items)
    else => panic("a value is of its setting's kind")
  }
}

// `shown` is the list that the chosen file has or inherits.
fn App.open_list(edit self, take shown: List<Text>) {
  slot = @selected().slot(@target)
  var items = shown

  // An invalid list is ignored, but finishing the edit would replace its items.
  if slot.invalid_entry() is some(entry) {
    items = values.recover_items(entry.lines.list()) else {
      @notice = :warning(
        "The list at line {entry.line_number} is invalid, so correct it and press s, or reset it."
      )
      return
    }
  }

  history = match slot.pending {
    some(:set(:list(_, so_far))) => copy so_far
    else => History { original: items }
  }

  @mode = :editing(:list(ListEditor { items, history }))
}

pub fn App.reset(edit self) {
  claim edits_only_selected(old self, self)

  if not @check_editable() { return }
  if @selected().slot(@target) is field.Slot { saved: :absent, pending: none, .. } {
    @notice = :news("The {@target.name} file doesn't set this, so there's nothing to reset.")
  }

  @selected().reset(@target)
}

pub fn App.undo(edit self) {
  claim edits_only_selected(old self, self)

  if not @check_editable() { return }
  if @selected().slot(@target).pending is none {
    @notice = :news("This has no unsaved edit in the {@target.name} file.")
  }

  @selected().undo(@target)
}
