// The settings that a view and a search pick out from all of the pages.
import ./description { Setting }
import ./field { Field, File }
import ./unknown { Unknown }

pub table View | title: Str {
  everything   | "All"
  overridden   | "Overridden"
  edited       | "Edited"
  problems     | "Problems"
}

pub fn View.next(self) -> View { View.all[(Int(self) + 1) % View.all.size] }

fn View.includes(self, field: Field) -> Bool {
  spec has_edit = field.user.pending is not none or field.project.pending is not none
  claim result == match self {
    :everything => true
    :overridden => has_edit or field.user.saved is not :absent or field.project.saved is not :absent
    :edited => has_edit
    :problems => (field.user.pending is not none and field.effective().source is :project)
      or (field.user.saved is :invalid(_) and field.user.pending is none)
      or (field.project.saved is :invalid(_) and field.project.pending is none)
  }

  match self {
    :everything => true
    :overridden =>
      field.edit_count() > 0 or File.all.any(file => field.slot(file).saved is not :absent)
    :edited => field.edit_count() > 0
    :problems => field.has_hidden_edit() or field.has_invalid_value()
  }
}

pub data Filter { view: View = :everything, search: Text = "" }

// Whether the results replace the pages.
pub fn Filter.is_active(self) -> Bool { @view is not :everything or not @search.is_empty() }

fn Filter.words(self) -> List<Text> {
  Set.of(@search.split(' ').map(word => word.lower_ascii())).keys()
}

// The words are in lower case.
fn matches(setting: Setting, words: [Text]) -> Bool {
  claim result == every word in words {
    setting.key.lower_ascii().contains(word)
      or setting.label.lower_ascii().contains(word)
      or setting.help.lower_ascii().contains(word)
  }

  texts = [setting.key.lower_ascii(), setting.label.lower_ascii(), setting.help.lower_ascii()]
  words.all(word => texts.any(text => text.contains(word)))
}

fn matches_key(key: [u8], words: [Text]) -> Bool {
  claim result == every word in words { key.lower_ascii().contains(word) }

  lower = key.lower_ascii()
  words.all(word => lower.contains(word))
}

// The rows as they were when they were worked out, so an edit doesn't move them. The described
// settings come first. The dialog copies its state at every key, so the unknown ones are shared.
pub type Results {
  pub readonly settings: List<Size>,              // These are indexes of the draft's fields.
  pub readonly unknown: Frozen<List<Unknown>>,    // These are the view's, whatever the search.
  pub readonly unknown_rows: Frozen<List<Size>>,  // These are indexes of `unknown`.
  pub row: Size = 0,
}

spec fn is_rising_below(indexes: [Size], end: Int) -> Bool {
  every index in indexes { index < end }
    and every at in 1..indexes.size { indexes[at - 1] < indexes[at] }
}

pub fn Results.new(
  fields: [Field],
  take unknown: Frozen<List<Unknown>>,
  filter: Filter,
) -> Results {
  // The rows are exactly those that match, each once, and in their order.
  claim is_rising_below(result.settings, fields.size) and every index, field in fields {
    result.settings.has(index)
      == (filter.view.includes(field) and matches(field.setting, filter.words()))
  }

  claim result.unknown.value == (old unknown).value and result.row == 0
  claim is_rising_below(result.unknown_rows.value, result.unknown.value.size)
    and every index, each in result.unknown.value {
      result.unknown_rows.value.has(index) == matches_key(each.key, filter.words())
    }

  words = filter.words()
  var settings = List<Size>(), unknown_rows = List<Size>()
  for index, field in fields {
    if filter.view.includes(field) and matches(field.setting, words) { settings.push(index) }
  }

  for index, each in unknown.value {
    if matches_key(each.key, words) { unknown_rows.push(index) }
  }

  Results { settings, unknown, unknown_rows: Frozen.of(unknown_rows) }
}

pub fn Results.unknown_count(self) -> Size { @unknown_rows.value.size }

pub fn Results.size(self) -> Size { @settings.size + @unknown_count() }

pub fn Results.unknown_at(self, row: Size) -> read Unknown? {
  index = try @unknown_rows.value.get(row - @settings.size)
  @unknown.value[index]
}

pub fn Results.selected_setting(self) -> Size? { @settings.get(@row) }

// Its line number and its value may have changed.
pub fn Results.row_of_unknown(self, wanted: Unknown) -> Size? {
  @settings.size + try @unknown_rows.value.find_where(index => {
    @unknown.value[index].file == wanted.file and @unknown.value[index].digest == wanted.digest
  })
}
