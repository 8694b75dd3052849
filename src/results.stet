// The settings that a view and a search pick out from all of the pages.
import ./description { Setting }
import ./field { Field, File }

pub table View | title: Str {
  everything   | "All"
  overridden   | "Overridden"
  edited       | "Edited"
  problems     | "Problems"
}

pub fn View.next(self) -> View { View.all[(Int(self) + 1) % View.all.size] }

fn View.includes(self, field: Field) -> Bool {
  match self {
    :everything => true
    :overridden =>
      field.edit_count() > 0 or File.all.any(file => field.slot(file).saved is not :absent)
    :edited => field.edit_count() > 0
    :problems => field.has_hidden_edit() or field.has_invalid_value()
  }
}

pub data Filter { view: View = :everything, search: Text = "" }

// Whether the results replace the pages.
pub fn Filter.is_active(self) -> Bool { @view is not :everything or not @search.is_empty() }

fn Filter.words(self) -> List<Text> {
  @search.split(' ').filter(word => not word.is_empty()).map(word => word.lower_ascii())
}

// The words are in lower case.
fn matches(setting: Setting, words: [Text]) -> Bool {
  texts = [setting.key.lower_ascii(), setting.label.lower_ascii(), setting.help.lower_ascii()]
  words.all(word => texts.any(text => text.contains(word)))
}

// The rows as they were when they were worked out, so an edit doesn't move them.
pub type Results {
  pub readonly settings: List<Size>,  // These are indexes of the draft's fields.
  pub row: Size = 0,
}

pub fn Results.new(fields: [Field], filter: Filter) -> Results {
  words = filter.words()
  var settings = List<Size>()
  for index, field in fields {
    if filter.view.includes(field) and matches(field.setting, words) { settings.push(index) }
  }

  Results { settings }
}

pub fn Results.size(self) -> Size { @settings.size }

pub fn Results.selected_setting(self) -> Size? { @settings.get(@row) }
