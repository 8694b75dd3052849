// Searches, changes views, edits and saves at random, on generated files. A model that's written
// from the rules, on the second reader, says which rows have to be listed.
import system { FakeDisk }
import ./app { App }
import ./field { Field, File }
import ./helpers { Dialog, down, escape, on_disk, right, up }
import ./reference { texts_of, value_of }
import ./results { View }
import ./samples { Sample }

with Fs, Disk, FileInfo, FileControl = FakeDisk.new()

type Kind = moves | edits | filters | reads

// Ctrl-U empties the search line.
table Step   | keys: Str | kind: Kind {
  next       | down      | :moves
  previous   | up        | :moves
  last       | "\x1b[F"  | :moves
  other_file | "f"       | :moves
  change     | right     | :edits
  reset      | "r"       | :edits
  undo       | "u"       | :edits
  view       | "v"       | :filters
  add_i      | "/I\r"    | :filters
  add_m      | "/m\r"    | :filters
  add_dot    | "/.\r"    | :filters
  add_space  | "/ \r"    | :filters
  no_search  | "/\x15\r" | :filters
  leave      | escape    | :filters
  save       | "sy"      | :reads
}

type Steps = List<Step> where it.size <= 20

fn is_found(search: Str, texts: [Str]) -> Bool {
  search.upper_ascii().words().all(word => texts.any(text => text.upper_ascii().contains(word)))
}

fn is_in(view: View, field: Field) -> Bool {
  edited = File.all.filter(file => field.slot(file).pending is not none)
  given = File.all.filter(file => not texts_of(on_disk(file), field.setting.key).is_empty())
  invalid = given.filter(file => value_of(on_disk(file), field.setting) is none)
  project_wins = match field.project.pending {
    some(wanted) => wanted is :set(_)
    none => given.has(:project) and not invalid.has(:project)
  }

  match view {
    :everything => true
    :overridden => not given.is_empty() or not edited.is_empty()
    :edited => not edited.is_empty()
    :problems => (edited.has(:user) and project_wins) or invalid.any(file => not edited.has(file))
  }
}

// A described setting's row is its key, and an unknown one's has its file too.
fn expected_rows(app: App, view: View, search: Str) -> List<Text> {
  var rows = List<Text>()
  for field in app.draft.fields {
    setting = field.setting
    if is_in(view, field) and is_found(search, [setting.key, setting.label, setting.help]) {
      rows.push(setting.key)
    }
  }

  if view is not :problems { return rows }
  for file in File.all {
    for line in reference.lines_of(on_disk(file)) {
      key = line.key else continue
      if app.draft.fields.any(field => field.setting.key == key) { continue }
      rows.retain(row => row != "{file.name} {key}")
      if is_found(search, [key]) { rows.push("{file.name} {key}") }
    }
  }

  rows
}

// The rows, and the selected one. The pages count as listing every setting.
fn listing(app: App) -> (List<Text>, Text?) {
  keys = app.draft.fields.map(field => copy field.setting.key)
  listed = app.results else return (keys, copy app.selected().setting.key)
  rows = List.filled_by(listed.size(), row => {
    found = listed.unknown_at(row) else return copy keys[listed.settings[row]]
    "{found.file.name} {found.key.utf8_lossy()}"
  })

  (rows, copy rows.get(listed.row))
}

// The second reader can't tell damaged headers apart, nor bytes that aren't UTF-8.
fn legible(sample: Sample) -> List<u8> {
  reference.lines_of(sample.bytes().utf8_lossy()).flat_map(line => {
    if not reference.is_damaged_header(line) { return concat([line.content, "\n"]) }
    concat([line.content[..line.depth()], "[damaged]\n"])
  })
}

test "the rows are those that match, and only the selected setting is ever edited" (
  user: Sample,
  project: Sample,
  steps: Steps,
) {
  var dialog = helpers.open(legible(user), legible(project)), view = 0, search = ""
  for step in steps {
    before = copy dialog.app
    (rows_before, selected_before) = listing(before)
    filter_before = (view, copy search)
    screen = dialog.press(step.keys)
    match step {
      :view => view = (view + 1) % 4
      :add_i | :add_m | :add_dot | :add_space => search.add(step.keys[1..2])
      :no_search => search = ""
      :leave => (view, search) = (0, "")
      else => {}
    }

    (rows, selected) = listing(dialog.app)
    expect (dialog.app.results is none) == (view == 0 and search.is_empty())
    if step.kind is :reads or (view, search) != filter_before {
      expect rows == expected_rows(dialog.app, View.all[view], search)
      if selected_before is some(row) and rows.has(row) {
        expect selected == row
      } else if dialog.app.results is none {
        expect (dialog.app.page, dialog.app.row) == (before.page, before.row)
      } else {
        expect selected == rows.first()
      }
    } else {
      expect rows == rows_before and (step.kind is :moves or selected == selected_before)
    }

    if step.kind is :reads { continue }
    var edit_count = 0
    for index, field in dialog.app.draft.fields {
      may_change = step.kind is :edits and selected == field.setting.key
      expect may_change or field == before.draft.fields[index]
      edit_count += File.all.count(file => field.slot(file).pending is not none)
    }

    expect screen.contains(" {edit_count} unsaved edit") == (edit_count > 0)
  }
}
