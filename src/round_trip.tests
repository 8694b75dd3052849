// Edits every kind of setting in generated files, and has the reference reader judge the result.
import ./description { Setting }
import ./field { File, Resolved }
import ./helpers { example_draft, new_value }
import ./patch { Change }
import ./reference { byte_order_mark, comments_of, lines_of, texts_of, value_of }
import ./samples { Item, Sample }
import ./values { Kind, Value }

// A value for whichever kind of setting it's given to.
data Seed { number: Int, items: List<Item> }

// The example's settings.
table Key        | text: Str {
  tab_width      | "editor.tab_width"
  word_wrap      | "editor.word_wrap"
  keymap         | "editor.keymap"
  format_on_save | "editor.format_on_save"
  theme          | "theme"
  font_size      | "font.size"
  line_height    | "font.line_height"
  exclude        | "files.exclude"
  autosave_ms    | "files.autosave_ms"
}

test "the steps can edit each of the example's settings" {
  expect example_draft("").fields.map(each => each.setting.key) == Key.all.map(key => copy key.text)
}

type Action = set(Seed) | reset
data Step { file: File = :user, key: Key, action: Action }

const set_something = Action.set(Seed { number: 2, items: [] })

fn Seed.value(self, kind: Kind) -> Value {
  match kind {
    :toggle => :toggle(@number % 2 == 0)
    :choice(options) => :choice(options[@number.floor_mod(options.size)])
    :number(range) => :number(@number.clamp(range.low, range.high), range.places)
    :list => :list(@items.map(item => "{item}"))
  }
}

fn expect_shown_as_written(user: [u8], project: [u8]) {
  for shown in example_draft(user, project).fields {
    (mine, ours) = (value_of(user, shown.setting), value_of(project, shown.setting))
    expect shown.user.value() == mine and shown.project.value() == ours
    expect shown.effective() == match (mine, ours) {
      (_, some(value)) => Resolved { value, source: :project }
      (some(value), none) => Resolved { value, source: :user }
      (none, none) => Resolved { value: shown.setting.default, source: :default }
    }
  }
}

test "the dialog reads a file as the reference does" (user: Sample, project: Sample) {
  expect_shown_as_written(user.bytes(), project.bytes())
}

// They keep their order, except that one on an edited list's line may move with its items.
fn expect_same_comments(before: [u8], after: [u8], asked: Map<Text, Value?>) {
  movable = lines_of(before)
    .filter(line => line.key is some(key) and asked.get(key) is some(some(:list(_))))
    .map(line => line.comment)
  expect comments_of(after).sorted() == comments_of(before).sorted()
  expect comments_of(after).filter(comment => not movable.has(comment))
    == comments_of(before).filter(comment => not movable.has(comment))
}

// Each line of another setting, with how it's read.
fn other_entries(file: [u8], asked: Map<Text, Value?>) -> List<reference.Line> {
  lines_of(file).filter(line => line.key is some(key) and not asked.has(key))
}

fn headers(file: [u8]) -> List<reference.Line> { lines_of(file).filter(line => line.is_header) }

// Whether README.md has the header at `index` go, unless the next one needs it.
fn is_emptied(lines: [reference.Line], index: Size, asked: Map<Text, Value?>) -> Bool {
  (opening, rest) = lines[index].content.trim().cut(']')
  if not lines[index].is_header or rest != "".bytes { return false }
  after = lines[index + 1..]
  below = after[..after.find_where(line => line.is_header) else after.size]
  settings = below.filter(line => not line.content.trim().is_empty())
  are_all_removed = settings.all(line => {
    line.key is some(key) and asked.get(key) is some(none) and line.comment.is_empty()
  })

  // A new setting goes below the last header for its section.
  section = opening[1..].trim()
  is_last = not after.any(line => {
    line.is_header
      and not reference.is_damaged_header(line)
      and line.content.trim()[1..].cut(']').0.trim() == section
  })

  gains_setting = is_last and asked.any((key, value) => {
    value is not none
      and key.cut('.').0.bytes == section
      and key.has('.')
      and not lines.any(line => line.key == key)
  })

  not settings.is_empty() and are_all_removed and not gains_setting
}

// Whether the saved file would lose another header too, without the line with this number.
fn is_needed(changes: [Change], number: Int) -> Bool {
  others = changes.filter(change => not (change is :kept(line) and line.number == number))
  headers(others.flat_map(change => change.new_bytes())).size
    < headers(changes.flat_map(change => change.new_bytes())).size - 1
}

// Of the lines that aren't a setting's, just the emptied headers and their blank lines are removed.
fn expect_only_emptied_headers_go(before: [u8], planned: patch.Patch, asked: Map<Text, Value?>) {
  lines = lines_of(before)
  goes = List.filled_by(lines.size, index => {
    planned.changes.any(change => change is :removed(line) and line.number == index + 1)
  })

  var staying = List<reference.Line>()
  for index, line in lines {
    if line.is_header {
      expect goes[index]
        == (is_emptied(lines, index, asked) and not is_needed(planned.changes, index + 1))
      if not goes[index] { staying.push(line) }
    } else if line.key is none {
      is_above_one = lines.get(index + 1) is some(next) and next.is_header and goes[index + 1]
      expect goes[index] == (is_above_one and line.content.trim().is_empty())
    }
  }

  expect headers(planned.bytes()).starts_with(staying)
}

// `asked` has the last value that each key was given, or none after a reset.
fn expect_saved_as_asked(before: [u8], after: [u8], asked: Map<Text, Value?>, setting: Setting) {
  (old_texts, new_texts) = (texts_of(before, setting.key), texts_of(after, setting.key))
  match asked.get(setting.key) {
    none => expect new_texts == old_texts
    some(none) => expect new_texts.is_empty()
    some(some(value)) => {
      expect value_of(after, setting) == value and new_texts.size == max(old_texts.size, 1)
      expect old_texts.starts_with(new_texts[..new_texts.size - 1])
    }
  }
}

fn expect_round_trip(user: [u8], project: [u8], steps: [Step]) {
  var draft = example_draft(user, project), asked = File.all.map(_ => Map<Text, Value?>())
  for step in steps {
    edit target = draft.fields[Int(step.key)]
    value: Value? = if step.action is :set(seed) { seed.value(target.setting.kind) } else { none }
    if value is some(wanted) {
      target.set(step.file, new_value(wanted))
    } else {
      target.reset(step.file)
    }

    asked[Int(step.file)][target.setting.key] = value
  }

  for file in File.all {
    (before, after) = (if file is :user { user } else { project }, draft.patch(file).bytes())
    edits = asked[Int(file)]
    for each in draft.fields { expect_saved_as_asked(before, after, edits, each.setting) }
    expect other_entries(after, edits) == other_entries(before, edits)
    expect_only_emptied_headers_go(before, draft.patch(file), edits)
    expect_same_comments(before, after, edits)
    if before.starts_with(byte_order_mark) { expect after.starts_with(byte_order_mark) }
  }

  expect_shown_as_written(draft.patch(:user).bytes(), draft.patch(:project).bytes())
}

test "a saved file has each edit, and means what it did otherwise" (
  user: Sample,
  project: Sample,
  steps: List<Step>,
) {
  expect_round_trip(user.bytes(), project.bytes(), steps)
}

test "a line with a byte order mark means the same when a reset makes it the first" {
  user = concat(["editor.tab_width = 8\n", byte_order_mark, "theme = dark\n"])
  resets = [Key.tab_width, each(:tab_width, :theme)].map(key => Step { key, action: :reset })
  expect example_draft(user).fields[Int(Key.theme)].user.value() == :choice("dark")
  expect_round_trip(user, "", resets)
}

test "however its lines are indented, a save changes how no other line is read" {
  var user = ""
  for _ in 0..3 {
    user.add(each("", " ", "\t ") + each("[editor]", "keymap = vim", "stray") + "\n")
  }

  expect_round_trip(user, "", [
    Step { key: :tab_width, action: set_something },
    Step { key: :keymap, action: set_something },
    Step { key: :theme, action: set_something },
  ])

  expect_round_trip(user, "", [
    Step { key: :keymap, action: :reset },
    Step { key: :tab_width, action: set_something },
    Step { key: :tab_width, action: set_something },
  ])
}

test "however they're indented, removing emptied headers changes how no other line is read" {
  (outer, inner) = (each("", " "), each("", " ", "  "))
  user = each("", "editor.keymap = vim\n", " theme = dark\n", "theme = dark # why\n", "a=\nb\n")
    + "{outer}[font]\n{inner}size = 14\n\n{each("", inner)}[files]\n{inner}exclude = a\n"
    + "{each("", " ", "  ")}[editor]\nword_wrap = on\n"

  for theme in [set_something, :reset] {
    for excluded in [set_something, :reset] {
      expect_round_trip(user, "", [
        Step { key: :font_size, action: :reset },
        Step { key: :theme, action: theme },
        Step { key: :exclude, action: excluded },
      ])
    }
  }
}

fn set_excluded(items: [Item]) -> Step {
  Step { key: :exclude, action: :set(Seed { number: 0, items }) }
}

test "a quoted item reads back after a form feed" {
  expect_round_trip("files.exclude =\x0ca\n", "", [set_excluded(["x # y"])])
}

// The one line that a file has for the list, whatever it's like, can be given any value.
fn expect_rewritable(before: [u8], value: Value) {
  var draft = helpers.draft_of_lists(["a"], before)
  setting = copy draft.fields[0].setting
  expect draft.fields[0].user.value() == value_of(before, setting)
  draft.fields[0].set(:user, new_value(value))
  after = draft.patch(:user).bytes()
  draft.load(:user, after)
  expect draft.edit_count() == 0 and value_of(after, setting) == value
  expect comments_of(after) == comments_of(before)
}

test "a new value reads back, whichever byte is around the old one" {
  value = Value.list(each<List<Text>>([], ["x"], ["x # y", "z ; \\"]))
  line = each(`?a=x`, `a?=x`, `a=?x`, `a=?`, `a=x?`, `a=x? # "c"`, `a=?# c`, `a=x,?"y # z" ; c`)
    .replace("=", each("=", ":"))
  for byte in 0..256 {
    expect_rewritable(line.bytes.replace("?", [u8(byte)]), value)
  }
}
