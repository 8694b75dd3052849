// Types generated edits into the dialog, on generated files, and compares the screen with the disk.
import io
import system { FakeDisk }
import ./description { Setting }
import ./display
import ./drawn { expect_saved_as_drawn, review_lines, rows_for }
import ./field { File }
import ./helpers { Dialog, down, left, on_disk, right }
import ./reference { texts_of, value_of }
import ./samples { Sample }

with Fs, Disk, FileInfo, FileControl = FakeDisk.new()

table Action | keys: Str {
  forward    | right
  back       | left
  reset      | "r"
  undo       | "u"
}

table Item | keys: Str {
  word     | "tmp"
  quoted   | `a, "b" # c`
  wide     | " 世界\\"
}

data Step { file: File, page: u8, row: u8, action: Action, item: Item }
type Steps = List<Step> where it.size <= 8

fn Dialog.take_steps(edit self, steps: [Step]) {
  for step in steps {
    @app.open_page(step.page % @app.pages.size)
    @app.row = step.row % @app.fields_on(@app.page).size
    @app.target = step.file

    // The arrows do nothing to a list, so it gains or loses an item.
    _ = @press(match (@app.selected().setting.kind, step.action) {
      (:list, :forward) => "\ra{step.item.keys}\r\r"
      (:list, :back) => "\rd\r"
      else => step.action.keys
    })
  }
}

fn expect_review_is_saved(user: [u8], project: [u8], steps: [Step]) {
  var dialog = helpers.open(user, project)
  dialog.take_steps(steps)
  _ = dialog.press("s")
  lines = review_lines(dialog)
  _ = dialog.press("y")
  expect dialog.app.draft.edit_count() == 0
  expect_saved_as_drawn(rows_for(:user, lines), user, on_disk(:user))
  expect_saved_as_drawn(rows_for(:project, lines), project, on_disk(:project))

  for each in dialog.app.draft.fields {
    key = each.setting.key
    is_hidden = texts_of(user, key) != texts_of(on_disk(:user), key)
      and value_of(on_disk(:project), each.setting) is not none
    expect lines.any(line => line.starts_with("Your edit to {key} is hidden")) == is_hidden
  }
}

test "what's saved is what the review drew, and it names each hidden edit" (
  user: Sample,
  project: Sample,
  steps: Steps,
) {
  expect_review_is_saved(user.bytes(), project.bytes(), steps)
}

test "lines are numbered as they're saved, with any mix of line breaks" {
  var user = "#{each("\n", "\r\n", "\r")}"
  for _ in 0..2 { user.add(each("", "theme = dark") + each("\n", "\r")) }
  theme = Step { file: :user, page: 1, row: 0, action: each(:reset, :forward), item: :word }
  expect_review_is_saved(user, "", [theme, Step { ..theme, row: 1, action: :forward }])
}

test "a byte order mark in the middle of a file is drawn" {
  var dialog = helpers.open("#\n\u{feff}editor.tab_width = 8\n")
  expect dialog.press("rs").contains(`remove 2 - \xef\xbb\xbfeditor.tab_width = 8`)
}

test "a pasted no-break space or soft hyphen is drawn" {
  var dialog = helpers.open("editor.tab_width =\u{a0}8\neditor.keymap = vim\u{ad}\n")
  expect dialog.press("").contains(`user \xc2\xa08 line 1 is invalid`)
  expect dialog.press("{down}{down}{right}s").contains(`replace 2 - editor.keymap = vim\xc2\xad`)
}

// Each field's row in the table, from its label to its source.
fn Dialog.field_rows(edit self) -> List<Text> {
  var rows = List<Text>()
  for page in 0..@app.pages.size {
    @app.open_page(page)
    lines = @press("").lines().filter_map(line => copy try line.cut_text("││").1)
    rows.extend(lines[1..=@app.fields_on(page).size])
  }

  rows
}

// What README.md says that the row begins with, for the files on the disk.
fn expected_row(setting: Setting) -> Text {
  (value, source) = match File.all.map(file => value_of(on_disk(file), setting))[..] {
    [_, some(value)] => (copy value, "project")
    [some(value), _] => (copy value, "user")
    else => (copy setting.default, "default")
  }

  "{setting.label} {display.value_text(value)} {source} ".words().list().join(" ")
}

test "each value and source on the screen is what the files give, once they're saved" (
  user: Sample,
  project: Sample,
  steps: Steps,
) {
  var dialog = helpers.open(user.bytes(), project.bytes())
  dialog.session.resize((300, 24))
  dialog.take_steps(steps)
  unsaved = dialog.field_rows()
  _ = dialog.press("sy")

  var reopened = helpers.open(on_disk(:user), on_disk(:project))
  reopened.session.resize((300, 24))
  for index, row in reopened.field_rows() {
    expected = expected_row(reopened.app.draft.fields[index].setting)
    expect row.starts_with(expected) and unsaved[index].starts_with(expected)
  }
}

type Rewrite = above | below | instead

test "what someone else wrote is only replaced after k, and other edits are saved" (
  user: Sample,
  steps: Steps,
  theirs: Sample,
  rewrite: Rewrite,
  keeps_mine: Bool,
) {
  var dialog = helpers.open(user.bytes())
  dialog.take_steps(steps)
  edited = dialog.app.draft.fields
  written = match rewrite {
    :above => concat([theirs.bytes(), "\n", user.bytes()])
    :below => concat([user.bytes(), "\n", theirs.bytes()])
    :instead => theirs.bytes()
  }

  io.save("user.ini", written)

  // There are more answers than conflicts, and the spare ones do nothing.
  _ = dialog.press("s{(if keeps_mine { "k" } else { "t" }).repeat(steps.size)}y")
  expect dialog.app.draft.edit_count() == 0
  for each in edited {
    key = each.setting.key
    is_theirs = texts_of(written, key) != texts_of(user.bytes(), key)
    if each.user.pending is none or (is_theirs and not keeps_mine) {
      expect texts_of(on_disk(:user), key) == texts_of(written, key)
    } else {
      expect value_of(on_disk(:user), each.setting) == each.user.value()
    }
  }
}
