// Types generated edits into the dialog, on generated files, and compares the screen with the disk.
import io
import system { FakeDisk }
import ./drawn { expect_saved_as_drawn, review_lines, rows_for }
import ./field { File }
import ./helpers { Dialog, down, left, right }
import ./reference { texts_of, value_of }
import ./samples { Sample }

with Fs, Disk, FileInfo, FileControl = FakeDisk.new()

table Action | keys: Str {
  forward    | right
  back       | left
  reset      | "r"
  undo       | "u"
}

table Item | keys: Str {
  word     | "tmp"
  quoted   | `a, "b" # c`
  wide     | " 世界\\"
}

data Step { file: File, page: u8, row: u8, action: Action, item: Item }
type Steps = List<Step> where it.size <= 8

fn Dialog.take_steps(edit self, steps: [Step]) {
  for step in steps {
    @app.open_page(step.page % @app.pages.size)
    @app.row = step.row % @app.fields_on(@app.page).size
    @app.target = step.file

    // The arrows do nothing to a list, so it gains or loses an item.
    _ = @press(match (@app.selected().setting.kind, step.action) {
      (:list, :forward) => "\ra{step.item.keys}\r\r"
      (:list, :back) => "\rd\r"
      else => step.action.keys
    })
  }
}

fn on_disk(file: File) -> List<u8> { io.read(helpers.paths().of_file(file)) }

fn expect_review_is_saved(user: [u8], project: [u8], steps: [Step]) {
  var dialog = helpers.open(user, project)
  dialog.take_steps(steps)
  _ = dialog.press("s")
  lines = review_lines(dialog)
  _ = dialog.press("y")
  expect dialog.app.draft.edit_count() == 0
  expect_saved_as_drawn(rows_for(:user, lines), user, on_disk(:user))
  expect_saved_as_drawn(rows_for(:project, lines), project, on_disk(:project))

  for each in dialog.app.draft.fields {
    key = each.setting.key
    is_hidden = texts_of(user, key) != texts_of(on_disk(:user), key)
      and value_of(on_disk(:project), each.setting) is not none
    expect lines.any(line => line.starts_with("Your edit to {key} is hidden")) == is_hidden
  }
}

test "what's saved is what the review drew, and it names each hidden edit" (
  user: Sample,
  project: Sample,
  steps: Steps,
) {
  expect_review_is_saved(user.bytes(), project.bytes(), steps)
}

test "lines are numbered as they're saved, with any mix of line breaks" {
  var user = "#{each("\n", "\r\n", "\r")}"
  for _ in 0..2 { user.add(each("", "theme = dark") + each("\n", "\r")) }
  theme = Step { file: :user, page: 1, row: 0, action: each(:reset, :forward), item: :word }
  expect_review_is_saved(user, "", [theme, Step { ..theme, row: 1, action: :forward }])
}

test "a byte order mark in the middle of a file is drawn" {
  var dialog = helpers.open("#\n\u{feff}editor.tab_width = 8\n")
  expect dialog.press("rs").contains(`remove 2 - \xef\xbb\xbfeditor.tab_width = 8`)
}
