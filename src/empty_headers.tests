// Resets that empty a header, from the keys to the saved file.
import io
import system { FakeDisk }
import ./drawn { review_lines, rows_for, saved }
import ./helpers { Dialog, back_tab, down, escape, example_project, example_user, open, right }

with Fs, Disk, FileInfo, FileControl = FakeDisk.new()

const to_font_size = "\t{down}"

fn Dialog.save(edit self) { expect @press("sy").contains("Saved.") }

fn first_nine_lines() -> Text { example_user.utf8_lossy().lines()[..9].join("\n") + "\n" }

test "the review removes the header and the blank line, and they count as no edit" {
  var dialog = helpers.open_example()
  expect dialog.press("{to_font_size}r").contains("1 unsaved edit")
  _ = dialog.press("s")
  changed = rows_for(:user, review_lines(dialog)).filter(row => not row.verb.is_empty())
  expect changed.map(row => "{row.verb} {row.old_number else 0} {row.text}")
    == ["remove 10 ", "remove 11 [font]", "remove 12 size = huge"]
  expect dialog.press("y").contains("Saved.") and io.read_text("user.ini") == first_nine_lines()
}

test "trying a setting and resetting it leaves the project file as it was" {
  var dialog = helpers.open_example()
  _ = dialog.press("f{to_font_size}\r14\r")
  dialog.save()
  expect io.read("project.ini") == concat([example_project, "\n[font]\n  size = 14\n"])
  _ = dialog.press("r")
  dialog.save()
  expect io.read("project.ini") == example_project
}

test "a header stays if the same save adds a setting below it" {
  expect saved(example_user, "{to_font_size}r{down}\r1.3\r", example_project)
    == "{first_nine_lines()}\n[font]\nline_height = 1.3\n"
}

test "a new section doesn't keep the header above it" {
  expect saved(example_user, "{to_font_size}r\t{down}\r500\r", example_project)
    == "{first_nine_lines()}\n[files]\nautosave_ms = 500\n"
}

test "a comment keeps its header" {
  var dialog = helpers.open_example()
  _ = dialog.press("f{back_tab}r")
  dialog.save()
  expect io.read_text("project.ini").ends_with("\n\n[files]\n  # these slow searches down\n")
  expect saved("[font]  # mine\nsize = 14\n", "{to_font_size}r", example_project)
    == "[font]  # mine\n"
}

test "each of a section's headers is judged on its own" {
  user = "[font]\nsize = 10\n\n[editor]\n\n[font]\nsize = 14\nline_height = 1.5\n"
  expect saved(user, "{to_font_size}r", example_project)
    == "\n[editor]\n\n[font]\nline_height = 1.5\n"
}

test "only one blank line goes with a header" {
  user =
    "theme = dark\r\n\r\n\r\n[files]\r\nexclude = a,\r\n  b\r\n\r\n[editor]\r\nkeymap = vim\r\n"
  expect saved(user, "{back_tab}r", example_project)
    == "theme = dark\r\n\r\n\r\n[editor]\r\nkeymap = vim\r\n"
}

test "a file that loses all of its lines is saved empty" {
  expect saved(
    "[font]\nsize = 14\n\n[editor]\nkeymap = vim\n",
    "{down}{down}r{to_font_size}r",
    example_project,
  ) == ""
}

test "a comment above the header stays" {
  expect saved("# type\n[font]\nsize = 14\n", "{to_font_size}r", example_project) == "# type\n"
}

test "undoing the reset leaves the header and the blank line in place" {
  expect saved(example_user, "{to_font_size}rs{escape}u\t{down}{right}", example_project)
    == example_user.utf8_lossy() + "\n[files]\nautosave_ms = 1250\n"
}

test "a header stays if someone else adds a line below it before the review" {
  var dialog = open("[font]\nsize = 14\n")
  _ = dialog.press("{to_font_size}r")
  io.save("user.ini", "[font]\nsize = 14\nfamily = mono\n")
  dialog.save()
  expect io.read_text("user.ini") == "[font]\nfamily = mono\n"
}
