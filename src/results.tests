import io
import system { FakeDisk }
import ./helpers { back_tab, down, escape, example_user, left, open, open_example, right }

with Fs, Disk, FileInfo, FileControl = FakeDisk.new()

test "v goes round the views" {
  var dialog = open_example()
  expect dialog.press("v").contains("Overridden: 6 of 9 settings")
  expect dialog.rows() == [
    "Editor Tab width 2 project",
    "Editor Keymap vim user",
    "Editor Format on save [x] on project",
    "Appearance Theme dark user",
    "Appearance Font size 12 default invalid",
    "Files Excluded files .git, build, node_m… project",
  ]

  screen = dialog.press("v")
  expect screen.contains("Edited: 0 of 9 settings") and screen.contains("No settings match.")
  expect dialog.press("v").contains("Problems: 1 of 9 settings")
  expect dialog.press("v").contains("╭ Pages") and dialog.selected_row().contains("Font size")
}

test "a reset leaves its row listed until it's saved" {
  var dialog = open_example()
  expect dialog.press("v{down}rr").contains("1 unsaved edit")
  expect dialog.selected_row() == "Editor Keymap standard default edited"
  expect dialog.press("sy").contains("5 of 9 settings") and dialog.rows().size == 5
  expect io.read("user.ini") == example_user.replace("keymap    = vim\n", "")
  expect dialog.selected_row() == "Editor Tab width 2 project"
}

test "Edited has the edits to either file, and Problems has a hidden one" {
  var dialog = open_example()
  _ = dialog.press("{right}{down}f{right}vv")
  expect dialog.rows()
    == ["Editor Tab width 2 project edit hidden", "Editor Word wrap [x] on project edited"]
  expect dialog.selected_row().contains("Word wrap")
  _ = dialog.press("v")
  expect dialog.rows()
    == ["Editor Tab width 2 project edit hidden", "Appearance Font size 12 default invalid"]
}

test "an invalid value is a problem until there's an edit to that same file" {
  var dialog = open("", "editor.tab_width = wide\n")
  expect dialog.press("{right}vvv").contains("Problems: 1 of 9")
  expect dialog.press("fr").contains("Problems: 1 of 9")
  expect dialog.press("vvvv").contains("Problems: 0 of 9")
}

test "the rows follow the files when they're read again" {
  var dialog = open("theme = dark\n")
  _ = dialog.press("v")
  io.save("project.ini", "editor.keymap = vim\n")
  expect dialog.press("s").contains("2 of 9") and dialog.selected_row().contains("Theme")
}

test "Tab does nothing in the results, and the arrows still work after it" {
  var dialog = open_example()
  before = dialog.press("v")
  expect dialog.press(each("\t", back_tab)) == before
  expect dialog.press(down).contains("╭ editor.keymap")
}

test "with no results, no key edits anything, and Esc goes back to where I was" {
  var dialog = open()
  screen = dialog.press("\t{down}v{each("\r", " ", "r", "u", left, right, down, "\t")}")
  expect screen.contains("No settings match.") and not screen.contains("unsaved")
  expect dialog.press(escape).contains("╭ Appearance")
  expect dialog.selected_row().contains("Font size")
  expect dialog.press(down).contains("╭ font.line_height")
}

test "Esc closes an editor first, and then opens the selected setting's page" {
  var dialog = open_example()
  expect dialog.press("v{down.repeat(4)}\r").contains("Font size, in the user file")
  expect dialog.press(escape).contains("Overridden")
  expect dialog.press(escape).contains("╭ Appearance")
  expect dialog.selected_row().contains("Font size")
  expect dialog.press(down).contains("╭ font.line_height")
}
