// Unknown settings, as Problems shows them.
import io
import system { FakeDisk }
import ./helpers {
  down, escape, example_project, example_user, left, open, open_example, right, up,
}

with Fs, Disk, FileInfo, FileControl = FakeDisk.new()

const minimap = "unknown editor.minimap off user line 9"

test "Problems ends with the unknown settings, and keeps a mended row until it's saved" {
  var dialog = open_example()
  expect dialog.press("vvv").contains("Problems: 1 of 9 settings, 1 unknown")
  expect dialog.rows() == ["Appearance Font size 12 default invalid", minimap]
  screen = dialog.press("{down}r\r{right}")
  expect not screen.contains("Did you mean") and not screen.contains("unsaved")

  _ = dialog.press("{up}\r14\r")
  expect dialog.rows() == ["Appearance Font size 14 user edited", minimap]
  expect dialog.press("sy").contains("0 of 9 settings, 1 unknown") and dialog.rows() == [minimap]
  expect io.read("user.ini") == example_user.replace("huge", "14")
}

test "trying to change an unknown setting says that it can't be" {
  var dialog = open_example()
  screen = dialog.press("vvv{down}{each("", "f")}{each("r", "u", "\r", " ", left, right)}")
  expect screen.contains("can't be edited or reset") and not screen.contains("unsaved")
}

const misspelled = "keymap = vim\n[editor]\nTab-Width = 8\nenv =\n  A=1\nTab-Width = 9\n"

test "selecting a misspelled key asks what was meant" {
  var dialog = open(misspelled, example_project)
  expect dialog.press("vvv").contains("Did you mean editor.keymap?")
  expect dialog.rows() == [
    "unknown keymap vim user line 1",
    "unknown editor.env A=1 user line 4",
    "unknown editor.Tab-Width 9 user line 6",
  ]
  expect not dialog.press(down).contains("Did you mean")
  expect dialog.press(down).contains("Did you mean editor.tab_width?")
  dialog.session.resize((50, 12))
  expect dialog.press("").contains("Did you mean editor.tab_width?")
}

test "a key below a damaged or a very long header still has its suggestion" {
  var dialog = open("{each("[editor", "[{"x".repeat(5000)}]")}\nkeymap = vim\n")
  expect dialog.press("vvv").contains("Did you mean editor.keymap?")
}

test "what makes a key unknown is drawn, even if it's invisible" {
  var dialog = open("theme\u{200b} = \x1b[2J\n")
  _ = dialog.press("vvv")
  expect dialog.rows() == [`unknown theme\xe2\x80\x8b \x1b[2J user line 1`]
}

test "they're searched by key, and only Problems has them" {
  var dialog = open(misspelled)
  expect dialog.press("/WIDTH edit\r").contains("All: 1 of 9 settings") and dialog.rows().size == 1
  expect dialog.press("vvv").contains("0 of 9 settings, 1 unknown")
  expect dialog.rows() == ["unknown editor.Tab-Width 9 user line 6"]
  expect dialog.press("/\x15vim").contains("0 unknown")
  expect dialog.press("\x15").contains("3 unknown")
}

test "the selection stays on its key in its file, though the lines move" {
  var dialog = open("a = 1\nab = 2\n", "a = 3\nab = 4\n")
  _ = dialog.press("vvv{down.repeat(3)}/b\r")
  expect dialog.selected_row() == "unknown ab 4 project line 2"
  io.save("project.ini", "b = 5\n\nab = 6\n")
  _ = dialog.press("s")
  expect dialog.selected_row() == "unknown ab 6 project line 3"
  io.save("project.ini", "b = 5\n")
  _ = dialog.press("s")
  expect dialog.selected_row() == "unknown ab 2 user line 2"
}

test "leaving from an unknown setting goes back to where I was" {
  var dialog = open_example()
  expect dialog.press("\t{down}{down}vvv{down}{each(escape, "v")}").contains("╭ font.line_height")
}

test "a row has the full key, even if that leaves less room for the value" {
  key = "plugins.spell_checker.dictionary_path"
  var dialog = open("{key} = {"folder/".repeat(500)}\nfont.size = huge\n")
  _ = dialog.press("vvv")
  expect dialog.rows()[1].starts_with("unknown {key} folder/")
  expect dialog.rows()[1].ends_with("user line 1")

  var small = open_example()
  small.session.resize((50, 12))
  _ = small.press("vvv{down}")
  expect small.selected_row().starts_with(minimap)
}

test "a long value doesn't push the suggestion off the screen" {
  var dialog = open("keymap = {"vim ".repeat(500)}\n")
  dialog.session.resize((50, each(12, 14, 24)))
  expect dialog.press("vvv").contains("Did you mean editor.keymap?")
}
