import io
import system { FakeDisk }
import ./helpers { Dialog, back_tab, down, escape, example_user, left, open, open_example, right }

with Fs, Disk, FileInfo, FileControl = FakeDisk.new()

test "v goes round the views" {
  var dialog = open_example()
  expect dialog.press("v").contains("Overridden: 6 of 9 settings")
  expect dialog.rows() == [
    "Editor Tab width 2 project",
    "Editor Keymap vim user",
    "Editor Format on save [x] on project",
    "Appearance Theme dark user",
    "Appearance Font size 12 default invalid",
    "Files Excluded files .git, build, node_m… project",
  ]

  screen = dialog.press("v")
  expect screen.contains("Edited: 0 of 9 settings") and screen.contains("No settings match.")
  expect dialog.press("v").contains("Problems: 1 of 9 settings")
  expect dialog.press("v").contains("╭ Pages") and dialog.selected_row().contains("Font size")
}

test "a reset leaves its row listed until it's saved" {
  var dialog = open_example()
  expect dialog.press("v{down}rr").contains("1 unsaved edit")
  expect dialog.selected_row() == "Editor Keymap standard default edited"
  expect dialog.press("sy").contains("5 of 9 settings") and dialog.rows().size == 5
  expect io.read("user.ini") == example_user.replace("keymap    = vim\n", "")
  expect dialog.selected_row() == "Editor Tab width 2 project"
}

test "Edited has the edits to either file, and Problems has a hidden one" {
  var dialog = open_example()
  _ = dialog.press("{right}{down}f{right}vv")
  expect dialog.rows()
    == ["Editor Tab width 2 project edit hidden", "Editor Word wrap [x] on project edited"]
  expect dialog.selected_row().contains("Word wrap")
  _ = dialog.press("v")
  expect dialog.rows() == [
    "Editor Tab width 2 project edit hidden",
    "Appearance Font size 12 default invalid",
    "unknown editor.minimap off user line 9",
  ]
}

test "an invalid value is a problem until there's an edit to that same file" {
  var dialog = open("", "editor.tab_width = wide\n")
  expect dialog.press("{right}vvv").contains("Problems: 1 of 9")
  expect dialog.press("fr").contains("Problems: 1 of 9")
  expect dialog.press("vvvv").contains("Problems: 0 of 9")
}

test "the rows follow the files when they're read again" {
  var dialog = open("theme = dark\n")
  _ = dialog.press("v")
  io.save("project.ini", "editor.keymap = vim\n")
  expect dialog.press("s").contains("2 of 9") and dialog.selected_row().contains("Theme")
}

test "Tab does nothing in the results, and the arrows still work after it" {
  var dialog = open_example()
  before = dialog.press("v")
  expect dialog.press(each("\t", back_tab)) == before
  expect dialog.press(down).contains("╭ editor.keymap")
}

test "with no results, no key edits anything, and Esc goes back to where I was" {
  var dialog = open()
  screen = dialog.press("\t{down}v{each("\r", " ", "r", "u", left, right, down, "\t")}")
  expect screen.contains("No settings match.") and not screen.contains("unsaved")
  expect dialog.press(escape).contains("╭ Appearance")
  expect dialog.selected_row().contains("Font size")
  expect dialog.press(down).contains("╭ font.line_height")
}

test "Esc closes an editor first, and then opens the selected setting's page" {
  var dialog = open_example()
  expect dialog.press("v{down.repeat(4)}\r").contains("Font size, in the user file")
  expect dialog.press(escape).contains("Overridden")
  expect dialog.press(escape).contains("╭ Appearance")
  expect dialog.selected_row().contains("Font size")
  expect dialog.press(down).contains("╭ font.line_height")
}

// The labels of the settings that a search lists.
fn found_by(search: Str) -> List<Text> {
  var dialog = open_example()
  _ = dialog.press("/{search}")
  dialog.labels()
}

fn Dialog.labels(edit self) -> List<Text> {
  labels = @app.draft.fields.map(field => copy field.setting.label)
  @rows().map(row => copy (labels.first_where(label => row.contains(label)) else panic("{row}")))
}

test "results follow as I type, whatever the case" {
  var dialog = open_example()
  expect dialog.press("/F").contains("7 of 9 settings")
  screen = dialog.press("ONT")
  expect screen.contains("Search: FONT") and screen.contains("All: 2 of 9 settings")
  expect dialog.rows()
    == ["Appearance Font size 12 default invalid", "Appearance Line height 1.2 default"]
  expect dialog.press("\r").contains("Search: FONT")
}

test "each word has to be in the key, the label or the help" {
  expect found_by("font mult") == ["Line height"]
  expect found_by("  mult   font.line  LINE ") == ["Line height"]
  expect found_by("save") == ["Format on save", "Autosave delay"]
  expect found_by(each("vim", ".*", "widthtab", "Appearance")) == []
}

test "every printable key is text in the search line" {
  var dialog = open_example()
  text = each("qrs", "/v f u", List.filled_by(95, n => u8(32 + n)).utf8_lossy())
  screen = dialog.press("/{text}")
  expect dialog.app.filter.search == text and not dialog.session.has_quit()
  expect screen.contains("All: 0 of 9 settings") and not screen.contains("unsaved")
}

test "no key or click takes the focus from the search line" {
  var dialog = open_example()
  _ = dialog.press("/{each("", "e")}")
  _ = dialog.press(each("\t", back_tab, down, "\x1b[6~", "\x1b[<0;30;6M\x1b[<0;30;6m"))
  expect dialog.press("rq").contains("0 of 9 settings")
  expect dialog.press(escape).contains("╭ Editor")
}

test "a search narrows the view, and / holds the current search" {
  var dialog = open_example()
  expect dialog.press("v/editor\r").contains("Overridden: 3 of 9 settings")
  expect dialog.labels() == ["Tab width", "Keymap", "Format on save"]
  expect dialog.press("/.k\r").contains("Search: editor.k") and dialog.labels() == ["Keymap"]
  expect dialog.press("/{"\x7f".repeat(8)}\r").contains("Overridden: 6 of 9 settings")
  expect dialog.selected_row().contains("Keymap")
  expect dialog.press("v").contains("No settings match.")
}

test "an edit that isn't listed is still counted, warned of and reviewed" {
  var dialog = open_example()
  screen = dialog.press("{right}/theme\r{right}")
  expect screen.contains("2 unsaved edits 1 hidden") and dialog.labels() == ["Theme"]
  expect dialog.press("q").contains("Quit without saving?")
  review = dialog.press("s")
  for part in [
    "+ tab_width = 9",
    "+ theme = high contrast",
    "Your edit to editor.tab_width is hidden",
    "Theme goes from dark (user) to high contrast (user).",
    "Tab width stays 2 (project).",
  ] {
    expect review.contains(part)
  }
}

test "Esc opens the selected setting's page, or else goes back" {
  var dialog = open_example()
  expect dialog.press("/height\r{escape}").contains("╭ Appearance")
  expect dialog.selected_row().contains("Line height")
  expect not dialog.press("/zzz\rr{right}").contains("unsaved")
  expect dialog.press(escape).contains("╭ Appearance")
  expect dialog.selected_row().contains("Line height")
}

test "Esc in the search line clears the view too" {
  var dialog = open_example()
  screen = dialog.press("v/excl{escape}")
  expect screen.contains("╭ Files") and not screen.contains("Search:")
  expect dialog.press(down).contains("╭ files.autosave_ms")
  expect dialog.press("v").contains("Overridden: 6 of 9 settings")
}

test "a small screen has the search, the counts, the new keys and the layer in effect" {
  var dialog = open_example()
  dialog.session.resize((50, 12))
  screen = dialog.press("v/tab\r")
  for part in ["Search: tab", "Overridden: 1 of 9 settings", "/ search", "v view", "▸ project 2"] {
    expect screen.contains(part)
  }
}

test "at 80 by 8, the keys leave room for the selected result" {
  var dialog = open_example()
  dialog.session.resize((80, 8))
  screen = dialog.press(each("v", "/tab\r"))
  for part in ["Tab width 2 project", "/ search", "v view", "esc back"] {
    expect screen.contains(part)
  }
}
