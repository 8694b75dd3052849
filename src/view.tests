import io
import system { FakeDisk }
import ./drawn { expect_saved_as_drawn, review_lines, rows_for }
import ./helpers { back_tab, down, escape, left, open, right, up }

with Fs, Disk, FileInfo, FileControl = FakeDisk.new()

test "each field shows its value and its source" {
  var dialog = open("[editor]\ntab_width = 8\nkeymap = vim\n", "editor.tab_width = 2\n")
  screen = dialog.press("")
  expect screen.contains("Tab width 2 project")
  expect screen.contains("Word wrap [ ] off default")
  expect screen.contains("Keymap vim user")
}

test "the selected field shows every layer" {
  var dialog = open("[editor]\ntab_width = 8\n", "editor.tab_width = 2\n")
  screen = dialog.press("")
  expect screen.contains("default 4") and screen.contains("user 8 line 2")
  expect screen.contains("▸ project 2 line 1")
  expect dialog.press(down).contains("▸ default [ ] off")
}

test "an invalid value is explained" {
  var dialog = open("editor.tab_width = wide\n")
  screen = dialog.press("")
  expect screen.contains("Tab width 4 default invalid")
  expect screen.contains("user wide line 1 is invalid")
  expect screen.contains("It has to be a whole number from 1 to 16.")
}

test "Tab goes round the pages, and the arrows stay on one" {
  var dialog = open()
  expect dialog.press(down.repeat(9)).contains("editor.format_on_save")
  expect dialog.press("\t{up}{up}").contains("▸ default light")
  expect dialog.press(back_tab.repeat(2)).contains("files.exclude")
}

test "f chooses the file to change" {
  var dialog = open()
  expect dialog.press("").contains("(•) user ( ) project user.ini")
  expect dialog.press("f").contains("( ) user (•) project project.ini")
}

test "the arrows change a value in the chosen file" {
  var dialog = open()
  expect dialog.press(right).contains("Tab width 5 user edited")
  expect dialog.press(left.repeat(9)).contains("Tab width 1 user edited")
  expect dialog.press("f{down}{right}").contains("Word wrap [x] on project edited")
  screen = dialog.press(down + left)
  expect screen.contains("Keymap emacs project edited")
  expect screen.contains("3 unsaved edits") and screen.contains("Editor *")
}

test "a hidden edit is pointed out, even from another page" {
  var dialog = open("editor.tab_width = 8\n", "editor.tab_width = 2\n")
  expect dialog.press("").contains("would hide an edit")
  screen = dialog.press(each(right, "r"))
  expect screen.contains("Tab width 2 project edit hidden")
  expect screen.contains("Your edit to editor.tab_width is hidden: the project file sets 2.")
  elsewhere = dialog.press("\t")
  expect elsewhere.contains("1 hidden") and elsewhere.contains("Editor !")
}

test "a hidden edit starts from the user's own value" {
  var dialog = open("editor.tab_width = 8\n", "editor.tab_width = 2\n")
  screen = dialog.press("{right}fr")
  expect screen.contains("Tab width 9 user edited") and not screen.contains("hidden")
}

test "r reveals the inherited value, and u takes that back" {
  var dialog = open("editor.tab_width = 8\n", "editor.tab_width = 2\n")
  expect dialog.press("fr").contains("Tab width 8 user edited")
  expect dialog.press("fr").contains("Tab width 4 default edited")
  screen = dialog.press("ufu")
  expect screen.contains("Tab width 2 project") and not screen.contains("unsaved")
}

test "r and u say so when they have nothing to do, until the next key" {
  var dialog = open()
  expect dialog.press("r").contains("nothing to reset")
  expect dialog.press("u").contains("no unsaved edit")
  expect not dialog.press(down).contains("no unsaved edit")
}

test "q asks before it drops an edit" {
  var dialog = open()
  expect dialog.press("{right}qq").contains("Quit without saving?")
  expect dialog.press("{escape}dqs").contains("Review") and not dialog.session.has_quit()
  _ = dialog.press("{escape}qd")
  expect dialog.session.has_quit() and Fs.files["user.ini"].is_empty()
}

test "the arrows aren't said to choose a setting while an editor or a question is open" {
  var dialog = open()
  expect dialog.press(right).contains("choose a setting")
  io.save("user.ini", "editor.tab_width = 3\n")
  opener = each("\r", "{down}{down}\r", "{back_tab}\r", "q", "s")
  expect not dialog.press(opener).contains("choose a setting")
  expect dialog.press(escape).contains("choose a setting")
}

test "whatever is pressed, on any screen, files only change to what was reviewed" (
  choices: [u8; 40],
  columns: u8,
  rows: u8,
) {
  var dialog = open("[editor]\ntab_width = 8\nkeymap = nano\n", "editor.tab_width = 2 # ours")
  dialog.session.resize((Int(columns) % 100, Int(rows) % 40))
  _ = dialog.press("")
  for choice in choices {
    before = (Fs.files["user.ini"], Fs.files["project.ini"])
    mode = dialog.app.mode
    lines = if mode is :reviewing(_) { review_lines(dialog) } else { [] }
    events = dialog.session.active_events()
    dialog.session.send_event(events[choice % events.size])
    _ = dialog.press("")
    after = (Fs.files["user.ini"], Fs.files["project.ini"])
    expect after == before
      or (mode is :reviewing(shown)
        and after == (shown.user.patch.bytes(), shown.project.patch.bytes()))
    if after != before {
      expect_saved_as_drawn(rows_for(:user, lines), before.0, after.0)
      expect_saved_as_drawn(rows_for(:project, lines), before.1, after.1)
    }
  }
}

test "a small screen still shows the selected field" {
  var dialog = open("", "editor.tab_width = 2\n")
  dialog.session.resize((60, 12))
  expect dialog.press(right).contains("Tab width 2 project edit hidden")
}

test "a screen of ten rows shows the selected field" {
  var dialog = open("editor.tab_width = 8\n")
  dialog.session.resize((80, 10))
  expect dialog.press("").contains("Tab width 8 user")
}

test "the selected field has a row on any screen with room for one" {
  var dialog = open("editor.tab_width = 8\n", "editor.tab_width = 2\n")
  dialog.session.resize(each((80, each(8..16)), (60, each(10..16))))
  expect dialog.press(each("", right, "{right}sy")).contains("Tab width 2 project")
  expect dialog.press(down.repeat(3)).contains("[ ] off default")
}
