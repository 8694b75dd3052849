import system { FakeDisk }
import ./helpers { back_tab, down, open, up }

with Fs, Disk, FileInfo, FileControl = FakeDisk.new()

test "each field shows its value and its source" {
  var dialog = open("[editor]\ntab_width = 8\nkeymap = vim\n", "editor.tab_width = 2\n")
  screen = dialog.press("")
  expect screen.contains("Tab width 2 project")
  expect screen.contains("Word wrap [ ] off default")
  expect screen.contains("Keymap vim user")
}

test "the selected field shows every layer" {
  var dialog = open("[editor]\ntab_width = 8\n", "editor.tab_width = 2\n")
  screen = dialog.press("")
  expect screen.contains("default 4") and screen.contains("user 8 line 2")
  expect screen.contains("▸ project 2 line 1")
  expect dialog.press(down).contains("▸ default [ ] off")
}

test "an invalid value is explained" {
  var dialog = open("editor.tab_width = wide\n")
  screen = dialog.press("")
  expect screen.contains("Tab width 4 default invalid")
  expect screen.contains("user wide line 1 is invalid")
  expect screen.contains("It has to be a whole number from 1 to 16.")
}

test "Tab goes round the pages, and the arrows stay on one" {
  var dialog = open()
  expect dialog.press(down.repeat(9)).contains("editor.format_on_save")
  expect dialog.press("\t{up}{up}").contains("▸ default light")
  expect dialog.press(back_tab.repeat(2)).contains("files.exclude")
}

test "f chooses the file to change" {
  var dialog = open()
  expect dialog.press("").contains("(•) user ( ) project user.ini")
  expect dialog.press("f").contains("( ) user (•) project project.ini")
}
