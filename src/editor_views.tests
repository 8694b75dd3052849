import system { FakeDisk }
import ./helpers { back_tab, down, escape, open, right, up }

with Fs, Disk, FileInfo, FileControl = FakeDisk.new()

test "Space and Enter flip a toggle" {
  var dialog = open()
  expect dialog.press(down + each(" ", "\r")).contains("Word wrap [x] on user edited")
}

test "a choice is picked from its options, starting at the current one" {
  var dialog = open("editor.keymap = vim\n")
  expect dialog.press("{down}{down}\r").contains("Keymap, in the user file")
  expect not dialog.press("{up}{escape}").contains("unsaved")
  expect dialog.press("\r{down}\r").contains("Keymap emacs user edited")
}

test "a number is refused until it's valid" {
  var dialog = open()
  screen = dialog.press("\r{each("17", "1q")}\r")
  expect screen.contains("It has to be a whole number from 1 to 16.")
  expect not screen.contains("unsaved")
  expect dialog.press("\x7f6\r").contains("Tab width 16 user edited")
}

test "Enter alone pins the inherited number" {
  var dialog = open()
  expect dialog.press("f\r\r").contains("Tab width 4 project edited")
}

test "typing the number that the file has is no edit, however that spells it" {
  var dialog = open("[font]\nsize = 1e1  # ten\n")
  expect dialog.press("\t{down}").contains("Font size 10 user")
  expect not dialog.press("\r10\r").contains("unsaved")
  expect dialog.press("{right}sy").contains("Saved.")
  expect helpers.on_disk(:user) == "[font]\nsize = 11  # ten\n"
}

test "a list's items are added, changed, moved and deleted" {
  var dialog = open()
  expect dialog.press("{back_tab}\rax,y\raq\r[ez\r\r").contains(`.git, qz, "x,y" user edited`)
  expect dialog.press("\r[]]]d\r").contains(`files qz, "x,y" user edited`)
  expect dialog.press("\rddde[]a\r\r").contains("(empty) user edited")
}

test "Esc drops the item that's being typed, and then the whole edit" {
  var dialog = open()
  expect dialog.press("{back_tab}\raone\ratwo{escape}\r").contains(".git, one user edited")
  expect dialog.press("\rdd{escape}").contains(".git, one user edited")
}

test "no key or paste puts a line break in an item" {
  var dialog = open()
  attempt = each("\n", "\x1b[13;3u", "\x1b[200~\nb\rc\r\nd\x1b[201~")
  _ = dialog.press("{back_tab}\rax{attempt}\r\r")
  spelling = dialog.app.target_value().spelling()
  expect spelling.contains("x") and not spelling.has('\n') and not spelling.has('\r')
}
