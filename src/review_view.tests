import io
import system { FakeDisk }
import ./drawn
import ./helpers { back_tab, down, escape, right }

with Fs, Disk, FileInfo, FileControl = FakeDisk.new()

const user = "[editor]\ntab_width = 8 # mine\nkeymap = vim\n"

test "the review shows each line, and nothing is saved until y" {
  var dialog = helpers.open(user)
  screen = dialog.press("{right}{down} {down}rs")
  expect screen.lines()[1..7].map(line => line.replace("│", " ").words().list().join(" ")) == [
    "The user file, user.ini",
    "1 1 [editor]",
    "replace 2 - tab_width = 8 # mine",
    "with 2 + tab_width = 9 # mine",
    "remove 3 - keymap = vim",
    "add 3 + word_wrap = true",
  ]
  expect dialog.press("s\r{escape}").contains("3 unsaved edits")
  expect io.read_text("user.ini") == user

  saved = dialog.press("sy")
  expect saved.contains("Saved.") and not saved.contains("unsaved")
  expect io.read_text("user.ini") == "[editor]\ntab_width = 9 # mine\nword_wrap = true\n"
  expect dialog.press(down).contains("editor.format_on_save")
}

test "the review gives each edited setting's value and source, before and after" {
  var dialog = helpers.open_example()
  _ = dialog.press("{right}{down}{down}r{down}fr\t{right}{down}\r\rs")
  expect drawn.review_lines(dialog).last_items(6) == [
    "The values in effect",
    "editor.tab_width: Tab width stays 2 (project).",
    "editor.keymap: Keymap goes from vim (user) to standard (default).",
    "editor.format_on_save: Format on save goes from [x] on (project) to [ ] off (default).",
    "theme: Theme goes from dark (user) to high contrast (project).",
    "font.size: Font size goes from 12 (default) to 12 (project).",
  ]
}

test "the value before a save is what the files give by then" {
  var dialog = helpers.open(user)
  _ = dialog.press(right)
  io.save("user.ini", user.replace("8", "3"))
  expect dialog.press("sk").contains("Tab width goes from 3 (user) to 9 (user).")
}

test "all of a long line can be seen" {
  var dialog = helpers.open("files.exclude = {"x".repeat(3000)}\n")
  expect not dialog.press("{back_tab}\rathe-end\r\rs").contains("the-end")
  expect dialog.press(down.repeat(100)).contains("the-end")
}

test "on a small screen, scrolling shows each character of a changed line" {
  items = List.filled_by(40, n => "item{n}").join(", ")
  var dialog = helpers.open("files.exclude = {items} # {"abcdefg".repeat(10)}\n")
  _ = dialog.press("{back_tab}\rd\rs")
  dialog.session.resize((each(30, 47, 80), each(5, 9)))

  // Each key scrolls one row off the top, and the rest are on the last screen.
  var seen = "", last = drawn.inside(dialog.screen())
  for _ in 0..200 {
    _ = dialog.press(down)
    rows = drawn.inside(dialog.screen())
    if rows != last { seen.add(last[0]) }
    last = rows
  }

  tail = "{items.trim_prefix("item0, ")}#{"abcdefg".repeat(10)}".replace(" ", "")
  effect = "The values in effect files.exclude: Excluded files goes from {items} (user) "
    + "to {items.trim_prefix("item0, ")} (user)."
  expect (seen + last.join("")).replace(" ", "")
    == "Theuserfile,user.inireplace1-files.exclude=item0,{tail}with1+files.exclude={tail}"
      + effect.replace(" ", "")
}
