import file_details
import io
import system { FakeDisk }
import ./drawn
import ./helpers { back_tab, down, escape, right }

with Fs, Disk, FileInfo, FileControl = FakeDisk.new()

const user = "[editor]\ntab_width = 8 # mine\nkeymap = vim\n"

test "the review shows each line, and nothing is saved until y" {
  var dialog = helpers.open(user)
  screen = dialog.press("{right}{down} {down}rs")
  expect screen.lines()[1..7].map(line => line.replace("│", " ").words().list().join(" ")) == [
    "The user file, user.ini",
    "1 1 [editor]",
    "replace 2 - tab_width = 8 # mine",
    "with 2 + tab_width = 9 # mine",
    "remove 3 - keymap = vim",
    "add 3 + word_wrap = true",
  ]
  expect dialog.press("s\r{escape}").contains("3 unsaved edits")
  expect io.read_text("user.ini") == user

  saved = dialog.press("sy")
  expect saved.contains("Saved.") and not saved.contains("unsaved")
  expect io.read_text("user.ini") == "[editor]\ntab_width = 9 # mine\nword_wrap = true\n"
  expect dialog.press(down).contains("editor.format_on_save")
}

test "the review gives each edited setting's value and source, before and after" {
  var dialog = helpers.open_example()
  _ = dialog.press("{right}{down}{down}r{down}fr\t{right}{down}\r\rs")
  expect drawn.review_lines(dialog).last_items(6) == [
    "The values in effect",
    "editor.tab_width: Tab width stays 2 (project).",
    "editor.keymap: Keymap goes from vim (user) to standard (default).",
    "editor.format_on_save: Format on save goes from [x] on (project) to [ ] off (default).",
    "theme: Theme goes from dark (user) to high contrast (project).",
    "font.size: Font size goes from 12 (default) to 12 (project).",
  ]
}

test "the value before a save is what the files give by then" {
  var dialog = helpers.open(user)
  _ = dialog.press(right)
  io.save("user.ini", user.replace("8", "3"))
  expect dialog.press("sk").contains("Tab width goes from 3 (user) to 9 (user).")
}

test "all of a long line can be seen" {
  var dialog = helpers.open("files.exclude = {"x".repeat(3000)}\n")
  expect not dialog.press("{back_tab}\rathe-end\r\rs").contains("the-end")
  expect dialog.press(down.repeat(100)).contains("the-end")
}

test "on a small screen, scrolling shows each character of a changed line" {
  items = List.filled_by(40, n => "item{n}").join(", ")
  var dialog = helpers.open("files.exclude = {items} # {"abcdefg".repeat(10)}\n")
  _ = dialog.press("{back_tab}\rd\rs")
  dialog.session.resize((each(30, 47, 80), each(5, 9)))

  // Each key scrolls one row off the top, and the rest are on the last screen.
  var seen = "", last = drawn.inside(dialog.screen())
  for _ in 0..200 {
    _ = dialog.press(down)
    rows = drawn.inside(dialog.screen())
    if rows != last { seen.add(last[0]) }
    last = rows
  }

  tail = "{items.trim_prefix("item0, ")}#{"abcdefg".repeat(10)}".replace(" ", "")
  effect = "The values in effect files.exclude: Excluded files goes from {items} (user) "
    + "to {items.trim_prefix("item0, ")} (user)."
  expect (seen + last.join("")).replace(" ", "")
    == "Theuserfile,user.inireplace1-files.exclude=item0,{tail}with1+files.exclude={tail}"
      + effect.replace(" ", "")
}

test "an edit that's hidden behind the dialog's back is pointed out, before and after the save" {
  var dialog = helpers.open(user)
  _ = dialog.press(right)
  io.save("project.ini", "editor.tab_width = 2\n")
  expect dialog.press("s").contains("Your edit to editor.tab_width is hidden")
  expect dialog.press("y").contains("1 edit is hidden by the project file: editor.tab_width.")
}

test "a change during the review calls for another, even in a file with no edits" {
  var dialog = helpers.open(user)
  _ = dialog.press("{right}s")
  io.save("project.ini", "editor.tab_width = 2\n")
  expect dialog.press("y").contains("Not saved: the project file has changed.")
  expect dialog.press("y").contains("edit hidden") and io.read_text("user.ini") == user
}

test "a failed save is reported, and can be tried again" {
  var dialog = helpers.open(user)
  Fs.free_bytes = 0
  screen = dialog.press("{right}sy")
  expect screen.contains("The save stopped at user.ini") and screen.contains("1 unsaved edit")
  Fs.free_bytes = 1 << 20
  expect dialog.press("sy").contains("Saved.")
}

const half_saved = "Saved the project file, but not the user file."

test "whichever call fails, the warning says whether the project file was written" {
  var dialog = helpers.open(user)
  edits = each("{right}f{down}{right}", "f{down}{right}", right)
  _ = dialog.press("{edits}s")
  Fs.failing_calls = [each(0..70)]
  screen = dialog.press("y").replace("\n", " ")
  some(:warning(text)) = dialog.app.notice else return
  is_written = not Fs.files["project.ini"].is_empty()
  expect text.starts_with("{half_saved} The save stopped at") == is_written
  expect text.contains("Saved") == is_written and screen.contains(text)
  if is_written { expect dialog.app.draft.edits(:project).is_empty() }
}

test "all of that warning can be read on a short screen" {
  var dialog = helpers.open(user)
  dialog.session.resize((80, each(8..16)))
  _ = dialog.press("{right}f{down}{right}{each("", "/wrap\r")}s")
  file_details.chmod("user.ini", 0o444)
  screen = dialog.press("y").replace("\n", " ")
  expect screen.contains("{half_saved} The save stopped at user.ini")
  expect screen.contains("Unsaved edits are still here.")
}

test "there's no review without an edit, or without a readable file" {
  var dialog = helpers.open(user)
  expect dialog.press("s").contains("nothing to save")
  Fs.denied = ["project.ini"]
  expect dialog.press("{right}s").contains("Can't read project.ini")
}
