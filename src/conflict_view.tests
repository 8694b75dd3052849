import io
import system { FakeDisk }
import ./helpers { Dialog, back_tab, down, escape, right }

with Fs, Disk, FileInfo, FileControl = FakeDisk.new()

fn user_with(tab_width: Int) -> Text { "[editor]\ntab_width = {tab_width}\n" }

// The user has stepped from 8 to 9, and someone else has written 3.
fn in_conflict() -> Dialog {
  var dialog = helpers.open(user_with(8))
  _ = dialog.press(right)
  io.save("user.ini", user_with(3))
  dialog
}

test "someone else's change to an edited setting is shown, and y doesn't overwrite it" {
  var dialog = in_conflict()
  screen = dialog.press(each("s", "sy", "sy\rsy", "qsy"))
  expect screen.contains("Someone else changed editor.tab_width in the user file.")
  expect screen.contains("It was 8") and screen.contains("Theirs 3") and screen.contains("Mine 9")
  expect io.read_text("user.ini") == user_with(3)
}

test "t takes their value" {
  var dialog = in_conflict()
  screen = dialog.press("st")
  expect screen.contains("Tab width 3 user") and screen.contains("nothing to save")
}

test "k keeps the edit, which still has to be reviewed" {
  var dialog = in_conflict()
  expect dialog.press("sk").contains("replace 2 - tab_width = 3")
  expect io.read_text("user.ini") == user_with(3)
  expect dialog.press("y").contains("Saved.") and io.read_text("user.ini") == user_with(9)
}

test "Esc and another edit only put off the choice" {
  var dialog = in_conflict()
  screen = dialog.press("s{escape}{right}sy")
  expect screen.contains("Theirs 3") and screen.contains("Mine 10")
}

test "k only overrules the value that was shown" {
  var dialog = in_conflict()
  _ = dialog.press("s")
  io.save("user.ini", user_with(5))
  expect dialog.press("ky").contains("Theirs 5") and io.read_text("user.ini") == user_with(5)
}

test "a change during the review is a conflict at the next one" {
  var dialog = helpers.open(user_with(8))
  _ = dialog.press("{right}s")
  io.save("user.ini", user_with(3))
  expect dialog.press("y").contains("Not saved")
  expect dialog.press("sy").contains("Theirs 3") and io.read_text("user.ini") == user_with(3)
}

test "a reset asks before it removes a line that someone else added" {
  var dialog = helpers.open(user_with(8))
  _ = dialog.press("r")
  io.save("user.ini", "editor.tab_width = 3\n{user_with(8)}")
  screen = dialog.press("s")
  expect screen.contains("Theirs 3") and screen.contains("Mine not set")
}

test "each conflict is asked about in turn" {
  var dialog = in_conflict()
  _ = dialog.press("f{down} ")
  io.save("project.ini", "editor.word_wrap =\n")
  screen = dialog.press("st")
  expect screen.contains("editor.word_wrap in the project file")
  expect screen.contains("It was not set") and screen.contains("Theirs (empty)")
  expect dialog.press("ky").contains("Saved.") and io.read_text("user.ini") == user_with(3)
  expect io.read_text("project.ini") == "editor.word_wrap = true\n"
}

test "their other changes are no conflict, and are kept" {
  var dialog = helpers.open(user_with(8))
  _ = dialog.press(right)
  io.save("user.ini", "[editor]\n  keymap = vim\n  tab_width=8 # theirs\n")
  expect dialog.press("sy").contains("Saved.")
  expect io.read_text("user.ini") == "[editor]\n  keymap = vim\n  tab_width=9 # theirs\n"
}

fn folders(count: Int) -> Text { List.filled_by(count, n => "vendor/dir{n}").join(", ") }

// The user has reset the list, and someone else has rewritten it.
fn list_in_conflict(was: Str, theirs: Str) -> Dialog {
  var dialog = helpers.open("files.exclude = {was}\n")
  _ = dialog.press("{back_tab}r")
  io.save("user.ini", "files.exclude = {theirs}\n")
  dialog
}

test "a long old value doesn't push theirs or the answers off the screen" {
  var dialog = list_in_conflict(folders(90), "build")
  screen = dialog.press("s")
  expect screen.contains("Theirs build") and screen.contains("t take theirs k keep mine")
}

test "on any screen, a conflict opens at their value, and the arrows show the rest" {
  (was, theirs) = (folders(each(1, 60)) + ", old", "new, " + folders(each(1, 60)) + ", end")
  var dialog = list_in_conflict(was, theirs), seen = ""
  dialog.session.resize(each((80, 24), (80, 10), (40, 12)))
  expect dialog.press("s").contains("Theirs new,")
  for _ in 0..130 {
    screen = dialog.press("")
    expect screen.contains("take theirs") and screen.contains("keep")
    seen.add(screen)
    _ = dialog.press(down)
  }

  expect ["It was", "Mine", " old", " end"].all(part => seen.contains(part))
  expect theirs.split(' ').all(item => seen.contains(item))
}
