// What s and y say when an edit is hidden, a file has changed or a save fails.
import file_details
import io
import system { FakeDisk }
import ./helpers { down, right }

with Fs, Disk, FileInfo, FileControl = FakeDisk.new()

const user = "[editor]\ntab_width = 8 # mine\nkeymap = vim\n"

test "an edit that's hidden behind the dialog's back is pointed out, before and after the save" {
  var dialog = helpers.open(user)
  _ = dialog.press(right)
  io.save("project.ini", "editor.tab_width = 2\n")
  expect dialog.press("s").contains("Your edit to editor.tab_width is hidden")
  expect dialog.press("y").contains("1 edit is hidden by the project file: editor.tab_width.")
}

test "a change during the review calls for another, even in a file with no edits" {
  var dialog = helpers.open(user)
  _ = dialog.press("{right}s")
  io.save("project.ini", "editor.tab_width = 2\n")
  expect dialog.press("y").contains("Not saved: the project file has changed.")
  expect dialog.press("y").contains("edit hidden") and io.read_text("user.ini") == user
}

test "a failed save is reported, and can be tried again" {
  var dialog = helpers.open(user)
  Fs.free_bytes = 0
  screen = dialog.press("{right}sy")
  expect screen.contains("The save stopped at user.ini") and screen.contains("1 unsaved edit")
  Fs.free_bytes = 1 << 20
  expect dialog.press("sy").contains("Saved.")
}

const half_saved = "Saved the project file, but not the user file."

test "whichever call fails, the warning says whether the project file was written" {
  var dialog = helpers.open(user)
  edits = each("{right}f{down}{right}", "f{down}{right}", right)
  _ = dialog.press("{edits}s")
  Fs.failing_calls = [each(0..70)]
  screen = dialog.press("y").replace("\n", " ")
  some(:warning(text)) = dialog.app.notice else return
  is_written = not Fs.files["project.ini"].is_empty()
  expect text.starts_with("{half_saved} The save stopped at") == is_written
  expect text.contains("Saved") == is_written and screen.contains(text)
  if is_written { expect dialog.app.draft.edits(:project).is_empty() }
}

test "all of that warning can be read on a short screen" {
  var dialog = helpers.open(user)
  dialog.session.resize((80, each(8..16)))
  _ = dialog.press("{right}f{down}{right}{each("", "/wrap\r")}s")
  file_details.chmod("user.ini", 0o444)
  screen = dialog.press("y").replace("\n", " ")
  expect screen.contains("{half_saved} The save stopped at user.ini")
  expect screen.contains("Unsaved edits are still here.")
}

test "there's no review without an edit, or without a readable file" {
  var dialog = helpers.open(user)
  expect dialog.press("s").contains("nothing to save")
  Fs.denied = ["project.ini"]
  expect dialog.press("{right}s").contains("Can't read project.ini")
}
