// Files that become UTF-16, a named pipe or half merged while the dialog is open. main.tests has
// those that are so at the start.
import file_details
import io
import system { FakeDisk }
import ./field { File }
import ./helpers { down, half_merged, right, utf16 }
import ./reference

with Fs, Disk, FileInfo, FileControl = FakeDisk.new()

const user = "[editor]\ntab_width = 8 # mine\nkeymap = vim\n"

table Unreadable | reason: Str {
  little_endian  | "UTF-16"
  big_endian     | "UTF-16"
  pipe           | "named pipe"
  merge          | "unfinished merge at line 2"
}

test "whenever either file becomes unreadable, nothing is saved and the edits wait" {
  (path, kind) = (helpers.paths().of_file(each(File.all)), each(Unreadable.all))
  (keys_before, keys_after) = each(("", "s"), ("s", "y"), ("q", "s"))
  var dialog = helpers.open(user, user)
  _ = dialog.press("{right}f{down}{right}{keys_before}")
  io.remove(path)
  if kind is :pipe {
    file_details.make_pipe(path, 0o644)
  } else if kind is :merge {
    io.save(path, half_merged)
  } else {
    io.save(path, utf16(user, kind is :big_endian))
  }

  before = copy Fs.files
  screen = dialog.press(keys_after)
  expect screen.contains("Can't read {path.display()}") and screen.contains(kind.reason)
  expect dialog.press("sy").contains("2 unsaved edits") and Fs.files == before

  io.remove(path)
  io.save(path, user)
  expect dialog.press("sy").contains("Saved")
  expect io.read_text("user.ini") == user.replace("8", "9")
  expect io.read_text("project.ini") == "{user}word_wrap = true\n"
}

table MergeLine     | text: Str {
  opening           | "<<<<<<< HEAD"
  bare_opening      | "<<<<<<<"
  marked_opening    | "\u{feff}<<<<<<<<"
  short_opening     | "<<<<<< HEAD"
  indented_opening  | " <<<<<<< HEAD"
  commented_opening | "# <<<<<<< HEAD"
  closing           | ">>>>>>> a=b"
  bare_closing      | ">>>>>>>"
  short_closing     | ">>>>>>"
  indented_closing  | "\t>>>>>>> topic"
  commented_closing | "# >>>>>>> topic"
  divider           | "======="
  setting           | "theme = dark"
  blank             | ""
}

test "a file is refused exactly if it has an unfinished merge" (
  pieces: List<(MergeLine, u8)>,
  last: MergeLine,
  file: File,
) {
  text = pieces.map(((line, end)) => line.text + ["\n", "\r\n", "\r"][end % 3]).join("") + last.text
  lines = reference.lines_of(text).map(line => line.content)
  first = lines.find_where(line => line.starts_with("<<<<<<<")) else lines.size
  var dialog = helpers.open()
  _ = dialog.press(right)
  io.save(helpers.paths().of_file(file), text)
  before = copy Fs.files
  screen = dialog.press("sy")
  if lines[first..].any(line => line.starts_with(">>>>>>>")) {
    expect Fs.files == before and screen.contains("1 unsaved edit")
    expect dialog.press("s")
      .contains("Can't read {file.name}.ini: it has an unfinished merge at line {first + 1}.")
  } else {
    expect screen.contains("Saved.")
  }
}

test "a save doesn't bring a UTF-16 mark to the top of a file" {
  file = concat(["editor.tab_width = 8\n", utf16("# joined\n", each(false, true))])
  var dialog = helpers.open(file)
  screen = dialog.press("f{right}frsy")
  expect screen.contains("Not saved: the user file") and screen.contains("2 unsaved edits")
  expect io.read("user.ini") == file and io.read("project.ini").is_empty()
}
