// Types into the built program, PROGRAM, on a terminal of its own, and checks what it saves in a
// file of half a million lines that it reaches through a link, and that changes while it's open.
// It also has the program make a file, since a fake disk gives that another mode than a real one.
// Then it edits a list of 100,000 lines, empties 170,000 headers with one reset, and tries a real
// named pipe, which would block a read.
// Last, it times Problems and a search, with 10,000 described settings and 500,000 unknown ones.
import exec
import file_details
import io
import net
import settings
import tasks
import extra/tui

const example: [u8] = embed "../example/description.json"

fn large_file(tab_width: Int) -> List<u8> {
  var bytes: List<u8> = ['#', 0xff, '\r', '\n']
  for n in 0..125_000 {
    bytes.extend("\r\n# plugin {n}\r\n[plugin{n}]\r\n\tlevel={n}\r\n")
  }

  bytes.extend("[editor]\r\ntab_width  =  {tab_width}  ; mine")
  bytes
}

fn mode_of(path: Path) -> Int? { file_details.metadata(path, follow: true)?.mode }

// The running program. `screen` is a terminal emulator.
type Dialog { child: exec.Child, screen: tui.Pane }

// Starts the program on a terminal of its own, and waits until it shows `text`.
fn start(text: Str) -> Dialog {
  program = settings.program("PROGRAM") else panic("PROGRAM isn't set")
  options = exec.Start {
    input: :terminal,
    output: :terminal,
    error: :terminal,
    rows: 24,
    columns: 80,
    input_permit: exec.any_input(),
  }

  :started(child) = exec.start("{program} description.json user.ini project.ini", options)
    else panic("it didn't start")
  var dialog = Dialog { child, screen: tui.Pane.new(80, 24, 0) }
  dialog.wait_for(text)
  dialog
}

fn Dialog.terminal(self) -> net.ConnId {
  Exec.stream(@child, :input) else panic("it has no terminal")
}

// Plays the program's output on the screen, until that shows `text`.
fn Dialog.wait_for(edit self, text: Str) {
  while not @screen.frame(0).text().contains(text) {
    output = tasks.limit_waits(10s, () => @terminal().next()) catch _ { none }
    _ = @screen.push(output else panic("it didn't show {text}, but {@screen.frame(0).text()}"))
  }
}

fn Dialog.press(edit self, keys: Str, answer: Str) {
  @terminal().add(keys.bytes)
  @wait_for(answer)
}

fn Dialog.quit(self) {
  @terminal().add("q".bytes)

  // Read to the end, since it can't end while the terminal's buffer is full.
  while tasks.limit_waits(10s, () => @terminal().next()) is not none {}
  if not exec.wait_for_end(@child) is :exited(0) { panic("it didn't end cleanly") }
}

fn main() {
  io.save("description.json", example)
  edit_large_file()
  edit_long_list()
  empty_many_headers()
  refuse_pipe()
  search_many_settings()
}

fn edit_large_file() {
  io.save("dotfile.ini", large_file(8))
  file_details.chmod("dotfile.ini", 0o640)
  file_details.make_symlink("dotfile.ini", "user.ini")
  var dialog = start("Tab width")
  io.save("dotfile.ini", large_file(3))
  dialog.press("\r12\rs", "Theirs  3")
  dialog.press("k", "replace 500003     - tab_width  =  3  ; mine")
  dialog.wait_for("500003 + tab_width  =  12  ; mine")
  dialog.press("y", "Saved.")
  dialog.press("f\r2\rsy", "line 2│")
  dialog.quit()
  if io.read("dotfile.ini") != large_file(12) { panic("it saved the wrong bytes") }

  // A new file has the usual permissions, and an old one keeps its own.
  if mode_of("project.ini") != mode_of("description.json") { panic("the new file's mode is odd") }
  if mode_of("dotfile.ini") != 0o640 { panic("the old file's mode has changed") }
}

fn edit_long_list() {
  folders = List.filled_by(100_000, n => "    dir{n}  # why\n").join("")
  io.save("user.ini", "[files]\nexclude =\n    first\n{folders}")
  var dialog = start("Tab width")
  dialog.press("\x1b[Z\rdaout\r\rsy", "Saved.")
  if io.read_text("user.ini") != "[files]\nexclude =\n{folders}    out\n" {
    panic("it saved the wrong list")
  }

  // This mends a stray comma, and moves an item past one that has its own comment.
  io.save("user.ini", "[files]\nexclude =\n    first,, last  # both\n{folders}")
  dialog.press("s", "nothing to save")
  dialog.press("\r\x1b[B]\rsy", "Saved.")
  moved = folders.replace("dir0  # why\n", "dir0  # why\n    last\n")
  if io.read_text("user.ini") != "[files]\nexclude =\n    first  # both\n{moved}" {
    panic("it mended the list wrongly")
  }

  dialog.quit()
}

fn empty_many_headers() {
  io.save("user.ini", "\n[font]\nsize = 14\n".repeat(170_000))
  var dialog = start("Tab width")
  dialog.press("\t\x1b[Brs", "remove   2     - [font]")
  dialog.press("y", "Saved.")
  if not io.read("user.ini").is_empty() { panic("it left some lines behind") }

  dialog.quit()
}

fn refuse_pipe() {
  io.remove("user.ini")
  file_details.make_pipe("user.ini", 0o644)
  dialog = start("named pipe")
  if not exec.wait_for_end(dialog.child) is :exited(1) { panic("it didn't refuse the pipe") }
}

fn large_description() -> Text {
  pages = List.filled_by(100, page => {
    members = List.filled_by(100, n => {
      `{"key": "`
        + "page{page}.option{n}"
        + `", "type": "toggle", "default": true, "help": "Help."}`
    })

    `{"title": "Page", "settings": [` + members.join(", ") + "]}"
  })

  `{"pages": [` + pages.join(", ") + "]}"
}

// Each key, and what the screen shows once it's answered. They end where they began.
const search_steps: [(Str, Str)] = [
  ("v", "Overridden: 0 of 10000 settings"),
  ("v", "Edited: 0 of 10000 settings"),
  ("v", "Problems: 0 of 10000 settings, 500000 unknown"),
  ("/", "Search:"),
  ("x", "Search: x"),
  ("4", ", 111111 unknown"),
  ("9", ", 11111 unknown"),
  ("\x1b", "Pages"),
]

fn search_many_settings() {
  io.remove("user.ini")
  io.remove("project.ini")
  io.save("description.json", large_description())
  io.save("user.ini", List.filled_by(500_000, n => "plugin.x{n} = value {n}\n").join(""))
  var dialog = start("Pages")

  // The best of three rounds counts, since the machine may be busy with something else.
  var times = List.filled(search_steps.size, 10s)
  for _ in 0..3 {
    for index, (key, answer) in search_steps {
      pressed = Clock.monotonic()
      dialog.press(key, answer)
      times[index] = min(times[index], Clock.monotonic() - pressed)
    }
  }

  if times.any(time => time > 1s) { panic("a key took over a second: {times}") }
  dialog.quit()
}
