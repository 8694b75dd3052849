// These tests run the real main on a simulated machine.
import file_details
import tasks
import extra/tui
import server/scenarios {
  HostProcess, becomes_true, main_host, read_file, read_file_bytes, run_command, start_command,
  write_file,
}
import ./helpers {
  back_tab, down, example, example_project, example_user, half_merged, right, utf16,
}

const arguments = "description.json user.ini project.ini"

fn on_machine(scene: fn()) {
  scenarios.run(main, autostart: false, files: [("description.json", example)], scene)
}

fn frame_of(process: HostProcess) -> tui.Frame {
  var pane = tui.Pane.new(80, 24, 0)
  _ = pane.push(process.terminal_output().bytes)
  pane.frame(0)
}

fn screen_of(process: HostProcess) -> Text { frame_of(process).text() }

// Types the keys, and waits for the screen to show the text.
fn press(process: HostProcess, keys: Str, expected: Str) {
  process.type_text(keys)
  expect becomes_true(5s, () => screen_of(process).contains(expected))
}

fn start_dialog(command: Str = arguments) -> HostProcess {
  process = start_command(command, has_terminal: true)
  press(process, "", "Quill settings")
  process
}

fn link(target: Path, at: Path) {
  main_host().edit_disk(disk => with Fs, Disk, FileInfo, FileControl = edit disk {
    file_details.make_symlink(target, at) catch e { panic("{e}") }
  })
}

fn make_pipe(at: Path) {
  main_host().edit_disk(disk => with Fs, Disk, FileInfo, FileControl = edit disk {
    file_details.make_pipe(at, 0o644) catch e { panic("{e}") }
  })
}

fn complaint(command: Str) -> Text {
  outcome = run_command(command)
  expect outcome.exit_code == 1
  outcome.stderr
}

test "q is a success, and Ctrl-C isn't" with scenarios {
  (key, exit_code) = each(("q", 0), ("\x03", 130))
  on_machine(() => {
    dialog = start_dialog()
    dialog.type_text(key)
    expect dialog.wait_for_exit(5s) == exit_code
  })
}

test "a missing file name is a wrong command line" with scenarios {
  on_machine(() => {
    outcome = run_command("description.json user.ini")
    expect outcome.exit_code == 2 and outcome.stderr.contains("too few arguments")
  })
}

test "it says why it can't start" with scenarios {
  on_machine(() => {
    write_file("folder/empty.json", `{}`)
    expect complaint("missing.json a b").contains("can't read the description")
    expect complaint("folder/empty.json a b").contains("pages")
    expect complaint("description.json folder b").contains("can't read the settings")
    expect complaint("description.json a ./a").contains("must differ")
    expect complaint(arguments).contains("can't use the terminal")
  })
}

test "it won't start on a UTF-16 file, and asks for UTF-8" with scenarios {
  name = each<Literal>("user.ini", "project.ini")
  bytes = utf16("[editor]\ntab_width = 8\n", each(false, true))
  on_machine(() => {
    write_file("{name}", bytes)
    message = complaint(arguments)
    expect [name, "UTF-16", "UTF-8"].all(part => message.contains(part))
    expect read_file_bytes("{name}") == bytes
  })
}

test "it won't start on a half-merged file, and says where the merge is" with scenarios {
  name = each<Literal>("user.ini", "project.ini")
  on_machine(() => {
    write_file("{name}", half_merged)
    message = complaint(arguments)
    expect [name, "unfinished merge", "line 2"].all(part => message.contains(part))
  })
}

test "it won't start on a named pipe" with scenarios {
  name = each<Literal>("user.ini", "project.ini")
  on_machine(() => {
    make_pipe("{name}")
    message = complaint(arguments)
    expect message.contains(name) and message.contains("named pipe")
  })
}

test "a settings file's pipe isn't read as the description either" with scenarios {
  on_machine(() => {
    make_pipe("pipe")
    expect complaint("pipe {each("pipe b", "a pipe")}").contains("named pipe")
  })
}

test "a missing file is made for an edit, once its folder exists" with scenarios {
  on_machine(() => {
    dialog = start_dialog("description.json config/quill/user.ini project.ini")
    press(dialog, "{right}sy", "Make the folder for config/quill/user.ini")
    write_file("config/quill/other", "")
    press(dialog, "sy", "Saved.")
    expect read_file("config/quill/user.ini") == "[editor]\ntab_width = 5\n"
    expect read_file("project.ini") is none
  })
}

test "a save that fails says so if it has written the project file" with scenarios {
  on_machine(() => {
    dialog = start_dialog("description.json no/user.ini project.ini")
    reason = "Make the folder for no/user.ini, and save again."
    press(dialog, "{down} f{down}{right}sy", "Make the folder")
    screen = screen_of(dialog).words().list().join(" ")
    expect screen.contains("╯ Saved the project file, but not the user file. {reason}")
    expect screen.contains("1 unsaved edit ")
    expect read_file("project.ini") == "[editor]\nkeymap = vim\n"

    press(dialog, "s", "Review")
    press(dialog, "y", reason)
    expect not screen_of(dialog).contains("Saved")
  })
}

test "two dialogs on one file keep each other's edits" with scenarios {
  on_machine(() => {
    (first, second) = (start_dialog(), start_dialog())
    press(first, "{right}s", "Review")
    press(second, "{down} s", "Review")
    press(first, "y", "Saved.")
    press(second, "y", "Not saved")
    press(second, "sy", "Saved.")
    expect read_file("user.ini") == "[editor]\ntab_width = 5\nword_wrap = true\n"
  })
}

test "it won't start if one layer is a link to where the other will be made" with scenarios {
  on_machine(() => {
    link("project.ini", "user.ini")
    expect complaint(arguments).contains("must differ")
  })
}

test "it won't save settings into the description" with scenarios {
  on_machine(() => {
    expect complaint("description.json description.json b").contains("must differ")
  })
}

// Each of these leads to the file called `name`.
fn routes_to(name: Literal) -> List<Text> {
  link("{name}", "{name}-link")
  link("{name}-link", "{name}-chain")
  link(".", "{name}-folder")
  ["{name}", "./{name}", "{name}-link", "{name}-chain", "{name}-folder/{name}"]
}

test "it starts exactly if its three paths lead to three files" with scenarios {
  exists = each(false, true)
  on_machine(() => {
    if exists {
      for name in ["a", "b"] { write_file(name, "") }
    }

    (to_a, to_b, to_description) = (routes_to("a"), routes_to("b"), routes_to("description.json"))
    for first in to_a {
      for second in to_a {
        expect complaint("description.json {first} {second}").contains("must differ")
      }

      // It gets as far as the screen.
      for second in to_b {
        expect complaint("description.json {first} {second}").contains("can't use the terminal")
      }
    }

    for route in to_description {
      expect complaint("description.json {route} b").contains("must differ")
      expect complaint("description.json a {route}").contains("must differ")
    }
  })
}

// A terminal sends Alt with a key as Esc and then that key.
fn alt(key: Str) -> Text { "\x1b{key}" }

// Types the keys, and returns the screen a second later.
fn screen_after(process: HostProcess, keys: Str) -> Text {
  process.type_text(keys)
  _ = tasks.sleep(1s)
  screen_of(process)
}

test "Alt with a key edits an item as in a shell" with scenarios {
  (keys, item) = each(("biu{alt("\x7f")}build", "build"), ("ab cd{alt("b")}X", "ab Xcd"))
  on_machine(() => {
    write_file("user.ini", "[files]\nexclude = .git, out\n")
    press(start_dialog(), "{back_tab}\ra{keys}\r\rsy", "Saved.")
    expect read_file("user.ini") == "[files]\nexclude = .git, out, {item}\n"
  })
}

test "Alt with a key is no command in a search, or after it" with scenarios {
  on_machine(() => {
    write_file("user.ini", example_user)
    write_file("project.ini", example_project)
    dialog = start_dialog()
    searching = screen_after(dialog, "/font size{alt("r")}{alt("f")}")
    for part in ["Search: font size", "enter go to the results", "(•) user"] {
      expect searching.contains(part)
    }

    expect not searching.contains("unsaved")
    _ = screen_after(dialog, "\x1b")
    browsing = screen_after(dialog, alt("r") + alt("q"))
    expect browsing.contains("Pages") and not browsing.contains("unsaved")
    press(dialog, "f", "(•) project")
  })
}

test "Alt with a key edits a search and a number as in a shell" with scenarios {
  on_machine(() => {
    write_file("user.ini", example_user)
    write_file("project.ini", example_project)
    dialog = start_dialog()
    searching = screen_after(dialog, "/font size{alt("b")}{alt("d")}")
    expect searching.contains("enter go to the results")
    expect searching.lines().any(line => line.trim() == "Search: font")

    // The next character shows that the space is still there.
    expect screen_after(dialog, "x").contains("Search: font x")
    edited = screen_after(dialog, "\x7f\r\r12{alt("\x7f")}7\r").words().list().join(" ")
    expect edited.contains("Font size 7 user") and edited.contains("1 unsaved edit ")
  })
}

// Each place that takes keys. Nothing is typed there yet, so there's no text for Alt to edit.
table Place | keys: Text              | sign: Str {
  page      | down                    | "editor.word_wrap"
  notice    | "{down}u"               | "no unsaved edit"
  results   | "v{down}"               | "Overridden"
  search    | "/"                     | "Search:"
  narrowing | "v/"                    | "Search:"
  number    | "\r"                    | "Type a whole number"
  choice    | "{down}{down}\r"        | "enter choose"
  list      | "{back_tab}\rax\ray\r[" | "move up"
  item      | "{back_tab}\ra"         | "Type the item"
  review    | "s"                     | "Review"
  conflict  | "{down}{down}rs"        | "take theirs"
  quitting  | "q"                     | "Quit without saving?"
}

// Every ASCII key, and the others in both of the ways that terminals send them with Alt.
fn alt_keys() -> List<Text> {
  var keys = List.filled_by(128, code => alt("{Char(u8(code))}"))
  keys.push(alt("é"))
  for end in ["A", "B", "C", "D", "F", "H", "Z"] {
    keys.extend([alt("\x1b[{end}"), alt("\x1bO{end}"), "\x1b[1;3{end}"])
  }

  for number in 2..=6 { keys.extend([alt("\x1b[{number}~"), "\x1b[{number};3~"]) }
  keys
}

test "on no screen does Alt with any key close something or act as a command" with scenarios {
  set_time_limit(120s)
  place = each(Place.all)
  on_machine(() => {
    write_file("user.ini", example_user)
    dialog = start_dialog()
    press(dialog, right, "1 unsaved edit")
    write_file("user.ini", example_user.replace("vim", "emacs"))
    press(dialog, place.keys, place.sign)
    before = frame_of(dialog).runs()
    for key in alt_keys() {
      dialog.type_text(key)
      _ = tasks.sleep(100ms)
      expect (key, frame_of(dialog).runs()) == (key, before)
    }

    dialog.type_text("\x03")
    expect dialog.wait_for_exit(5s) == 130
  })
}

test "Esc is a key of its own if the next one takes over 50 ms" with scenarios {
  (pause, is_alt) = each((45ms, true), (55ms, false))
  on_machine(() => {
    dialog = start_dialog()
    press(dialog, "/", "Search:")
    dialog.type_text("\x1b")
    _ = tasks.sleep(pause)
    expect screen_after(dialog, "f").contains(if is_alt { "Search:" } else { "(•) project" })
  })
}
