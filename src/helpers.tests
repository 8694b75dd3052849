// Runs the dialog on the example, with no terminal. Its files are on the test's fake disk.
import io
import extra/term_ui as ui
import extra/tui
import ./app { App }
import ./description { Description, Page, Setting }
import ./draft { Draft }
import ./field { File }
import ./list_history { History }
import ./patch { NewValue }
import ./storage { Paths }
import ./values { Value }
import ./view

pub const example: [u8] = embed "../example/description.json"
pub const example_user: [u8] = embed "../example/user.ini"
pub const example_project: [u8] = embed "../example/project.ini"

pub const up = "\x1b[A"
pub const down = "\x1b[B"
pub const right = "\x1b[C"
pub const left = "\x1b[D"
pub const back_tab = "\x1b[Z"

// Esc as a sequence of its own, since a bare one would make the next key an Alt key.
pub const escape = "\x1b[27u"

// Its first marker is on line 2.
pub const half_merged =
  "[editor]\n<<<<<<< HEAD\ntab_width = 2\n=======\ntab_width = 6\n>>>>>>> topic\n"

// ASCII text as UTF-16, with its byte order mark.
pub fn utf16(text: Str, is_big_endian: Bool) -> List<u8> {
  units: List<u16> = [0xfeff]
  (units + text.bytes.map(byte => u16(byte))).flat_map(unit => {
    copy (if is_big_endian { unit.be_bytes() } else { unit.le_bytes() })[..]
  })
}

// The example's settings with these two files, for a test that needs no disk and no screen.
pub fn example_app(user: [u8], project: [u8] = "") -> App {
  loaded(description.parse(example), user, project)
}

pub fn example_draft(user: [u8], project: [u8] = "") -> Draft { example_app(user, project).draft }

// The same for settings with these keys. They're all lists, which can hold the most awkward text.
pub fn draft_of_lists(keys: [Str], user: [u8], project: [u8] = "") -> Draft {
  settings = keys.map(key => Setting { key, label: "", help: "", kind: :list, default: :list([]) })
  loaded(Description { title: "", pages: [Page { title: "", settings }] }, user, project).draft
}

fn loaded(described: Description, user: [u8], project: [u8]) -> App {
  var app = App.new(described)
  app.draft.load(:user, copy user)
  app.draft.load(:project, copy project)
  app
}

// A list has no history, as if it had been typed afresh.
pub fn new_value(value: Value) -> NewValue {
  if value is :list(items) { :list(items, History {}) } else { :single(value) }
}

pub data Dialog { app: App, session: ui.Session }

pub fn paths() -> Paths { Paths { user: "user.ini", project: "project.ini" } }

pub fn on_disk(file: File) -> List<u8> { io.read(paths().of_file(file)) }

pub fn open(user: [u8] = "", project: [u8] = "") -> Dialog {
  io.save(paths().user, user)
  io.save(paths().project, project)
  var app = App.new(description.parse(example))
  _ = storage.refresh(edit app.draft, paths())
  Dialog { app, session: ui.Session.new((80, 24)) }
}

pub fn open_example() -> Dialog { open(example_user, example_project) }

// Types the keys, and returns the screen with each run of spaces shortened to one.
pub fn Dialog.press(edit self, keys: Str) -> Text {
  @session.send_keys(keys)
  @screen().lines().map(line => line.words().list().join(" ")).join("\n")
}

// The rows of the table of results, without its heading or its borders.
pub fn Dialog.rows(edit self) -> List<Text> {
  lines = @press("").lines().map(line => copy line)
  end = lines.find_where(line => line.starts_with("╰")) else panic("there's no table")
  lines[4..end].map(line => copy line.replace("│", "").trim()).filter(line => not line.is_empty())
}

// Beside the pages, it has the selected page too.
pub fn Dialog.selected_row(edit self) -> Text {
  ui.highlighted_text(@frame()).words().list().join(" ")
}

pub fn Dialog.screen(edit self) -> Text { @frame().text() }

fn Dialog.frame(edit self) -> tui.Frame {
  @session.render((edit provider) => with ui.View = edit provider { view.show(edit @app, paths()) })
}
