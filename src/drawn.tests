// Reads a review off the screen, as a person would, and checks a saved file against it.
import io
import unicode
import extra/term_ui as ui
import ./field { File }
import ./helpers { Dialog }
import ./reference { lines_of }

pub data Row { verb: Text, old_number: Int?, new_number: Int?, sign: Text, text: Text }

// The rows inside the review's border, on a screen that has room for them all. It has none if no
// review is drawn.
pub fn review_lines(original: Dialog) -> List<Text> {
  var dialog = copy original
  dialog.session.resize((160, 100))
  screen = dialog.screen()
  if not screen.starts_with("╭ Review") { return [] }
  inside(screen).filter(line => not line.is_empty())
}

pub fn inside(screen: Str) -> List<Text> {
  screen.lines().filter_map(
    line => copy (try line.strip_prefix("│")).trim_suffix("│").trim_suffix("┃").trim_end()
  )
}

pub fn rows_for(file: File, lines: [Text]) -> List<Row> {
  var rows = List<Row>(), is_in_file = false
  for line in lines {
    if line.starts_with("The ") {
      is_in_file = line == "The {file.name} file, {file.name}.ini"
    } else if is_in_file {
      cells = line.pad_end(18)
      rows.push(Row {
        verb: cells[..7].trim(),
        old_number: cells[8..11].trim().to_int(),
        new_number: cells[12..15].trim().to_int(),
        sign: cells[16..17],
        text: cells[18..].trim_prefix(`\xef\xbb\xbf`),
      })
    }
  }

  rows
}

// The user file, once these keys have been pressed and the edits saved as the review drew them.
pub fn saved(user: [u8], keys: Str, project: [u8] = "") -> Text {
  var dialog = helpers.open(user, project)
  _ = dialog.press("{keys}s")
  rows = rows_for(:user, review_lines(dialog))
  screen = dialog.press("y")
  expect screen.contains("Saved.") or (screen.contains("Saved, but") and not project.is_empty())
  expect dialog.app.draft.edit_count() == 0
  expect_saved_as_drawn(rows, user, helpers.on_disk(:user))
  io.read_text("user.ini")
}

// The same, for keys that are pressed in the editor of the example's list.
pub fn saved_list(user: [u8], keys: Str) -> Text { saved(user, "{helpers.back_tab}\r{keys}\r") }

// Changes the old file's lines by hand, as the rows say to, and expects to get the new file's.
pub fn expect_saved_as_drawn(rows: [Row], before: [u8], after: [u8]) {
  old_lines = lines_of(before).map(line => appearance(line.content))
  var new_lines = List<Text>(), done = 0
  for index, row in rows {
    if row.old_number is some(number) {
      expect number > done and row.text == old_lines[number - 1]
      new_lines.extend(old_lines[done..number - 1])
      done = number
    }

    if row.new_number is some(number) {
      new_lines.push(row.text)
      expect number == new_lines.size
    }

    is_replacement = index > 0 and rows[index - 1].verb == "replace"
    expect is_replacement == (row.verb == "with")
    expect match (row.verb[..], row.old_number, row.new_number, row.sign[..]) {
      ("", some(_), some(_), " ") => true
      ("remove" | "replace", some(_), none, "-") => true
      ("add" | "with", none, some(_), "+") => true
      ("", some(_), none, " ") | ("add", none, none, "+") => row.text.is_empty()
      else => false
    }
  }

  new_lines.extend(old_lines[done..])
  expect new_lines == lines_of(after).map(line => appearance(line.content))
  if rows.is_empty() { expect after == before }
}

// How NOTES.md says that a line is shown. The widget expands its tabs.
fn appearance(content: [u8]) -> Text {
  var text = "", rest = content
  while not rest.is_empty() {
    (char, size) = rest.decode_char(0) else ('\u{0}', 1)
    is_blank = char.is_unsafe_to_print()
      or unicode.category(char) is :space_separator | :format
      or unicode.is_default_ignorable(char)
    is_joining = char is '\u{200c}' | '\u{200d}' | '\u{fe0e}' | '\u{fe0f}'
      and not text.bytes.last_items(1).is_ascii()
    if is_blank and not is_joining and char is not ' ' | '\t' {
      for byte in rest[..size] { text.add(`\x` + Int(byte).hex(2)) }
    } else {
      text.push_char(char)
    }

    rest = rest[size..]
  }

  if text.is_ascii() and not text.has('\t') { return text.trim_end() }
  var session = ui.Session.new((160, 1))
  frame = session.render((edit provider) => with ui.View = edit provider { ui.label(text) })
  frame.text().trim_end()
}
