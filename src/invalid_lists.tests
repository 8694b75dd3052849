// Opens the editor on lists with stray commas and other flaws, and checks that no item is lost.
import system { FakeDisk }
import ./app { App }
import ./drawn { saved_list }
import ./field { File }
import ./helpers { back_tab, escape, example_app, on_disk, open }
import ./reference { comments_of, value_of }

with Fs, Disk, FileInfo, FileControl = FakeDisk.new()

test "a list with stray commas opens on its items, and finishing it mends it" {
  user = "[files]\nexclude = a,, b\n  c  # why\n"
  var dialog = open(user)
  expect dialog.press("{back_tab}\r").contains("Excluded files .git default invalid")
  expect dialog.app.mode is :editing(:list(editor)) and editor.items == ["a", "b", "c"]
  expect not dialog.press(escape).contains("unsaved")
  expect saved_list(user, "") == "[files]\nexclude = a, b\n  c  # why\n"
  expect saved_list(user, "ax\r") == "[files]\nexclude = a, b\n  c  # why\n  x\n"
}

test "a comma at the start of a line is a stray one, even with no item after it" {
  expect saved_list("[files]\nexclude = a\n  , b\n  , c # why\n", "")
    == "[files]\nexclude = a\n  b\n  c # why\n"
  expect saved_list("[files]\nexclude = ,\n", "") == "[files]\nexclude =\n"
}

test "mending the project's list hides my edit to the user's" {
  var dialog = open("[files]\nexclude = mine\n", "[files]\nexclude = p,, q # ours\n")
  _ = dialog.press("{back_tab}\r")
  expect dialog.app.mode is :editing(:list(editor)) and editor.items == ["mine"]
  screen = dialog.press("ax\r\r")
  expect screen.contains("Excluded files mine, x user") and not screen.contains("hidden")

  _ = dialog.press("f\r")
  expect dialog.app.mode is :editing(:list(editor)) and editor.items == ["p", "q"]
  _ = dialog.press("\rsy")
  expect dialog.app.notice
    == :warning("Saved, but 1 edit is hidden by the project file: files.exclude.")
  expect on_disk(:user) == "[files]\nexclude = mine, x\n"
  expect on_disk(:project) == "[files]\nexclude = p, q # ours\n"
}

test "a list that's invalid in another way has to be corrected or reset" {
  var dialog = open("[files]\nexclude = \"a, b\n  c\n")
  screen = dialog.press("{back_tab}{each("\r", " ")}")
  expect dialog.app.mode is :browsing and not screen.contains("unsaved")
  expect dialog.app.notice is some(:warning(text))
    and ["line 2", "correct it", "reset it"].all(part => text.contains(part))
    and screen.contains(text)
  _ = dialog.press("r\r")
  expect dialog.app.mode is :editing(:list(editor)) and editor.items == [".git"]
}

// What stands between two commas. `item` is empty if it gives none.
table Piece | text: Str    | item: Str {
  bare      | "a"          | "a"
  spaced    | " b c "      | "b c"
  quoted    | `"d"`        | "d"
  commas    | `",e,, # f"` | ",e,, # f"
  nothing   | ""           | ""
  spaces    | " \t"        | ""
}

type Flaw = open_quote | inner_quote | no_comma | not_utf8

fn Flaw.bytes(self) -> List<u8> {
  match self {
    :open_quote => `"g`.bytes
    :inner_quote => `g"h`.bytes
    :no_comma => `"g" h`.bytes
    :not_utf8 => [0xe9]
  }
}

type Pieces = List<Piece> where it.size <= 4
data Line { pieces: Pieces, has_comment: Bool }
type Lines = List<Line> where 1 <= it.size <= 4

fn Line.has_stray_comma(self) -> Bool {
  @pieces[..max(@pieces.size - 1, 0)].any(piece => piece.item.is_empty())
}

fn file_of(lines: [Line]) -> Text {
  var file = "[files]\nexclude ="
  for index, line in lines {
    comment = if line.has_comment { " # {index}" } else { "" }
    file.add(" {line.pieces.map(piece => piece.text).join(",")}{comment}\n")
  }

  file
}

// Opens the list's editor and, if that worked, finishes it with no change.
fn finish_editing(file: File, contents: [u8]) -> App {
  var app = if file is :user { example_app(contents) } else { example_app("", contents) }
  app.target = file
  app.open_page(2)
  app.activate()
  if copy app.mode is :editing(:list(editor)) { app.set(:list(editor.items, editor.history)) }
  app
}

test "finishing a list keeps every item, and only spells the lines with stray commas anew" (
  lines: Lines,
  file: File,
) {
  before = file_of(lines)
  app = finish_editing(file, before)
  expect app.draft.edit_count() == Int(lines.any(line => line.has_stray_comma()))

  after = app.draft.patch(file).bytes().utf8_lossy()
  items = lines.flat_map(line => line.pieces.map(piece => copy piece.item))
  expect value_of(after, app.selected().setting) == :list(items.filter(item => not item.is_empty()))
  expect comments_of(after) == comments_of(before)
  for index, line in lines {
    expect line.has_stray_comma() or after.lines().has(before.lines()[index + 1])
  }
}

test "a list whose items can't all be read isn't opened" (
  lines: Lines,
  others: Pieces,
  flaw: Flaw,
  file: File,
) {
  last = concat([others.map(piece => "{piece.text},").join(""), flaw.bytes()])
  app = finish_editing(file, concat([file_of(lines), " ", last]))
  expect app.draft.edit_count() == 0
  expect app.notice is some(:warning(text)) and text.contains("line 2")
}
