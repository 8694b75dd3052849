import ./description
import ./helpers
import ./reference
import ./samples { Sample }

fn unknown_in(user: [u8], project: [u8] = "") -> List<Unknown> {
  helpers.example_draft(user, project).unknown_settings()
}

fn listed(user: [u8], project: [u8] = "") -> List<Text> {
  unknown_in(user, project).map(each => {
    "{each.file.name} {each.line_number} {each.key.utf8_lossy()}=<{each.value.list().join("\n").utf8_lossy()}>"
  })
}

test "each key has a row in each file, in the order of its last line" {
  expect listed("a = 1\nb =\n x\n y # why\ntheme = dark\n z\na = 2\n", "a: 3\n")
    == ["user 2 b=<x\ny>", "user 7 a=<2>", "project 1 a=<3>"]
}

test "a key is the same however it's divided, and however long it is" {
  long = "s".repeat(each(1, 200, 201, 5000))
  found = unknown_in("{long}.t.a = 1\n[{long}]\nt.a = 2\n[{long}.t]\na = 3\n")
  expect found.map(each => each.line_number) == [5]
}

test "keys that are longer than every described one are given in full" {
  (header, name) = ("h".repeat(200), "n".repeat(1000))
  expect listed("[{header}]\n{name} = 1\n") == ["user 2 {header}.{name}=<1>"]
}

test "keys that only differ where they're cut, or in bytes that aren't UTF-8, have a row each" {
  long = "é".repeat(500)
  expect listed("[x{long}1]\na = 1\n[x{long}2]\na = 2\n")
    == [2, 4].map(line => "user {line} x{"é".repeat(99)}….a=<{line / 2}>")
  expect unknown_in(concat([[0xff], "=1\n", [0xfe], "=2\n"])).size == 2
}

test "a very long header isn't copied into every key below it" {
  file = "[{"s".repeat(100_000)}]\n" + List.filled_by(1000, n => "a{n}=\n").join("")
  expect unknown_in(file).sum(each => each.key.size) <= 2 * file.size
}

test "they're the keys that a second reader finds and the description lacks" (sample: Sample) {
  keys = description.parse(helpers.example).pages
    .flat_map(page => { page.settings.map(setting => copy setting.key) })

  // That reader can't tell damaged headers apart, nor bytes that aren't UTF-8.
  file = sample.bytes().utf8_lossy()
  lines = reference.lines_of(file)
  if lines.any(line => line.key?.starts_with("?") else false) { return }
  var expected = List<Text>()
  for index, line in lines {
    key = line.key else continue
    is_last = lines[index + 1..].all(below => below.key != key or below.is_continuing)
    if line.is_continuing or not is_last or keys.has(key) { continue }
    texts = reference.texts_of(file, key)
    value = texts[texts.size - 1].map(text => text.utf8_lossy()).join("\n")
    expected.push("user {index + 1} {key}=<{value}>")
  }

  expect listed(file) == expected
}

test "an empty section isn't the same as none" {
  expect suggestion(".size", ["font.size", "size"]) == "font.size"
}

test "a suggestion has the same last part, whatever its case, dashes and underscores" {
  described: List<Str> = ["a.tab_width", "b.Tab-Width", "tabwidth", "b.size"]
  expect suggestion("x.TAB__WIDTH-", described) == "a.tab_width"
  expect suggestion("b.tabwidth", described) == "b.Tab-Width"
  expect suggestion("tab_width", described) == "tabwidth"
  expect suggestion("size", described) == "b.size"
  expect suggestion(each("b.siz", "size.b", "b.tab width", "b.", ""), described) is none
}
