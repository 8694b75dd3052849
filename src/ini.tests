import io
import system { FakeDisk }
import ./helpers { back_tab, right }
import ./ini_entries
import ./value_lines { ValueLines }

with Fs, Disk, FileInfo, FileControl = FakeDisk.new()

fn entries_of(source: [u8]) -> Text {
  ini_entries.entries_of(parse(source))
    .map((key, entry) => "{entry.line_number}:{key}=<{entry.lines.list().join("\n").utf8_lossy()}>")
    .join(" ")
}

fn line_of(source: Str) -> Line { parse(source).lines[0] }

test "a key begins with its section" {
  expect entries_of("a = 1\nb.c=2\n\n[ d.e ] # why\n\tf = 3") == "1:a=<1> 2:b.c=<2> 5:d.e.f=<3>"
}

test "a name ends at the first equals sign or colon" {
  expect entries_of("a: 1\nb = c:d\ne:f=g\n[h:i]\nj :") == "1:a=<1> 2:b=<c:d> 3:e=<f=g> 5:h:i.j=<>"
}

test "a setting with a colon is read, and an edit replaces its line" {
  var dialog = helpers.open("[editor]\ntab_width: 8\n[files]\nexclude = a:b\n")
  expect dialog.press(back_tab).contains("Excluded files a:b user")
  expect dialog.press("\t").contains("Tab width 8 user")
  screen = dialog.press("{right}s")
  expect screen.contains("replace 2 - tab_width: 8") and screen.contains("with 2 + tab_width: 9")
  _ = dialog.press("y")
  expect io.read_text("user.ini") == "[editor]\ntab_width: 9\n[files]\nexclude = a:b\n"
}

test "the last line for a key counts" {
  expect entries_of("a.b = 1\n[a]\nb = 2\n[c]\n[a]\nb = 3\n") == "6:a.b=<3>"
}

test "an entry remembers the values that it overrides" {
  expect ini_entries.entries_of(parse("a = 1\nb = 2\na = 3 # why\na = 4"))["a"].earlier
    == [ValueLines("1"), ValueLines("3")]
}

test "a line that's indented further continues a setting, and a tab counts as one space" {
  expect entries_of("a =\n b = 1\n\n# c\n\t[d] ; why\ne = 2") == "1:a=<b = 1\n[d]> 6:e=<2>"
  expect entries_of("\ta = 1\n  b\n c = 2\n\td = 3") == "1:a=<1\nb> 3:c=<2> 4:d=<3>"
}

test "a header or a stray line ends a value" {
  expect entries_of("a = 1\n[s]\n b = 2\nstray\n  c = 3") == "1:a=<1> 3:s.b=<2> 5:s.c=<3>"
}

test "comments and stray lines set nothing" {
  expect entries_of("# a = 1\n  ; b = 2\nwhat is this\n") == ""
}

test "the lines below a damaged header aren't in any real section" {
  expect entries_of("[a]\n[b\nc = 1\n[]\nd = 2") == "3:[b.c=<1> 5:[].d=<2>"
}

test "a byte order mark and line breaks aren't part of a key or a value" {
  end = each("\n", "\r\n", "\r")
  source = concat([utf8_mark, "a = 1{end}b = 2{end}"])
  expect entries_of(source) == "1:a=<1> 2:b=<2>"
  expect parse(source).line_break() == end.bytes
}

test "a comment follows a space, outside quotes" {
  expect entries_of("a = 1 # one") == "1:a=<1>"
  expect entries_of("a = C#;F#\t; two") == "1:a=<C#;F#>"
  expect entries_of(`a = x, "y \" # z" # three`) == `1:a=<x, "y \" # z">`
  expect entries_of(`a = 12" # or 14" wide`) == `1:a=<12">`
  expect entries_of(`a = "open # four`) == `1:a=<"open>`
  expect entries_of("a = # five") == "1:a=<>"
}

test "a new value leaves the rest of its line alone" {
  expect line_of("\ta   =  1  # one \r\n").with_value("22") == "\ta   =  22  # one \r\n"
  expect line_of("a=1").with_value("2") == "a=2"
  expect line_of("a:b=c").with_value("2") == "a:2"
  expect line_of("a:").with_value("2") == "a: 2"
  expect line_of("a = # none yet\n").with_value("x") == "a = x # none yet\n"
  expect line_of("a = x # some\n").with_value("") == "a = # some\n"
}

test "a comment can outlive its entry" {
  expect line_of("  a = 1  # one\r\n").comment_alone() == copy "  # one\r\n".bytes
  expect line_of("a = 1  \n").comment_alone() is none
}

test "any bytes can be read" (source: List<u8>) {
  document = parse(source)
  _ = ini_entries.entries_of(document)
  expect document.byte_order_mark + document.lines.flat_map(line => line.bytes) == source
}

// The bytes that the dialog holds for a file's keys.
fn key_bytes(file: [u8]) -> Int {
  helpers.example_draft("", file).document(:project).lines.sum(line => line.key()?.size else 0)
}

test "a long header isn't copied into every line below it" {
  file = "[{"s".repeat(4000)}]\n" + "a=\n".repeat(1000)
  expect key_bytes(file) <= 10 * file.size
}

test "a long name isn't copied into every line that continues it" {
  file = "{"s".repeat(4000)} =\n" + " a\n".repeat(1000)
  expect key_bytes(file) <= 10 * file.size
}

test "under any header, the keys' size is in proportion to the file's" {
  name = each("s", "é", "s.", " s").repeat(each(1, 10, 100, 1000))
  header = each("[{name}]", "[{name}", "[]{name}", "[s]{name}")
  file = "{header}\n" + "a=\n".repeat(500)
  expect key_bytes(file) <= 10 * file.size
}
