fn patched(source: [u8], edits: [(Text, Edit)]) -> List<u8> {
  plan(ini.parse(source), Map.of_pairs(edits)).bytes()
}

fn set(key: Str, number: Int) -> (Text, Edit) { (copy key, :set(:single(:number(number, 0)))) }

fn reset(key: Str) -> (Text, Edit) { (copy key, :reset) }

test "with no edits, any file stays as it is" (source: List<u8>) {
  expect patched(source, []) == source
}

test "only the value of the line that counts is replaced" {
  expect patched("# top\na = 1\nodd line\r\n  a  =  2 ; why\nb = 3", [set("a", 9)])
    == "# top\na = 1\nodd line\r\n  a  =  9 ; why\nb = 3"
}

test "a reset removes every line for its key, but not their comments" {
  expect patched("s.a = 0\n[s]\n# above\n  a = 1\n  a = 2 # why\n", [reset("s.a")])
    == "[s]\n# above\n  # why\n"
}

test "a new value takes the place of all of the last value's lines, but not their comments" {
  expect patched("a = 1\n 2\na: # one\n\n 3 # two\n 4\nb = 5\n 6", [set("a", 9)])
    == "a = 1\n 2\na: 9 # one\n\n # two\nb = 5\n 6"
}

test "a new entry follows the whole value above it, indented like its first line" {
  expect patched(" x =\n   y=1\n\n   z\n# end\n", [set("a", 1)])
    == " x =\n   y=1\n\n   z\n a = 1\n# end\n"
}

test "a byte order mark and bytes that aren't UTF-8 are kept" {
  mark: List<u8> = [0xef, 0xbb, 0xbf]
  latin: List<u8> = ['#', 0xe9, 0, '\n']
  expect patched(concat([mark, "a = 1\n", latin]), [reset("a")]) == mark + latin
  expect patched(concat([mark, "[s]\n"]), [set("a", 1)]) == concat([mark, "a = 1\n[s]\n"])
}

test "a new entry ends its section, in the file's own style" {
  expect patched("[s]\r\n\ta=1\r\n\r\n# about t\r\n[t]\r\n", [set("s.b", 2)])
    == "[s]\r\n\ta=1\r\n\tb=2\r\n\r\n# about t\r\n[t]\r\n"
}

test "a new entry doesn't split an unknown setting that runs over several lines" {
  expect patched("x = [\n  1,\n]\n", [set("a", 1)]) == "x = [\n  1,\n]\na = 1\n"
}

test "a key with no section goes above the first header and its comment" {
  expect patched("# file\n\n# about s\n[s]\n", [set("a", 1)]) == "# file\n\na = 1\n# about s\n[s]\n"
}

test "new sections follow everything else" {
  expect patched("", [set("s.a", 1), set("b", 2), set("t.u.c", 3), set("s.d", 4)])
    == "b = 2\n\n[s]\na = 1\nd = 4\n\n[t.u]\nc = 3\n"
}

test "a file that ends without a line break still does" {
  expect patched("a = 1", [set("b", 2), set("s.c", 3)]) == "a = 1\nb = 2\n\n[s]\nc = 3"
  expect patched("a = 1 # why", [reset("a"), set("b", 2)]) == "# why\nb = 2"
}

test "a removed last line leaves no gap before a new one" {
  expect patched("x = 0\na = 1", [reset("a"), set("b", 2)]) == "x = 0\nb = 2\n"
}

test "an emptied header goes with one blank line above it, and no other line" {
  expect patched(" x = 0\n\n \t\n [ s ] \n\n a = 1\n\n  2\n a = 3\n\n[t]\n", [reset("s.a")])
    == " x = 0\n\n\n\n\n[t]\n"
  expect patched("\n# about s\n[s]\na = 1", [reset("s.a")]) == "\n# about s\n"
}

test "a header stays, with the line above it, if anything follows its bracket" {
  header = "\n[s]{each(" # why", "\t; why", "#why", " why", "]")}\n"
  expect patched("{header}a = 1\n", [reset("s.a")]) == header
}

test "a header stays if anything but blank lines is left below it" {
  rest = each("b = 2\n", "stray\n", "# why\n", "\n# about t\n[t]\n")
  expect patched("\n[s]\na = 1\n{rest}", [reset("s.a")]) == "\n[s]\n{rest}"
}

test "a header that was already empty stays, even if the blank line below it goes" {
  expect patched("\n[s]\n\n[s]\na = 1\n[s]\n", [reset("s.a")]) == "\n[s]\n[s]\n"
}

test "a new setting keeps only the header that it goes below" {
  expect patched("[s]\na = 1\n[s]\na = 2\n", [reset("s.a"), set("s.b", 3)]) == "[s]\nb = 3\n"
  expect patched("# top\n\n[s]\na = 1\n", [reset("s.a"), set("b", 2)]) == "# top\nb = 2\n"
}

test "a file that loses all of its lines keeps its byte order mark" {
  expect patched("\u{feff}[s]\na = 1\n", [reset("s.a")]) == "\u{feff}"
}

test "an emptied header stays only if the next one would continue a setting" {
  rest = "\n[s]\n  a = 1\n  [t]\n"
  expect patched("x = 0\n{rest}", [reset("s.a")]) == "x = 0\n\n[s]\n  [t]\n"
  expect patched(rest, [reset("s.a"), set("x", 0)]) == "\nx = 0\n[s]\n  [t]\n"
  expect patched("  x = 0\n{rest}", [reset("s.a")]) == "  x = 0\n  [t]\n"
  expect patched("x = 0 # why\n{rest}", [reset("s.a"), reset("x")]) == "# why\n  [t]\n"

  both = [reset("s.a"), reset("t.a")]
  expect patched("x = 0\n{rest}  a = 1\n[u]\n", both) == "x = 0\n[u]\n"
  expect patched("x = 0\n{rest}  a = 1\n  [u]\n", both) == "x = 0\n\n[s]\n  [u]\n"
}
