// A settings file, split into lines that keep every byte. Any bytes at all can be read.
part line_parts

import ./values

pub data Line {
  number: Size,
  bytes: List<u8>,  // These include the line break, if there is one.
  role: Role,
}

// An entry is a setting's first line, and a continuation is a later line of its value.
pub type Role =
  | blank
  | comment
  | header(section: Text)
  | entry(key: Text)
  | continuation(key: Text)
  | unrecognized

pub type Document { pub readonly byte_order_mark: List<u8>, pub readonly lines: List<Line> }
  claim is_numbered(@lines)

spec fn is_numbered(lines: [Line]) -> Bool {
  every index, line in lines { line.number == index + 1 }
}

pub spec fn Line.sets(self, key: Str) -> Bool { @role is :entry(own) and own == key }

pub spec fn Line.continues(self, key: Str) -> Bool { @role is :continuation(own) and own == key }

// Whether this is the number of the key's last entry.
pub spec fn is_last_for(lines: [Line], key: Str, number: Int) -> Bool {
  1 <= number <= lines.size
    and lines[number - 1].sets(key)
    and every index in number..lines.size { not lines[index].sets(key) }
}

// Whether the key has an entry below the line with this number.
pub spec fn is_set_below(lines: [Line], key: Str, number: Int) -> Bool {
  any index, line in lines { index >= number and line.sets(key) }
}

// Whether the key's last value goes over several lines.
pub spec fn is_continued(lines: [Line], key: Str) -> Bool {
  any index, line in lines {
    line.continues(key) and not is_set_below(lines, key, index + 1)
  }
}

pub spec fn bytes_of(lines: [Line]) -> [u8] { lines.flat_map(line => line.bytes) }

// So replacing or removing a Line can't take some of its neighbor with it.
spec fn are_whole_lines(lines: [Line]) -> Bool {
  every index, line in lines {
    is_one_line(line.bytes) and (index == lines.size - 1 or ends_in_break(line.bytes))
  }
}

// It has a line break only at its end.
spec fn is_one_line(bytes: [u8]) -> Bool {
  every at in 0..bytes.size - 1 {
    bytes[at] != '\n' and (bytes[at] != '\r' or (at == bytes.size - 2 and bytes[at + 1] == '\n'))
  }
}

spec fn ends_in_break(bytes: [u8]) -> Bool { bytes.last() is some('\n' | '\r') }

// A line continues a setting exactly if it's indented further than that setting's first line.
spec fn follow_their_indents(lines: [Line]) -> Bool {
  every index, line in lines {
    if not line.is_skipped()
        and open_entry(lines[..index]) is some(first)
        and line.indent().size > first.indent().size {
      line.role is :continuation(key) and first.sets(key)
    } else {
      line.role is not :continuation(_)
    }
  }
}

// The first line of the last setting, unless a header or a stray line has ended its value.
spec fn open_entry(lines: [Line]) -> Line? {
  last = lines.last() else return none
  match last.role {
    :entry(_) => last
    :header(_) | :unrecognized => none
    :blank | :comment | :continuation(_) => open_entry(lines[..lines.size - 1])
  }
}

const spaces = ascii_set(" \t")
const breaks = ascii_set("\r\n")
const comment_marks = ascii_set("#;")
const name_ends = ascii_set("=:")
const utf8_mark: [u8] = [0xef, 0xbb, 0xbf]

// Sections and keys that are longer than `longest_key` are unknown, and aren't told apart.
pub fn parse(source: [u8], longest_key: Int = Int.max_value()) -> Document {
  claim result.byte_order_mark + bytes_of(result.lines) == source
  claim result.byte_order_mark.is_empty() or result.byte_order_mark == utf8_mark
  claim are_whole_lines(result.lines) and follow_their_indents(result.lines)

  start = if source.starts_with(utf8_mark) { utf8_mark.size } else { 0 }
  Document {
    byte_order_mark: copy source[..start],
    lines: split_lines(source[start..], longest_key),
  }
}

// The entry that the next line may continue.
data OpenEntry { key: Text, depth: Size }

fn split_lines(source: [u8], longest_key: Int) -> List<Line> {
  claim bytes_of(result) == source and is_numbered(result)
  claim are_whole_lines(result) and follow_their_indents(result)

  var lines = List<Line>(), section = "", open: OpenEntry? = none, start = 0
  while start < source.size {
    invariant start == source.size or every line in lines { ends_in_break(line.bytes) }
    invariant follow_their_indents(lines)
    invariant match open_entry(lines) {
      some(first) =>
        open is some(above) and first.sets(above.key) and above.depth == first.indent().size
      none => open is none
    }

    end = start + first_line_size(source[start..])
    bytes = source[start..end]
    role = role_of(bytes, section, open, longest_key)
    match role {
      :header(name) => (section, open) = (name, none)
      :entry(key) => open = OpenEntry { key, depth: indent_of(bytes).size }
      :unrecognized => open = none
      :blank | :comment | :continuation(_) => {}
    }

    lines.push(Line { number: lines.size + 1, bytes: copy bytes, role })
    start = end
  }

  lines
}

// The size includes the line break.
pub fn first_line_size(source: [u8]) -> Size {
  claim result <= source.size
  claim is_one_line(source[..result])
  claim result == source.size or ends_in_break(source[..result])

  at = source.find_in(breaks) else return source.size
  if source[at..].starts_with("\r\n") { at + 2 } else { at + 1 }
}

fn role_of(line: [u8], section: Str, open: OpenEntry?, longest_key: Int) -> Role {
  text = without_marks(line).trim()
  first = text.first() else return :blank
  if comment_marks.has(first) { return :comment }
  if open is some(above) and indent_of(line).size > above.depth { return :continuation(above.key) }
  if first == '[' {
    return :header(shortened(section_name(text).utf8_lossy(), longest_key))
  }

  name = (entry_name(text) else return :unrecognized).utf8_lossy()
  :entry(shortened(if section.is_empty() { name } else { "{section}.{name}" }, longest_key))
}

// Each line below holds a copy of the name, so a long one is replaced by one that no key has.
fn shortened(take name: Text, longest_key: Int) -> Text {
  if name.size > longest_key { "[" } else { name }
}

pub fn indent_of(line: [u8]) -> [u8] {
  text = without_marks(line)
  text[..text.skip(0, spaces)]
}

// Files that were joined have a byte order mark in the middle. It's no part of a key there either,
// or a line would change its meaning when a reset made it the first.
pub fn without_marks(line: [u8]) -> [u8] {
  var rest = line
  while rest.strip_prefix(utf8_mark) is some(after) { rest = after }
  rest
}

// A damaged header keeps its bracket, which no key can have. So the lines below it are unknown
// settings, and aren't taken for part of the section above.
fn section_name(header: [u8]) -> [u8] {
  (inside, rest) = header[1..].cut(']')
  name = inside.trim()
  if rest is none or name.is_empty() { header } else { name }
}

fn entry_name(text: [u8]) -> [u8]? { text[..try text.find_in(name_ends)].trim() }

// A header's or an entry's name, in full and as it's written.
pub fn Line.name(self) -> [u8] {
  require @role is :header(_) | :entry(_)

  text = without_marks(@bytes).trim()
  if @role is :header(_) { return section_name(text) }
  entry_name(text) else panic("an entry has an equals sign or a colon")
}

// Nothing follows the header's closing bracket. Whatever does is taken for a comment.
pub fn Line.is_bare_header(self) -> Bool {
  claim if result {
    @bytes.find(']') is some(end) and every at in end + 1..@bytes.size { @bytes[at].is_space() }
  }

  @role is :header(_) and @bytes.cut(']').1 is some(rest) and rest.trim().is_empty()
}

// The line break that new lines should have.
pub fn Document.line_break(self) -> List<u8> {
  if @lines.first() is some(line) and line.has_break() { return copy line.line_break() }
  copy "\n".bytes
}

// The line without its break.
pub fn Line.content(self) -> [u8] { @bytes[..(@bytes.find_in(breaks) else @bytes.size)] }

pub fn Line.line_break(self) -> [u8] { @bytes[@content().size..] }

pub fn Line.has_break(self) -> Bool { not @line_break().is_empty() }

pub fn Line.indent(self) -> [u8] { indent_of(@bytes) }

// Blank lines and comments neither continue a value nor end one.
pub fn Line.is_skipped(self) -> Bool { @role is :blank | :comment }

// The key of the setting that the line starts or continues.
pub fn Line.key(self) -> Str? {
  claim every key: Text { (result == key) == (@sets(key) or @continues(key)) }

  match @role {
    :entry(key) | :continuation(key) => key
    :blank | :comment | :header(_) | :unrecognized => none
  }
}
