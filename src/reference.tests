// A slow reader of settings files, written from README.md. It shares no code with the program's
// reader or writer, so that a slip in both of those still shows. Keep it that way.
import ./description { Setting }
import ./values { Kind, Value }

pub const byte_order_mark: [u8] = [0xef, 0xbb, 0xbf]

// `key` is none unless the line sets something, or continues a line that does.
pub data Line {
  content: List<u8>,
  key: Text? = none,
  is_continuing: Bool = false,
  is_header: Bool = false,
  value: List<u8> = [],
  comment: List<u8> = [],
}

pub fn Line.depth(self) -> Size {
  @content.find_where(byte => byte is not ' ' | '\t') else @content.size
}

fn Line.is_skipped(self) -> Bool { @content.trim().first() is none | some('#' | ';') }

pub fn lines_of(file: [u8]) -> List<Line> {
  body = (file.strip_prefix(byte_order_mark) else file).replace("\r\n", "\n").replace("\r", "\n")
  var contents = body.split('\n').list(), lines = List<Line>(), prefix = ""
  if contents[contents.size - 1].is_empty() { _ = contents.pop() }
  for marked in contents {
    var content = marked
    while content.starts_with(byte_order_mark) { content = content[3..] }
    var line = Line { content }
    text = content.trim()
    if text.starts_with("#") or text.starts_with(";") {
      line.comment = text
    } else if not text.is_empty()
        and lines.last_where(above => not above.is_skipped() and not above.is_continuing)
          is some(first)
        and first.key is not none
        and line.depth() > first.depth() {
      end = value_size(text)
      (line.key, line.is_continuing) = (first.key, true)
      (line.value, line.comment) = (copy text[..end].trim(), copy text[end..])
    } else if text.strip_prefix("[") is some(header) {
      line.is_header = true
      (name, rest) = header.cut(']')
      prefix = if rest is none or name.trim().is_empty() {
        "?"
      } else {
        "{name.trim().utf8_lossy()}."
      }
    } else if text.find_where(byte => byte is '=' | ':') is some(mark) {
      (name, rest) = (text[..mark], text[mark + 1..])
      end = value_size(rest)
      line.key = prefix + name.trim().utf8_lossy()
      (line.value, line.comment) = (copy rest[..end].trim(), copy rest[end..])
    }

    lines.push(line)
  }

  lines
}

pub fn comments_of(file: [u8]) -> List<List<u8>> {
  lines_of(file).map(line => line.comment).filter(comment => not comment.is_empty())
}

pub fn is_damaged_header(line: Line) -> Bool {
  (name, rest) = line.content.trim().cut(']')
  line.is_header and (rest is none or name[1..].trim().is_empty())
}

// Each value that the key is given, as what its lines spell. An empty first line adds nothing.
pub fn texts_of(file: [u8], key: Str) -> List<List<List<u8>>> {
  var texts = List<List<List<u8>>>()
  for line in lines_of(file).filter(each => each.key == key) {
    if not line.is_continuing { texts.push([]) }
    if not line.value.is_empty() { texts[texts.size - 1].push(line.value) }
  }

  texts
}

pub fn value_of(file: [u8], setting: Setting) -> Value? {
  texts = texts_of(file, setting.key)
  var words = List<Text>()
  for text in try texts.last() { words.append(try words_of(try text.utf8())) }
  if setting.kind is :list { return :list(words) }
  [word] = words[..] else return none
  single_value(word, setting.kind)
}

fn single_value(word: Str, kind: Kind) -> Value? {
  match (kind, word.lower_ascii()[..]) {
    (:toggle, "true" | "yes" | "on") => :toggle(true)
    (:toggle, "false" | "no" | "off") => :toggle(false)
    (:choice(options), _) if options.has(word) => :choice(word)
    (:number(range), _) => {
      (whole, fraction) = word.cut('.')
      digits = (fraction else "").pad_end(range.places, '0')
      units = try "{whole}{digits[..range.places]}".to_int()
      is_exact = digits.bytes[range.places..].all(digit => digit == '0')
      if is_exact and range.low <= units <= range.high {
        :number(units, range.places)
      } else {
        none
      }
    }
    else => none
  }
}

// The size of what comes before the comment.
fn value_size(text: [u8]) -> Size {
  var at = 0
  while at < text.size {
    if text[at] is '#' | ';' and at > 0 and text[at - 1] is ' ' | '\t' { break }
    starts_word = (text[..at].trim().last() else ',') == ','
    at += if starts_word and quoted(text[at..]) is some((_, size)) { size } else { 1 }
  }

  at
}

// If the text starts with a word in quotes, returns that word and the size of its spelling.
fn quoted(text: [u8]) -> (List<u8>, Size)? {
  var rest = try text.strip_prefix("\""), word = List<u8>()
  while not rest.starts_with("\"") {
    if rest.starts_with(`\"`) or rest.starts_with(`\\`) { rest = rest[1..] }
    word.push(try rest.first())
    rest = rest[1..]
  }

  (word, text.size - rest.size + 1)
}

fn words_of(text: Str) -> List<Text>? {
  if text.is_empty() { return [] }
  (word, size) = quoted(text) else (copy text.cut(',').0.trim().bytes, text.cut(',').0.size)
  is_bare = quoted(text) is none
  if is_bare and (word.is_empty() or word.has('"')) { return none }

  (between, others) = text[size..].cut(',')
  if not between.trim().is_empty() { return none }
  first: List<Text> = [word.utf8_lossy()]
  first + try words_of((others else "").trim())
}

test "the reference reads README.md's examples" {
  lines =
    lines_of(`a = build, "a, b" # why` + "\r\n[s]\n b=\"\\\"\\\\ #\"\r; c = 1\n  [d] ; e\n\tf: 2")
  expect lines.map(line => line.key else "") == ["a", "", "s.b", "", "s.b", "s.f"]
  expect lines.map(line => line.comment) == ["# why", "", "", "; c = 1", "; e", ""]
  expect words_of(lines[0].value.utf8_lossy()) == ["build", "a, b"]
  expect words_of(lines[2].value.utf8_lossy()) == [`"\ #`]
}
