// The kinds of setting, their values, and how a value is spelled in a settings file.
import decimal

// A number is a count of its setting's smallest unit, so 1.5 with two places is 150.
pub type Value = toggle(Bool) | choice(Text) | number(Int, decimal.Places) | list(List<Text>)

pub type Kind = toggle | choice(Options) | number(Range) | list

pub type Options = List<Text> where it.size > 0

// `low`, `high` and `step` count the smallest unit too.
pub data Range {
  low: Int = Int.min_value(),
  high: Int = Int.max_value(),
  step: Int = 1,
  places: decimal.Places = 0,
} where low <= high and step > 0

table truth_of(word: Str) -> Bool? {
  "true" or "yes" or "on"  => true
  "false" or "no" or "off" => false
  else                     => none
}

// Returns none if the text isn't a value of this kind.
pub fn Kind.parse(self, text: Str) -> Value? {
  claim if result is some(value) { @allows(value) }

  @parse_lines([text.bytes])
}

// A line break separates words as a comma does, and quotes don't span lines.
pub fn Kind.parse_lines(self, lines: [[u8]]) -> Value? {
  claim if result is some(value) { @allows(value) }

  var words = List<Text>()
  for line in lines {
    found = try split_words(line)
    if found.has_stray_comma { return none }
    words.append(found.items)
  }

  match (self, words[..]) {
    (:list, _) => :list(words)
    (:toggle, [word]) => :toggle(try truth_of(word.lower_ascii()))
    (:choice(options), [word]) if options.has(word) => :choice(word)
    (:number(range), [word]) => :number(try range.parse(word), range.places)
    else => none
  }
}

pub spec fn Kind.allows(self, value: Value) -> Bool {
  match self {
    :toggle => value is :toggle(_)
    :choice(options) => value is :choice(option) and options.has(option)
    :number(range) => value is :number(units, places)
      and range.low <= units <= range.high
      and places == range.places
    :list => value is :list(_)
  }
}

// Completes the sentence "It has to be …".
pub fn Kind.requirement(self) -> Text {
  match self {
    :toggle => "true or false"
    :choice(options) => "one of {join_words(options)}"
    :number(range) => range.requirement()
    :list => "a list with commas between its items"
  }
}

pub table Direction | sign: Int {
  back              | -1
  forward           | 1
}

// The value next to this one. Toggles and choices go round, a number stops at its limits, and a
// list has no next.
pub fn Kind.step(self, value: Value, direction: Direction) -> Value {
  claim if @allows(value) { @allows(result) }

  match (self, value) {
    (:toggle, :toggle(is_on)) => :toggle(not is_on)
    (:choice(options), :choice(option)) => {
      index = options.find(option) else panic("a choice is one of its options")
      :choice(options[(index + direction.sign).floor_mod(options.size)])
    }
    (:number(range), :number(units, places)) => {
      moved = i128(units) + i128(range.step) * direction.sign
      :number(Int(min(max(moved, i128(range.low)), i128(range.high))), places)
    }
    (:list, :list(_)) => value
    else => panic("a value is of its setting's kind")
  }
}

fn Range.parse(self, word: Str) -> Int? {
  units = try decimal.read(word, @places)
  if @low <= units <= @high { units } else { none }
}

fn Range.requirement(self) -> Text {
  (low, high) = (decimal.text(@low, @places), decimal.text(@high, @places))
  limits = match (@low > Int.min_value(), @high < Int.max_value()) {
    (true, true) => " from {low} to {high}"
    (true, false) => " of at least {low}"
    (false, true) => " of at most {high}"
    (false, false) => ""
  }

  if @places == 0 { return "a whole number{limits}" }
  "a number{limits}, with up to {@places.with_noun("decimal place", "decimal places")}"
}

// The value as it's written in a file.
pub fn Value.spelling(self) -> Text {
  match self {
    :toggle(is_on) => "{is_on}"
    :choice(option) => spell_word(option)
    :number(units, places) => decimal.text(units, places)
    :list(items) => join_words(items)
  }
}

fn join_words(words: [Text]) -> Text { words.map(word => spell_word(word)).join(", ") }

const needs_quotes = ascii_set("\",#;")

pub fn spell_word(word: Str) -> Text {
  if not word.is_empty() and word == word.trim() and word.find_in(needs_quotes) is none {
    return word
  }

  "\"{word.replace("\\", "\\\\").replace("\"", "\\\"")}\""
}

// A comma that doesn't follow a word is a stray one.
pub data Words { items: List<Text>, has_stray_comma: Bool }

// Splits a line at its commas, into words that are either bare or in quotes. Returns none if
// anything but stray commas is wrong with it.
pub fn split_words(line: [u8]) -> Words? {
  var items = List<Text>(), has_stray_comma = false, rest = (try line.utf8()).trim()
  while not rest.is_empty() {
    if rest.strip_prefix(",") is some(others) {
      (has_stray_comma, rest) = (true, others.trim())
      continue
    }

    (word, after) = try first_word(rest)
    items.push(word)
    rest = after.trim()
    if not rest.is_empty() { rest = (try rest.strip_prefix(",")).trim() }
  }

  Words { items, has_stray_comma }
}

// The items on these lines, or none if anything but stray commas is wrong with them.
pub fn recover_items(lines: [[u8]]) -> List<Text>? {
  var items = List<Text>()
  for line in lines { items.append((try split_words(line)).items) }
  items
}

// Returns the word that the text starts with, and what follows it.
fn first_word(text: Str) -> (Text, Str)? {
  if text.starts_with("\"") {
    end = try closing_quote(text, 0)
    return (unescape(text[1..end]), text[end + 1..])
  }

  end = text.find_or_end(',')
  word = text[..end].trim()
  if word.is_empty() or word.has('"') { return none }
  (copy word, text[end..])
}

// Finds the quote that closes the one at `opening`.
pub fn closing_quote(text: [u8], opening: Size) -> Size? {
  claim if result is some(closing) { opening < closing < text.size }

  var at = opening + 1
  while at < text.size {
    if text[at] == '"' { return at }
    at += if text[at] == '\\' { 2 } else { 1 }
  }

  none
}

// Only \" and \\ are escapes, so a Windows path means what it says.
fn unescape(text: Str) -> Text {
  text.split_text("\\\\").map(piece => piece.replace("\\\"", "\"")).join("\\")
}
