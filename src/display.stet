// The wording and the colors that the screens share.
import unicode
import extra/tui { Style }
import ./field { Field, Layer }
import ./value_lines { ValueLines }
import ./values { Value }

pub const strong = Style { bold: true }
pub const muted = Style { dim: true }
pub const warning = Style { color: :yellow, bold: true }
pub const problem = Style { color: :red, bold: true }

pub table layer_style(layer: Layer) -> Style {
  :default => muted
  :user    => Style { color: :cyan }
  :project => Style { color: :magenta }
}

pub fn value_text(value: Value) -> Text {
  match value {
    :toggle(true) => "[x] on"
    :toggle(false) => "[ ] off"
    :list([]) => "(empty)"
    else => escaped(value.spelling())
  }
}

// A value as a file spells it, with a comma in place of each line break.
pub fn one_line(value: ValueLines) -> Text {
  var joined = List<u8>()
  for line in value.list() {
    if not joined.is_empty() {
      joined.extend(if joined.ends_with(",") { " " } else { ", " })
    }

    joined.extend(line)
  }

  escaped(joined)
}

pub fn hidden_edit_warning(field: Field) -> Text {
  winner = value_text(field.effective().value)
  "Your edit to {field.setting.key} is hidden: the project file sets {winner}."
}

pub fn hidden_edits_text(count: Size) -> Text {
  "{count.with_noun("edit is", "edits are")} hidden by the project file"
}

// Spells out the bytes that a terminal can't show, or would obey.
pub fn escaped(bytes: [u8]) -> Text {
  var text = "", at = 0, can_join = false
  while at < bytes.size {
    if bytes.decode_char(at) is some((char, size))
        and (is_visible(char) or (can_join and is_joiner(char))) {
      text.push_char(char)
      at += size
      can_join = size > 1
    } else {
      text.add("\\x{Int(bytes[at]).hex(2)}")
      at += 1
      can_join = false
    }
  }

  text
}

// The others, such as a no-break space or a soft hyphen, come along unseen in pasted text.
fn is_visible(char: Char) -> Bool {
  if char is ' '..='~' | '\t' { return true }
  not (char.is_unsafe_to_print() or char.is_space() or unicode.is_default_ignorable(char))
    and unicode.category(char) is not :format
}

// Some scripts and emoji need these to be drawn properly. They do nothing for ASCII.
fn is_joiner(char: Char) -> Bool { char is '\u{200c}' | '\u{200d}' | '\u{fe0e}' | '\u{fe0f}' }

expect one_line(ValueLines("a,").with_line("b").with_line("c")) == "a, b, c"
expect escaped("a\u{200b}") == `a\xe2\x80\x8b`
expect escaped(concat(["é\x1b[2J", [0xff]])) == `é\x1b[2J\xff`
