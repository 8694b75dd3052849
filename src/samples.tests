// Generated settings files for the example's description. They have every kind of setting, in good
// and bad spellings, among comments, damaged lines and arbitrary bytes.
import ./reference { byte_order_mark }

table Key     | section: Str | word: Str     | spellings: Str {
  theme       | ""           | "theme"       | `dark|high contrast|"light"|Dark|"dark`
  tab_width   | "editor"     | "tab_width"   | `8|+02|16|17|0|2.0|2.5|wide|"3"`
  word_wrap   | "editor"     | "word_wrap"   | `true|Yes|ON|false|no|oFF|1|on, off`
  keymap      | "editor"     | "keymap"      | `vim|emacs,|nano|vim#x`
  minimap     | "editor"     | "minimap"     | `off|a = b|"`
  line_height | "font"       | "line_height" | `1.5|3|1.50|1.55|-1`
  exclude     | "files"      | "exclude"     | `a|a b ,é|"x # y", "\"\\"|C:\dir\|C#;F#|a,,b|12"`
  autosave_ms | "files"      | "autosave_ms" | `0|9223372036854775807|9223372036854775808`
}

table Layout | indent: Str | mark: Str | trailer: Str {
  plain      | ""          | " = "     | ""
  tight      | ""          | "="       | ""
  padded     | "  "        | "   =  "  | "  "
  commented  | ""          | " = "     | " # why"
  colon      | ""          | ": "      | " # a = b"
  bare_colon | ""          | ":"       | ""
  tabbed     | "\t"        | "\t=\t"   | "\t; \"quoted\", = [x]"
}

pub table Break | text: Str {
  unix          | "\n"
  windows       | "\r\n"
  old_mac       | "\r"
}

// The dialog can't put a line break in an item.
pub type Item = Text where not it.has('\n') and not it.has('\r')

table Oddity     | text: Str {
  blank          | ""
  spaces         | " \t"
  commented_out  | "# theme = dark"
  stray          | "what is this"
  header         | "[editor]"
  unknown_header | "[plugin]"
  damaged_header | "[editor"
  empty_header   | "[]"
  deep_header    | "   [editor]"
  deep_stray     | "  what is this"
  unknown        | " env ="
  control        | "\x1b[2J\x00 = \x7f"
}

// What may follow the first line of a value. Each is indented further than that line.
table Sequel   | text: Str {
  item         | " a"
  items        | `    b ,"c # d",  ; why`
  number       | "\t8 # why"
  setting      | "  keymap=vim"
  header       | "  [font]"
  open_quote   | ` "e`
  closed_quote | ` f"`
  comma        | " ,"
  blank        | ""
  comment      | "# between"
}

type Sequels = List<Sequel> where 1 <= it.size <= 4
type Junk = List<u8> where it.size <= 8

type Piece =
  | setting(Key, Layout, spelling: u8)
  | empty_setting(Key, Layout)
  | continued(Key, Layout, spelling: u8?, Sequels)
  | latin_value(Key, Layout)
  | latin_comment(Key, spelling: u8)
  | marked(Key, spelling: u8)  // Two files that were joined have a byte order mark in the middle.
  | blank
  | oddity(Oddity)
  | junk(Junk)

// A line has its file's break, unless it has one of its own.
type Pieces = List<(Piece, Break?)> where it.size <= 12

pub data Sample { has_mark: Bool, pieces: Pieces, line_break: Break, ends_in_break: Bool }

pub fn Sample.bytes(self) -> List<u8> {
  var bytes: List<u8> = if @has_mark { byte_order_mark } else { [] }, section = ""
  for index, (piece, own_break) in @pieces {
    end = (own_break else @line_break).text
    var line = piece.bytes()
    if piece.key() is some(key) and key.section != section and not key.section.is_empty() {
      // Above the first header, a key is sometimes written in full.
      if section.is_empty() and index % 2 == 0 {
        line = line.replace(key.word, "{key.section}.{key.word}")
      } else {
        bytes.extend("[{key.section}]{end}")
        section = key.section
      }
    }

    bytes.append(line)
    if piece is :continued(_, layout, _, sequels) {
      for sequel in sequels { bytes.extend(end + layout.indent + sequel.text) }
    }

    if index < @pieces.size - 1 or @ends_in_break { bytes.extend(end) }
  }

  bytes
}

fn Piece.key(self) -> Key? {
  match self {
    :setting(key, _, _)
      | :empty_setting(key, _)
      | :continued(key, _, _, _)
      | :latin_value(key, _)
      | :latin_comment(key, _)
      | :marked(key, _) => key
    :blank | :oddity(_) | :junk(_) => none
  }
}

const latin: [u8] = ['c', 'a', 'f', 0xe9]

fn Piece.bytes(self) -> List<u8> {
  match self {
    :setting(key, layout, choice) => entry(key, layout, key.spelling(choice))
    :empty_setting(key, layout) => entry(key, layout, "")
    :continued(key, layout, choice, _) =>
      entry(key, layout, if choice is some(n) { key.spelling(n) } else { "" })
    :latin_value(key, layout) => entry(key, layout, latin)
    :latin_comment(key, choice) => concat([entry(key, :commented, key.spelling(choice)), latin])
    :marked(key, choice) => concat([byte_order_mark, entry(key, :plain, key.spelling(choice))])
    :blank => []
    :oddity(oddity) => oddity.text.bytes
    :junk(bytes) => bytes
  }
}

fn Key.spelling(self, choice: u8) -> Str {
  all = @spellings.split('|').list()
  all[choice % all.size]
}

fn entry(key: Key, layout: Layout, value: [u8]) -> List<u8> {
  concat([layout.indent, key.word, layout.mark, value, layout.trailer])
}
