// Reads the JSON that describes an application's settings.
import json
import ./values { Kind, Range, Value }

pub data Description { title: Text, pages: List<Page> }
pub data Page { title: Text, settings: List<Setting> }
pub data Setting { key: Text, label: Text, help: Text, kind: Kind, default: Value }

// There's at least one page, each has at least one setting, and no two settings share a key.
pub fn parse(source: [u8]) -> Description {
  document = json.parse(source)
  document.deny_unknown_names(["title", "pages"])
  var keys = Set<Text>()
  Description {
    title: document.at("title").opt_text() else "Settings",
    pages: document.at("pages").list(min_items: 1, node => read_page(node, edit keys)),
  }
}

fn read_page(node: json.Node, edit keys: Set<Text>) -> Page {
  node.deny_unknown_names(["title", "settings"])
  Page {
    title: node.at("title").text(),
    settings: node.at("settings").list(min_items: 1, item => read_setting(item, edit keys)),
  }
}

fn read_setting(node: json.Node, edit keys: Set<Text>) -> Setting {
  key = node.at("key").text()
  if not is_key(key) {
    fail node.at("key").error("must be names of letters, digits, _ and -, with dots between them")
  }

  if keys.has(key) {
    fail node.at("key").error("is the key of an earlier setting")
  }

  keys.add(key)

  kind = read_kind(node)
  Setting {
    key,
    label: node.at("label").opt_text() else key,
    help: node.at("help").opt_text() else "",
    kind,
    default: read_default(node.at("default"), kind),
  }
}

fn is_key(key: Str) -> Bool {
  key.split('.').all(name => not name.is_empty() and name.bytes.all(is_name_byte))
}

fn is_name_byte(byte: u8) -> Bool { byte.is_letter() or byte.is_digit() or byte is '_' | '-' }

fn read_kind(node: json.Node) -> Kind {
  var names: List<Str> = ["key", "label", "help", "type", "default"]
  kind: Kind = match node.at("type").text() {
    "toggle" => :toggle
    "list" => :list
    "choice" => {
      names.push("options")
      :choice(read_options(node.at("options")))
    }
    "number" => {
      names.extend(["min", "max", "step", "places"])
      :number(read_range(node))
    }
    else => fail node.at("type").error("must be toggle, choice, number or list")
  }

  node.deny_unknown_names(names)
  kind
}

fn read_options(node: json.Node) -> values.Options {
  options = node.list(min_items: 1, read_word)
  if Set.of(options).size < options.size { fail node.error("has an option twice") }
  options
}

fn read_range(node: json.Node) -> Range {
  places = node.at("places").opt_int(0, 18) else 0
  low = read_optional_number(node.at("min"), Int.min_value(), places) else Int.min_value()
  high = read_optional_number(node.at("max"), low, places) else Int.max_value()
  step = read_optional_number(node.at("step"), 1, places) else 1
  Range { low, high, step, places }
}

fn read_optional_number(node: json.Node, at_least: Int, places: Int) -> Int? {
  if node.has_value() { node.decimal(at_least, Int.max_value(), places) } else { none }
}

fn read_default(node: json.Node, kind: Kind) -> Value {
  claim if succeeds { kind.allows(result) }

  match kind {
    :toggle => :toggle(node.bool())
    :choice(options) => {
      option = node.text()
      if not options.has(option) { fail node.error("must be one of the options") }
      :choice(option)
    }
    :number(range) => :number(node.decimal(range.low, range.high, range.places), range.places)
    :list => :list(node.list(read_word))
  }
}

// Quotes don't span lines, so there's no way to save a line break.
fn read_word(node: json.Node) -> Text {
  word = node.text()
  if word.has('\n') or word.has('\r') { fail node.error("can't have a line break") }
  word
}
