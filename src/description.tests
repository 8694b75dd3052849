const example: [u8] = embed "../example/description.json"

// Returns the complaint about a description that has these settings on its one page.
fn complaint(settings: Str) -> Text {
  _ = parse(`{"pages": [{"title": "P", "settings": [` + settings + "]}]}") catch e {
    return "{e.path.trim_prefix("pages[0].settings")} {e.reason}"
  }

  ""
}

test "the example is read" {
  found = parse(example)
  expect found.pages.map(page => page.title) == ["Editor", "Appearance", "Files"]
  expect found.pages[1].settings[2] == Setting {
    key: "font.line_height",
    label: "Line height",
    help: "A multiple of the font size.",
    kind: :number(Range { low: 10, high: 30, places: 1 }),
    default: :number(12, 1),
  }
}

test "a description needs a page, and a page needs a setting" {
  expect parse(`{"pages": []}`) fails json.Error { path: "pages", .. }
  expect complaint("") != ""
}

test "a key has to fit in a file, and be the only one" {
  key = each("", "a.", "a b", "a=b", "#a", "[a]")
  expect complaint(`{"type": "toggle", "default": true, "key": "` + key + `"}`)
    .starts_with("[0].key must be names")

  setting = `{"key": "a", "type": "toggle", "default": true}`
  expect complaint(setting) == ""
  expect complaint("{setting}, {setting}") == "[1].key is the key of an earlier setting"
}

test "a mistake in a setting is named" {
  (members, path) = each(
    (`"type": "color", "default": 1`, "type"),
    (`"type": "toggle"`, "default"),
    (`"type": "toggle", "default": true, "min": 1`, "min"),
    (`"type": "number", "default": 9, "max": 8`, "default"),
    (`"type": "number", "default": 1.5`, "default"),
    (`"type": "number", "default": 1, "min": 2, "max": 1`, "max"),
    (`"type": "number", "default": 1, "step": 0`, "step"),
    (`"type": "choice", "default": "a", "options": []`, "options"),
    (`"type": "choice", "default": "a", "options": ["a", "a"]`, "options"),
    (`"type": "choice", "default": "b", "options": ["a"]`, "default"),
    (`"type": "list", "default": ["a\nb = 1"]`, "default[0]"),
  )
  expect complaint(`{"key": "a", ` + members + "}").starts_with("[0].{path} ")
}
