const font_size = Kind.number(Range { low: 6, high: 72 })
const line_height = Kind.number(Range { low: 100, high: 300, places: 2 })
const theme = Kind.choice(["dark", "high contrast"])

test "a toggle has the usual spellings" {
  expect Kind.toggle.parse(each("true", "Yes", "ON")) == :toggle(true)
  expect Kind.toggle.parse(each("false", "no", "Off")) == :toggle(false)
  expect Kind.toggle.parse(each("", "maybe", "true, true")) is none
}

test "a choice is one of its options, with or without quotes" {
  expect theme.parse(each("high contrast", `"high contrast"`)) == :choice("high contrast")
  expect theme.parse(each("", "Dark", `"dark`, `"dark" x`)) is none
}

test "a number is never rounded or clamped" {
  expect font_size.parse("6") == :number(6, 0) and font_size.parse("72") == :number(72, 0)
  expect font_size.parse(each("5", "73", "12.5", "12pt", "", "99999999999999999999")) is none
  expect line_height.parse("1.5") == :number(150, 2)
  expect line_height.parse("1.505") is none
}

test "a list is split at the commas that aren't in quotes" {
  expect Kind.list.parse("") == :list([])
  expect Kind.list.parse(`a b ,"c, d", "C:\dir",`) == :list(["a b", "c, d", `C:\dir`])
  expect Kind.list.parse(each("a,,b", ",", `["a"]`, `"a" "b"`)) is none
}

test "a line break separates items, and ends any quotes" {
  expect Kind.list.parse_lines(["a,", "b, c", "d"]) == :list(["a", "b", "c", "d"])
  expect Kind.list.parse_lines(each<List<[u8]>>([`"a`, `b"`], ["a", ", b"])) is none
  expect font_size.parse_lines(["", "8,"]) == :number(8, 0)
  expect font_size.parse_lines(["8", "9"]) is none
}

test "a word is only put in quotes if it needs them" {
  expect Value.list(["a b", "#c", "", `"\`]).spelling() == `a b, "#c", "", "\"\\"`
}

test "a requirement names only the limits that were given" {
  expect font_size.requirement() == "a whole number from 6 to 72"
  expect Kind.number(Range { low: 0 }).requirement() == "a whole number of at least 0"
  expect Kind.number(Range { high: 9 }).requirement() == "a whole number of at most 9"
  expect Kind.number(Range {}).requirement() == "a whole number"
  expect line_height.requirement() == "a number from 1.00 to 3.00, with up to 2 decimal places"
  expect theme.requirement() == "one of dark, high contrast"
}

test "any list reads back" (items: List<Text>) {
  expect Kind.list.parse(Value.list(items).spelling()) == :list(items)
}

test "every short run of awkward characters reads back" {
  var word = ""
  for _ in 0..3 { word.add(each("\\", "\"", ",", " ", "a")) }
  expect Kind.list.parse(Value.list([word, word]).spelling()) == :list([word, word])
}

test "any number reads back" (units: Int, places: decimal.Places) {
  value = Value.number(units, places)
  expect Kind.number(Range { places }).parse(value.spelling()) == value
}

test "a step stops at the limit, even at the end of all numbers" {
  expect Kind.number(Range { low: 0, step: 250 }).step(:number(100, 0), :back) == :number(0, 0)
  largest = Value.number(Int.max_value(), 0)
  expect Kind.number(Range {}).step(largest, :forward) == largest
}
