import unicode

test "each character is either seen as itself or spelled out" {
  for code in u32(0x20)..0x110000 {
    char = Char.of(code) else continue
    shown = escaped("a{char}")
    is_blank = unicode.category(char) is :space_separator | :format | :control
      or unicode.is_default_ignorable(char)
    if is_blank and char != ' ' {
      expect shown.starts_with(`a\x`) and shown.is_ascii()
    } else if unicode.is_printable(char) {
      expect shown == "a{char}"
    }
  }
}

test "a joiner that shapes a word or an emoji stays in it" {
  text = each("می\u{200c}رود", "❤\u{fe0f}", "❤\u{fe0f}\u{200d}🔥")
  expect escaped(text) == text
}
