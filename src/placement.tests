fn line_of(source: Str) -> Line { ini.parse(source).lines[0] }

test "a new entry is laid out like its neighbor" {
  expect new_entry("b", "2", line_of("\ta = 1 # one\n"), none) == "\tb = 2"
  expect new_entry("b", "2", line_of("a=1\n"), none) == "b=2"
  expect new_entry("b", "2", line_of("a: 1\n"), none) == "b = 2"
}
