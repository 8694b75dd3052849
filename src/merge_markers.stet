// Finds the conflict markers that an unfinished merge leaves in a file.
import ./ini

// The number of the line where they begin, if the file has any.
pub fn first_line(source: [u8]) -> Size? {
  var rest = source, number = 0, opening: Size? = none
  while not rest.is_empty() {
    size = ini.first_line_size(rest)
    line = ini.without_marks(rest[..size])
    number += 1
    if opening is none and line.starts_with("<<<<<<<") { opening = number }
    if opening is not none and line.starts_with(">>>>>>>") { return opening }
    rest = rest[size..]
  }

  none
}
