// Takes a setting's line apart, and puts it together again with another value or comment.
part of ini

// A setting's line is a lead, a gap, its value, and a trailer of spaces and perhaps a comment. An
// entry's lead ends at its equals sign or colon, and a continuation's is its indent.
data Parts { lead: [u8], gap: [u8], value: [u8], trailer: [u8] }

fn Line.parts(self) -> Parts {
  content = @content()
  lead_size = if @role is :continuation(_) {
    content.size - without_marks(content).trim_start().size
  } else {
    (content.find_in(name_ends) else panic("an entry has an equals sign or a colon")) + 1
  }

  (lead, rest) = (content[..lead_size], content[lead_size..])
  padded = rest[..comment_start(rest)].trim_end()
  value = padded.trim_start()

  // A missing value has no gap to go by. It gets one after a colon, or to mirror the other side of
  // an equals sign.
  needs_gap = value.is_empty() and (lead.ends_with(":") or lead.ends_with(" ="))
  gap = if needs_gap { " ".bytes } else { padded[..padded.size - value.size] }
  Parts { lead, gap, value, trailer: rest[padded.size..] }
}

// A comment starts at a # or ; that follows a space and isn't inside a quoted word.
fn comment_start(text: [u8]) -> Size {
  var at = 0, is_before_word = true
  while at < text.size {
    byte = text[at]
    if comment_marks.has(byte) and at > 0 and spaces.has(text[at - 1]) { return at }
    if byte == '"' and is_before_word and values.closing_quote(text, at) is some(end) { at = end }
    if not byte.is_space() { is_before_word = byte == ',' }
    at += 1
  }

  text.size
}

pub fn Line.lead(self) -> [u8] { @parts().lead }

pub fn Line.value(self) -> List<u8> { copy @parts().value }

// Returns a setting's line with another value, and everything around the value as it was.
pub fn Line.with_value(self, value: Str) -> List<u8> { @with_value_and_comment(value, @comment()) }

pub fn Line.with_value_and_comment(self, value: Str, comment: [u8]) -> List<u8> {
  parts = @parts()
  gap = if value.is_empty() { "".bytes } else { parts.gap }
  trailer = if comment == @comment() { parts.trailer } else { comment }
  concat([parts.lead, gap, value, trailer, @line_break()])
}

// The comment on a setting's line, with the space before it. It's empty if there's none.
pub fn Line.comment(self) -> List<u8> {
  trailer = @parts().trailer
  if trailer.trim().is_empty() { [] } else { copy trailer }
}

// Returns a setting's line with only its comment left, or none if it has no comment.
pub fn Line.comment_alone(self) -> List<u8>? {
  comment = @parts().trailer.trim_start()
  if comment.is_empty() { return none }
  concat([@indent(), comment, @line_break()])
}

// Whether the value follows the equals sign or colon with no space.
pub fn Line.is_tight(self) -> Bool { @parts().gap.is_empty() }
