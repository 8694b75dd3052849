// Decides where a file's new entries go, and what they look like.
import ./ini { Document, Line }

// Lines to add, without their breaks, by the number of the line that they follow.
pub type NewLines { by_number: Map<Size, List<List<u8>>> }

// Line 0 is the top of the file.
pub fn NewLines.after(self, number: Size) -> List<List<u8>> { @by_number.get(number) else [] }

// `entries` has the key and the spelled value of each one to add.
pub fn place(document: Document, entries: [(Text, Text)]) -> NewLines {
  lines = document.lines
  ends = section_ends(lines)
  var by_number = Map<Size, List<List<u8>>>(), new_sections = Map<Text, List<List<u8>>>()
  for (key, value) in entries {
    (section, name) = split_key(key)
    if ends.get(section) is some(end) {
      by_number.get_or_insert(end, []).push(entry_below(lines[..end], name, value))
    } else {
      new_sections.get_or_insert(section, []).push(entry_below(lines, name, value))
    }
  }

  // New sections come last, so that they don't capture what was added to the file's last section.
  edit tail = by_number.get_or_insert(lines.size, [])
  for section, contents in new_sections {
    follows_text = not tail.is_empty() or (lines.last() is some(last) and last.role is not :blank)
    if follows_text { tail.push([]) }
    tail.push(concat(["[", section, "]"]))
    tail.extend(contents)
  }

  NewLines { by_number }
}

// Returns a key's section, which is empty if it has none, and its name there.
fn split_key(key: Str) -> (Str, Str) {
  (section, some(name)) = key.cut_last('.') else return ("", key)
  (section, name)
}

// The number of each section's last line, apart from blank lines and comments, which may well
// belong to the next one.
fn section_ends(lines: [Line]) -> Map<Text, Size> {
  var ends = Map<Text, Size>(), section = ""
  ends[section] = preamble_end(lines)
  for line in lines {
    if line.role is :header(name) { section = name }
    if line.role is not :blank | :comment { ends[section] = line.number }
  }

  ends
}

// The lines before the first header, and before the comment that's directly above it.
fn preamble_end(lines: [Line]) -> Size {
  var end = lines.find_where(line => line.role is :header(_)) else return lines.size
  while end > 0 and lines[end - 1].role is :comment { end -= 1 }
  end
}

fn entry_below(above: [Line], name: Str, value: Str) -> List<u8> {
  match above.last_where(line => line.role is :entry(_)) {
    some(neighbor) => neighbor.similar_entry(name, value)
    none => ini.new_entry(name, value).into_bytes()
  }
}
