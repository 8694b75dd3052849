// Decides where a file's new entries go, and what they look like.
import ./ini { Document, Line, Role }

// A setting that a file has no line for, with its spelled value.
pub data NewEntry { key: Text, value: Text }

// `content` has no line break.
pub data NewLine { role: Role, content: List<u8> }

// `after` is the number of the line above, or 0 at the top of the file.
pub data Insertion { after: Size, line: NewLine }

// New sections follow everything else, so that they don't capture what's added to the last old one.
pub data Placement { insertions: List<Insertion>, new_sections: List<NewLine> }

pub fn place(document: Document, entries: [NewEntry]) -> Placement {
  claim every key: Text {
    result.insertions.count(each => each.line.sets(key))
        + result.new_sections.count(line => line.sets(key))
      == entries.count(entry => entry.key == key)
  }

  claim every each in result.insertions {
    each.line.is_spelled_for(entries) and each.fits(document.lines)
  }

  claim every each in result.insertions { each.line.captures_nothing(document.lines[each.after..]) }
  claim every line in result.new_sections { line.is_spelled_for(entries) }
  claim are_new_sections(result.new_sections.map(line => line.role))
  claim every a in 0..result.insertions.size {
    every b in 0..a { result.insertions[b].after <= result.insertions[a].after }
  }

  lines = document.lines
  ends = section_ends(lines)
  var insertions = List<Insertion>(), homeless = List<NewEntry>()
  for entry in entries {
    invariant every each in homeless { entries.has(each) and not section_of(each.key).is_empty() }

    if ends.get(section_of(entry.key)) is some(end) {
      insertions.push(Insertion { after: end, line: entry_after(end, lines, entry) })
    } else {
      homeless.push(entry)
    }
  }

  insertions.sort_by(each => each.after)
  Placement { insertions, new_sections: new_sections(lines, insertions, homeless) }
}

pub spec fn NewLine.sets(self, key: Str) -> Bool { @role is :entry(own) and own == key }

// A new line says what its role says. If it's an entry, that's this value.
pub spec fn NewLine.is_spelled(self, value: [u8]) -> Bool {
  match @role {
    :blank => @content.is_empty()
    :header(section) => @content == "[".bytes + section.bytes + "]".bytes
    :entry(key) => spells_entry(@content, name_of(key), value)
    :comment | :continuation(_) | :unrecognized => false
  }
}

pub spec fn NewLine.is_spelled_for(self, entries: [NewEntry]) -> Bool {
  if @role is :entry(key) {
    any entry in entries { entry.key == key and @is_spelled(entry.value) }
  } else {
    @is_spelled([])
  }
}

// It's an entry, and goes in its key's section.
pub spec fn Insertion.fits(self, lines: [Line]) -> Bool {
  @after <= lines.size
    and @line.role is :entry(key)
    and section_after(lines[..@after].map(line => line.role)) == section_of(key).bytes
}

// The line splits no value, and nothing below is indented far enough to continue it.
spec fn NewLine.captures_nothing(self, below: [Line]) -> Bool {
  next = below.first_where(line => not line.is_skipped()) else return true
  next.role is :header(_) and has_indent(@content, next.indent().size)
}

// Only blank lines and comments come between this line and the next header.
spec fn ends_section(lines: [Line], number: Int) -> Bool {
  every index in number..lines.size {
    lines[index].is_skipped() or any at in number..=index { lines[at].role is :header(_) }
  }
}

pub spec fn section_after(roles: [Role]) -> [u8] {
  last = roles.last() else return []
  if last is :header(section) { section.bytes } else { section_after(roles[..roles.size - 1]) }
}

// Each blank line leads to a header, and each header to an entry. Each entry is below its header.
pub spec fn are_new_sections(roles: [Role]) -> Bool {
  every index, role in roles {
    match role {
      :blank => roles.get(index + 1) is some(:header(_))
      :header(_) => roles.get(index + 1) is some(:entry(_))
      :entry(key) =>
        not section_of(key).is_empty() and section_after(roles[..index]) == section_of(key).bytes
      :comment | :continuation(_) | :unrecognized => false
    }
  }
}

fn new_sections(lines: [Line], insertions: [Insertion], entries: [NewEntry]) -> List<NewLine> {
  proved require every entry in entries { not section_of(entry.key).is_empty() }
  claim are_new_sections(result.map(line => line.role))
  claim every key: Text {
    result.count(line => line.sets(key)) == entries.count(entry => entry.key == key)
  }

  claim every line in result { line.is_spelled_for(entries) }

  follows_text = (insertions.last() is some(last) and last.after == lines.size)
    or (lines.last() is some(last) and last.role is not :blank)
  var new_lines = List<NewLine>(), previous = ""
  grouped = by_section(entries)
  for index, entry in grouped {
    invariant every key: Text {
      new_lines.count(line => line.sets(key)) == grouped[..index].count(each => each.key == key)
    }

    invariant every line in new_lines { line.is_spelled_for(entries) }

    invariant are_new_sections(new_lines.map(line => line.role))
    invariant section_after(new_lines.map(line => line.role)) == previous.bytes

    section = section_of(entry.key)
    if previous != section {
      if follows_text or not new_lines.is_empty() {
        new_lines.push(NewLine { role: :blank, content: [] })
      }

      new_lines.push(NewLine { role: :header(section), content: concat(["[", section, "]"]) })
      previous = section
    }

    new_lines.push(entry_after(lines.size, lines, entry))
  }

  new_lines
}

// Brings each section's entries together, where its first one was.
fn by_section(entries: [NewEntry]) -> List<NewEntry> {
  claim is_permutation(result, entries)

  var order = Map<Text, Size>()
  for index, entry in entries { _ = order.get_or_insert(section_of(entry.key), index) }
  entries.sorted_by(entry => order.get(section_of(entry.key)) else 0)
}

// This is empty for a key that has no section.
pub fn section_of(key: Str) -> Str { split_key(key).0 }

fn name_of(key: Str) -> Str { split_key(key).1 }

fn split_key(key: Str) -> (Str, Str) {
  (section, some(name)) = key.cut_last('.') else return ("", key)
  (section, name)
}

// The number of each section's last line, apart from blank lines and comments, which may well
// belong to the next one.
fn section_ends(lines: [Line]) -> Map<Text, Size> {
  claim result.has("")
  claim every _, end in result { ends_section(lines, end) }
  claim every section, end in result {
    end <= lines.size and section_after(lines[..end].map(line => line.role)) == section.bytes
  }

  var ends = Map<Text, Size>(), section = ""
  ends[section] = preamble_end(lines)
  for index, line in lines {
    invariant section_after(lines[..index].map(each => each.role)) == section.bytes

    invariant ends.has(section)
    invariant every _, end in ends {
      every at in index..end { lines[at].role is not :header(_) }
    }

    invariant every name, end in ends {
      ends_section(lines[..index], end)
        and if name != section {
          any at in end..index { lines[at].role is :header(_) }
        }
    }

    if line.role is :header(name) { section = name }
    if not line.is_skipped() { ends[section] = index + 1 }
  }

  ends
}

// The lines before the first header, and before the comment that's directly above it.
fn preamble_end(lines: [Line]) -> Size {
  claim result <= lines.size and section_after(lines[..result].map(line => line.role)).is_empty()
  claim every at in 0..result { lines[at].role is not :header(_) }

  var end = lines.find_where(line => line.role is :header(_)) else return lines.size
  while end > 0 and lines[end - 1].role is :comment { end -= 1 }
  end
}

fn entry_after(end: Size, lines: [Line], entry: NewEntry) -> NewLine {
  claim result.role == :entry(entry.key) and result.is_spelled(entry.value)
  claim if ends_section(lines, end) { result.captures_nothing(lines[end..]) }

  above = lines[..end].last_where(line => line.role is :entry(_))
  below = lines[end..].first_where(line => not line.is_skipped())
  content = new_entry(name_of(entry.key), entry.value, above, below)
  NewLine { role: :entry(entry.key), content }
}

// The line is the name, an equals sign and the value, with nothing else but spaces.
spec fn spells_entry(content: [u8], name: [u8], value: [u8]) -> Bool {
  is_indented(content, name + "=".bytes + value)
    or is_indented(content, name + " = ".bytes + value)
    or (value.is_empty() and is_indented(content, name + " =".bytes))
}

spec fn is_indented(content: [u8], text: [u8]) -> Bool {
  width = content.size - text.size
  width >= 0 and content[width..] == text and every at in 0..width { content[at] is ' ' | '\t' }
}

// The line is indented at least this far.
spec fn has_indent(content: [u8], depth: Int) -> Bool {
  depth <= content.size and every at in 0..depth { content[at] is ' ' | '\t' }
}

// Writes a new entry that's laid out like the entry `above`. It has no line break.
fn new_entry(name: Str, value: Str, above: read Line?, below: read Line?) -> List<u8> {
  claim spells_entry(result, name, value)
  claim if below is some(line) { has_indent(result, line.indent().size) }

  // The line below would continue it, if that were indented further.
  (usual, least) = (above?.indent() else [], below?.indent() else [])
  indent = if usual.size < least.size { least } else { usual }
  if above is some(line) and line.is_tight() { return concat([indent, name, "=", value]) }

  concat([indent, name, if value.is_empty() { " =" } else { " = " }, value])
}
