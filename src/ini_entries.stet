// Collects the value that a file gives each key, from all of that key's lines.
import ./ini { Document, Line, is_continued, is_last_for }
import ./value_lines { ValueLines }

// `line_number` is the value's first line's, and `earlier` has its key's earlier values.
pub data Entry {
  line_number: Size,
  lines: ValueLines,
  earlier: List<ValueLines> = [],
  is_continued: Bool = false,
}

// Each key that a line sets has an entry, which is from the last such line, and no other key has
// one.
pub spec fn are_entries_of(entries: Map<Text, Entry>, lines: [Line]) -> Bool {
  every line in lines {
    if line.role is :entry(key) | :continuation(key) { entries.has(key) }
  } and every key, entry in entries { is_last_for(lines, key, entry.line_number) }
}

// Each value that the lines give the key, with all of its lines.
spec fn values_for(lines: [Line], key: Str) -> [ValueLines] {
  line = lines.last() else return []
  above = values_for(lines[..lines.size - 1], key)
  if line.sets(key) { return above + [ValueLines(line.value())] }
  if not line.continues(key) { return above }
  last = above.last() else return above
  above[..above.size - 1] + [last.with_line(line.value())]
}

// If a key is given several times, the last one counts.
pub fn entries_of(document: Document) -> Map<Text, Entry> {
  claim are_entries_of(result, document.lines)
  claim every key, entry in result {
    entry.earlier + [entry.lines] == values_for(document.lines, key)
  }

  claim every key, entry in result { entry.is_continued == is_continued(document.lines, key) }

  var entries = Map<Text, Entry>()
  for index, line in document.lines {
    invariant are_entries_of(entries, document.lines[..index])
    invariant every key: Text {
      entries.has(key) or values_for(document.lines[..index], key).is_empty()
    }

    invariant every key, entry in entries {
      entry.is_continued == any at in entry.line_number..index { document.lines[at].continues(key) }
    }

    invariant every key, entry in entries {
      entry.earlier + [entry.lines] == values_for(document.lines[..index], key)
    }

    prove document.lines[..index + 1][..index] == document.lines[..index]
    prove every key: Text {
      if not line.sets(key) and not line.continues(key) {
        values_for(document.lines[..index + 1], key) == values_for(document.lines[..index], key)
      }
    }

    if line.role is :continuation(continued) {
      edit entry = entries.get(continued) else panic("a continuation follows its entry")
      entry.lines = replace(edit entry.lines, ValueLines([])).with_line(line.value())
      entry.is_continued = true
      prove entry.earlier + [entry.lines] == values_for(document.lines[..index + 1], continued)
    }

    :entry(key) = line.role else continue
    value = ValueLines(line.value())
    prove values_for(document.lines[..index + 1], key)
      == values_for(document.lines[..index], key) + [value]
    if edit entries.get(key) is some(entry) {
      entry.earlier.push(replace(edit entry.lines, value))
      (entry.line_number, entry.is_continued) = (line.number, false)
    } else {
      entries[key] = Entry { line_number: line.number, lines: value }
    }
  }

  entries
}
