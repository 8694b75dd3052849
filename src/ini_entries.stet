// Collects the value that a file gives each key, from all of that key's lines.
import ./ini { Document, Line, is_continued, is_last_for }

// A value as it's written, without the spaces or the comments around it, and with an LF between its
// lines. `line_number` is its first line's, and `earlier` has its key's earlier values.
pub data Entry {
  line_number: Size,
  text: List<u8>,
  earlier: List<List<u8>> = [],
  is_continued: Bool = false,
}

// Each key that a line sets has an entry, which is from the last such line, and no other key has
// one.
pub spec fn are_entries_of(entries: Map<Text, Entry>, lines: [Line]) -> Bool {
  every line in lines {
    if line.role is :entry(key) | :continuation(key) { entries.has(key) }
  } and every key, entry in entries { is_last_for(lines, key, entry.line_number) }
}

// Each value that the lines give the key, with the text of all of its lines.
spec fn texts_for(lines: [Line], key: Str) -> [List<u8>] {
  line = lines.last() else return []
  texts = texts_for(lines[..lines.size - 1], key)
  if line.sets(key) { return texts + [line.value()] }
  if not line.continues(key) { return texts }
  last = texts.last() else return texts
  texts[..texts.size - 1] + [with_line(last, line.value())]
}

// An empty first line adds nothing.
pub fn with_line(take text: List<u8>, line: [u8]) -> List<u8> {
  claim result == if (old text).is_empty() { line } else { old text + "\n".bytes + line }

  if not text.is_empty() { text.push('\n') }
  text.extend(line)
  text
}

// If a key is given several times, the last one counts.
pub fn entries_of(document: Document) -> Map<Text, Entry> {
  claim are_entries_of(result, document.lines)
  claim every key, entry in result {
    entry.earlier + [entry.text] == texts_for(document.lines, key)
  }

  claim every key, entry in result { entry.is_continued == is_continued(document.lines, key) }

  var entries = Map<Text, Entry>()
  for index, line in document.lines {
    invariant are_entries_of(entries, document.lines[..index])
    invariant every key: Text {
      entries.has(key) or texts_for(document.lines[..index], key).is_empty()
    }

    invariant every key, entry in entries {
      entry.is_continued == any at in entry.line_number..index { document.lines[at].continues(key) }
    }

    invariant every key, entry in entries {
      entry.earlier + [entry.text] == texts_for(document.lines[..index], key)
    }

    prove document.lines[..index + 1][..index] == document.lines[..index]
    prove every key: Text {
      if not line.sets(key) and not line.continues(key) {
        texts_for(document.lines[..index + 1], key) == texts_for(document.lines[..index], key)
      }
    }

    if line.role is :continuation(continued) {
      edit entry = entries.get(continued) else panic("a continuation follows its entry")
      entry.text = with_line(replace(edit entry.text, []), line.value())
      entry.is_continued = true
      prove entry.earlier + [entry.text] == texts_for(document.lines[..index + 1], continued)
    }

    :entry(key) = line.role else continue
    text = line.value()
    prove texts_for(document.lines[..index + 1], key)
      == texts_for(document.lines[..index], key) + [text]
    if edit entries.get(key) is some(entry) {
      entry.earlier.push(replace(edit entry.text, text))
      (entry.line_number, entry.is_continued) = (line.number, false)
    } else {
      entries[key] = Entry { line_number: line.number, text }
    }
  }

  entries
}
