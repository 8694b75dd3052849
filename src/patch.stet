// Turns edits into changes to a file's lines. The review and the save both come from one Patch.
import ./ini { Document, Line }
import ./placement
import ./values { Value }

pub type Edit = set(Value) | reset

// The edits to one file, by key.
pub type Edits = Map<Text, Edit>

pub type Change = kept(Line) | replaced(Line, List<u8>) | removed(Line) | added(List<u8>)

// Each line of the old file is in `changes` once, in order, with the added lines among them.
pub type Patch { pub readonly byte_order_mark: List<u8>, pub readonly changes: List<Change> }

pub spec fn old_lines(changes: [Change]) -> [Line] {
  changes.flat_map(change => match change {
    :kept(line) | :replaced(line, _) | :removed(line) => [line]
    :added(_) => []
  })
}

// A line may only be replaced or removed if it sets a key that was edited.
spec fn is_allowed(change: Change, edits: Edits) -> Bool {
  match change {
    :replaced(line, _) | :removed(line) => line.role is :entry(key) and edits.has(key)
    :kept(_) | :added(_) => true
  }
}

// A new value replaces its key's last line and no other, and a reset leaves none of its key's lines
// but their comments.
spec fn is_as_asked(change: Change, edits: Edits, lines: [Line]) -> Bool {
  match change {
    :kept(line) | :replaced(line, _) | :removed(line) => {
      :entry(key) = line.role else return change is :kept(_)
      match edits.get(key) {
        none => change is :kept(_)
        some(:set(value)) => if ini.is_last_for(lines, key, line.number) {
          change is :replaced(_, bytes) and bytes == line.with_value(value.spelling())
        } else {
          change is :kept(_)
        }
        some(:reset) => match line.comment_alone() {
          some(comment) => change is :replaced(_, bytes) and bytes == comment
          none => change is :removed(_)
        }
      }
    }
    :added(_) => true
  }
}

// The patch makes these edits to the document, and does nothing else.
pub spec fn Patch.carries_out(self, edits: Edits, document: Document) -> Bool {
  old_lines(@changes) == document.lines
    and every change in @changes { is_as_asked(change, edits, document.lines) }
}

pub fn plan(document: Document, edits: Edits) -> Patch {
  claim result.byte_order_mark == document.byte_order_mark
  claim old_lines(result.changes) == document.lines
  claim every change in result.changes { is_allowed(change, edits) }
  claim result.carries_out(edits, document)

  entries = document.entries()
  new_lines = placement.place(document, missing_entries(edits, entries))
  line_break = document.line_break()
  var changes = List<Change>()
  add_lines(edit changes, new_lines.after(0), line_break)
  for index, line in document.lines {
    invariant old_lines(changes) == document.lines[..index]
    invariant every change in changes { is_as_asked(change, edits, document.lines) }

    changes.push(change_to(line, edits, entries))
    add_lines(edit changes, new_lines.after(line.number), line_break)
  }

  Patch { byte_order_mark: document.byte_order_mark, changes }
}

// The key and the spelled value of each edit that has no line to replace.
fn missing_entries(edits: Edits, entries: Map<Text, ini.Entry>) -> List<(Text, Text)> {
  edits.filter_map((key, wanted) => {
    if wanted is :set(value) and not entries.has(key) { (copy key, value.spelling()) } else { none }
  })
}

fn change_to(line: Line, edits: Edits, entries: Map<Text, ini.Entry>) -> Change {
  claim old_lines([result]) == [line] and is_allowed(result, edits)

  :entry(key) = line.role else return :kept(line)
  wanted = edits.get(key) else return :kept(line)
  match wanted {
    :set(value) if entries[key].line_number == line.number => {
      :replaced(line, line.with_value(value.spelling()))
    }
    :set(_) => :kept(line)
    // Every line for the key has to go, or an earlier one would become the override.
    :reset => if line.comment_alone() is some(rest) {
      :replaced(line, rest)
    } else {
      :removed(line)
    }
  }
}

fn add_lines(edit changes: List<Change>, contents: [List<u8>], line_break: [u8]) {
  claim old_lines(changes) == old_lines(old changes)
  claim every change in changes { change is :added(_) or (old changes).has(change) }

  // After a last line with no break, each new line brings its break before it. That leaves the old
  // line as it was, and the file still ends without one.
  is_mid_line = changes.last() is some(last)
    and last.new_bytes().last() is some(byte)
    and byte is not '\n' | '\r'
  for content in contents {
    changes.push(:added(if is_mid_line { line_break + content } else { content + line_break }))
  }
}

// The whole file after the patch.
pub fn Patch.bytes(self) -> List<u8> {
  claim result == @byte_order_mark + @changes.flat_map(change => change.new_bytes())

  @byte_order_mark + @changes.flat_map(change => change.new_bytes())
}

fn Change.new_bytes(self) -> List<u8> {
  claim if self is :kept(line) { result == line.bytes }
  claim if self is :replaced(_, bytes) | :added(bytes) { result == bytes }
  claim if self is :removed(_) { result.is_empty() }

  match self {
    :kept(line) => line.bytes
    :replaced(_, bytes) | :added(bytes) => bytes
    :removed(_) => []
  }
}
