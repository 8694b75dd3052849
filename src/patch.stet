// Turns edits into changes to a file's lines. The review and the save both come from one Patch.
part proofs/patch

import ./empty_headers { is_litter }
import ./ini { Document, Line }
import ./ini_entries { Entry, entries_of }
import ./list_history { History }
import ./list_layout { Row }
import ./placement { NewEntry, NewLine, section_after, section_of }
import ./values { Value }

pub type Edit = set(NewValue) | reset

// A list comes with the history of its editing, which decides the lines that its items go on.
pub type NewValue = single(SingleValue) | list(List<Text>, History)

pub type SingleValue = Value where it is not :list(_)

pub fn NewValue.value(self) -> Value {
  claim if self is :single(value) { result == value }
  claim if self is :list(items, _) { result is :list(own) and own == items }

  match self {
    :single(value) => value
    :list(items, _) => :list(items)
  }
}

// The edits to one file, by key.
pub type Edits = Map<Text, Edit>

// The bytes include the line break, if there is one.
pub type Change = kept(Line) | replaced(Line, List<u8>) | removed(Line) | added(NewLine, List<u8>)

// Each line of the old file is in `changes` once, in order, with the added lines among them.
pub type Patch { pub readonly byte_order_mark: List<u8>, pub readonly changes: List<Change> }

pub spec fn old_lines(changes: [Change]) -> [Line] {
  changes.flat_map(change => match change {
    :kept(line) | :replaced(line, _) | :removed(line) => [line]
    :added(_, _) => []
  })
}

// A new value replaces its key's last value and no other, and a reset leaves none of its key's
// lines but their comments. A line that isn't an edited setting's is kept.
spec fn is_as_asked(change: Change, edits: Edits, lines: [Line], line_break: [u8]) -> Bool {
  match change {
    :kept(line) | :replaced(line, _) | :removed(line) => {
      key = line.key() else return change is :kept(_)
      match edits.get(key) {
        none => change is :kept(_)
        some(:set(_)) if ini.is_set_below(lines, key, line.number) => change is :kept(_)
        some(:set(:list(_, _))) if ini.is_continued(lines, key) => change is :kept(_)
          or (line.continues(key) and is_cleared(line, change))
          or keeps_lead_and_break(line, change)
        some(:set(new)) if line.sets(key) => is_rewritten(line, new.value().spelling(), change)
        some(:set(_) | :reset) => is_cleared(line, change)
      }
    }
    :added(line, bytes) => is_spelled_as_asked(line, edits)
      and (bytes == line.content + line_break or bytes == line_break + line.content)
  }
}

spec fn is_rewritten(line: Line, value: Str, change: Change) -> Bool {
  change is :replaced(_, bytes) and bytes == line.with_value(value)
}

// Any bytes at all may come between the two. That they're the items and the comment of lay_out's
// row is only tested.
spec fn keeps_lead_and_break(line: Line, change: Change) -> Bool {
  change is :replaced(_, bytes)
    and bytes.starts_with(line.lead())
    and bytes[line.lead().size..].ends_with(line.line_break())
}

spec fn is_cleared(line: Line, change: Change) -> Bool {
  match line.comment_alone() {
    some(comment) => change is :replaced(_, bytes) and bytes == comment
    none => change is :removed(_)
  }
}

spec fn is_spelled_as_asked(line: NewLine, edits: Edits) -> Bool {
  if line.role is :continuation(key) { return edits.get(key) is some(:set(:list(_, _))) }
  :entry(key) = line.role else return line.is_spelled([])
  edits.get(key) is some(:set(new)) and line.is_spelled(new.value().spelling())
}

spec fn added_for(changes: [Change], key: Str) -> Int {
  changes.count(change => change is :added(line, _) and line.sets(key))
}

// A key gets one new line if it has a new value and no line yet, and otherwise none.
spec fn adds_missing_keys(changes: [Change], edits: Edits, lines: [Line]) -> Bool {
  every key: Text {
    is_missing = edits.get(key) is some(:set(_)) and every line in lines { not line.sets(key) }
    added_for(changes, key) == if is_missing { 1 } else { 0 }
  }
}

spec fn roles_of(changes: [Change]) -> [ini.Role] {
  changes.map(change => match change {
    :kept(line) | :replaced(line, _) | :removed(line) => line.role
    :added(line, _) => line.role
  })
}

// A new entry is in its key's section, and a new continuation is right below a line of its list.
// Any other new line is a blank line above a new header, or the header above a new entry, and comes
// after all of the old lines, so that it captures none.
spec fn is_well_placed(changes: [Change], index: Int) -> Bool {
  some(:added(line, _)) = changes.get(index) else return true
  if line.role is :entry(_) | :continuation(_) {
    return can_follow(roles_of(changes[..index]), line.role)
  }

  changes.get(index + 1) is some(:added(next, _))
    and (if line.role is :blank { next.role is :header(_) } else { next.role is :entry(_) })
    and every later in index..changes.size { changes[later] is :added(_, _) }
}

spec fn can_follow(above: [ini.Role], role: ini.Role) -> Bool {
  match role {
    :entry(key) => section_after(above) == section_of(key).bytes
    :continuation(key) => above.last() is some(:entry(own) | :continuation(own)) and own == key
    :blank | :comment | :header(_) | :unrecognized => false
  }
}

// The patch makes these edits to the document, removes the headers that they empty, and does
// nothing else.
pub spec fn Patch.carries_out(self, edits: Edits, document: Document) -> Bool {
  old_lines(@changes) == document.lines
    and every change in @changes {
      is_litter(change) or is_as_asked(change, edits, document.lines, document.line_break())
    }
    and empty_headers.are_removed(@changes)
    and adds_missing_keys(@changes, edits, document.lines)
    and every index in 0..@changes.size { is_well_placed(@changes, index) }
}

pub fn plan(document: Document, edits: Edits) -> Patch {
  claim result.byte_order_mark == document.byte_order_mark
  claim result.carries_out(edits, document)

  var changes = change_settings(document, edits)
  spec untidy = changes
  empty_headers.remove(edit changes)
  proof litter_changes_nothing_else(untidy, changes)
  Patch { byte_order_mark: document.byte_order_mark, changes }
}

// Makes the edits, and keeps every header and blank line.
fn change_settings(document: Document, edits: Edits) -> List<Change> {
  claim old_lines(result) == document.lines
  claim every change in result {
    is_as_asked(change, edits, document.lines, document.line_break())
  }

  claim adds_missing_keys(result, edits, document.lines)
  claim every index in 0..result.size { is_well_placed(result, index) }

  entries = entries_of(document)
  placed = placement.place(document, missing_entries(edits, entries))
  rows = list_rows(document.lines, edits, entries)
  line_break = document.line_break()
  var changes = List<Change>(), next = 0
  for index, line in document.lines {
    invariant is_planned_up_to(changes, document, edits, placed.insertions, index, next)

    while placed.insertions.get(next) is some(insertion) and insertion.after == index {
      invariant is_planned_up_to(changes, document, edits, placed.insertions, index, next)

      spec before = changes
      changes.push(:added(insertion.line, insertion.line.content + line_break))
      prove every at in 0..before.size { changes[..at] == before[..at] }
      prove changes[..before.size] == before
      prove roles_of(changes) == roles_of(before) + [insertion.line.role]
      next += 1
    }

    spec earlier = changes
    changes.push(change_to(line, edits, entries, rows))
    prove is_as_asked(changes[earlier.size], edits, document.lines, line_break)
    prove every at in 0..earlier.size { changes[..at] == earlier[..at] }
    prove roles_of(changes) == roles_of(earlier) + [line.role]
    prove is_planned_up_to(changes, document, edits, placed.insertions, index + 1, next)
    if rows.get(line.number) is some(row) {
      spec above = changes
      add_at_end(edit changes, row.below, line_break)
      proof continuations_are_well_placed(above, changes, line.role, row.below.map(new => new.role))
    }
  }

  spec sections = placed.new_sections.map(line => line.role)
  spec last_entries = placed.insertions[next..].map(each => each.line.role)
  last_lines = placed.insertions[next..].map(each => each.line) + placed.new_sections
  spec body = changes
  add_at_end(edit changes, last_lines, line_break)
  proof end_is_well_placed(body, changes, last_entries, sections)
  changes
}

// The edits that have no line to replace.
fn missing_entries(edits: Edits, entries: Map<Text, Entry>) -> List<NewEntry> {
  claim every entry in result {
    edits.get(entry.key) is some(:set(new)) and entry.value == new.value().spelling()
  }

  claim every key: Text {
    result.count(entry => entry.key == key)
      == if edits.get(key) is some(:set(_)) and not entries.has(key) { 1 } else { 0 }
  }

  edits.filter_map((key, wanted) => {
    if wanted is :set(new) and not entries.has(key) {
      NewEntry { key, value: new.value().spelling() }
    } else {
      none
    }
  })
}

// Lays out each edited list that goes over several lines. The rows are by line number.
fn list_rows(lines: [Line], edits: Edits, entries: Map<Text, Entry>) -> Map<Size, Row> {
  proved require every index, line in lines { line.number == index + 1 }
  claim every number, row in result {
    1 <= number <= lines.size and every new in row.below {
      new.role is :continuation(key)
        and lines[number - 1].key() == key
        and edits.get(key) is some(:set(:list(_, _)))
    }
  }

  var rows = Map<Size, Row>()
  for key, wanted in edits {
    :set(:list(items, history)) = wanted else continue
    entry = entries.get(key) else continue
    if not entry.is_continued { continue }
    own = lines[entry.line_number - 1..].filter(line => line.key() == key)
    for index, row in list_layout.lay_out(key, own, items, history) {
      rows[own[index].number] = row
    }
  }

  rows
}

fn change_to(line: Line, edits: Edits, entries: Map<Text, Entry>, rows: Map<Size, Row>) -> Change {
  claim old_lines([result]) == [line]

  key = line.key() else return :kept(line)
  wanted = edits.get(key) else return :kept(line)
  match wanted {
    :set(_) if line.number < entries[key].line_number => :kept(line)
    :set(:list(_, _)) if entries[key].is_continued => match rows[line.number].value {
      none => :kept(line)
      some("") if line.role is :continuation(_) => cleared(line)
      some(text) => :replaced(line, line.with_value_and_comment(text, rows[line.number].comment))
    }
    :set(new) if line.role is :entry(_) => :replaced(line, line.with_value(new.value().spelling()))
    :set(_) => cleared(line)
    // Every line for the key has to go, or an earlier one would become the override.
    :reset => cleared(line)
  }
}

// Removes the line, apart from its comment.
fn cleared(line: Line) -> Change {
  if line.comment_alone() is some(rest) { :replaced(line, rest) } else { :removed(line) }
}

fn add_at_end(edit changes: List<Change>, lines: [NewLine], line_break: [u8]) {
  claim old_lines(changes) == old_lines(old changes)
  claim (old changes).is_prefix_of(changes)
  claim every index in (old changes).size..changes.size { changes[index] is :added(_, _) }
  claim roles_of(changes) == roles_of(old changes) + lines.map(line => line.role)
  claim every change in changes {
    (old changes).has(change)
      or (change is :added(line, bytes)
        and lines.has(line)
        and (bytes == line.content + line_break or bytes == line_break + line.content))
  }

  claim every key: Text {
    added_for(changes, key) == added_for(old changes, key) + lines.count(line => line.sets(key))
  }

  // After a last line with no break, each new line brings its break before it. That leaves the old
  // line as it was, and the file still ends without one.
  is_mid_line = changes.last() is some(last)
    and last.new_bytes().last() is some(byte)
    and byte is not '\n' | '\r'
  for line in lines {
    bytes = if is_mid_line { line_break + line.content } else { line.content + line_break }
    changes.push(:added(line, bytes))
  }
}

// The whole file after the patch.
pub fn Patch.bytes(self) -> List<u8> {
  claim result == @byte_order_mark + @changes.flat_map(change => change.new_bytes())

  @byte_order_mark + @changes.flat_map(change => change.new_bytes())
}

// The role that the line had in the old file, or that a new one is meant to have.
pub fn Change.role(self) -> read ini.Role {
  match self {
    :kept(line) | :replaced(line, _) | :removed(line) => line.role
    :added(line, _) => line.role
  }
}

pub fn Change.new_bytes(self) -> [u8] {
  claim if self is :kept(line) { result == line.bytes }
  claim if self is :replaced(_, bytes) | :added(_, bytes) { result == bytes }
  claim if self is :removed(_) { result.is_empty() }

  match self {
    :kept(line) => line.bytes
    :replaced(_, bytes) | :added(_, bytes) => bytes
    :removed(_) => []
  }
}
