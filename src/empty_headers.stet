// Removes the headers that a save leaves with nothing below them.
import ./ini
import ./patch { Change }

// Each header that the changes empty goes too, with the blank line directly above it.
pub fn remove(edit changes: List<Change>) {
  // It works upward, so that it knows the indent of the next header that stays.
  var next_depth = 0
  for index in reverse 0..changes.size {
    :kept(line) = changes[index] else continue
    if line.role is not :header(_) { continue }
    if line.is_bare_header()
        and is_emptied(changes, index)
        and not would_continue(changes[..index], next_depth) {
      remove_header(edit changes, index)
    } else {
      next_depth = line.indent().size
    }
  }
}

// A setting below the header is removed, and only blank lines are left before the next header.
fn is_emptied(changes: [Change], header: Size) -> Bool {
  var loses_setting = false
  for change in changes[header + 1..] {
    match change.role() {
      :header(_) => break
      :blank => {}
      :entry(_) | :continuation(_) if change is :removed(_) => loses_setting = true
      else => return false
    }
  }

  loses_setting
}

// Whether a line with this indent, saved below these, would be read as part of a setting's value.
fn would_continue(above: [Change], depth: Size) -> Bool {
  for _, change in reverse above {
    if is_cleared(change) { continue }
    match change.role() {
      :entry(_) => return depth > ini.indent_of(change.new_bytes()).size
      :header(_) | :unrecognized => break
      :blank | :comment | :continuation(_) => {}
    }
  }

  false
}

// At most a comment is left of the line.
fn is_cleared(change: Change) -> Bool {
  change is :removed(_) or (change is :replaced(line, bytes) and line.comment_alone() == bytes)
}

fn remove_header(edit changes: List<Change>, header: Size) {
  remove_line(edit changes[header])

  // A new setting with no section may have come between the header and the line above it.
  above = changes[..header].find_last_where(change => change is not :added(_, _)) else return
  if changes[above].role() is :blank { remove_line(edit changes[above]) }
}

fn remove_line(edit change: Change) {
  if change is :kept(line) { change = :removed(line) }
}
