// Removes the headers that a save leaves with nothing below them.
import ./ini
import ./patch { Change }

pub spec fn is_litter(change: Change) -> Bool {
  change is :removed(line) and line.role is :header(_) | :blank
}

// Some headers and blank lines that were to be kept are removed, and that's all.
pub spec fn differ_by_litter(before: [Change], after: [Change]) -> Bool {
  before.size == after.size and every at in 0..before.size {
    after[at] == before[at]
      or (is_litter(after[at]) and before[at] is :kept(line) and after[at] == :removed(line))
  }
}

// The emptied headers go, each with its blank line, and no other header or blank line does.
pub spec fn are_removed(changes: [Change]) -> Bool {
  every at in 0..changes.size {
    is_header_settled(changes, at) and is_blank_settled(changes, at)
  }
}

// A header only goes if it's emptied and has no comment. Then it only stays if the next header
// that stays is indented.
spec fn is_header_settled(changes: [Change], at: Int) -> Bool {
  match changes.get(at) {
    some(:removed(line)) if line.role is :header(_) =>
      line.is_bare_header() and is_left_empty(changes, at)
    some(:kept(line)) if line.is_bare_header() and is_left_empty(changes, at) =>
      is_next_indented(changes, at + 1)
    else => true
  }
}

// A blank line goes exactly if the next of the old lines is a header that goes.
spec fn is_blank_settled(changes: [Change], at: Int) -> Bool {
  some(:kept(line) | :removed(line)) = changes.get(at) else return true
  line.role is not :blank or (changes[at] is :removed(_)) == is_above_removed_header(changes, at)
}

spec fn is_above_removed_header(changes: [Change], at: Size) -> Bool {
  any header in at + 1..changes.size {
    changes[header] is :removed(line)
      and line.role is :header(_)
      and every between in at + 1..header { changes[between] is :added(_, _) }
  }
}

spec fn is_left_empty(changes: [Change], header: Size) -> Bool {
  any end in header + 1..=changes.size {
    (end == changes.size or changes[end].role() is :header(_))
      and every at in header + 1..end {
        changes[at].role() is :blank or removes_setting(changes[at])
      }
      and any at in header + 1..end { removes_setting(changes[at]) }
  }
}

spec fn removes_setting(change: Change) -> Bool {
  change is :removed(line) and line.role is :entry(_) | :continuation(_)
}

spec fn is_next_indented(changes: [Change], start: Size) -> Bool {
  any next in start..changes.size {
    changes[next] is :kept(line)
      and line.role is :header(_)
      and line.indent().size > 0
      and every at in start..next {
        not (changes[at] is :kept(other) and other.role is :header(_))
      }
  }
}

// Each header that the changes empty goes too, with the blank line directly above it.
pub fn remove(edit changes: List<Change>) {
  proved require every change in changes { not is_litter(change) }
  claim differ_by_litter(old changes, changes)
  claim are_removed(changes)

  // It works upward, so that it knows the indent of the next header that stays.
  var next_depth = 0
  for index in reverse 0..changes.size {
    invariant every at in 0..index {
      not (changes[at] is :removed(line) and line.role is :header(_))
    }

    invariant every at in index..changes.size { is_header_settled(changes, at) }
    invariant every at in 0..changes.size { is_blank_settled(changes, at) }
    invariant next_depth == 0 or is_next_indented(changes, index)

    :kept(line) = changes[index] else continue
    if line.role is not :header(_) { continue }
    if line.is_bare_header()
        and is_emptied(changes, index)
        and not would_continue(changes[..index], next_depth) {
      remove_header(edit changes, index)
    } else {
      next_depth = line.indent().size
    }
  }
}

// A setting below the header is removed, and only blank lines are left before the next header.
fn is_emptied(changes: [Change], header: Size) -> Bool {
  claim result == is_left_empty(changes, header)

  var loses_setting = false
  for change in changes[header + 1..] {
    match change.role() {
      :header(_) => break
      :blank => {}
      :entry(_) | :continuation(_) if change is :removed(_) => loses_setting = true
      else => return false
    }
  }

  loses_setting
}

// Whether a line with this indent, saved below these, would be read as part of a setting's value.
fn would_continue(above: [Change], depth: Size) -> Bool {
  for _, change in reverse above {
    if is_cleared(change) { continue }
    match change.role() {
      :entry(_) => return depth > ini.indent_of(change.new_bytes()).size
      :header(_) | :unrecognized => break
      :blank | :comment | :continuation(_) => {}
    }
  }

  false
}

// At most a comment is left of the line.
fn is_cleared(change: Change) -> Bool {
  change is :removed(_) or (change is :replaced(line, bytes) and line.comment_alone() == bytes)
}

fn remove_header(edit changes: List<Change>, header: Size) {
  remove_line(edit changes[header])

  // A new setting with no section may have come between the header and the line above it.
  above = changes[..header].find_last_where(change => change is not :added(_, _)) else return
  if changes[above].role() is :blank { remove_line(edit changes[above]) }
}

fn remove_line(edit change: Change) {
  if change is :kept(line) { change = :removed(line) }
}
