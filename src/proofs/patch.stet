// What the proofs of `plan` and `change_settings` need.
part of patch

// The changes cover the first `done` lines, and the first `inserted` insertions.
spec fn is_planned_up_to(
  changes: [Change],
  document: Document,
  edits: Edits,
  insertions: [placement.Insertion],
  done: Int,
  inserted: Int,
) -> Bool {
  0 <= done <= document.lines.size
    and 0 <= inserted <= insertions.size
    and old_lines(changes) == document.lines[..done]
    and every change in changes {
      is_as_asked(change, edits, document.lines, document.line_break())
    }
    and every key: Text {
      added_for(changes, key) == insertions[..inserted].count(each => each.line.sets(key))
    }
    and every at in inserted..insertions.size { insertions[at].after >= done }
    and section_after(roles_of(changes))
      == section_after(document.lines[..done].map(line => line.role))
    and adds_only_to_settings(changes)
}

spec fn adds_only_to_settings(changes: [Change]) -> Bool {
  every index, change in changes {
    if change is :added(line, _) { can_follow(roles_of(changes[..index]), line.role) }
  }
}

// `changes` is `body`, then entries for its last section, and then new sections.
proof fn end_is_well_placed(
  body: [Change],
  changes: [Change],
  entries: [ini.Role],
  sections: [ini.Role],
) {
  require adds_only_to_settings(body), body.is_prefix_of(changes)
  require every index in body.size..changes.size { changes[index] is :added(_, _) }
  require roles_of(changes) == roles_of(body) + entries + sections
  require every role in entries {
    role is :entry(key) and section_after(roles_of(body)) == section_of(key).bytes
  }

  require placement.are_new_sections(sections)
  claim every index in 0..changes.size { is_well_placed(changes, index) }
}

// `changes` is `body`, which ends in a line of a list, and then more lines of that list.
proof fn continuations_are_well_placed(
  body: [Change],
  changes: [Change],
  last: ini.Role,
  added: [ini.Role],
) {
  require adds_only_to_settings(body), body.is_prefix_of(changes)
  require roles_of(body).last() == last, roles_of(changes) == roles_of(body) + added
  require every role in added { role is :continuation(_) and can_follow([last], role) }
  claim adds_only_to_settings(changes)
  claim section_after(roles_of(changes)) == section_after(roles_of(body))

  if not added.is_empty() {
    spec shorter = changes[..changes.size - 1]
    continuations_are_well_placed(body, shorter, last, added[..added.size - 1])
  }
}

proof fn litter_changes_nothing_else(before: [Change], after: [Change]) {
  require empty_headers.differ_by_litter(before, after)
  claim old_lines(after) == old_lines(before) and roles_of(after) == roles_of(before)
  claim every key: Text { added_for(after, key) == added_for(before, key) }

  if not before.is_empty() {
    litter_changes_nothing_else(before[..before.size - 1], after[..after.size - 1])
  }
}
