// What a save would do, in the form that the user approves it.
import ./draft { Contents, Draft }
import ./field { Field, File, Resolved }
import ./patch { Change, Patch }

// `new_number` is the line's number in the new file, if it's a line there.
pub data Row { change: Change, new_number: Size? }

pub type FileReview {
  pub readonly original: Frozen<Contents>,  // The patch may only be saved over these bytes.
  pub readonly patch: Patch,
  pub readonly rows: List<Row>,
}
  // The rows have every change in the patch, in order, and no others.
  claim without_kept(@rows.map(row => row.change)) == without_kept(@patch.changes)

spec fn without_kept(changes: [Change]) -> [Change] {
  changes.filter(change => change is not :kept(_))
}

pub spec fn FileReview.has_change(self) -> Bool {
  any change in @patch.changes { change is not :kept(_) }
}

// An edited setting's effective value and source, before and after the save.
pub data Effect { key: Text, label: Text, before: Resolved, after: Resolved }

fn effect_on(edited: Field) -> Effect {
  claim result.key == edited.setting.key
  claim result.before == edited.effective_on_disk() and result.after == edited.effective()

  Effect {
    key: edited.setting.key,
    label: edited.setting.label,
    before: edited.effective_on_disk(),
    after: edited.effective(),
  }
}

pub type Review {
  pub readonly hidden: List<Field>,
  pub readonly effects: List<Effect>,
  pub readonly user: FileReview,
  pub readonly project: FileReview,
}

pub fn Review.new(draft: Draft) -> Review {
  // Only a review can be saved, so no save overwrites a change that the user hasn't seen.
  proved require not draft.has_conflict()

  claim every each in draft.fields {
    if each.has_hidden_edit() { result.hidden.has(each) }
  }

  claim every each in draft.fields {
    if each.user.pending is not none or each.project.pending is not none {
      result.effects.has(effect_on(each))
    }
  }

  claim draft.is_respected_by(result.user.patch, :user)
  claim draft.is_respected_by(result.project.patch, :project)
  claim every file: File {
    result.of_file(file).patch.carries_out(draft.edits(file), draft.document(file))
  }

  claim every file: File {
    result.of_file(file).original.value == draft.contents(file).value
  }

  Review {
    hidden: draft.fields.filter(each => each.has_hidden_edit()),
    effects: draft.fields.filter(each => each.edit_count() > 0).map(each => effect_on(each)),
    user: FileReview.new(draft.contents(:user), draft.patch(:user)),
    project: FileReview.new(draft.contents(:project), draft.patch(:project)),
  }
}

pub fn Review.of_file(self, file: File) -> read FileReview {
  match file {
    :user => @user
    :project => @project
  }
}

// Each change comes with the lines next to it, and with its section's header.
fn FileReview.new(take original: Frozen<Contents>, take planned: Patch) -> FileReview {
  var rows = List<Row>(), line_count = 0, follows_return = false
  for index, change in planned.changes {
    // A blank line's LF makes one line break with a CR before it, so it's no line of its own.
    bytes = change.new_bytes()
    is_line = change is not :removed(_) and not (follows_return and bytes == "\n")
    if is_line { line_count += 1 }
    if bytes.last() is some(byte) { follows_return = byte == '\r' }
    if change is not :kept(_) or is_context(planned.changes, index) {
      rows.push(Row { change, new_number: if is_line { line_count } else { none } })
    }
  }

  FileReview { original, patch: planned, rows }
}

fn is_context(changes: [Change], index: Size) -> Bool {
  below = changes[index + 1..]
  reach = if is_header(changes[index]) { below.find_where(is_header) else below.size } else { 1 }
  has_change(changes[..index].last_items(1)) or has_change(below.first_items(reach))
}

fn is_header(change: Change) -> Bool {
  change is :kept(line) | :removed(line) and line.role is :header(_)
}

fn has_change(changes: [Change]) -> Bool { changes.any(change => change is not :kept(_)) }
