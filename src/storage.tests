import system { FakeDisk }
import tasks
import ./helpers { down, open, right }

with Fs, Disk, FileInfo, FileControl = FakeDisk.new()

const old_user = "[editor]\ntab_width = 8 # mine\n"
const new_user = "[editor]\ntab_width = 9 # mine\n"
const old_project = "# ours\neditor.word_wrap = no\n"
const new_project = "# ours\neditor.word_wrap = true\n"

fn draft_after(keys: Str) -> Draft {
  var dialog = open(old_user, old_project)
  _ = dialog.press(keys)
  dialog.app.draft
}

fn both_edited() -> Draft { draft_after("{right}f{down}{right}") }

fn save_now(edit draft: Draft) {
  approved = Review.new(draft)
  save(edit draft, approved, helpers.paths())
}

fn both_files() -> (Text, Text) { (io.read_text("user.ini"), io.read_text("project.ini")) }

test "each edit is saved in its own file" {
  var draft = both_edited()
  save_now(edit draft)
  expect both_files() == (new_user, new_project) and draft.edit_count() == 0
}

test "if either file has changed, neither is saved until the next review" {
  var draft = both_edited()
  file = each(File.all)
  path = helpers.paths().of_file(file)
  io.append_lines(path, "# theirs\n")
  before = both_files()
  expect save_now(edit draft) fails :changed_on_disk(_)
  expect both_files() == before

  save_now(edit draft)
  expect io.read_text(path) == "{if file is :user { new_user } else { new_project }}# theirs\n"
}

test "a review isn't saved over other bytes, even if the draft has read them since" {
  var draft = draft_after(right)
  approved = Review.new(draft)
  io.append_lines("user.ini", "# theirs\n")
  _ = refresh(edit draft, helpers.paths())
  expect save(edit draft, approved, helpers.paths()) fails :failed(io.Error {
    reason: :changed,
    ..,
  })

  expect both_files() == ("{old_user}# theirs\n", old_project)
}

test "a full disk keeps the files and the edits" {
  var draft = both_edited()
  Fs.free_bytes = 0
  expect save_now(edit draft) fails :failed(io.Error { reason: :full, .. })
  expect both_files() == (old_user, old_project) and draft.edit_count() == 2
}

test "whichever step of a save fails, another save finishes the job" {
  var draft = both_edited()
  Fs.failing_changes = [each(0..20)]
  save_now(edit draft) catch _ {
    _ = refresh(edit draft, helpers.paths())
    save_now(edit draft)
  }

  expect both_files() == (new_user, new_project) and draft.edit_count() == 0
}

test "after a power cut each file is whole, and the user file is never ahead" {
  var draft = both_edited()
  Disk.power_loss_after = each(0..20)
  save_now(edit draft) catch _ {}
  Disk.restart(each(0..5))
  found = both_files()
  expect found == (old_user, old_project)
    or found == (old_user, new_project)
    or found == (new_user, new_project)
}

// Returns whether each save succeeded.
fn save_at_once(drafts: [Draft]) -> List<Bool> {
  tasks.map(drafts, original => {
    var draft = copy original
    save_now(edit draft) catch _ { return false }
    true
  })
}

test "on a sound disk, exactly one of two saves at once succeeds" {
  drafts: List<Draft> = [draft_after(right), draft_after(down + right)]
  var has_saved = List<Bool>()
  simulate(only: [], () => { has_saved = save_at_once(drafts) })
  expect has_saved[0] != has_saved[1]
  expect both_files().0 == if has_saved[0] { copy new_user } else { "{old_user}word_wrap = true\n" }
}

test "of two dialogs that save one file at once, only one succeeds" {
  drafts: List<Draft> = [draft_after(right), draft_after(down + right)]
  var has_saved = List<Bool>()
  simulate(() => { has_saved = save_at_once(drafts) })
  if has_saved[0] { expect Fs.files["user.ini"] == new_user }
  if has_saved[1] {
    expect Fs.files["user.ini"] == "{old_user}word_wrap = true\n"
  }
}
