// Reads and writes the two settings files.
import file_changes
import io
import ./draft { Draft }
import ./field { File }
import ./review { Review }

pub data Paths { user: Path, project: Path }

pub fn Paths.of_file(self, file: File) -> Path {
  match file {
    :user => @user
    :project => @project
  }
}

// Brings the draft up to date with the disk, and returns the files that had changed there.
pub fn refresh(edit draft: Draft, paths: Paths) -> List<File> {
  var changed = List<File>()
  for file in File.all {
    contents = file_changes.snapshot(paths.of_file(file)).bytes
    if contents == draft.contents(file) { continue }
    draft.load(file, contents)
    changed.push(file)
  }

  changed
}

pub type SaveError = changed_on_disk(File) | failed(io.Error)

// Saves the review of this draft. After a failure, the draft still has each edit that isn't saved.
pub fn save(edit draft: Draft, approved: Review, paths: Paths) fails SaveError {
  claim before file_changes.Snapshot.replace_if_unchanged(_, path, bytes, _) {
    (identical(path, paths.user) and bytes == approved.user.patch.bytes())
      or (identical(path, paths.project) and bytes == approved.project.patch.bytes())
  }

  // A file with no edits is checked too, since a change to it may hide an edit to the other.
  changed = refresh(edit draft, paths) catch e { fail SaveError.failed(e) }
  if changed.first() is some(file) { fail SaveError.changed_on_disk(file) }

  // The project goes first. Otherwise a failure between the two could leave a saved user edit
  // hidden behind an override that was about to be removed.
  for file in [File.project, File.user] {
    if approved.of_file(file).rows.is_empty() { continue }
    bytes = approved.of_file(file).patch.bytes()
    snapshot = file_changes.Snapshot { bytes: draft.contents(file) }
    snapshot.replace_if_unchanged(paths.of_file(file), bytes) catch e { fail SaveError.failed(e) }
    draft.load(file, bytes)
  }
}
