// Reads and writes the two settings files.
import file_changes { Snapshot }
import io
import ./draft { Contents, Draft }
import ./field { File }
import ./merge_markers
import ./review { FileReview, Review }

pub data Paths { user: Path, project: Path }

pub fn Paths.of_file(self, file: File) -> Path {
  match file {
    :user => @user
    :project => @project
  }
}

// A file that would hang a read, or that a save would spoil.
pub data Refusal { path: Text, flaw: Flaw }

pub type Flaw = pipe | utf16 | merge(line_number: Size)

pub fn Flaw.message(self) -> LogLine {
  match self {
    :pipe => "it's a named pipe"
    :utf16 => "it's UTF-16, and has to be saved as UTF-8"
    :merge(line_number) => "it has an unfinished merge at line {line_number}"
  }
}

pub fn refuse_pipe(path: Path) {
  if io.stat(path)?.kind == :pipe { fail Refusal { path: path.display(), flaw: :pipe } }
}

fn contents_of(path: Path) -> Contents {
  refuse_pipe(path)
  contents = file_changes.snapshot(path).bytes
  if has_utf16_mark(contents else []) { fail Refusal { path: path.display(), flaw: :utf16 } }
  if merge_markers.first_line(contents else []) is some(line_number) {
    fail Refusal { path: path.display(), flaw: :merge(line_number) }
  }

  contents
}

fn has_utf16_mark(bytes: [u8]) -> Bool { bytes is [0xff, 0xfe, ..] | [0xfe, 0xff, ..] }

// Brings the draft up to date with the disk, and returns the files that had changed there.
pub fn refresh(edit draft: Draft, paths: Paths) -> List<File> {
  var changed = List<File>()
  for file in File.all {
    contents = contents_of(paths.of_file(file))
    if contents == draft.contents(file).value { continue }
    draft.load(file, contents)
    changed.push(file)
  }

  changed
}

pub type SaveError =
  | changed_on_disk(File)
  | refused(Refusal)
  | would_be_refused(File)
  | failed(io.Error)
  | failed_after_project(io.Error)  // The project file has been written.

// Saves the review of this draft. After a failure, the draft still has each edit that isn't saved.
pub fn save(edit draft: Draft, approved: Review, paths: Paths) fails SaveError {
  // It writes only the reviewed bytes, and only over the bytes that the review was made from.
  claim never uses files except [files.read, Snapshot.replace_if_unchanged]
  claim before Snapshot.replace_if_unchanged(seen, path, bytes, _) {
    (identical(path, paths.user) and is_write_of(approved.user, seen, bytes))
      or (identical(path, paths.project) and is_write_of(approved.project, seen, bytes))
  }

  // It succeeds only once each file that has a change has been written.
  claim if succeeds and approved.user.has_change() {
    any Snapshot.replace_if_unchanged(_, path, bytes, _) returned _ {
      identical(path, paths.user) and bytes == approved.user.patch.bytes()
    }
  }

  claim if succeeds and approved.project.has_change() {
    any Snapshot.replace_if_unchanged(_, path, bytes, _) returned _ {
      identical(path, paths.project) and bytes == approved.project.patch.bytes()
    }
  }

  // If it fails after a write that succeeded, it says that the project file was written.
  claim if fails and Snapshot.replace_if_unchanged returned _ {
    fails SaveError.failed_after_project(_)
  }

  check_unchanged(edit draft, paths)
  check_readable(approved)

  // The project goes first. Otherwise a failure between the two could leave a saved user edit
  // hidden behind an override that was about to be removed.
  save_project(edit draft, approved, paths.project)
  save_user(edit draft, approved, paths.user)
}

spec fn is_write_of(approved: FileReview, seen: Snapshot, bytes: [u8]) -> Bool {
  seen.bytes == approved.original.value and bytes == approved.patch.bytes()
}

// A file with no edits is checked too, since a change to it may hide an edit to the other.
fn check_unchanged(edit draft: Draft, paths: Paths) {
  changed = refresh(edit draft, paths) catch e {
    match e {
      Refusal(refusal) => fail SaveError.refused(refusal)
      io.Error(cause) => fail SaveError.failed(cause)
    }
  }

  if changed.first() is some(file) { fail SaveError.changed_on_disk(file) }
}

// Removing a file's first line can bring a stray mark to the top.
fn check_readable(approved: Review) {
  for file in File.all {
    if has_utf16_mark(approved.of_file(file).patch.bytes()) {
      fail SaveError.would_be_refused(file)
    }
  }
}

fn save_project(edit draft: Draft, approved: Review, path: Path) {
  save_file(edit draft, :project, approved.project, path) catch cause {
    if not was_replaced(path, approved.project, cause) { fail SaveError.failed(cause) }
    draft.load(:project, approved.project.patch.bytes())
    fail SaveError.failed_after_project(cause)
  }
}

// A file's save can still fail once it has been replaced, as when its folder can't be synced.
fn was_replaced(path: Path, approved: FileReview, cause: io.Error) -> Bool {
  found = contents_of(path) catch _ { return false }
  cause.reason is not :changed and found == approved.patch.bytes()
}

fn save_user(edit draft: Draft, approved: Review, path: Path) {
  save_file(edit draft, :user, approved.user, path) catch cause {
    if approved.project.rows.is_empty() { fail SaveError.failed(cause) }
    fail SaveError.failed_after_project(cause)
  }
}

// Others have to be able to read a project's file. The umask still applies.
const new_file_mode = 0o666

fn save_file(edit draft: Draft, file: File, approved: FileReview, path: Path) {
  if approved.rows.is_empty() { return }
  bytes = approved.patch.bytes()
  snapshot = Snapshot { bytes: approved.original.value }
  snapshot.replace_if_unchanged(path, bytes, mode: new_file_mode)
  draft.load(file, bytes)
}
