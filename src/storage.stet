// Reads and writes the two settings files.
import file_changes
import ./draft { Draft }
import ./field { File }

pub data Paths { user: Path, project: Path }

pub fn Paths.of_file(self, file: File) -> Path {
  match file {
    :user => @user
    :project => @project
  }
}

// Brings the draft up to date with the disk, and returns the files that had changed there.
pub fn refresh(edit draft: Draft, paths: Paths) -> List<File> {
  var changed = List<File>()
  for file in File.all {
    contents = file_changes.snapshot(paths.of_file(file)).bytes
    if contents == draft.contents(file) { continue }
    draft.load(file, contents)
    changed.push(file)
  }

  changed
}
