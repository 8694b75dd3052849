// All of the settings, with the files that they were read from and the unsaved edits.
import ./description { Description }
import ./empty_headers
import ./field { Field, File }
import ./ini
import ./ini_entries { entries_of }
import ./patch { Edits, Patch }
import ./unknown { Unknown }

// A file's bytes, or none if it doesn't exist.
pub type Contents = List<u8>?

pub type Draft {
  pub fields: List<Field>,  // These are in the description's order.
  longest_key: Int,
  // The dialog copies its state at every key, so the files are shared.
  user: Frozen<Contents>,
  project: Frozen<Contents>,
}

// Neither file exists until it's loaded.
pub fn Draft.new(described: Description) -> Draft {
  fields = described.pages.flat_map(page => page.settings.map(setting => Field.new(setting)))
  longest_key = fields.map(each => each.setting.key.size).max() else 0
  Draft { fields, longest_key, user: Frozen.of(none), project: Frozen.of(none) }
}

// Takes in what a file holds now, and keeps the edits that it doesn't have yet.
pub fn Draft.load(edit self, file: File, take contents: Contents) {
  // Each field takes its own key's entry, and keeps what its edit was meant to replace.
  claim @fields.size == (old @fields).size and every index, each in @fields {
    before = (old @fields)[index]
    each.slot(file).saved.is_from(entries_of(@document(file)).get(before.setting.key))
      and (each.slot(file).pending is none or each.slot(file).seen == before.slot(file).seen)
  }

  // No edit is lost, in this file or the other.
  claim every index, each in @fields {
    before = (old @fields)[index]
    field.carries_edit_over(before.slot(file), each.slot(file))
      and field.differs_only_in(file, before, each)
  }

  claim @contents(file).value == old contents
  claim every other: File {
    other == file or @contents(other).value == (old self).contents(other).value
  }

  entries = entries_of(ini.parse(contents else [], @longest_key))
  for edit each in @fields { each.load(file, entries.get(each.setting.key)) }
  match file {
    :user => @user = Frozen.of(contents)
    :project => @project = Frozen.of(contents)
  }
}

pub fn Draft.contents(self, file: File) -> read Frozen<Contents> {
  match file {
    :user => @user
    :project => @project
  }
}

pub fn Draft.edit_count(self) -> Int { @fields.sum(each => each.edit_count()) }

pub fn Draft.hidden_edit_count(self) -> Size { @fields.count(each => each.has_hidden_edit()) }

// An edit to `fields[index]` that would overwrite what someone else wrote in this file.
pub data Conflict { index: Size, file: File }

pub spec fn Draft.has_conflict(self) -> Bool {
  any each in @fields { each.user.has_conflict() or each.project.has_conflict() }
}

pub fn Draft.first_conflict(self) -> Conflict? {
  claim (result is not none) == @has_conflict()
  claim if result is some(found) { @fields[found.index].slot(found.file).has_conflict() }

  for index, each in @fields {
    if each.user.has_conflict() { return Conflict { index, file: :user } }
    if each.project.has_conflict() { return Conflict { index, file: :project } }
  }

  none
}

// The patch accounts for every byte of the file, and keeps each line that isn't an edited
// setting's, apart from an emptied header and its blank line.
pub spec fn Draft.is_respected_by(self, planned: Patch, file: File) -> Bool {
  planned.byte_order_mark + ini.bytes_of(patch.old_lines(planned.changes))
      == (@contents(file).value else [])
    and every change in planned.changes {
      if change is :replaced(line, _) | :removed(line) and not empty_headers.is_litter(change) {
        line.key() is some(key) and any each in @fields {
          each.setting.key == key and each.slot(file).pending is not none
        }
      }
    }
    and empty_headers.are_removed(planned.changes)
}

pub fn Draft.patch(self, file: File) -> Patch {
  claim @is_respected_by(result, file)
  claim result.carries_out(@edits(file), @document(file))

  patch.plan(@document(file), @edits(file))
}

pub fn Draft.document(self, file: File) -> ini.Document {
  ini.parse(@contents(file).value else [], @longest_key)
}

// The user file's come first.
pub fn Draft.unknown_settings(self) -> List<Unknown> {
  keys = Set.of(@fields.map(each => copy each.setting.key))
  var found = List<Unknown>()
  for file in File.all { found.append(unknown.find(file, @document(file), keys)) }
  found
}

// A description can't have a key twice.
spec fn Draft.has_unique_keys(self) -> Bool {
  every a in 0..@fields.size {
    every b in 0..a { @fields[a].setting.key != @fields[b].setting.key }
  }
}

pub fn Draft.edits(self, file: File) -> Edits {
  claim if @has_unique_keys() {
    every each in @fields { result.get(each.setting.key) == each.slot(file).pending }
  }

  claim every key, wanted in result {
    any each in @fields {
      each.setting.key == key and each.slot(file).pending == wanted
    }
  }

  var edits: Edits = Map()
  for each in @fields {
    if each.slot(file).pending is some(wanted) { edits[each.setting.key] = wanted }
  }

  edits
}
