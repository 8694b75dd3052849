// One setting across the three layers, with the edits to it that aren't saved yet.
import ./description { Setting }
import ./ini_entries { Entry }
import ./patch { Edit, NewValue }
import ./value_lines { ValueLines }
import ./values { Value }

pub type Layer = default | user | project

// The layers that can be edited.
pub table File | layer: Layer {
  user         | :user
  project      | :project
}

// What a file says about a setting.
pub type Saved = absent | valid(Entry, Value) | invalid(Entry)

pub spec fn Saved.is_from(self, found: Entry?) -> Bool {
  match self {
    :absent => found is none
    :valid(entry, _) | :invalid(entry) => found is some(read_entry) and entry == read_entry
  }
}

// Each value that the file gives the setting, as it's written. That's all that a save can
// overwrite, since it keeps their comments.
pub fn Saved.texts(self) -> List<ValueLines> {
  match self {
    :absent => []
    :valid(entry, _) | :invalid(entry) => entry.earlier + [entry.lines]
  }
}

pub data Slot {
  saved: Saved = :absent,
  pending: Edit? = none,
  seen: Saved = :absent,  // While there's an edit, this is what the user meant it to replace.
}

// Whether saving the edit would overwrite something that someone else wrote.
pub fn Slot.has_conflict(self) -> Bool {
  // With no conflict, no line for the setting has come, gone or changed its value.
  claim if @pending is not none and not result {
    match @saved {
      :absent => @seen is :absent
      :valid(now, _) | :invalid(now) => @seen is :valid(was, _) | :invalid(was)
        and was.lines == now.lines
        and was.earlier == now.earlier
    }
  }

  @pending is not none and @seen.texts() != @saved.texts()
}

// The value that the file will give once it's saved.
pub fn Slot.value(self) -> Value? {
  claim if @pending is some(:set(new)) { result == new.value() }
  claim if @pending is some(:reset) { result is none }
  claim if @pending is none {
    if @saved is :valid(_, value) { result == value } else { result is none }
  }

  match (@pending, @saved) {
    (some(:set(new)), _) => new.value()
    (none, :valid(_, value)) => value
    else => none
  }
}

// The file's invalid value, which doesn't count once there's an edit to replace it.
pub fn Slot.invalid_entry(self) -> read Entry? {
  if @pending is none and @saved is :invalid(entry) { entry } else { none }
}

// Asking for what the file already has is no edit, so that line keeps its own spelling.
fn Slot.request(edit self, wanted: Edit) {
  // The screen shows an edit in place of the file's value, so a second edit has seen nothing new.
  if @pending is none { @seen = @saved }

  is_already_so = match wanted {
    :set(new) => @saved is :valid(_, held) and held == new.value()
    :reset => @saved is :absent
  }

  @pending = if is_already_so { none } else { wanted }
}

pub type Field {
  pub readonly setting: Setting,
  pub readonly user: Slot = Slot {},
  pub readonly project: Slot = Slot {},
}

pub data Resolved { value: Value, source: Layer }

pub fn Field.new(take setting: Setting) -> Field { Field { setting } }

pub fn Field.slot(self, file: File) -> read Slot {
  claim result == if file is :user { @user } else { @project }

  match file {
    :user => @user
    :project => @project
  }
}

// The value that the application will use.
pub fn Field.effective(self) -> Resolved {
  claim match result.source {
    :project => @project.value() == result.value
    :user => @project.value() is none and @user.value() == result.value
    :default =>
      @project.value() is none and @user.value() is none and result.value == @setting.default
  }

  @seen_from(:project)
}

// The value that the application uses until the edits are saved.
pub fn Field.effective_on_disk(self) -> Resolved {
  claim match result.source {
    :project => @project.saved is :valid(_, value) and result.value == value
    :user => @project.saved is not :valid(_, _)
      and @user.saved is :valid(_, value)
      and result.value == value
    :default => @project.saved is not :valid(_, _)
      and @user.saved is not :valid(_, _)
      and result.value == @setting.default
  }

  var unedited = copy self
  for file in File.all { unedited.undo(file) }
  unedited.effective()
}

// The value that this file has or inherits, whatever is above it.
pub fn Field.seen_from(self, file: File) -> Resolved {
  value = @slot(file).value() else return @inherited_by(file)
  Resolved { value, source: file.layer }
}

pub fn Field.inherited_by(self, file: File) -> Resolved {
  claim result.source is not :project
  claim (result.source is :user) == (file is :project and @user.value() is not none)
  claim if result.source is :user {
    @user.value() == result.value
  } else {
    result.value == @setting.default
  }

  if file is :project and @user.value() is some(value) { return Resolved { value, source: :user } }
  Resolved { value: @setting.default, source: :default }
}

// Whether a higher layer hides whatever this file says.
pub fn Field.is_hidden_in(self, file: File) -> Bool {
  file is :user and @project.value() is not none
}

pub fn Field.has_hidden_edit(self) -> Bool {
  // With no warning, each value that was set is the one in effect, and comes from its own file.
  claim every file: File {
    if not result and @slot(file).pending is some(:set(new)) {
      @effective() == Resolved { value: new.value(), source: file.layer }
    }
  }

  claim result == (@user.pending is not none and @effective().source is :project)

  @user.pending is not none and @is_hidden_in(:user)
}

pub fn Field.has_invalid_value(self) -> Bool {
  File.all.any(file => @slot(file).invalid_entry() is not none)
}

pub fn Field.edit_count(self) -> Size { File.all.count(file => @slot(file).pending is not none) }

pub spec fn differs_only_in(file: File, before: Field, after: Field) -> Bool {
  before.setting == after.setting
    and every other: File { other == file or before.slot(other) == after.slot(other) }
}

// An edit has a conflict only if it goes on from an edit that had one, and then it keeps it.
spec fn inherits_conflict(before: Slot, after: Slot) -> Bool {
  after.saved == before.saved
    and after.has_conflict() == (before.has_conflict() and after.pending is not none)
}

pub fn Field.set(edit self, file: File, new: NewValue) {
  claim inherits_conflict((old self).slot(file), @slot(file))
  claim @seen_from(file) == Resolved { value: new.value(), source: file.layer }
  claim differs_only_in(file, old self, self)

  @edit_slot(file, (edit slot) => slot.request(:set(new)))
}

pub fn Field.reset(edit self, file: File) {
  claim inherits_conflict((old self).slot(file), @slot(file))
  claim @slot(file).value() is none
  claim @seen_from(file) == (old self).inherited_by(file)
  claim @slot(file).pending == :reset or @slot(file).saved is :absent
  claim differs_only_in(file, old self, self)

  @edit_slot(file, (edit slot) => slot.request(:reset))
}

// Goes back to what the file has.
pub fn Field.undo(edit self, file: File) { @edit_slot(file, (edit slot) => slot.pending = none) }

// Settles a conflict in favor of the edit.
pub fn Field.keep_edit(edit self, file: File) {
  claim not @slot(file).has_conflict()
  claim @slot(file).pending == (old self).slot(file).pending
  claim differs_only_in(file, old self, self)

  @edit_slot(file, (edit slot) => slot.seen = slot.saved)
}

// An edit stays, unless the file has caught up with it. If it stays, it has a conflict exactly if
// the file no longer has what it was to replace.
pub spec fn carries_edit_over(before: Slot, after: Slot) -> Bool {
  wanted = before.pending else return after.pending is none
  if after.pending is none {
    return match wanted {
      :set(new) => after.saved is :valid(_, held) and held == new.value()
      :reset => after.saved is :absent
    }
  }

  after.pending == wanted and after.has_conflict() == (after.saved.texts() != before.seen.texts())
}

// Takes in what the file says now.
pub fn Field.load(edit self, file: File, entry: Entry?) {
  claim @slot(file).saved.is_from(entry)
  claim carries_edit_over((old self).slot(file), @slot(file))
  claim differs_only_in(file, old self, self)

  saved = judge(entry, @setting.kind)
  @edit_slot(file, (edit slot) => {
    slot.saved = saved
    if copy slot.pending is some(wanted) { slot.request(wanted) }
  })
}

fn judge(found: Entry?, kind: values.Kind) -> Saved {
  entry = found else return :absent
  value = kind.parse_lines(entry.lines.list()) else return :invalid(entry)
  :valid(entry, value)
}

fn Field.edit_slot(edit self, file: File, change: fn(edit Slot)) {
  match file {
    :user => change(edit @user)
    :project => change(edit @project)
  }
}
