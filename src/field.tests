fn number(units: Int) -> Value { :number(units, 0) }

fn entry(text: Str?) -> Entry? {
  Entry { line_number: 1, lines: ValueLines((try text).bytes) }
}

// A number from 1 to 9 whose default is 1, with these texts in the two files.
fn field_with(user: Str?, project: Str?) -> Field {
  kind = values.Kind.number(values.Range { low: 1, high: 9 })
  var field = Field.new(Setting { key: "a", label: "A", help: "", kind, default: number(1) })
  field.load(:user, entry(user))
  field.load(:project, entry(project))
  field
}

fn Field.shown(self) -> Text {
  "{@effective().value.spelling()} from {@effective().source.name}"
}

test "later layers override earlier ones" {
  expect field_with(none, none).shown() == "1 from default"
  expect field_with("2", none).shown() == "2 from user"
  expect field_with("2", "3").shown() == "3 from project"
  expect field_with("1", "1").shown() == "1 from project"
}

test "an invalid value overrides nothing, and can be reset" {
  var field = field_with("2", "99")
  expect field.shown() == "2 from user" and field.project.saved is :invalid(_)
  field.reset(:project)
  expect field.project.pending == :reset
}

test "each reset reveals the layer below" {
  var field = field_with("2", "3")
  field.reset(:project)
  expect field.shown() == "2 from user"
  field.reset(:user)
  expect field.shown() == "1 from default" and field.edit_count() == 2
  field.undo(:project)
  expect field.shown() == "3 from project" and field.has_hidden_edit()
}

test "going back to what the file has leaves no edit" {
  var field = field_with("+02", none)
  for file in File.all { field.set(file, :single(number(5))) }
  field.set(:user, :single(number(2)))
  field.reset(:project)
  expect field.edit_count() == 0
}

test "an edit is hidden even by an equal value, until that's reset" {
  var field = field_with(none, "3")
  field.set(:user, :single(number(each(2, 3))))
  expect field.has_hidden_edit()
  field.reset(:project)
  expect not field.has_hidden_edit()
}

test "an edit is hidden by a later edit to the project" {
  var field = field_with(none, none)
  field.set(:user, :single(number(2)))
  field.set(:project, :single(number(3)))
  expect field.has_hidden_edit()
}

test "an edit lasts until the file has it" {
  var field = field_with("2", none)
  field.set(:user, :single(number(5)))
  field.load(:user, entry("4"))
  expect field.shown() == "5 from user" and field.edit_count() == 1
  field.load(:user, entry("5"))
  expect field.shown() == "5 from user" and field.edit_count() == 0
}

test "an edit has a conflict once someone else changes, adds or removes its line" {
  (before, after) = each(("2", "3"), ("2", "+2"), ("2", "wide"), ("2", ""), ("", "3"))
  var field = field_with(if before.is_empty() { none } else { before }, none)
  field.set(:user, :single(number(5)))
  expect not field.user.has_conflict()
  field.load(:user, entry(if after.is_empty() { none } else { after }))
  expect field.user.has_conflict() and not field.project.has_conflict()
}

test "a line that only moves is no conflict, but a new one above it is" {
  var field = field_with("2", none)
  field.reset(:user)
  field.load(:user, Entry { line_number: 7, lines: ValueLines("2") })
  expect not field.user.has_conflict()
  field.load(:user, Entry { line_number: 7, lines: ValueLines("2"), earlier: [ValueLines("3")] })
  expect field.user.has_conflict()
}

test "a conflict outlasts more edits and loads, until the edit is kept" {
  var field = field_with("2", none)
  field.set(:user, :single(number(5)))
  field.load(:user, entry("3"))
  field.load(:user, entry("3"))
  field.set(:user, :single(number(6)))
  field.reset(:user)
  expect field.user.has_conflict()
  field.keep_edit(:user)
  expect not field.user.has_conflict() and field.user.pending == :reset
  field.load(:user, entry("4"))
  expect field.user.has_conflict()
}

test "a conflict ends if the file goes back, or agrees with the edit" {
  var field = field_with("2", none)
  field.set(:user, :single(number(5)))
  field.load(:user, entry("3"))
  field.load(:user, entry(each("2", "5")))
  expect not field.user.has_conflict() and field.shown() == "5 from user"
}
