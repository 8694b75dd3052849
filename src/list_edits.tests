// Edits generated lists that go over several lines, and compares the file with a model's.
import ./app { App }
import ./helpers
import ./list_editor { ListEditor }
import ./reference { comments_of, lines_of, value_of }

// There are so few that most lists repeat one.
type Word = a | b | c
type Words = List<Word> where it.size <= 2

data Line { first: Word, others: Words, has_comma: Bool, has_comment: Bool, follows_gap: Bool }
type Lines = List<Line> where 2 <= it.size <= 4

// A model of a list's lines, which knows the line that each item is on. Added items are on none.
data Model { lines: Lines, starts_empty: Bool }
type Items = List<(Word, Size?)>

fn Model.items(self) -> Items {
  var items: Items = []
  for index, line in @lines {
    if index == 0 and @starts_empty { continue }
    items.push((line.first, index))
    for word in line.others { items.push((word, index)) }
  }

  items
}

fn words_on(line: Size?, items: Items) -> List<Word> {
  items.filter(item => item.1 == line).map(item => item.0)
}

// Each line has another space before its comment.
fn comment_on(line: Size) -> Text { "{" ".repeat(line + 1)}# {line}" }

// The file with these items. An untouched line has quotes that the dialog wouldn't write.
fn Model.file(self, items: Items) -> Text {
  var file = "[files]\n"
  for index, line in @lines {
    words = words_on(index, items)
    is_untouched = words == words_on(index, @items())
    value = words
        .map(word => if is_untouched { "\"{word.name}\"" } else { copy word.name })
        .join(", ")
      + if line.has_comma and not words.is_empty() { "," } else { "" }
    text = copy (value + if line.has_comment { comment_on(index) } else { "" }).trim_start()
    if line.follows_gap { file.add("\n; gap\n") }
    if index == 0 {
      file.add("exclude = {text}".trim_end() + "\n")
    } else if not text.is_empty() {
      file.add("\t{" ".repeat(index)}{text}\n")
    }
  }

  for word in words_on(none, items) { file.add("\t {word.name}\n") }
  file + "\n# end\nautosave_ms = 0\n"
}

fn opened(model: Model) -> App {
  var app = helpers.example_app(model.file(model.items()))
  app.open_page(2)
  app.activate()
  app
}

fn App.edit_list(edit self, change: fn(edit ListEditor)) {
  if edit @mode is :editing(:list(editor)) { change(edit editor) } else { panic("no list is open") }
}

// Accepts the list, and opens its editor again.
fn App.reopen(edit self) {
  :editing(:list(editor)) = copy @mode else panic("no list is open")
  @set(:list(editor.items, editor.history))
  @activate()
}

fn ListEditor.enter(edit self, word: Word) {
  if edit @typing is some(typing) { typing.text = word.name }
  @finish_typing()
}

// The key that moves an item is pressed this many times.
type Presses = Int where 1 <= it <= 4
data Move { at: u8, is_up: Bool, presses: Presses }

type Step = add(Word) | change(at: u8, Word) | delete(at: u8) | move(Move) | reopen
type StepInPlace = Step where it is not :move(_)

// Takes the step in the dialog, and in the model's items.
fn App.take_step(edit self, step: Step, model: Model, edit items: Items) {
  match step {
    :add(word) => {
      @edit_list((edit editor) => {
        editor.start_adding()
        editor.enter(word)
      })

      items.push((word, none))
    }
    :change(_, _) | :delete(_) | :move(_) if items.is_empty() => {}
    :change(at, word) => {
      index = at % items.size
      @edit_list((edit editor) => {
        editor.selected = index
        editor.start_changing()
        editor.enter(word)
      })

      items[index].0 = word
    }
    :delete(at) => {
      index = at % items.size
      @edit_list((edit editor) => {
        editor.selected = index
        editor.delete()
      })

      _ = items.remove(index)
    }
    :move(move) => {
      var index = move.at % items.size
      offset = if move.is_up { -1 } else { 1 }
      @edit_list((edit editor) => editor.selected = index)
      for _ in 0..move.presses {
        @edit_list((edit editor) => editor.move_item(offset))
        if 0 <= index + offset < items.size {
          items.swap(index, index + offset)
          index += offset
        }
      }
    }
    :reopen => {
      @reopen()

      // Going back to what the file has is no edit.
      if items.map(item => item.0) == model.items().map(item => item.0) { items = model.items() }
    }
  }
}

// Returns the model's items, once the list has been accepted.
fn App.take_steps(edit self, steps: [Step], model: Model) -> Items {
  var items = model.items()
  for step in steps + [Step.reopen] { @take_step(step, model, edit items) }
  items
}

test "adding, changing and deleting items touches only their own lines" (
  model: Model,
  steps: List<StepInPlace>,
) {
  var app = opened(model)
  items = app.take_steps(steps, model)
  expect app.draft.patch(:user).bytes() == model.file(items).bytes
}

test "moving items that have no comments of their own keeps a list on its lines" (
  drawn: Model,
  moves: List<Move>,
) {
  var model = copy drawn
  for edit line in model.lines {
    line.has_comment = line.has_comment and not line.others.is_empty()
  }

  var app = opened(model)
  _ = app.take_steps(moves.map(move => Step.move(move)), model)
  (before, after) = (model.file(model.items()), app.draft.patch(:user).bytes())
  expect value_of(after, app.selected().setting) == app.target_value()
  expect lines_of(after).map(line => line.comment) == lines_of(before).map(line => line.comment)
}

// The comment that belongs to an item from this line, with the space before it.
fn Model.own_comment(self, line: Size?) -> Text? {
  index = try line
  if @lines[index].has_comment and @lines[index].others.is_empty() {
    comment_on(index)
  } else {
    none
  }
}

// The saved line that each of the list's items is on.
fn lines_by_item(file: [u8]) -> List<reference.Line> {
  lines_of(file).filter(line => line.key == "files.exclude").flat_map(line => {
    line.value.split(',').filter(word => not word.is_empty()).map(_ => copy line)
  })
}

fn has_to_itself(line: reference.Line, comment: Str) -> Bool {
  not line.value.trim_chars(",").has(',') and line.content.ends_with(concat([line.value, comment]))
}

test "after any edits, an item has its own comment and its line to itself, and no other's" (
  model: Model,
  steps: List<Step>,
) {
  var app = opened(model)
  items = app.take_steps(steps, model)
  after = app.draft.patch(:user).bytes()
  expect value_of(after, app.selected().setting) == :list(items.map(item => copy item.0.name))
  expect comments_of(after).sorted() == comments_of(model.file(model.items())).sorted()

  owned = model.items().filter_map(item => model.own_comment(item.1))
  for index, line in lines_by_item(after) {
    match model.own_comment(items[index].1) {
      some(comment) => expect has_to_itself(line, comment)
      none => expect not owned.any(comment => comment.trim() == line.comment)
    }
  }
}

test "an item has its own comment after I keep my edits over someone else's, too" (
  model: Model,
  steps: List<Step>,
  adds_first: Bool,
) {
  var app = opened(model)
  items = app.take_steps(steps, model)
  if app.draft.edit_count() == 0 { return }
  before = model.file(model.items())
  theirs = if adds_first {
    before.replace("exclude =", "exclude = theirs\n ")
  } else {
    before.replace("\n# end", " theirs\n# end")
  }

  app.draft.load(:user, copy theirs.bytes)
  after = app.draft.patch(:user).bytes()
  expect value_of(after, app.selected().setting) == :list(items.map(item => copy item.0.name))
  expect comments_of(after).sorted() == comments_of(theirs).sorted()

  // An item that I changed may be matched by its new text.
  for index, line in lines_by_item(after) {
    comment = model.own_comment(items[index].1) else continue
    if model.items().has(items[index]) { expect has_to_itself(line, comment) }
  }
}

test "moving items that have a line each leaves every other line where it is" (
  drawn: Model,
  moves: List<Move>,
) {
  var model = copy drawn
  for edit line in model.lines { line.others = [] }
  var app = opened(model)
  _ = app.take_steps(moves.map(move => Step.move(move)), model)
  (before, after) = (lines_of(model.file(model.items())), lines_of(app.draft.patch(:user).bytes()))
  expect after.size == before.size
  for index, line in before {
    if line.value.is_empty() or line.key != "files.exclude" { expect after[index] == line }
  }
}
