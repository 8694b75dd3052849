// Edits generated lists that go over several lines, and compares the file with a model's.
import ./app { App }
import ./description
import ./helpers
import ./list_editor { ListEditor }
import ./reference { lines_of, value_of }

// There are so few that most lists repeat one.
type Word = a | b | c
type Words = List<Word> where it.size <= 2

data Line { first: Word, others: Words, has_comma: Bool, has_comment: Bool, follows_gap: Bool }
type Lines = List<Line> where 2 <= it.size <= 4

// A model of a list's lines, which knows the line that each item is on. Added items are on none.
data Model { lines: Lines, starts_empty: Bool }
type Items = List<(Word, Size?)>

fn Model.items(self) -> Items {
  var items: Items = []
  for index, line in @lines {
    if index == 0 and @starts_empty { continue }
    items.push((line.first, index))
    for word in line.others { items.push((word, index)) }
  }

  items
}

fn words_on(line: Size?, items: Items) -> List<Word> {
  items.filter(item => item.1 == line).map(item => item.0)
}

// The file with these items. An untouched line has quotes that the dialog wouldn't write.
fn Model.file(self, items: Items) -> Text {
  var file = "[files]\n"
  for index, line in @lines {
    words = words_on(index, items)
    is_untouched = words == words_on(index, @items())
    value = words
        .map(word => if is_untouched { "\"{word.name}\"" } else { copy word.name })
        .join(", ")
      + if line.has_comma and not words.is_empty() { "," } else { "" }
    comment = if line.has_comment { "# {index}" } else { "" }
    text = [value, comment].filter(part => not part.is_empty()).join(" ")
    if line.follows_gap { file.add("\n; gap\n") }
    if index == 0 {
      file.add("exclude = {text}".trim_end() + "\n")
    } else if not text.is_empty() {
      file.add("\t{" ".repeat(index)}{text}\n")
    }
  }

  for word in words_on(none, items) { file.add("\t {word.name}\n") }
  file + "\n# end\nautosave_ms = 0\n"
}

fn opened(model: Model) -> App {
  var app = App.new(description.parse(helpers.example))
  app.draft.load(:user, model.file(model.items()).into_bytes())
  app.open_page(2)
  app.activate()
  app
}

fn App.edit_list(edit self, change: fn(edit ListEditor)) {
  if edit @mode is :editing(:list(editor)) { change(edit editor) } else { panic("no list is open") }
}

// Accepts the list, and opens its editor again.
fn App.reopen(edit self) {
  :editing(:list(editor)) = copy @mode else panic("no list is open")
  @set(:list(editor.items))
  @activate()
}

fn ListEditor.enter(edit self, word: Word) {
  if edit @typing is some(typing) { typing.text = word.name }
  @finish_typing()
}

type Step = add(Word) | change(at: u8, Word) | delete(at: u8) | reopen

test "adding, changing and deleting items touches only their own lines" (
  model: Model,
  steps: List<Step>,
) {
  var app = opened(model), items = model.items()
  for step in steps + [Step.reopen] {
    match step {
      :add(word) => {
        app.edit_list((edit editor) => {
          editor.start_adding()
          editor.enter(word)
        })

        items.push((word, none))
      }
      :change(_, _) | :delete(_) if items.is_empty() => {}
      :change(at, word) => {
        index = at % items.size
        app.edit_list((edit editor) => {
          editor.selected = index
          editor.start_changing()
          editor.enter(word)
        })

        items[index].0 = word
      }
      :delete(at) => {
        index = at % items.size
        app.edit_list((edit editor) => {
          editor.selected = index
          editor.delete()
        })

        _ = items.remove(index)
      }
      :reopen => {
        app.reopen()

        // Going back to what the file has is no edit.
        if items.map(item => item.0) == model.items().map(item => item.0) { items = model.items() }
      }
    }
  }

  expect app.draft.patch(:user).bytes() == model.file(items).bytes
}

test "moving items keeps a list on its lines, with its comments" (
  model: Model,
  moves: List<(u8, Bool)>,
) {
  var app = opened(model)
  for (at, is_up) in moves {
    app.edit_list((edit editor) => {
      editor.selected = at % editor.items.size
      editor.move_item(if is_up { -1 } else { 1 })
    })
  }

  app.reopen()
  (before, after) = (model.file(model.items()), app.draft.patch(:user).bytes())
  expect value_of(after, app.selected().setting) == app.target_value()
  expect lines_of(after).map(line => line.comment) == lines_of(before).map(line => line.comment)
}
