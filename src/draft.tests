// Makes generated edits to generated files, and reads back what would be saved.
import ./helpers
import ./reference
import ./samples { Break, Item }

table Key | text: Str {
  top     | "a"
  first   | "s.a"
  second  | "s.b"
  nested  | "t.u.a"
}

// None of the comments is in any other piece.
table Piece      | text: Str                | comment: Str {
  blank          | ""                       | ""
  commented_out  | "# a = old"              | "# a = old"
  stray          | "what is this"           | ""
  unknown        | "zz   =  1 ; unknown"    | "; unknown"
  section        | "[s]"                    | ""
  nested_section | " [ t.u ] # nested"      | "# nested"
  damaged_header | "[s"                     | ""
  plain          | "a = x, y"               | ""
  tight          | "\tb=x"                  | ""
  dotted         | "s.a = z  "              | ""
  empty          | "a ="                    | ""
  only_comment   | "b = ; nothing yet"      | "; nothing yet"
  quoted         | `a  =  "x # y"   # why`  | "# why"
  invalid        | `b = "open # unfinished` | "# unfinished"
}

data Sample { lines: List<(Piece, Break)>, last_line: Piece }

fn Sample.text(self) -> Text {
  @lines.map(((piece, end)) => piece.text + end.text).join("") + @last_line.text
}

// Each piece with its break. A CR, nothing and then an LF are one break, and not two lines.
fn Sample.real_lines(self) -> List<(Piece, Text)> {
  var lines = List<(Piece, Text)>()
  for (piece, end) in @lines {
    if piece is :blank and end is :unix and lines.last() is some((_, "\r")) {
      lines[lines.size - 1].1.add("\n")
    } else {
      lines.push((piece, copy end.text))
    }
  }

  lines.push((@last_line, ""))
  lines
}

type Action = set(List<Item>) | reset | undo
data Step { file: File, key: Key, action: Action }

fn draft_of(user: [u8], project: [u8]) -> Draft {
  helpers.draft_of_lists(Key.all.map(key => key.text), user, project)
}

fn edited(user: Sample, project: Sample, steps: [Step]) -> Draft {
  var draft = draft_of(user.text(), project.text())
  for step in steps {
    edit target = draft.fields[Int(step.key)]
    match step.action {
      :set(items) => target.set(step.file, helpers.new_value(:list(items.map(item => "{item}"))))
      :reset => target.reset(step.file)
      :undo => target.undo(step.file)
    }
  }

  draft
}

test "each layer reads back as the dialog showed it" (
  user: Sample,
  project: Sample,
  steps: List<Step>,
) {
  draft = edited(user, project, steps)
  reopened = draft_of(draft.patch(:user).bytes(), draft.patch(:project).bytes())
  for index, shown in draft.fields {
    for file in File.all {
      slot = reopened.fields[index].slot(file)
      expect slot.value() == shown.slot(file).value()
      expect reference.value_of(draft.patch(file).bytes(), shown.setting) == slot.value()
      if shown.slot(file).pending == :reset { expect slot.saved is :absent }
    }
  }
}

test "no edit is left once the files have them" (user: Sample, project: Sample, steps: List<Step>) {
  var draft = edited(user, project, steps)
  for file in File.all { draft.load(file, draft.patch(file).bytes()) }
  expect draft.edit_count() == 0
}

// A model that knows the pieces, and not the parser: returns each line that no step names, with its
// break, and the comment of each of the others. It leaves out a header that the steps may empty.
fn untouched_parts(sample: Sample, steps: [Step]) -> List<Text> {
  var parts = List<Text>(), prefix = "", key = "", takes_indented = false
  var headers = List<Size>()
  lines = sample.real_lines()
  for index, (piece, end) in lines {
    is_skipped = piece is :blank | :commented_out
    is_indented = piece is :nested_section | :tight
    if not is_skipped and not (is_indented and takes_indented) {
      if piece is :section { prefix = "s." }
      if piece is :nested_section { prefix = "t.u." }
      if piece is :damaged_header { prefix = "?" }
      if piece is :section | :nested_section | :damaged_header { headers.push(index) }
      key = prefix + piece.text.cut('=').0.trim()
      takes_indented = piece.text.has('=') and not is_indented
    }

    is_named = not is_skipped and steps.any(step => step.file is :user and step.key.text == key)
    parts.push(if is_named { copy piece.comment } else { piece.text + end })
  }

  for index, header in headers {
    end = headers.get(index + 1) else lines.size
    if lines[header].0 is :section
        and lines[header + 1..end].any(((piece, _)) => piece is not :blank)
        and parts[header + 1..end].all(part => part.is_blank()) {
      parts[header] = ""
      if header > 0 and lines[header - 1].0 is :blank { parts[header - 1] = "" }
    }
  }

  parts
}

test "other lines and all comments are saved, in order" (sample: Sample, steps: List<Step>) {
  saved = edited(sample, sample, steps).patch(:user).bytes()
  var at = 0
  for part in untouched_parts(sample, steps) {
    offset = saved[at..].find_bytes(part) else panic("{part} was lost")
    at += offset + part.size
  }
}
