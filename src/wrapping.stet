// Fits a value into a few rows of the screen.
import unicode
import extra/tui
import ./display { escaped, value_text }
import ./values { Value }

// A list that doesn't fit ends with a count of the items that aren't shown whole.
pub fn rows_of(value: Value, columns: Size, max_rows: Size) -> List<Text> {
  require columns > 0 and max_rows > 0

  if value is :list(items) and not items.is_empty() { return list_rows(items, columns, max_rows) }
  cut_short(value_text(value), "", columns, max_rows)
}

fn list_rows(items: [Text], columns: Size, max_rows: Size) -> List<Text> {
  // A list may be very long, so only the items that there could be room for are tried.
  var words = List<Text>(), width = 0
  for item in items {
    if width > columns * max_rows { break }
    word = escaped(values.spell_word(item))
    width += unicode.display_width(word) + ",".size
    words.push(word)
  }

  for count in reverse 1..=words.size {
    is_all = count == items.size
    var rows = wrap(words[..count].join(", ") + (if is_all { "" } else { "," }), columns)
    if not is_all {
      add_whole(edit rows, "… {(items.size - count).with_noun("more item", "more items")}", columns)
    }

    if rows.size <= max_rows { return rows }
  }

  ending = " {items.size.with_noun("item doesn't", "items don't")} fit"
  cut_short(words.join(", "), ending, columns, max_rows)
}

// Adds the text to the last row, or else on a row of its own.
fn add_whole(edit rows: List<Text>, text: Str, columns: Size) {
  joined = "{rows[rows.size - 1]} {text}"
  if unicode.display_width(joined) <= columns {
    rows[rows.size - 1] = joined
  } else {
    rows.push(text)
  }
}

// As much of the text as leaves room for `ending`.
fn cut_short(text: Str, ending: Str, columns: Size, max_rows: Size) -> List<Text> {
  var rows = wrap(text, columns)
  last = min(rows.size, max_rows) - 1
  rows[last] = unicode.truncate(rows[last..].join(" "), columns - ending.size) + ending
  rows.truncate(max_rows)
  rows
}

fn wrap(text: Str, columns: Size) -> List<Text> {
  tui.wrap([tui.Run { text: text.replace("\t", " ") }], columns)
    .map(row => copy row.map(run => run.text).join("").trim_end())
}
