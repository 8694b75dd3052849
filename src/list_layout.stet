// Decides which line each item goes on, when a list that has several lines is edited.
import diff
import ./ini { Line }
import ./placement { NewLine }
import ./values { Value }

// The list that an edit began with, and the places in it that haven't been deleted. The edited
// list's first items stand in those places, and the rest were added. The two lists alone can't tell
// which of two equal items went, or a changed item from a new one.
pub data History { original: List<Text> = [], places: List<Size> = [] }

pub fn History.new(items: [Text]) -> History {
  History { original: copy items, places: List.filled_by(items.size, place => place) }
}

// What becomes of a line: its new value, or none if that's untouched, and the new lines below it.
pub data Row { value: Text?, below: List<NewLine> }

// Returns a Row for each of the list's lines, which are its entry and then its continuations.
pub fn lay_out(key: Str, lines: [Line], items: [Text], history: History) -> List<Row> {
  claim result.size == lines.size
  claim every row in result {
    every line in row.below { line.role is :continuation(own) and own == key }
  }

  before = lines.map(line => items_on(line))
  var line_of_place = List<Size>()
  for index, held in before { line_of_place.grow_by(held.size, index) }
  places = places_of(items, before.flat_map(held => held), history)
  homes = places.map(place => place.map(known => line_of_place[known]))

  var rows = List<Row>()
  for index, share in share_out(items, homes, lines.size) {
    is_untouched = before[index] == known(share.own)
    rows.push(Row {
      value: if is_untouched { none } else { spelled_like(lines[index], share.own) },
      below: share.below.map(item => continuation(key, lines[1].indent(), item)),
    })
  }

  rows
}

// A line that can't be read counts as one item, which is like no other.
fn items_on(line: Line) -> List<Text?> {
  text = line.value().into_text() else return [none]
  known(values.split_words(text) else return [none])
}

fn known(items: [Text]) -> List<Text?> { items.map(item => some(copy item)) }

// Each item's place in the list that the file has, or none for a new one. The places only go up.
fn places_of(items: [Text], saved: [Text?], history: History) -> List<Size?> {
  if saved == known(history.original) {
    return List.filled_by(items.size, index => history.places.get(index))
  }

  // The edit began with another list, as when someone else has changed the file since.
  var places = List<Size?>(), vacant = Deque<Size>()
  for change in diff.items(saved, known(items)) {
    match change {
      :same(place, _) => {
        vacant.clear()
        places.push(place)
      }
      :removed(place) => vacant.push_back(place)
      :added(_) => places.push(vacant.pop_front())
    }
  }

  places
}

// The items on one of the old lines, and those that get lines of their own below it.
data Share { own: List<Text>, below: List<Text> }

// `homes` has the line that each item was on. A new item only joins an old line if it has to, to
// come before one of that line's items. Those at the end go below the last line.
fn share_out(items: [Text], homes: [Size?], line_count: Size) -> List<Share> {
  claim result.size == line_count
  claim if line_count > 0 { result.flat_map(share => share.own + share.below) == items }

  var shares = List<Share>(), start = 0
  housed = housed_count(homes)
  for line in 0..line_count {
    invariant start <= items.size
      and shares.flat_map(share => share.own + share.below) == items[..start]
    invariant if 0 < line == line_count { start == items.size }

    ahead = homes[start..housed]
    size = ahead.find_where(home => home is some(other) and other > line) else ahead.size
    split = start + housed_count(ahead[..size])
    end = if line == line_count - 1 { items.size } else { start + size }
    shares.push(Share { own: copy items[start..split], below: copy items[split..end] })
    start = end
  }

  shares
}

// The number of items up to the last one that has a line.
fn housed_count(homes: [Size?]) -> Size {
  homes.find_last_where(home => home is not none).map(index => index + 1) else 0
}

// A line that ended in a comma still does.
fn spelled_like(line: Line, items: [Text]) -> Text {
  has_comma = not items.is_empty() and line.value().ends_with(",")
  Value.list(copy items).spelling() + if has_comma { "," } else { "" }
}

fn continuation(key: Str, indent: [u8], item: Str) -> NewLine {
  content = concat([indent, Value.list([item]).spelling()])
  NewLine { role: :continuation(copy key), content }
}
