// Decides which line each item goes on, when a list that has several lines is edited.
import ./ini { Line }
import ./list_history { History, Place, known }
import ./placement { NewLine }
import ./values { Value }

// What becomes of a line: its new value, or none if it's untouched, the comment that goes with that
// value, and the new lines below it.
pub data Row { value: Text?, comment: List<u8>, below: List<NewLine> }

spec fn Row.has_comment(self, comment: [u8]) -> Bool {
  @comment == comment or any line in @below { line.content.ends_with(comment) }
}

// Returns a Row for each of the list's lines, which are its entry and then its continuations.
pub fn lay_out(key: Str, lines: [Line], items: [Text], history: History) -> List<Row> {
  claim result.size == lines.size
  claim every row in result {
    every line in row.below { line.role is :continuation(own) and own == key }
  }

  claim every row in result {
    row.comment.is_empty() or any line in lines { line.comment() == row.comment }
  }

  // No comment is lost, wherever the items go.
  claim every line in lines {
    any row in result { row.has_comment(line.comment()) }
  }

  before = lines.map(line => places_on(line))
  groups = grouped(items, homes_of(history.places_of(items, before.flat_map(held => held)), before))
  var rows = List<Row>()
  shares = share_out(groups, seats_of(groups), lines.size)
  for index, share in shares {
    invariant rows.size == index
      and every at in 0..index { rows[at].keeps_comments(shares[at], at, lines) }

    line = lines[index]

    // A line that's left with no items still has its comment.
    own = share.own.first() else Group { items: [], home: index }
    below = share.own[min(1, share.own.size)..] + share.below
    comment = own.comment(lines)
    is_untouched = before[index].map(place => place.text) == known(own.items)
      and comment == line.comment()
      and is_valid(line)
    rows.push(Row {
      value: if is_untouched { none } else { spelled_like(line, own.items) },
      comment,
      below: below.map(group => continuation(key, lines, group)),
    })
  }

  prove every group in groups {
    lines.is_empty() or any share in shares { (share.own + share.below).has(group) }
  }

  prove every index in 0..lines.size {
    shares[index].own.is_empty() or any group in groups { group.home == index }
  }

  prove every group in groups {
    lines.is_empty() or any row in rows { row.has_comment(group.comment(lines)) }
  }

  rows
}

spec fn Row.keeps_comments(self, share: Share, index: Size, lines: [Line]) -> Bool {
  (not share.own.is_empty() or @comment == lines[index].comment())
    and every group in share.own + share.below { @has_comment(group.comment(lines)) }
}

// A line that can't be read counts as one item.
fn places_on(line: Line) -> List<Place> {
  words =
    values.recover_items(line.value()) else return [Place { text: none, has_own_comment: false }]
  has_own_comment = words.size == 1 and not line.comment().is_empty()
  words.map(word => Place { text: word, has_own_comment })
}

fn is_valid(line: Line) -> Bool {
  line.value().into_text() is some(text) and values.split_words(text) is not none
}

// The line that each of the places is on. Each place that's past the end gets another line.
fn homes_of(places: [Size?], before: [List<Place>]) -> List<Size?> {
  var line_of_place = List<Size>()
  for index, held in before { line_of_place.grow_by(held.size, index) }

  var homes = List<Size?>(), above = 0
  for found in places {
    place = found else {
      homes.push(none)
      continue
    }

    // A new item only joins an old line if it has to, to come before one of that line's items.
    line = line_of_place.get(place) else before.size + place
    if line == above and not before[line][0].has_own_comment {
      for edit home in homes[housed_count(homes)..] { home = line }
    }

    homes.push(line)
    above = line
  }

  homes
}

// The items that are to share a line. They have the comment of their `home`.
data Group { items: List<Text>, home: Size? }

// Where a line's items are parted, only the first part has it as its home.
fn grouped(items: [Text], homes: [Size?]) -> List<Group> {
  var groups = List<Group>(), begun = Set<Size?>()
  for index, item in items {
    home = homes[index]
    if index > 0 and home is not none and home == homes[index - 1] {
      groups[groups.size - 1].items.push(item)
    } else {
      groups.push(Group { items: [item], home: if begun.has(home) { none } else { home } })
      begun.add(home)
    }
  }

  groups
}

fn Group.comment(self, lines: [Line]) -> List<u8> {
  if @home is some(index) and lines.get(index) is some(line) { line.comment() } else { [] }
}

// The line that each group goes on. Those that have a home fill their homes from the top down, so
// the blank lines and the comments between those lines stay where they are.
fn seats_of(groups: [Group]) -> List<Size?> {
  claim every seat in result {
    seat is none or any group in groups { group.home == seat }
  }

  var free = groups.filter_map(group => group.home).sorted().reversed(), seats = List<Size?>()
  for group in groups {
    seats.push(if group.home is none { none } else { free.pop() })
  }

  seats
}

// The groups up to the one whose seat is an old line, and those that come below that line.
data Share { own: List<Group>, below: List<Group> }

// A group with no seat goes below the line before it. Those at the end go below the last line.
fn share_out(groups: [Group], seats: [Size?], line_count: Size) -> List<Share> {
  claim result.size == line_count
  claim if line_count > 0 { result.flat_map(share => share.own + share.below) == groups }
  claim every line, share in result { share.own.is_empty() or seats.has(line) }

  var shares = List<Share>(), start = 0
  housed = housed_count(seats)
  for line in 0..line_count {
    invariant start <= groups.size
      and shares.flat_map(share => share.own + share.below) == groups[..start]
    invariant if 0 < line == line_count { start == groups.size }

    ahead = seats[start..housed]
    size = ahead.find_where(seat => seat is some(other) and other > line) else ahead.size
    split = if ahead[..size].find(line) is some(at) { start + at + 1 } else { start }
    end = if line == line_count - 1 { groups.size } else { start + size }
    shares.push(Share { own: copy groups[start..split], below: copy groups[split..end] })
    start = end
  }

  shares
}

// How many there are up to the last one that has a line.
fn housed_count(homes: [Size?]) -> Size {
  homes.find_last_where(home => home is not none).map(index => index + 1) else 0
}

// A line that ended in a comma still does.
fn spelled_like(line: Line, items: [Text]) -> Text {
  has_comma = not items.is_empty() and line.value().ends_with(",")
  Value.list(copy items).spelling() + if has_comma { "," } else { "" }
}

fn continuation(key: Str, lines: [Line], group: Group) -> NewLine {
  content = concat([lines[1].indent(), Value.list(group.items).spelling(), group.comment(lines)])
  NewLine { role: :continuation(copy key), content }
}
