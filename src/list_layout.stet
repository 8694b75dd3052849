// Decides which line each item goes on, when a list that has several lines is edited.
//
// 1. Each item gets a Home, from list_homes: one of the old lines, or a new one.
// 2. Neighbors whose home is the same line form a Group, which has that line's comment.
// 3. The groups are dealt out to the old lines, in their new order. A group that has moved lands on
//    another line than its home, and takes the comment with it.
// 4. Each old line gets a Row, which spells the hand of groups that it was dealt.
//
// Say that the lines are `a, b # both` and `c # why`, and c is moved to the top. The groups are c,
// whose home is line 1, and a and b, whose home is line 0. They're dealt to lines 0 and 1, which
// become `c # why` and `a, b # both`.
import ./ini { Line }
import ./list_history { History }
import ./list_homes { Home, SavedItem }
import ./placement { NewLine }
import ./values { Value }

// What becomes of a line: its new value, or none if it's untouched, the comment that goes with that
// value, and the new lines below it.
pub data Row { value: Text?, comment: List<u8>, below: List<NewLine> }

spec fn Row.has_comment(self, comment: [u8]) -> Bool {
  @comment == comment or any line in @below { line.content.ends_with(comment) }
}

// Returns a Row for each of the list's lines, which are its entry and then its continuations.
pub fn lay_out(key: Str, lines: [Line], items: [Text], history: History) -> List<Row> {
  claim result.size == lines.size
  claim every row in result {
    every line in row.below { line.role is :continuation(own) and own == key }
  }

  claim every row in result {
    row.comment.is_empty() or any line in lines { line.comment() == row.comment }
  }

  // No comment is lost, wherever the items go.
  claim every line in lines {
    any row in result { row.has_comment(line.comment()) }
  }

  saved = List.filled_by(lines.size, index => items_on(lines[index], index))
  groups = grouped(items, list_homes.homes_of(items, history, saved.flat_map(held => held)))
  homes = Set.of(groups.map(group => group.home))
  hands = deal(groups, lines.size)
  var rows = List<Row>()
  for index, hand in hands {
    invariant rows.size == index and every at in 0..index {
      (homes.has(:line(at)) or rows[at].comment == lines[at].comment())
        and every group in hands[at] { rows[at].has_comment(group.comment(lines)) }
    }

    // A line that's no group's home is left with no items, but still has its comment.
    line = lines[index]
    is_filled = homes.has(:line(index))
    own = if is_filled { copy hand[0] } else { Group { items: [], home: :line(index) } }
    below = if is_filled { hand[1..] } else { hand[..] }
    comment = own.comment(lines)
    is_untouched =
      list_homes.are_same(saved[index], own.items) and comment == line.comment() and is_valid(line)
    rows.push(Row {
      value: if is_untouched { none } else { spelled_like(line, own.items) },
      comment,
      below: below.map(group => continuation(key, lines, group)),
    })
  }

  prove every group in groups {
    any hand in hands { hand.has(group) }
  }

  prove every group in groups {
    any row in rows { row.has_comment(group.comment(lines)) }
  }

  rows
}

// A line that can't be read counts as one item.
fn items_on(line: Line, index: Size) -> List<SavedItem> {
  words = values.split_words(line.value())?.items
    else return [SavedItem { text: none, line: index, has_own_comment: false }]

  has_own_comment = words.size == 1 and not line.comment().is_empty()
  words.map(word => SavedItem { text: word, line: index, has_own_comment })
}

fn is_valid(line: Line) -> Bool {
  values.split_words(line.value()) is some(words) and not words.has_stray_comma
}

// The items that are to share a line.
data Group { items: List<Text>, home: Home }

// Where a line's items are parted, only the first part has it as its home.
fn grouped(items: [Text], homes: [Home]) -> List<Group> {
  var groups = List<Group>(), begun = Set<Size>()
  for index, item in items {
    match homes[index] {
      :line(_) if index > 0 and homes[index] == homes[index - 1] =>
        groups[groups.size - 1].items.push(item)
      :line(line) => {
        groups.push(Group {
          items: [item],
          home: if begun.has(line) { :between } else { :line(line) },
        })

        begun.add(line)
      }
      :end | :between => groups.push(Group { items: [item], home: homes[index] })
    }
  }

  groups
}

fn Group.comment(self, lines: [Line]) -> List<u8> {
  if @home is :line(index) { lines[index].comment() } else { [] }
}

// Returns each line's hand, which is the groups that go on it and then below it.
//
// The groups fill the lines that are homes from the top down, so the blank lines and the comments
// between those stay where they are. A group that's `between` goes below the one before it instead.
// What's left over goes below the last line.
fn deal(groups: [Group], line_count: Size) -> List<List<Group>> {
  require line_count > 0 and groups.all(group => not (group.home is :line(at) and at >= line_count))
  claim result.size == line_count
  claim result.flat_map(hand => hand) == groups

  last_line = line_count - 1
  last_placed = groups.find_last_where(group => group.home is not :between) else -1
  var free =
    groups.filter_map(group => if group.home is :line(at) { at } else { none }).sorted().reversed()
  var hands: List<List<Group>> = [[]], line = 0
  for index, group in groups {
    invariant 0 < hands.size <= line_count and hands.flat_map(hand => hand) == groups[..index]

    if group.home is not :between { line = free.pop() else last_line }
    if index > last_placed { line = last_line }
    hands.grow_to(line + 1, [])
    hands[hands.size - 1].push(group)
  }

  hands.grow_to(line_count, [])
  hands
}

// A line that ended in a comma still does.
fn spelled_like(line: Line, items: [Text]) -> Text {
  has_comma = not items.is_empty() and line.value().ends_with(",")
  Value.list(copy items).spelling() + if has_comma { "," } else { "" }
}

fn continuation(key: Str, lines: [Line], group: Group) -> NewLine {
  content = concat([lines[1].indent(), Value.list(group.items).spelling(), group.comment(lines)])
  NewLine { role: :continuation(copy key), content }
}
