// Finds where each item of an edited list belongs among the lines that the file has for it. This is
// the first step of list_layout.
import diff
import ./list_history { History }

// An item in the file. Its text is none if it can't be read, and then it's like no other. `line`
// counts the list's own lines, from 0.
pub data SavedItem { text: Text?, line: Size, has_own_comment: Bool }

pub type Home =
  | line(Size)  // It has the place of a saved item on this line.
  | end         // It lengthens the list by a line.
  | between     // It gets a line between its neighbors', and they stay where they are.

pub fn homes_of(items: [Text], history: History, saved: [SavedItem]) -> List<Home> {
  // The edit may have begun with another list, as when someone else has changed the file since.
  if not are_same(saved, history.original) {
    return homes_from_matches(match_by_text(items, history, saved), saved)
  }

  // An item with its own comment takes its home along, and any two others trade homes.
  history.follow(items.size, at => saved[at].has_own_comment).map(found => {
    if found is some(at) { Home.line(saved[at].line) } else { Home.end }
  })
}

pub fn are_same(saved: [SavedItem], items: [Text]) -> Bool { texts_of(saved) == known(items) }

// An item with no match only joins an old line if it has to, to come before one of that line's.
fn homes_from_matches(matches: [Size?], saved: [SavedItem]) -> List<Home> {
  var homes = List<Home>(), line_above = 0, first_waiting = 0
  for found in matches {
    at = found else {
      homes.push(:between)
      continue
    }

    line = saved[at].line
    if line == line_above and not saved[at].has_own_comment {
      for edit home in homes[first_waiting..] { home = :line(line) }
    }

    homes.push(:line(line))
    (line_above, first_waiting) = (line, homes.size)
  }

  homes
}

// Pairs items with saved items, by their indexes. Neither is ever in two pairs, so when several
// rules are applied in turn, the earlier one wins.
type Pairs { saved_for: List<Size?>, is_taken: List<Bool> }

fn Pairs.new(item_count: Size, saved_count: Size) -> Pairs {
  Pairs { saved_for: List.filled(item_count, none), is_taken: List.filled(saved_count, false) }
}

fn Pairs.needs_match(self, item: Size) -> Bool { @saved_for[item] is none }

fn Pairs.offer(edit self, item: Size, candidate: Size?) {
  if candidate is some(at) and @needs_match(item) and not @is_taken[at] {
    (@saved_for[item], @is_taken[at]) = (at, true)
  }
}

// The saved item whose place each item takes. One with its own comment is followed wherever it has
// gone, and the others are matched in order.
fn match_by_text(items: [Text], history: History, saved: [SavedItem]) -> List<Size?> {
  var pairs = Pairs.new(items.size, saved.size)
  for item, found in identify(items, history, saved) {
    if found is some(at) and saved[at].has_own_comment { pairs.offer(item, at) }
  }

  pairs.match_in_order(items, saved)
  pairs.saved_for
}

// An item that both lists have keeps its place, and a new one takes that of one that went there.
fn Pairs.match_in_order(edit self, items: [Text], saved: [SavedItem]) {
  var vacant = Deque<Size>()
  for change in diff.items(texts_of(saved), known(items)) {
    match change {
      :same(at, item) => {
        vacant.clear()
        @offer(item, at)
      }
      :removed(at) => if not @is_taken[at] { vacant.push_back(at) }
      :added(item) => if @needs_match(item) { @offer(item, vacant.pop_front()) }
    }
  }
}

// Which saved item each item is, in whatever order. At best it's the one that it began as, with the
// same text, so that equal items aren't mixed up. Next best is any with its text, and last is the
// one that it began as before it was changed.
fn identify(items: [Text], history: History, saved: [SavedItem]) -> List<Size?> {
  origins = origins_in(saved, history, items.size)
  var pairs = Pairs.new(items.size, saved.size)
  for item, origin in origins {
    if origin is some(at) and saved[at].text == items[item] { pairs.offer(item, at) }
  }

  pairs.match_equal_texts(items, saved)
  for item, origin in origins { pairs.offer(item, origin) }
  pairs.saved_for
}

// The saved item that each item began as, if the file still has that.
fn origins_in(saved: [SavedItem], history: History, item_count: Size) -> List<Size?> {
  var now_at = List<Size?>.filled(history.original.size, none)
  for change in diff.items(known(history.original), texts_of(saved)) {
    if change is :same(was, at) { now_at[was] = at }
  }

  history.origins(item_count).map(was => now_at[try was])
}

fn Pairs.match_equal_texts(edit self, items: [Text], saved: [SavedItem]) {
  var free = Map<Text?, List<Size>>()
  for at, each in reverse saved {
    if not @is_taken[at] { free.get_or_insert(each.text, []).push(at) }
  }

  for item, text in items {
    if @needs_match(item) and edit free.get(text) is some(alike) { @offer(item, alike.pop()) }
  }
}

fn texts_of(saved: [SavedItem]) -> List<Text?> { saved.map(each => each.text) }

fn known(items: [Text]) -> List<Text?> { items.map(item => some(copy item)) }
