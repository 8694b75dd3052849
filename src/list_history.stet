// Finds the place that each item of an edited list has in the list that the file holds.
import diff

// The list that an edit began with, and what was done to it. The two lists alone can't tell which
// of two equal items went, or a changed item from a new one. Added items go at the end.
pub data History { original: List<Text> = [], steps: List<Step> = [] }

pub type Step = deleted(Size) | swapped(Size, Size)

// An item in the file. Its text is none if it can't be read, and then it's like no other.
pub data Place { text: Text?, has_own_comment: Bool }

// An item with its own comment keeps its place wherever it's moved, and the others' places only go
// up. A new item's place is past the end, or none if it just has to come between two others.
pub fn History.places_of(self, items: [Text], saved: [Place]) -> List<Size?> {
  if saved.map(place => place.text) != known(@original) { return @match_by_text(items, saved) }
  @follow(items.size, place => saved.get(place)?.has_own_comment == true).map(place => some(place))
}

// Two items that are swapped trade places, unless either of them keeps its own.
fn History.follow(self, item_count: Size, keeps_place: fn(Size) -> Bool) -> List<Size> {
  count = item_count + @steps.count(step => step is :deleted(_))
  var places: List<Size> = List.filled_by(count, place => place)
  for step in @steps {
    match step {
      :deleted(at) => _ = places.remove(at)
      :swapped(a, b) => if keeps_place(places[a]) or keeps_place(places[b]) { places.swap(a, b) }
    }
  }

  places
}

// The edit began with another list, as when someone else has changed the file since.
fn History.match_by_text(self, items: [Text], saved: [Place]) -> List<Size?> {
  var places = @find_anywhere(items, saved).map(found => {
    if saved[try found].has_own_comment { found } else { none }
  })

  taken = Set.of(places.filter_map(place => place))
  var vacant = Deque<Size>()
  for change in diff.items(saved.map(place => place.text), known(items)) {
    match change {
      :same(place, index) => {
        vacant.clear()
        if places[index] is none and not taken.has(place) { places[index] = place }
      }
      :removed(place) => if not taken.has(place) { vacant.push_back(place) }
      :added(index) => if places[index] is none { places[index] = vacant.pop_front() }
    }
  }

  places
}

// Where the file has each item, in whatever order.
fn History.find_anywhere(self, items: [Text], saved: [Place]) -> List<Size?> {
  var now_at = Map<Size, Size>()
  for change in diff.items(known(@original), saved.map(place => place.text)) {
    if change is :same(was, place) { now_at[was] = place }
  }

  // An item is where it began if that has its text, so that equal items aren't mixed up.
  origins = @follow(items.size, _ => true).map(was => copy now_at.get(was))
  var places = List.filled_by(items.size, index => {
    if saved[try origins[index]].text == items[index] { origins[index] } else { none }
  })

  taken = Set.of(places.filter_map(place => place))
  var free = Map<Text?, List<Size>>()
  for index, place in reverse saved {
    if not taken.has(index) { free.get_or_insert(place.text, []).push(index) }
  }

  for index, item in items {
    if places[index] is none and edit free.get(item) is some(alike) { places[index] = alike.pop() }
  }

  // An item that was changed is where it began too, unless another has been found there.
  found = Set.of(places.filter_map(place => place))
  for index, origin in origins {
    if places[index] is none and origin is some(place) and not found.has(place) {
      places[index] = place
    }
  }

  places
}

pub fn known(items: [Text]) -> List<Text?> { items.map(item => some(copy item)) }
