// What was done to a list in its editor.

// The list that an edit began with, and what was done to it. The two lists alone can't tell which
// of two equal items went, or a changed item from a new one. Added items go at the end.
pub data History { original: List<Text> = [], steps: List<Step> = [] }

pub type Step = deleted(Size) | swapped(Size, Size)

// The index in `original` that each item of the edited list came from, or none if it was added.
pub fn History.origins(self, item_count: Size) -> List<Size?> { @follow(item_count, _ => true) }

// The same, except that an index only moves if `travels` says so of it or of the one that it
// passes. Otherwise the two items trade indexes.
pub fn History.follow(self, item_count: Size, travels: fn(Size) -> Bool) -> List<Size?> {
  count = item_count + @steps.count(step => step is :deleted(_))
  var indexes = List<Size?>.filled_by(count, at => if at < @original.size { at } else { none })
  for step in @steps {
    match step {
      :deleted(at) => _ = indexes.remove(at)
      :swapped(a, b) => if [indexes[a], indexes[b]].any(each => each is some(at) and travels(at)) {
        indexes.swap(a, b)
      }
    }
  }

  indexes
}
