import unicode

fn rows_for(items: [Text], columns: Size, max_rows: Size) -> List<Text> {
  rows_of(:list(copy items), columns, max_rows)
}

const folders: List<Text> = [".git", "build", "a, b", "node_modules", "dist", "out"]

test "a list wraps, and counts the items that don't fit" {
  expect rows_for(folders, 20, 3) == [`.git, build, "a, b",`, "node_modules, dist,", "out"]
  expect rows_for(folders, 20, 2) == [`.git, build, "a, b",`, "… 3 more items"]
  expect rows_for(folders, 20, 1) == [".git, … 5 more items"]
  expect rows_for([], 20, 1) == ["(empty)"]
}

test "an item that's cut short counts as not fitting" {
  long = "x".repeat(99)
  expect rows_for([long, "y"], 22, 2) == ["x".repeat(22), "xxx… 2 items don't fit"]
  expect rows_for([long], 22, 1) == ["xx… 1 item doesn't fit"]
  expect rows_for(["y", long], 22, 2) == ["y, … 1 more item"]
}

test "a long choice wraps too" {
  expect rows_of(:choice("very high contrast"), 10, 2) == ["very high", "contrast"]
  expect rows_of(:choice("very high contrast"), 10, 1) == ["very high…"]
}

test "each item is either shown whole or counted, within the room" (
  sizes: List<u8>,
  width: u8,
  height: u8,
) {
  (columns, max_rows) = (25 + Int(width) % 50, 1 + Int(height) % 6)
  items = sizes.map(size => "<{(if size % 2 == 0 { "x" } else { "世" }).repeat(size % 23)}>")
  rows = rows_for(items, columns, max_rows)
  expect rows.size <= max_rows and rows.all(row => unicode.display_width(row) <= columns)

  text = rows.join(" ")
  counted = text.words().filter_map(word => word.replace(",", "").to_int()).sum()
  shown = if counted == items.size { 0 } else { text.count(">") }
  expect shown + counted == items.size
  expect text.replace(" ", "").starts_with(items[..shown].join(","))
}
