import ./ini

fn rows_for(source: Str, edits: [(Text, patch.Edit)]) -> Text {
  reviewed =
    FileReview.new(Frozen.of(copy source.bytes), patch.plan(ini.parse(source), Map.of_pairs(edits)))
  words = reviewed.rows.map(row => match row.change {
    :kept(line) => "{line.number}={row.new_number else 0}"
    :replaced(line, _) => "{line.number}>{row.new_number else 0}"
    :removed(line) => "-{line.number}"
    :added(_, _) => "+{row.new_number else 0}"
  })

  words.join(" ")
}

const sample = "[r]\na = 1\n[s]\na = 1\nb = 2\nc = 3\nd = 4\ne = 5\nf = 6\n"
const turn_on = patch.Edit.set(:single(:toggle(true)))

test "a file with no edits has no rows" { expect rows_for(sample, []) == "" }

test "a change comes with its header and its neighbors" {
  expect rows_for(sample, [("s.c", turn_on)]) == "3=3 5=5 6>6 7=7"
}

test "rows are numbered in both the old file and the new" {
  expect rows_for(sample, [("r.a", :reset), ("s.g", turn_on)]) == "-1 -2 3=1 9=7 +8"
  expect rows_for(sample, [("s.a", :reset), ("s.g", turn_on)]) == "3=3 -4 5=4 9=8 +9"
}

test "a removed header's lines don't come with the header above" {
  expect rows_for("[r]\na = 1\nb = 2\n[s]\na = 1\n", [("s.a", :reset)]) == "3=3 -4 -5"
}
