// Values that go on over indented lines, from the keys to the saved file.
import io
import system { FakeDisk }
import ./drawn { review_lines, rows_for, saved, saved_list }
import ./helpers { back_tab, down, open, right, up }

with Fs, Disk, FileInfo, FileControl = FakeDisk.new()

const excludes = "[files]\nexclude =\n    build  # big\n\n    # old\n    dist\n"

test "a list has the items on its continuing lines" {
  var dialog = open(excludes)
  screen = dialog.press(back_tab)
  expect screen.contains("Excluded files build, dist user")
  expect screen.contains("user build, dist line 2")

  dialog = open("[files]\nexclude = .git,\n  a, b  # ours\n  c\n")
  expect dialog.press(back_tab).contains("Excluded files .git, a, b, c user")
}

test "a reset removes all of a setting's lines, but no comment or blank line" {
  var dialog = open(excludes)
  expect dialog.press("{back_tab}rsy").contains("Excluded files .git default")
  expect io.read_text("user.ini") == "[files]\n    # big\n\n    # old\n"
}

test "an unknown setting's value sets nothing, and takes in no new setting" {
  user = "[editor]\nenv =\n    A=1\n    keymap=vim\n"
  var dialog = open(user)
  screen = dialog.press("{down}{down}r")
  expect screen.contains("Keymap standard default") and not screen.contains("unsaved")
  expect saved(user, right) == "{user}tab_width = 5\n"
}

test "a number on a continuing line is read, and an edit puts it on the first" {
  user = "[editor]\ntab_width =\n    8\n"
  var dialog = open(user)
  expect dialog.press("").contains("Tab width 8 user")
  expect saved(user, right) == "[editor]\ntab_width = 9\n"
}

test "a line is a setting only if it's indented no further than the one above" {
  var dialog = open("[editor]\ntab_width = 8\n  keymap = vim\n")
  screen = dialog.press("")
  expect screen.contains("Tab width 4 default invalid")
  expect screen.contains("user 8, keymap = vim line 2 is invalid")
  expect screen.contains("Keymap standard default")

  dialog = open("[editor]\n  tab_width = 8\n  keymap = vim\n")
  expect ["Tab width 8 user", "Keymap vim user"].all(row => dialog.press("").contains(row))
}

test "a new setting doesn't take in an indented header below it" {
  expect saved("[editor]\n  [font]\n  size = 9\n", right)
    == "[editor]\n  tab_width = 5\n  [font]\n  size = 9\n"
}

test "someone else's change to a continuing line is a conflict" {
  var dialog = open(excludes)
  _ = dialog.press("{back_tab}\raout\r\r")
  theirs = excludes.replace("dist", "dist2")
  io.save("user.ini", theirs)
  screen = dialog.press("sy")
  expect screen.contains("Theirs build, dist2") and screen.contains("Mine build, dist, out")
  expect io.read_text("user.ini") == theirs
}

test "an item that's added at the end gets a line of its own" {
  var dialog = open(excludes)
  _ = dialog.press("{back_tab}\raout\r\rs")
  changes = rows_for(:user, review_lines(dialog)).filter(row => not row.verb.is_empty())
  expect changes.map(row => "{row.verb}:{row.text}") == ["add:    out"]
  _ = dialog.press("y")
  expect io.read_text("user.ini") == "{excludes}    out\n"
}

test "a line that loses all its items goes, but not its comment" {
  expect saved_list(excludes, "d") == "[files]\nexclude =\n    # big\n\n    # old\n    dist\n"
}

test "a changed item stays on its line" {
  expect saved_list("[files]\nexclude = .git,\n  a, b  # ours\n  c\n", "{down}{down}e\x7fx\r")
    == "[files]\nexclude = .git,\n  a, x  # ours\n  c\n"
}

test "it's the line of the item that was edited that changes, even if others are alike" {
  user = "files.exclude =\n a # 1\n a # 2\n b # 3\n"
  expect saved_list(user, "d") == "files.exclude =\n # 1\n a # 2\n b # 3\n"
  expect saved_list(user, "{down}d") == "files.exclude =\n a # 1\n # 2\n b # 3\n"
  expect saved_list(user, "{down}d\r\r{down}ex\r") == "files.exclude =\n a # 1\n # 2\n bx # 3\n"
  expect saved_list(user, "{down}{down}dac\r") == "files.exclude =\n a # 1\n a # 2\n # 3\n c\n"
}

test "keeping my list over theirs leaves the lines that we share" {
  var dialog = open(excludes)
  _ = dialog.press("{back_tab}\raout\r\r")
  (theirs, expected) = each(
    ("=\n \"build\"\n dist2 # x\n", "=\n \"build\"\n dist # x\n out\n"),
    ("=\n \"dist\" # x\n", "=\n build\n \"dist\" # x\n out\n"),
    ("= \"build\"\n \"out\" # x\n", "= \"build\"\n dist\n \"out\" # x\n"),
    ("= new\n \"build\", dist\n", "=\n \"build\", dist\n out\n"),
    ("= \"build\"\n a,,b\n \"out\"\n", "= \"build\"\n dist\n \"out\"\n"),
  )
  io.save("user.ini", "files.exclude {theirs}")
  expect dialog.press("sky").contains("Saved.")
  expect io.read_text("user.ini") == "files.exclude {expected}"
}

test "a new item comes before a new setting, and the file ends as it did" {
  (line_break, end) = (each("\n", "\r\n", "\r"), each("", "\n"))
  user = "[files]\n exclude: a\n\t\tb{end}".replace("\n", line_break)
  expect saved(user, "{back_tab}{down}{right}{up}\ra#c\r\r")
    == "[files]\n exclude: a\n\t\tb\n\t\t\"#c\"\n autosave_ms = 1250{end}".replace("\n", line_break)
}

test "a comment moves with its item, and one on a line of its own stays" {
  expect saved_list("[files]\nexclude =\n  build  # big\n  .env  # secret\n", "ax\r[[")
    == "[files]\nexclude =\n  x\n  build  # big\n  .env  # secret\n"
  expect saved_list("[files]\nexclude = build  # big\n  # keep\n  .env # secret\n", "]")
    == "[files]\nexclude = .env # secret\n  # keep\n  build  # big\n"
}

test "a line keeps its indent and its break when its item moves" {
  expect saved_list("[files]\r\nexclude =\r\n  a # one\r\n\tb  # two", "]")
    == "[files]\r\nexclude =\r\n  b  # two\r\n\ta # one"
}

test "a deleted item's comment stays where it was when others move past it" {
  expect saved_list("[files]\nexclude =\n a # 1\n b # 2\n c # 3\n", "{down}d[")
    == "[files]\nexclude =\n c # 3\n # 2\n a # 1\n"
}

const shared_line = "[files]\nexclude = a, b  # both\n  c  # why\n"

test "an item with a comment splits the line that it lands in, and no other" {
  expect saved_list(shared_line, "{down}{down}[")
    == "[files]\nexclude = a  # both\n  c  # why\n  b\n"
  expect saved_list(shared_line, "{down}{down}[[")
    == "[files]\nexclude = c  # why\n  a, b  # both\n"
}

test "moving an item up and down again is no edit" {
  var dialog = open(shared_line)
  expect not dialog.press("{back_tab}\r{down}{down}[{each("", "\r\r{down}")}]\r")
    .contains("unsaved")
}

test "a list on one line stays on one line" {
  expect saved_list("files.exclude = build  # big\n", "ax\r[")
    == "files.exclude = x, build  # big\n"
}

test "an item's comment goes with it after a reset, or when I keep my list over theirs" {
  user = "files.exclude = build  # big\n  .env # secret\n"
  expect saved(user, "{back_tab}r\rabuild\ra.env\r[\r")
    == "files.exclude = .git\n  .env # secret\n  build  # big\n"

  var dialog = open(user)
  _ = dialog.press("{back_tab}\res\r]\r")
  io.save("user.ini", "{user}  out\n")
  expect dialog.press("sky").contains("Saved.")
  expect io.read_text("user.ini") == "files.exclude = .env # secret\n  builds  # big\n"
}
