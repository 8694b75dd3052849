import system { FakeDisk }
import ./helpers { Dialog, back_tab, down, open, open_example }

with Fs, Disk, FileInfo, FileControl = FakeDisk.new()

test "at 50 by 12, Tab width's panel shows the project's 2" {
  var dialog = open_example()
  dialog.session.resize((50, 12))
  expect dialog.press("").contains("▸ project 2 line 4")
}

test "a panel of any height shows the layer in effect" {
  var dialog = open_example()
  dialog.session.resize((each(50, 80), each(12..25)))
  expect dialog.press("").contains("▸ project 2")
  expect dialog.press(down).contains("▸ default [ ] off")
  expect dialog.press(down).contains("▸ user vim")
}

fn with_project_list(count: Int) -> Dialog {
  var dialog = open("", "files.exclude = {List.filled_by(count, n => "dir{n}x").join(", ")}\n")
  _ = dialog.press(back_tab)
  dialog
}

test "a long list from the project file can be read without editing it" {
  var dialog = with_project_list(30)
  screen = dialog.press("")
  for n in 0..30 { expect screen.contains("dir{n}x") }
  expect not screen.contains("more item")
}

test "on any screen, the panel counts exactly the items that it doesn't show" {
  var dialog = with_project_list(200)
  dialog.session.resize((each(50, 61, 80), each(12..25)))
  panel = dialog.press(each("", "f", "\rd\r")).cut_text("▸ project").1 else panic("no layer")
  (shown, rest) = panel.cut_text("… ")
  expect (rest else "").starts_with("{200 - shown.count("dir")} more items")
}

test "a long list leaves room for the warning about a hidden edit" {
  var dialog = with_project_list(200)
  expect dialog.press("\rd\r").contains("Your edit to files.exclude is hidden")
}
