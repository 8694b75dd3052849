import system { FakeDisk }
import ./helpers { down, open_example }

with Fs, Disk, FileInfo, FileControl = FakeDisk.new()

test "at 50 by 12, Tab width's panel shows the project's 2" {
  var dialog = open_example()
  dialog.session.resize((50, 12))
  expect dialog.press("").contains("▸ project 2 line 4")
}

test "a panel of any height shows the layer in effect" {
  var dialog = open_example()
  dialog.session.resize((each(50, 80), each(12..25)))
  expect dialog.press("").contains("▸ project 2")
  expect dialog.press(down).contains("▸ default [ ] off")
  expect dialog.press(down).contains("▸ user vim")
}
