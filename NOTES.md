# Notes

## Open questions
None.

## Rules that must always hold
1. The value I see is the project's if it has one, or else mine, or else the default, and the
   dialog says which.
2. Lines that I didn't change are saved byte for byte, including comments, unknown settings and
   lines inside a list that I edited. The only exceptions are a header that the save empties, and
   the blank line directly above it.
3. What's saved is exactly what the review showed me.
4. If a higher layer hides my edit, I'm always told.
5. Resetting a field removes its override, and shows the value that it inherits.
6. When I open the dialog again after a save, it shows the values that I saved.
7. A save doesn't overwrite what someone else wrote while the dialog was open, and never leaves a
   file half written. If they changed a setting that I've edited, I'm shown their value, and only
   my own choice replaces it.
8. Saving one setting never changes how any other setting or header in the file is read, known or
   not.
9. When the results are worked out, they're exactly the settings that match, each once. An edit
   alone never adds or removes a row, and a key only ever changes the selected setting.
10. Searching and changing views never make, lose or hide an edit. The counts, the hidden-edit
    warnings, the review and the question on quitting cover every edit, listed or not.
11. A header only goes in the save that empties it, and the review shows it going.
12. No comment is ever lost.
13. Nothing that I type into an item, a number or a search acts as a command.
14. Moving items never parts an item from its own comment.
15. The list editor never drops an item unless I ask.

## Other rules
- A list in a higher layer replaces the one below. Lists aren't merged.
- If a file gives a key twice, the last one counts. If that's invalid, the layer below counts.
- Keys and options are case-sensitive. A toggle is read in any case, and written as true or false.
- An edit starts from what the chosen file has or inherits, and not from a layer above it. An
  invalid list is the exception, as README.md says.
- Setting a field to the value that it inherits still writes an override, so a project can pin a
  default. Setting it to what the file already has is no edit.
- An edit changes only the last value for its key. For a toggle, a choice or a number, it puts the
  value on its first line, and removes the continuing lines. A reset removes every line for the key.
  A comment at the end of a removed line stays, on a line of its own, and so do blank lines, apart
  from the one directly above a header that goes.
- Any text after a header's closing bracket counts as its comment, as in `[font]#mine`.
- The line above an emptied header is the one in the old file, even if the save puts a new setting
  between them. New lines are placed and spelled as if the header stayed, so a new section has a
  blank line above it even if no other line is left.
- Where several emptied headers in a row could each keep the next from continuing a setting, only
  the first stays.
- A file that loses all of its lines keeps its byte order mark.
- A list over several lines stays so. A line whose items are untouched is saved byte for byte. A
  changed item stays on its line, which is spelled anew but keeps a comma at its end. An item that's
  added at the end gets a new line, indented like the first continuing line. A continuing line that
  loses all its items goes.
- A moved item trades places with its neighbor, unless either has its own comment. Then the two just
  pass each other, and a line of several that's passed whole stays together, with its comment. The
  items fill the list's lines from the top, and each line keeps its indent and any comma at its end.
  The later parts of a split line get new lines.
- Whose a comment is goes by the file, and not by unsaved edits. A changed item keeps its comment,
  and a deleted one leaves it behind, on the line where it was.
- If such a list's edit didn't begin with what the file now has, as after k or a reset, items are
  matched by their text, and one that has its own comment keeps it, in any order. Each other item
  takes the place of one that went, or else a new line.
- A new setting goes at the end of its section, after the whole value above it, and is indented like
  that setting's first line. If the next header is indented further, it's indented like that header,
  which would otherwise continue it. A new section goes at the end of the file. New lines have the
  line break of the file's first line.
- Only spaces and tabs indent a line.
- The layers panel gives the number of a value's first line. A value's line breaks are shown as
  commas, there and in a conflict.
- Lines below a header that's empty or has no closing bracket count as unknown settings.
- A number may have a sign or an exponent, as in `1e1`. Any value may end in a comma.
- The arrows stop at a number's limits. A number that's typed or read is never rounded or clamped.
- Values, unknown keys and the review show control characters, invisible ones, spaces other than the
  ordinary one, and bytes that aren't UTF-8, as `\xNN`, and tabs as spaces. A joiner or an emoji's
  variation selector is left in place after a character that isn't ASCII.
- The review doesn't show line breaks, the byte order mark that starts a file, or how many spaces
  there are where a line ends or wraps.
- If a save puts a blank line's LF right after a CR, the two read as one line break. The review
  gives that blank line no number in the new file.
- Both files are read again when the review opens. If either changes during it, nothing is saved,
  and the edits wait for another review. Another program's write in the instant between the last
  check and the save is lost, since the application takes no lock. Another dialog's is detected.
- An edit is in conflict if the values on its key's lines, as they're spelled, aren't those that the
  dialog had read when it was made. A moved line or a new comment is no conflict. s asks about each
  conflict before it opens the review. Editing the setting again doesn't settle one, but undoing the
  edit, or changing it to what the file now has, takes their value.
- The two files are saved one after the other, the project's first, so a failure can leave just
  that one saved. The dialog keeps the edits that weren't saved.
- The project file counts as written if it reads back with the new bytes, even if its own save
  failed at the last step. The warning then begins "Saved the project file, but not the user file."
  even if the user file had no edit. If it can't be read back either, it counts as not written.
- Nothing is saved if a reset would bring a stray UTF-16 byte order mark to the top of a file, since
  the dialog couldn't open that file again.
- A missing file counts as empty, and is made when it has an edit to save. Its folder has to exist.
  It gets the permissions that the umask allows.
- A save replaces the file, and keeps its permissions. A symbolic link to it still works, but
  another hard link keeps the old contents.
- On a short screen the layers give way to the selected field's row, which needs 8 rows at 80
  columns, or 9 with both a search and a notice. A panel with no room for all three layers shows
  just the one in effect.
- The value in effect wraps in the layers panel, and takes the help's room but not a warning's. A
  list that still doesn't fit ends with a count of the items that aren't shown whole.
- The review ends with each edited setting's effective value and source, before and after the save.
  Before is what the files give now, with no unsaved edit.
- The screen only says that the arrows choose a setting while no editor or question is open. A
  search takes the place of that hint. In the search line, Up and Down do nothing.
- An empty search in All shows the pages, even while the search line is open. Coming back to them
  by v, or by deleting the search, selects what Esc would. A search of only spaces matches anything.
- Each s reads the files again, so it works the results out again even if there's nothing to save.
- An unknown key's section is all that comes before its last dot, however the file divides it
  between a header and a name. A very long header is cut short in the keys below it, and a search
  doesn't see the part that's cut. Keys that only differ there still get a row each. If a row has no
  room for all of a key, the panel below wraps it.
- Ctrl-C drops unsaved edits without asking, and exits with 130. The exit code is 1 if the dialog
  can't start, as when two of its three paths lead to one file, and 2 for a wrong command line.
