# Notes

## Rules that must always hold
1. The value I see is the project's if it has one, or else mine, or else the default, and the
   dialog says which. If a higher layer hides my edit, I'm always told.
2. Resetting a field removes its override, and shows the value that it inherits.
3. No comment is ever lost, and lines that I didn't change are saved byte for byte, including
   unknown settings and lines inside a list that I edited. The only exceptions are a header, in the
   save that empties it, and the blank line directly above it. The review shows them going.
4. What's saved is exactly what the review showed me. When I open the dialog again, it shows the
   values that I saved, and every other setting and header, known or not, is read as it was before.
5. A save doesn't overwrite what someone else wrote while the dialog was open, and never leaves a
   file half written. If they changed a setting that I've edited, I'm shown their value, and only
   my own choice replaces it.
6. When the results are worked out, they're exactly the settings that match, each once. An edit
   alone never adds or removes a row, and a key only ever changes the selected setting.
7. Searching and changing views never make, lose or hide an edit. The counts, the hidden-edit
   warnings, the review and the question on quitting cover every edit, listed or not.
8. Nothing that I type into an item, a number or a search acts as a command.
9. The list editor never drops an item unless I ask, and moving items never parts an item from its
   own comment.

## Other rules

### Reading
- A list in a higher layer replaces the one below. Lists aren't merged.
- If a key's last value in a file is invalid, the layer below counts, and not an earlier value.
- Keys and options are case-sensitive. A toggle is read in any case, and written as true or false.
- A number may have a sign or an exponent, as in `1e1`. Any value may end in a comma.
- Only spaces and tabs indent a line.
- Lines below a header that's empty or has no closing bracket count as unknown settings.

### Editing
- An edit starts from what the chosen file has or inherits, and not from a layer above it. An
  invalid list is the exception, as README.md says.
- Setting a field to the value that it inherits still writes an override, so a project can pin a
  default. Setting it to what the file already has is no edit.
- The arrows stop at a number's limits. A number that's typed or read is never rounded or clamped.

### Lines that come and go
- A comment at the end of a removed line stays, on a line of its own.
- A new setting goes at the end of its section, after the whole value above it, and is indented like
  that setting's first line. If the next header is indented further, it's indented like that header,
  which would otherwise continue it. New lines have the line break of the file's first line.
- The line above an emptied header is the one in the old file, even if the save puts a new setting
  between them. New lines are placed and spelled as if the header stayed, so a new section has a
  blank line above it even if no other line is left. Where several emptied headers in a row could
  each keep the next from continuing a setting, only the first stays.
- A file that loses all of its lines keeps its byte order mark.

### Lists over several lines
- Such a list stays on several lines, and each line keeps its indent and any comma at its end. A
  changed item stays on its line, which is spelled anew. An item that's added at the end gets a new
  line, indented like the first continuing line, and so does each later part of a split line. A
  continuing line that loses all its items goes.
- Whose a comment is goes by the file, and not by unsaved edits. A changed item keeps its comment,
  and a deleted one leaves it behind, on the line where it was.
- A moved item trades places with its neighbor, unless either has its own comment. Then the two just
  pass each other, and a line of several that's passed whole stays together, with its comment. The
  items fill the list's lines from the top.
- If the edit didn't begin with what the file now has, as after k or a reset, items are matched by
  their text, and one that has its own comment keeps it, in any order. Each other item takes the
  place of one that went, or else a new line.

### Saving
- Each s reads both files again, and works out the results again even if there's nothing to save.
  If either file changes during the review, nothing is saved, and the edits wait for another review.
  Another program's write in the instant between the last check and the save is lost, since the
  application takes no lock. Another dialog's is detected.
- An edit is in conflict if the values on its key's lines, as they're spelled, aren't those that the
  dialog had read when it was made. A moved line or a new comment is no conflict. Undoing the edit,
  or changing it to what the file now has, takes their value.
- After a failure, the dialog keeps the edits that weren't saved. The project file counts as written
  if it reads back with the new bytes, even if its own save failed at the last step, and the warning
  then says "but not the user file" even if that had no edit. If it can't be read back either, it
  counts as not written.
- Nothing is saved if a reset would bring a stray UTF-16 byte order mark to the top of a file, since
  the dialog couldn't open that file again.
- A save replaces the file, and keeps its permissions. A symbolic link to it still works, but
  another hard link keeps the old contents. A missing file counts as empty, and is made when it has
  an edit to save, with the permissions that the umask allows. Its folder has to exist.

### The screen
- Values, unknown keys and the review show control characters, invisible ones, spaces other than the
  ordinary one, and bytes that aren't UTF-8, as `\xNN`, and tabs as spaces. A joiner or an emoji's
  variation selector is left in place after a character that isn't ASCII.
- The review doesn't show line breaks, the byte order mark that starts a file, or how many spaces
  there are where a line ends or wraps. If a save puts a blank line's LF right after a CR, the two
  read as one line break, so that blank line has no number in the new file. The values before and
  after come last in the review.
- The layers panel gives the number of a value's first line. A value's line breaks are shown as
  commas, there and in a conflict. The value in effect wraps, and takes the help's room but not a
  warning's. A list that still doesn't fit ends with a count of the items that aren't shown whole.
- On a short screen the layers give way to the selected field's row, which needs 8 rows at 80
  columns, or 9 with both a search and a notice. A panel with no room for all three layers shows
  just the one in effect.
- The screen only says that the arrows choose a setting while no editor or question is open. A
  search takes the place of that hint. In the search line, Up and Down do nothing.
- An empty search in All shows the pages, even while the search line is open. Coming back to them
  by v, or by deleting the search, selects what Esc would. A search of only spaces matches anything.
- An unknown key's section is all that comes before its last dot, however the file divides it
  between a header and a name. A very long header is cut short in the keys below it, and a search
  doesn't see the part that's cut. Keys that only differ there still get a row each. If a row has no
  room for all of a key, the panel below wraps it.

### Exiting
- Ctrl-C drops unsaved edits without asking, and exits with 130. The exit code is 1 if the dialog
  can't start, as when two of its three paths lead to one file, and 2 for a wrong command line.
