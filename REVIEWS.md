# Reviews

## 2027-01-06, at 1bcc7e3

**No bug found.** All of this was tried on the built program, on a terminal:
- 20,000 random files with random edits and resets, against a separate reader written for this
  review. They had repeated headers and keys, indents, lists over several lines, mixed line breaks
  and byte order marks. Values and comments were compared in all of them, and every byte where
  there were only resets.
- 500 sessions of 400 random keys, clicks, resizes down to one column, and outside writes. None
  panicked.
- Files that were cut short, deleted or changed while the dialog or its review was open, two dialogs
  on one file, links, two paths that came to lead to one file, a folder and a pipe.
- Pasted line breaks, control characters in items, and keys and clicks behind an open editor.
- A list of 100,000 lines that someone else shuffled, 100,000 items on one line, and an item of 1 MB.
  The longest wait was under 3 seconds.

Not tried: a full disk, a power cut, and a user who lacks permission to write the file.

### For the owner to decide
Each of these was seen, and follows from a rule in README.md, NOTES.md or the ticket. The worst
come first.

1. **Should UTF-16 without a mark be refused?** With `[font]\nsize = 14\n` in UTF-16LE, Font size
   is read as not set. Stepping it and saving appends `[font]` and `size=13` in UTF-8, which spoils
   the file, and the dialog says "Saved." README.md names this gap.
2. **Should a mistyped comment be kept?** Resetting Font size leaves nothing of
   `size = 14# my eyes`, `size =# todo` or `size = "14  # for the 27" screen`, or of a comment after
   a no-break space. By README.md they're part of an invalid value, but their writer would call them
   comments. The review does show the line going.
3. **Should editing an invalid list start from its items?** With `[files]\nexclude = a,, b\n  c\n`,
   the editor opens on the default. Adding `x` saves `exclude = .git\n  x\n`, so one stray comma
   costs all of the old items. The review shows it.
4. **Should a reset outlast a file that's empty for a moment?** Reset Font size, empty the file from
   outside, and press s. It says "There's nothing to save." When the file's lines come back, the
   reset is gone.
5. **Should a colon in a comment end a name?** In `[editor]\nminimap  # TODO: decide\n  keymap = vim\n`,
   line 2 is read as the unknown key `editor.minimap  # TODO`, and line 3 as more of its value.
   Without the colon, Keymap is vim. README.md's rules for names and for comments both fit the line.
6. **Should trying a setting and resetting it always restore the file?** It does for
   example/project.ini. But after setting Font size, saving, resetting it and saving again:
   - `theme = dark\n\n` has lost its own last blank line;
   - `theme = dark`, with no final line break, has gained one;
   - a project file that didn't exist is left behind, empty.
7. **Should a file begin with a new blank line?** With `[font]\nsize = 14\n`, resetting Font size and
   setting Tab width in one save gives `\n[editor]\ntab_width = 5\n`.
8. **Should a save warn of a hard link?** The file's other name silently keeps the old contents.

NOTES.md's open question still stands. Resetting Font size in
`theme = dark\n\n[font]\n  size = 14\n  [editor]\n` keeps `[font]`. That seems right, since
`[editor]` would otherwise become part of the theme's value.

## 2027-01-06, at df2c28e

**No bug found.** This review looked where the one above didn't. All of it was tried on the built
program, on a terminal:
- 300 sessions on random descriptions of up to 20 pages, against a separate model. Each had 80
  bursts of keys typed ahead: searches, views, edits, saves, and t or k after outside writes. After
  each burst, the counts, the selected row and the values in both files were compared.
- About 30 odd or broken descriptions, 33 spellings of a number, and steps at the 64-bit limits.
- 20,000 random items of quotes, backslashes, comment marks and odd spaces, saved and read back,
  both on one line and over several.
- Unknown keys and their suggestions, and a second outside write while a conflict was on the screen.
- Screens of 6 to 12 rows, a reviewed line that's taller than the screen, and wide characters.
- A save stopped by a limit on file size, /dev/null as a file, odd file names, and a folder or a link
  that was made or replaced while the dialog was open. Ctrl-Z, SIGTERM, SIGHUP and SIGINT.
- 50,000 options, 10,000 pages, a conflict over 200,000 repeats of a key, an unknown value of 3 MB,
  and an item of 100,000 emoji. The longest wait was 3 seconds, for 1,000 keys at once.

Still not tried: a disk that's really full, a power cut, and a user who lacks permission to write.

### For the owner to decide
Each of these was seen, and breaks no written rule. The worst come first.

1. **Should Alt with a key act as Esc?** With `[files]\nexclude = .git, out\n`, open the list, press
   a, and type `biu`, Alt-Backspace, `build` and Enter. The typing ends at Alt-Backspace, so the d
   of `build` deletes `.git`, and a save leaves `exclude = out`. The review shows it. In a search,
   Alt-f clears the search and switches to the other file. A comment in the code says that Alt is
   meant to be two keys, but README.md and NOTES.md don't.
2. **Should Problems list lines that can't be read?** With `[editor]\ntab_width 8\n[font] size = 14\n`,
   neither value counts, and Problems is empty.
3. **Should an unfinished merge be pointed out?** With the project file
   `[editor]\n<<<<<<< HEAD\n  tab_width = 2\n=======\n  tab_width = 6\n>>>>>>> topic\n`, Tab width is 2.
   An edit changes that side alone, and says "Saved." The only sign is an unknown key, `editor.`.
4. **Should a comment move with its item?** With `[files]\nexclude =\n  build  # big\n  .env  # secret\n`,
   adding `x` and moving it to the top saves `  x  # big\n  build  # secret\n  .env\n`. NOTES.md says
   that comments don't move, but each now describes the wrong item, and there's no other key for
   adding one at the top.
5. **Should a failed save say that the other file was saved?** With edits to both files, and no
   folder for the user's, the project file is written. The message is only "Make the folder for
   no/u.ini, and save again." Someone who then discards and quits has still changed the team's file.
6. **Should a new setting split a comment?** With
   `[font]\nsize = 14  # big, because\n           # of my eyes\n`, Line height goes between the
   comment's two lines.
7. **Should a long label be shown in full?** At 80 columns, a page cuts "Trim trailing whitespace on
   save" to "Trim trailing whit…", and the panel below doesn't give the label.
