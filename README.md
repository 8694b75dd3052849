# Layered Settings Dialog

This is a full-screen terminal program for changing an application's settings. It suits an
application that takes them from its defaults, a user file and a project file, with later ones
overriding earlier ones. It shows where every value comes from, and it saves your changes without
disturbing the comments or layout of files that people edit by hand.

## Trying it

The program takes three paths: a description of the settings, the user file and the project file.
Run these commands in the project's folder. They work on copies, since the tests read example/.

    stet build
    cp example/user.ini example/project.ini tmp/
    tmp/main example/description.json tmp/user.ini tmp/project.ini

Tab width is selected. Press → to raise its value in the user file from 8 to 9. The project file
sets it too, so the dialog points out that your edit is hidden:

    Quill settings                                          1 unsaved edit  1 hidden
    Changing:  (•) user  ( ) project  tmp/user.ini
    ╭ Pages ────────╮╭ Editor ─────────────────────────────────────────────────────╮
    │Editor       ! ││Setting             Value                Source              │
    │Appearance     ││Tab width           2                    project edit hidden │
    │Files          ││Word wrap           [ ] off              default             │
    │               ││Keymap              vim                  user                │
    │               ││Format on save      [x] on               project             │
    ╰───────────────╯╰─────────────────────────────────────────────────────────────╯
    ╭ editor.tab_width ────────────────────────────────────────────────────────────╮
    │  default  4                                                                  │
    │  user     9                                                           unsaved│
    │▸ project  2                                                            line 4│
    │Your edit to editor.tab_width is hidden: the project file sets 2.             │
    │Columns in one level of indentation.                                          │
    ╰──────────────────────────────────────────────────────────────────────────────╯

Press s to review the lines that will change:

    │The user file, tmp/user.ini                                                   │
    │          4   4   [editor]                                                    │
    │replace   5     - tab_width = 8      # as the kernel likes it                 │
    │   with       5 + tab_width = 9      # as the kernel likes it                 │
    │          6   6   keymap    = vim                                             │

Press y to save, and q to quit. Line 5 of tmp/user.ini is the only one that has changed:

    tab_width = 9      # as the kernel likes it

## The keys

| Key | What it does |
|-|-|
| ↑ ↓ | Choose a setting |
| Tab, Shift-Tab | Turn the page |
| / | Search all of the pages. Then Enter moves to the results |
| v | Go round the views: All, Overridden, Edited and Problems |
| Esc | Clear the search and the view, and open the selected setting's page |
| f | Switch between changing the user file and the project file |
| ← → | Flip a toggle, go through a choice, or step a number |
| Enter, Space | Flip a toggle, or open the editor for a choice, a number or a list |
| r | Reset: remove the chosen file's override |
| u | Undo this setting's unsaved edit in the chosen file |
| s | Review the lines that will be added, replaced or removed, and each edited setting's value before and after. Then y saves, and Esc goes back |
| q | Quit, after asking about any unsaved edits |

Alt with a key is never a command. While you type an item, a number or a search, Alt-b and Alt-f
move by a word, and Alt-Backspace and Alt-d delete one. Elsewhere Alt does nothing. A terminal sends
Alt as Esc and then the key, so Esc and a second key within 50 ms count as Alt. Two Escs only do if
they arrive together.

If someone else has changed a setting that you've edited, s first shows their value beside yours.
Then t takes theirs, k keeps yours, and Esc leaves the choice for later. ↑ ↓ scroll long values.

The project file is saved first. If a save writes it and then fails, the warning begins "Saved the
project file, but not the user file." and goes on to give the reason.

## Finding a setting

A setting matches a search if each of its space-separated words is in the setting's key, label or
help, ignoring ASCII case. Every character is literal, and values aren't searched. A search narrows
the view.

| View | It lists a setting if |
|-|-|
| All | always |
| Overridden | either file has a line for it, or it has an unsaved edit |
| Edited | it has an unsaved edit in either file |
| Problems | it has a hidden edit, or a file gives it an invalid value and has no unsaved edit to it |

With a search, or any view but All, one table replaces the pages. The keys work as on a page, except
for Tab. An edit never adds or removes a row. The rows are worked out again when the search or the
view changes, and when the files are read again or saved. This is Problems, for a user file that
has an invalid font size and a misspelled key:

    ╭ Problems: 1 of 9 settings, 1 unknown ────────────────────────────────────────╮
    │Page       Setting          Value                             Source          │
    │Appearance Font size        12                                default invalid │
    │unknown    editor.tabwidth  8                                 user    line 9  │
    ╰──────────────────────────────────────────────────────────────────────────────╯
    ╭ editor.tabwidth ─────────────────────────────────────────────────────────────╮
    │Did you mean editor.tab_width?                                                │

Problems ends with the keys that the files have and the description doesn't, each with the line and
the value of its last occurrence. They're searched by key, and can't be edited or reset. Selecting
one suggests a described key with the same last part, ignoring ASCII case, `_` and `-`. One in the
same section is preferred, and then the first.

## The description

It's JSON, as in [example/description.json](example/description.json): an optional `title`, and
`pages`, each with a `title` and `settings`. A setting has a `key`, a `type` and a `default`, and may
have a `label` and `help`.

| `type` | Its other members | In a settings file |
|-|-|-|
| `toggle` | | `true`, `yes` or `on`, and `false`, `no` or `off` |
| `choice` | `options` | `high contrast` |
| `number` | optional `min`, `max`, `step`, and decimal `places` (0 unless given) | `12` or `1.5` |
| `list` | | `build, "a, b"`, or nothing for an empty list |

## The settings files

They're INI. The key `editor.tab_width` is written as `tab_width` under `[editor]`, or in full above
the first section. A comment starts with `#` or `;`, at the start of a line or after a space. Put an
option or an item in double quotes if it has a comma, a quote or a comment mark in it. Inside
quotes, `\"` and `\\` are the only escapes. A line ends in LF, CR LF or CR, and a byte order mark at
its start is kept, but isn't part of it.

A name ends at its line's first `=` or `:`. An edit keeps that mark, and new lines use `=`. If a
file gives a key twice, the last one counts.

A value can go on over several lines:

    exclude = .git,
        build  # big

        dist, out

A line that's indented further than the first line of the setting above it continues that setting,
known or not, and is never a setting or a header itself. A tab counts as one space. Blank lines and
comment lines are skipped over, and any other line ends the value. A line break separates items as a
comma does. Each line may end in a comma or a comment, an empty first line adds nothing, and quotes
don't span lines. A toggle, a choice or a number needs exactly one item in all.

In a list over several lines, a comment at the end of a line with just one item belongs to that
item. It moves with the item, with the same space before it, and no other item joins that line. If
the item lands inside a line of several, that line is split, and its comment stays with the first
part. Comments on lines of their own don't move. A list on one line stays on one line.

A comma that doesn't follow an item on its line is a stray one, and makes the value invalid. If
that's all that's wrong with the chosen file's list, the editor opens on that file's items.
Finishing it is an edit even if you change nothing, and spells the lines with stray commas anew. If
the list is invalid in another way, the editor doesn't open. Correct it in the file and press s to
read that again, or reset it.

When a save removes the last setting below a header, it removes the header too, and the line
directly above it if that's blank. Other blank lines stay, and so does a comment above the header.
The review shows both as removed lines, but they don't count as edits. A header that's given more
than once is judged each time on its own. It stays, with the line above it, if:
- its own line has a comment, or any other text after the bracket;
- anything but blank lines is left between it and the next header or the end of the file, even just
  the comment from a removed line;
- the same save adds a setting below it;
- it was already empty; or
- without it, the next header would continue the setting above, because it's indented further.

A file that loses all of its lines is saved empty, and isn't deleted.

A settings file is refused if it's a named pipe, begins with a UTF-16 byte order mark, or has an
unfinished merge, which is a line that begins with `<<<<<<<` and a later one that begins with
`>>>>>>>`, neither of them indented. At the start, the dialog exits with 1 and says why. If a file
becomes one of those later, it warns, saves nothing and keeps your edits. UTF-16 without a mark
isn't detected, and a save would spoil it.

## What's proved, and what's tested

A proof covers every input, and a test only covers those that it tries. In short, it's proved that
the right layer wins, that a hidden edit is flagged, and that a save writes what was reviewed and
leaves other settings' lines alone. Each paragraph below gives a rule that's proved, and the points
under it say where its proof stops. These commands run the proofs and the tests:

    stet prove --thorough
    stet test --thorough --scripts

### Limits of all the proofs

- **Reading a line is only tested.** The proofs take it as given what kind of line it is, and what
  its indent, section, key, value and comment are.
- **The keys and the screen are only tested.** It isn't proved that a key makes the edit that you
  asked for, in the file that you chose, or that the screen shows the values, warnings and review
  that were worked out.
- **The proofs are about calls that don't panic.** Indexes and arithmetic that aren't proved safe
  are checked as the program runs.

### Which value you get

**Layers.** A setting's value is the project's if that's valid, or else the user's, or else the
default, and its source is that layer.

**Several lines.** If a file gives a key twice, the last one counts, with all of its lines. A line
continues a setting exactly if it's indented further than that setting's first line.

**Hidden edits.** An edit is flagged as hidden exactly when it's in the user file and the value in
effect is the project's. With no flag, a setting's new value is the one in effect. A review lists
every hidden edit, and saving one gives a warning.

**Resets.** After a reset, that file gives the setting no value, and inherits one from the layers
below. The other file's layer is as it was.

### What a save does to a file

**Other lines stay.** A save only replaces or removes the lines of settings that you edited in that
file, apart from emptied headers and their blank lines. The others keep their bytes and their order.
A file is split into lines at its line breaks, and nowhere else.
- It's only tested that CR LF is one break, and not two.

**An edit changes its own lines.** A new value changes only the lines of its key's last occurrence.
Unless that's a list over several lines, the value goes on the first line, and only comments are
left of the others. A reset removes each of the key's lines, or leaves just its comment.
- Spelling a value and putting it into an old line are only tested.
- So is refusing a description that repeats a key.

**Little is added.** A key that has no line gets exactly one, in its section, with its name and its
value. The only other new lines are more lines of an edited list, and a new section's header and
blank line at the end of the file.
- Splitting a key into its section and its name is only tested.
- It's only tested that line breaks keep the lines apart.

**A new setting has a safe place.** The place that's chosen in an old section has only blank lines
and comments between it and the next header, or the end of the file. The setting is indented at
least as far as that header.
- It's only tested that the save uses that place and indent, and that no save changes how another
  setting or header is read.

**A list over several lines keeps its first line.** The layout that's worked out for the list has
each of its comments, however the items were moved.
- It's only tested that the save follows that layout, that the saved list has all of your items in
  order, and that untouched lines keep their bytes.
- Which line gets which item and which comment is only tested too.

**Only emptied headers go.** A header only goes in a save that removes a setting below it and leaves
nothing there but blank lines, and never if text follows its bracket. An emptied header with no
comment always goes, unless the next header that stays is indented. A blank line goes exactly if
it's directly above a header that goes.
- It's only tested that a header above an indented one stays just when that one needs it.

### Reviewing and saving

**The review is complete.** It lists every change that a save would make, and no others. It has each
edited setting's effective value and source, both as the files give them and with the edits.
- Its line numbers are only tested.

**A save writes what was reviewed.** Nothing else writes files, and a save writes just what its
review says, to the right file. It succeeds only once it has written each file that has a change.

**A failure is reported.** A save that fails gives a warning. If it fails after the project file's
save has succeeded, it reports that file as written.
- The warning's words are only tested, and so is noticing that a project file whose own save failed
  was replaced all the same.

**Other people's changes are noticed.** When a file is read again, your edit is kept, unless the
file now has what it asks for. It's in conflict if someone has added or removed an occurrence of its
key, or changed the value of one. Changing it to another edit keeps the conflict, and no review is
made while there's one. A save only asks to replace the bytes that its review was made from.
- It's only tested that the files are read again at s, and that it takes k to overrule a conflict.
- That the file still has those bytes is checked on every save, just before it's replaced.

### Searches and views

**The rows are those that match.** They're exactly the described settings that are in the view and
have each word, once each and in order. The unknown settings that were found are matched by key.
- Splitting a search into words, finding the unknown settings and suggesting a key are only tested.

**Edits stay put.** Searching and changing views change no edit. Setting, stepping, resetting and
undoing change only the selected setting, and neither the rows nor the selection.
- When the rows are worked out, and where the selection goes then, are only tested.

### What else is only tested

- **The screen is compared with the disk.** With generated files and edits, and with random keys,
  the review's lines and numbers are read off the screen and applied by hand. They have to give the
  saved files. The layers panel has to show the layer in effect, and count the items that don't fit.
- **Saved files read back as the dialog showed them, and keep every comment.** The files are
  generated, with every kind of setting, colons, values over several lines, byte order marks, mixed
  line breaks and bytes that aren't UTF-8. The judge is a second reader, src/reference.tests, which
  is written from this page. No test uses a real application's reader.
- **Searches, views, edits and saves run in random order,** against a model that uses that reader.
- **Alt with a key closes nothing and is no command,** for each key on each screen.
- **The editor has every item of a list with stray commas,** and opens on no other invalid list.
- **Bad files are refused.** Those are UTF-16, unfinished merges, named pipes, and three paths that
  don't lead to three files.
- **Saves meet trouble,** from a changed file, a second dialog, a failing disk or a power cut.
- **A long header or name doesn't multiply the memory used.** Problems keeps the first 200 bytes of
  a header for each unknown key below it, or as many as the longest described key has, if that's
  more.
- **The built program handles large files,** with half a million lines, a list of 100,000 items, or
  170,000 emptied headers, and saves with the right permissions. With 10,000 described settings and
  500,000 unknown ones, it opens Problems and answers each key of a search within a second.
