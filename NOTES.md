# Notes

## Open questions
- SPEC.md names no file format. The settings files are INI, with one setting on each line, and the
  description is JSON. An application that uses TOML, YAML or JSON files would need another reader.
- SPEC.md doesn't say what the application does with a value that its description rules out, or
  with a setting that one file gives twice. The dialog supposes that the last line counts, and that
  if its value is invalid, the application falls back to the layer below.

## Rules that must always hold
1. The value I see is the project's if it has one, or else mine, or else the default, and the
   dialog says which.
2. Lines that I didn't change are saved byte for byte, including comments and unknown settings.
3. What's saved is exactly what the review showed me.
4. If a higher layer hides my edit, I'm always told.
5. Resetting a field removes its override, and shows the value that it inherits.
6. When I open the dialog again after a save, it shows the values that I saved.
7. A save doesn't overwrite what someone else wrote while the dialog was open, and never leaves a
   file half written.
