# My Quill settings.
theme = dark

[editor]
tab_width = 8      # as the kernel likes it
keymap    = vim

; The dialog doesn't know this one, and leaves it alone.
minimap   = off

[font]
size = huge
