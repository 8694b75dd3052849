{
  "title": "Quill settings",
  "pages": [
    {
      "title": "Editor",
      "settings": [
        { "key": "editor.tab_width", "label": "Tab width", "type": "number",
          "default": 4, "min": 1, "max": 16, "help": "Columns in one level of indentation." },
        { "key": "editor.word_wrap", "label": "Word wrap", "type": "toggle",
          "default": false, "help": "Fold long lines at the edge of the window." },
        { "key": "editor.keymap", "label": "Keymap", "type": "choice",
          "default": "standard", "options": ["standard", "vim", "emacs"] },
        { "key": "editor.format_on_save", "label": "Format on save", "type": "toggle",
          "default": false, "help": "Run the formatter whenever a file is saved." }
      ]
    },
    {
      "title": "Appearance",
      "settings": [
        { "key": "theme", "label": "Theme", "type": "choice",
          "default": "light", "options": ["light", "dark", "high contrast"] },
        { "key": "font.size", "label": "Font size", "type": "number",
          "default": 12, "min": 6, "max": 72, "help": "In points." },
        { "key": "font.line_height", "label": "Line height", "type": "number",
          "default": 1.2, "min": 1, "max": 3, "places": 1, "help": "A multiple of the font size." }
      ]
    },
    {
      "title": "Files",
      "settings": [
        { "key": "files.exclude", "label": "Excluded files", "type": "list",
          "default": [".git"], "help": "Patterns that are left out of searches." },
        { "key": "files.autosave_ms", "label": "Autosave delay", "type": "number",
          "default": 1000, "min": 0, "step": 250, "help": "In milliseconds. 0 turns it off." }
      ]
    }
  ]
}
