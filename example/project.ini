# Shared by the whole team. Ask before you change it.

[editor]
  tab_width = 2
  format_on_save = yes

[files]
  exclude = .git, build, node_modules   # these slow searches down
