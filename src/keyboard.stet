// Keeps Alt with a key from acting as a command. That takes two filters: `is_ignored` for the keys
// that term_ui knows to have Alt, and AltFilter for those that it would mistake for Esc.
import screen_io { ScreenIo }
import extra/tui

// Only a line of text has a use for Alt. view.show asks this before anything else sees the event.
pub fn is_ignored(event: tui.Event, is_typing: Bool) -> Bool {
  event is :key(_, mods) and mods.has_alt and not is_typing
}

// A terminal sends Alt as an Esc before the key. term_ui takes that for the Esc key if what follows
// is Esc itself, or a key that it doesn't know. So main puts this between term_ui and the real
// screen, to drop those.
pub data AltFilter {}

pub AltFilter is ScreenIo {
  forward size, palette, is_full_screen, hold, release, draw, write, wait_for_resize, suspend

  fn read(self, max_bytes: Size) -> ScreenIo.read {
    answer = ScreenIo.read(max_bytes)
    if answer is :bytes(typed) { :bytes(without_false_escapes(typed)) } else { answer }
  }
}

fn without_false_escapes(typed: [u8]) -> List<u8> {
  var kept = List<u8>(), rest = typed
  while rest.first() is some(byte) {
    skipped = false_escape_size(rest)
    if skipped == 0 { kept.push(byte) }
    rest = rest[max(skipped, 1)..]
  }

  kept
}

// The size of such a key at the start of these bytes, or 0 if there's none.
fn false_escape_size(typed: [u8]) -> Size {
  if not typed.starts_with("\x1b\x1b") { return 0 }
  if typed.get(2) is not some('[' | 'O') { return 2 }

  // The second Esc begins a sequence, as it does in Alt-Up.
  var parser = tui.InputParser.new(typed.size)
  parser.push(typed[1..])
  if parser.next() is some(:unknown(sequence)) { 1 + sequence.size } else { 0 }
}

expect without_false_escapes("a\x1b\x1bb\x1b\x1b[Ec\x1b") == "abc\x1b"
expect without_false_escapes("\x1b\x1b[A\x1b\x1bOA") == "\x1b\x1b[A\x1b\x1bOA"
