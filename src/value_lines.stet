// A value as a file spells it, line by line, without the spaces or the comments around it.

// The lines share one buffer, with an LF between them. A list of lists is much slower for a large
// file, and for a long value, which the dialog copies with its state at every key.
pub type ValueLines { joined: List<u8> }

pub fn ValueLines.new(take first: List<u8>) -> ValueLines { ValueLines { joined: first } }

// An empty first line adds nothing.
pub fn ValueLines.with_line(take self, line: [u8]) -> ValueLines {
  claim result.joined
    == if (old @joined).is_empty() { line } else { old @joined + "\n".bytes + line }

  if not @joined.is_empty() { @joined.push('\n') }
  @joined.extend(line)
  self
}

pub fn ValueLines.list(self) -> List<[u8]> { @joined.split('\n').list() }
