// The settings that a file has and the description doesn't, and what they may have been meant as.
import sha256 { Sha256 }
import ./field { File }
import ./ini
import ./value_lines { ValueLines }

// A key's last occurrence in a file.
pub data Unknown {
  file: File,
  key: List<u8>,
  digest: Digest,  // This is of the whole key, so it tells apart keys that were cut short.
  line_number: Size,
  value: ValueLines,
}

pub type Digest = [u8; 32]

// Each key holds a copy of its header, which is cut short after this many bytes. It isn't cut while
// it could still be a described key's section.
const max_header_size = 200

// What the keys below a header begin with, and the hash of all of it.
data Prefix { shown: List<u8> = [], hash: Sha256 }

fn prefix_for(header: [u8], max_size: Size) -> Prefix {
  var hash = Sha256.new()
  hash.add(header)
  hash.add(".")
  if header.size <= max_size { return Prefix { shown: concat([header, "."]), hash } }
  Prefix { shown: concat([header[..max_size].trim_partial_char(), "…."]), hash }
}

// There's one for each key, and they're in the order of their line numbers.
pub fn find(file: File, document: ini.Document, described: Set<Text>) -> List<Unknown> {
  max_size = max(described.map(key => key.size).max() else 0, max_header_size)
  var found = List<Unknown>(), prefix = Prefix { hash: Sha256.new() }
  for line in document.lines {
    match line.role {
      :header(_) => prefix = prefix_for(line.name(), max_size)
      :entry(key) if not described.has(key) => found.push(Unknown {
        file,
        key: concat([prefix.shown, line.name()]),
        digest: prefix.hash.digest_with(line.name()),
        line_number: line.number,
        value: ValueLines(line.value()),
      })
      :continuation(key) if not described.has(key) => {
        edit above = found[found.size - 1]
        above.value = replace(edit above.value, ValueLines([])).with_line(line.value())
      }
      else => {}
    }
  }

  var last_lines = Map<Digest, Size>()
  for each in found { last_lines[each.digest] = each.line_number }
  found.retain(each => last_lines[each.digest] == each.line_number)
  found
}

// The described key whose last part is spelled nearly like this one's. One in the same section is
// preferred, and then the first.
pub fn suggestion(key: [u8], described: [Str]) -> Str? {
  (section, name) = (section_and_dot(key), loose_name(key))
  alike = described.filter(each => loose_name(each) == name)
  alike.first_where(each => section_and_dot(each) == section) else alike.first()
}

// All that comes before the last part. The dot tells an empty section, as in `.size`, from none.
fn section_and_dot(key: [u8]) -> [u8] {
  dot = key.find_last('.') else return []
  key[..=dot]
}

fn loose_name(key: [u8]) -> List<u8> {
  key[section_and_dot(key).size..].lower_ascii().filter(byte => byte is not '_' | '-')
}
