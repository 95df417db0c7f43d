// The text of a list of names:
//
//     user Bob Jones
//     domain acme.com  # a comment
//     user dev%232     # That's dev#2.
//     keep home/feed
import unicode
import ./address_text { alphanumeric }
import ./inventions { Kind }
import ./name_list { KeepEntry, NameList }
import ./name_text

pub data BadLine { line_number: Int }

type Line = hide(Kind, List<u8>) | keep(List<u8>)

const blanks = ascii_set(" \t")
const controls = ascii_set_where(c => c < 32 or c == 127)

pub fn read(file: [u8]) -> NameList {
  var list = NameList.new(), line_number = 0
  for line in (file.strip_prefix("\u{feff}") else file).split('\n') {
    line_number += 1
    text = trim(line.cut('#').0)
    if text.is_empty() { continue }
    match read_entry(text) else fail BadLine { line_number } {
      :hide(kind, name) => list.add(kind, name)
      :keep(kept) => list.keep(KeepEntry { text: kept, line_number })
    }
  }

  list
}

// What could never be found is refused, since its owner would believe it hidden.
fn read_entry(text: [u8]) -> Line? {
  gap = try text.find_in(blanks)
  spelling = trim(text[gap..])
  if spelling.find_in(controls) is not none { return none }

  name = unescaped(spelling)
  if text[..gap] == "user".bytes { return :hide(:user, name) }
  if text[..gap] == "keep".bytes { return :keep(name) }
  if text[..gap] == "domain".bytes and is_domain(name) { :hide(:label, name) } else { none }
}

pub fn is_domain(name: [u8]) -> Bool { name.split('.').all(is_label) }

fn is_label(text: [u8]) -> Bool {
  var at = 0
  while at < text.size {
    at += if text[at] is '-' | '_' { 1 } else { name_text.letter_size(text, at) else return false }
  }

  text.any(byte => byte is not '-' | '_')
}

fn trim(text: [u8]) -> [u8] {
  if text.utf8() is some(valid) { unicode.trim(valid).bytes } else { text.trim() }
}

fn unescaped(spelling: [u8]) -> List<u8> {
  var name = List<u8>(), at = 0
  while at < spelling.size {
    escaped = escaped_byte(spelling[at..])
    name.push(escaped else spelling[at])
    at += if escaped is none { 1 } else { 3 }
  }

  name
}

// As in a log, letters and digits aren't escaped.
fn escaped_byte(text: [u8]) -> u8? {
  byte = u8(try (try (try text.strip_prefix("%")).slice(0, 2)).parse_digits(16))
  if alphanumeric.has(byte) { none } else { byte }
}

// Spells an entry so that it reads back the same, and is safe to show on a terminal.
pub fn write_entry(kind: Kind, name: [u8]) -> Text {
  var text = if kind == :user { "user " } else { "domain " }, at = 0
  while at < name.size {
    decoded = name.decode_char(at)
    size = decoded?.1 else 1
    if decoded is some((char, _)) and is_plain(char, name[..at], name[at..]) {
      text.push_char(char)
    } else {
      for byte in name[at..at + size] { text.add("%{Int(byte).hex(2)}") }
    }

    at += size
  }

  text
}

// `rest` starts with the character.
fn is_plain(char: Char, before: [u8], rest: [u8]) -> Bool {
  if char == ' ' { return not before.is_empty() and rest.size > 1 }
  char != '#' and unicode.is_printable(char) and escaped_byte(rest) is none
}
