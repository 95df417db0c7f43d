// Sees through the escapes of URLs, JSON, syslog and terminals. Without this, alice%40acme.com
// would be missed, and the n of \nalice@acme.com would be taken for part of her name.
import ./address_text { alphanumeric }

pub const starters = ascii_set("%\\#\u{1b}")
const color_parameters = ascii_set("0123456789;")
const escape_byte: u8 = 0x1b

// These are the escapes with a fixed spelling.
const fixed: List<(Text, u8)> = [
  (`\n`, '\n'),
  (`\r`, '\r'),
  (`\t`, '\t'),
  (`\\`, '\\'),
  (`\/`, '/'),
  (`\"`, '"'),
  (`\'`, '\''),
  (`\033`, escape_byte),
  ("\u{1b}", escape_byte),
  ("#011", '\t'),
  ("#012", '\n'),
  ("#015", '\r'),
  ("#033", escape_byte),
]

pub type Meaning = byte(u8) | char(Char)
pub data Escape { meaning: Meaning, size: Int }

// Reads the escape that `text` starts with. A color code counts as one escape.
pub fn first_escape(text: [u8]) -> Escape? {
  claim if result is some(escape) {
    escape.size >= if escape.meaning is :char(_) { 4 } else { 1 }
  }

  escape = try simple_escape(text)
  if escape.meaning is :byte(escapes.escape_byte) | :char('\u{1b}')
      and text.get(escape.size) == '[' {
    end = text.skip(escape.size + 1, color_parameters)
    if text.get(end) is some('m' | 'K') { return Escape { ..escape, size: end + 1 } }
  }

  escape
}

fn simple_escape(text: [u8]) -> Escape? {
  if text.starts_with("%") { return percent_escape(text) }
  if text.starts_with(`\x`) {
    return Escape { meaning: :byte(u8(try hex(text, 2, 2))), size: 4 }
  }

  if text.starts_with(`\u`) {
    char = Char.of(u32(try hex(text, 2, 4))) else '\u{fffd}'  // That's half of a surrogate pair.
    return Escape { meaning: :char(char), size: 6 }
  }

  (spelling, byte) = try fixed.first_where(((spelling, _)) => text.starts_with(spelling))
  Escape { meaning: :byte(byte), size: spelling.size }
}

fn percent_escape(text: [u8]) -> Escape? {
  // A URL inside another is encoded again, so that %40 becomes %2540.
  var at = 1
  while text[at..].starts_with("25") and hex(text, at + 2, 2) is not none { at += 2 }
  byte = u8(try hex(text, at, 2))

  // Letters and digits aren't encoded, so the %41 of fe80::1%41 names an interface.
  if not alphanumeric.has(byte) { return Escape { meaning: :byte(byte), size: at + 2 } }
  if at > 1 { Escape { meaning: :byte('%'), size: at } } else { none }
}

// Like `first_escape`, but leaves an original its first characters, as in LIKE '%81.2.69.142%'.
fn likely_escape_at(line: [u8], at: Int) -> Escape? {
  claim if result is some(escape) {
    escape.size >= if escape.meaning is :char(_) { 4 } else { 1 }
  }

  escape = try first_escape(line[at..])
  if line[at] != '%' { return escape }

  // The percent sign may be written as %25 itself.
  end = at + escape.size
  for start in max(at + 1, end - 4)..end by 2 {
    if begins_original(line[..at], line[start..]) {
      return if start > at + 1 { Escape { meaning: :byte('%'), size: start - at } } else { none }
    }
  }

  escape
}

// Whether the hex digits that start `text` belong to an original, and not to the sign before them.
fn begins_original(before_sign: [u8], text: [u8]) -> Bool {
  if address_text.ipv4_at(text, 0) is not none {
    // In %208.8.8.8, they're more likely a space. But %10 to %19 are hardly ever written.
    return address_text.ipv4_at(text[2..], 0) is none
      or text[0] == '1'
      or before_sign.ends_with("'")
  }

  is_name = before_sign is [.., '\'' | '"' | '=']
    and text is [_, 'a'..='f', ..]
    and text[0].is_letter()
    and text.get(2) != '%'
  is_name or text.get(4) == ':' and address_text.likely_ipv6_at(text, 0) is not none
}

fn hex(text: [u8], at: Int, size: Int) -> Int? { (try text.slice(at, at + size)).parse_digits(16) }

// A line without its escapes. `anchors` has the position after each one, in `text` and in the line.
pub type Decoded { pub readonly text: List<u8>, anchors: List<(Int, Int)> }
  // No escape is shorter than what it means, so the line only ever gains on the text.
  claim every anchor in @anchors { anchor.0 <= anchor.1 and anchor.0 <= @text.size }
  claim every j, later in @anchors {
    every earlier in @anchors[..j] {
      earlier.0 <= later.0 and earlier.1 - earlier.0 <= later.1 - later.0
    }
  }

pub fn decode(line: [u8]) -> Decoded {
  // A line with no escapes is searched as it is.
  claim if every byte in line { not starters.has(byte) } {
    result.text == line and every at in 0..=line.size { result.line_position(at) == at }
  }

  has_plain_backslashes = not every_backslash_escapes(line)
  var decoded = Decoded { text: [], anchors: [] }, at = 0
  loop {
    invariant decoded.text.size <= at
    invariant every anchor in decoded.anchors { anchor.1 - anchor.0 <= at - decoded.text.size }
    invariant if every byte in line { not starters.has(byte) } {
      at == 0 and decoded.text.is_empty() and decoded.anchors.is_empty()
    }

    plain_size = line[at..].find_in_or_end(starters)
    decoded.text.extend(line[at..at + plain_size])
    at += plain_size
    if at == line.size { return decoded }

    is_plain = has_plain_backslashes and line[at] == '\\'
    if not is_plain and likely_escape_at(line, at) is some(escape) {
      match escape.meaning {
        :byte(byte) => decoded.text.push(byte)
        :char(char) => decoded.text.extend("{char}")
      }

      at += escape.size
      decoded.anchors.push((decoded.text.size, at))
    } else {
      decoded.text.push(line[at])
      at += 1
    }
  }
}

// In C:\Users\tom, the \U isn't an escape, which shows that the \t isn't one either.
fn every_backslash_escapes(line: [u8]) -> Bool {
  var at = 0
  while line[at..].find('\\') is some(distance) {
    escape = first_escape(line[at + distance..]) else return false
    at += distance + escape.size
  }

  true
}

// Converts a position in `text` to one in the line.
pub fn Decoded.line_position(self, position: Int) -> Int {
  passed = @anchors.partition_point(anchor => anchor.0 <= position)
  (in_text, in_line) = @anchors[..passed].last() else return position
  in_line + position - in_text
}

// What's in order in the text is in order in the line.
pub proof fn keeps_order(decoded: Decoded, a: Int, b: Int) {
  require a <= b
  claim decoded.line_position(a) <= decoded.line_position(b)
}
