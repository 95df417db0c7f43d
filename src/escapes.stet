// How the escapes of URLs, JSON, C, syslog and terminals are spelled. Whether text that has such a
// spelling really is an escape is for src/escape_guesses.stet to say.
import ./address_text { alphanumeric }

pub const starters = ascii_set("%\\#\u{1b}")
pub const backslash = ascii_set("\\")
pub const octal_digits = ascii_set("01234567")
const color_parameters = ascii_set("0123456789;:")
const other_parameters = ascii_set("0123456789;?")
pub const escape_byte: u8 = 0x1b
const longest_utf8 = 4

// This many of a percent escape's last digits may be an address's first, as in %252500::1.
pub const max_shared_digits: Int = "2500".size

// These are the escapes with a fixed spelling, after a backslash and without one.
const after_backslash: List<(Text, u8)> = [
  ("n", '\n'),
  ("r", '\r'),
  ("t", '\t'),
  ("/", '/'),
  ("\"", '"'),
  ("'", '\''),
  ("a", 7),
  ("b", 8),
  ("v", 11),
  ("f", 12),
  ("e", escape_byte),
]

const without_backslash: List<(Text, u8)> = [
  ("\u{1b}", escape_byte),
  ("#011", '\t'),
  ("#012", '\n'),
  ("#015", '\r'),
  ("#033", escape_byte),
]

// A string that's inside two others has this width. Reading with it accepts the narrower ones too.
pub const max_width = 4

// How many backslashes may begin an escape. They double each time that a string is put in another.
pub type Width = Int where 1 <= it <= max_width

// A color takes no room, so `grep --color` can put one in the middle of an original.
pub type Meaning = byte(u8) | char(Char) | color
pub data Escape { meaning: Meaning, size: Int }

// No escape is shorter than what it means.
pub spec fn is_long_enough(escape: Escape?) -> Bool {
  if escape is some(it) {
    it.size >= if it.meaning is :char(_) { longest_utf8 } else { 1 }
  } else {
    true
  }
}

// Reads the escape that `text` starts with. A terminal's code counts as one escape.
pub fn first_escape(text: [u8], width: Width = 1) -> Escape? {
  claim is_long_enough(result)
  claim if result is some(Escape { meaning: :byte(128..=255), size }) { size >= 2 }

  escape = try simple_escape(text, width)
  if escape.meaning is :byte(escapes.escape_byte) | :char('\u{1b}')
      and terminal_code(text[escape.size..]) is some(code) {
    return Escape { ..code, size: escape.size + code.size }
  }

  escape
}

// Reads what follows the escape byte.
pub fn terminal_code(text: [u8]) -> Escape? {
  claim if result is some(code) { code.size > 0 }

  // tput and grep write these beside their colors.
  if text.starts_with("(B") or text.starts_with("[K") { return Escape { meaning: :color, size: 2 } }
  if not text.starts_with("[") { return none }

  color_end = text.skip(1, color_parameters)
  if text.get(color_end) == 'm' { return Escape { meaning: :color, size: color_end + 1 } }

  end = text.skip(1, other_parameters)
  if (try text.get(end)).is_letter() {
    Escape { meaning: :byte(escape_byte), size: end + 1 }
  } else {
    none
  }
}

// Returns the color codes that an original is spelled with, one after another.
pub fn colors_in(spelling: [u8]) -> List<u8> {
  var colors = List<u8>(), at = 0
  while spelling[at..].find_in(starters) is some(distance) {
    at += distance
    if first_escape(spelling[at..], max_width) is some(escape) and escape.meaning is :color {
      colors.extend(spelling[at..at + escape.size])
      at += escape.size
    } else {
      at += 1
    }
  }

  colors
}

fn simple_escape(text: [u8], width: Width) -> Escape? {
  if text.starts_with("%") { return percent_escape(text) }

  at = text.first_items(2 * width).skip(0, backslash)
  if at == 0 { return fixed_escape(text, 0, without_backslash) }
  if at == 2 * width { return Escape { meaning: :byte('\\'), size: at } }

  match try text.get(at) {
    'x' => Escape { meaning: :byte(u8(try hex(text, at + 1, 2))), size: at + 3 }
    'u' => unicode_escape(text, at)
    '0' => low_octal_escape(text, at)
    '2' | '3' => {
      Escape { meaning: :byte(u8(try (try text.slice(at, at + 3)).parse_digits(8))), size: at + 3 }
    }
    else => fixed_escape(text, at, after_backslash)
  }
}

fn fixed_escape(text: [u8], at: Size, spellings: [(Text, u8)]) -> Escape? {
  (spelling, byte) = try spellings.first_where(((spelling, _)) => text[at..].starts_with(spelling))
  Escape { meaning: :byte(byte), size: at + spelling.size }
}

// `at` is where the 0 is. \101 isn't read, since it begins an address in C:\dump\101.2.3.4.
fn low_octal_escape(text: [u8], at: Size) -> Escape? {
  size = text.first_items(at + 3).skip(at, octal_digits)
  byte = u8(try text[at..size].parse_digits(8))

  // A control character parts fields as a tab does, so it ends even a name that may have spaces.
  Escape { meaning: :byte(if byte < ' ' and byte != escape_byte { '\t' } else { byte }), size }
}

// Whether the text ends with an escape such as \0 or \012, or with some of its digits.
pub fn ends_in_low_octal(text: [u8]) -> Bool {
  text is [.., '\\', '0'] | [.., '\\', '0', '0'..='7'] | [.., '\\', '0', '0'..='7', '0'..='7']
}

// `at` is where the u is. A character past U+FFFF takes two of these escapes.
fn unicode_escape(text: [u8], at: Size) -> Escape? {
  var code = try hex(text, at + 1, 4), size = at + 5
  if code is 0xd800..=0xdbff
      and text[size..].starts_with(text[..at + 1])
      and hex(text, size + at + 1, 4) is some(low)
      and low is 0xdc00..=0xdfff {
    code = 0x10000 + (code - 0xd800) * 0x400 + (low - 0xdc00)
    size *= 2
  }

  Escape { meaning: :char(Char.of(u32(code)) else '\u{fffd}'), size }  // That's half of a pair.
}

fn percent_escape(text: [u8]) -> Escape? {
  // A URL inside another is encoded again, so that %40 becomes %2540.
  var at = 1
  while text[at..].starts_with("25") and hex(text, at + 2, 2) is not none { at += 2 }
  byte = u8(try hex(text, at, 2))

  // Letters and digits aren't encoded, so the %41 of fe80::1%41 names an interface.
  if not alphanumeric.has(byte) { return Escape { meaning: :byte(byte), size: at + 2 } }
  if at > 1 { Escape { meaning: :byte('%'), size: at } } else { none }
}

fn hex(text: [u8], at: Int, size: Int) -> Int? { (try text.slice(at, at + size)).parse_digits(16) }

// Whether the text starts with a terminal's code, in any spelling.
pub fn is_terminal_code(text: [u8]) -> Bool {
  first_escape(text, max_width)?.size != simple_escape(text, max_width)?.size
}

// Like `first_escape`, but reads all the escaped bytes of a character together.
pub fn character_escape(text: [u8]) -> Escape? {
  claim is_long_enough(result)

  var bytes = List<u8>(), size = 0
  while bytes.size < longest_utf8 and first_escape(text[size..], max_width) is some(next) {
    invariant size >= 2 * bytes.size and every byte in bytes { byte >= 128 }

    :byte(byte) = next.meaning else break
    if byte < 128 { break }
    bytes.push(byte)
    size += next.size
    if bytes.decode_char(0) is some((char, _)) { return Escape { meaning: :char(char), size } }
  }

  first_escape(text, max_width)
}

// Whether the text starts with the escape of an ASCII letter or digit, as in \x61.
pub fn escapes_alphanumeric(text: [u8]) -> Bool {
  match first_escape(text, max_width)?.meaning {
    some(:byte(byte)) => alphanumeric.has(byte)
    some(:char(char)) => char is 'a'..='z' | 'A'..='Z' | '0'..='9'
    else => false
  }
}
