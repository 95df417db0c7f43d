// Sees through the escapes of URLs, JSON, syslog and terminals. Without this, alice%40acme.com
// would be missed, and the n of \nalice@acme.com would be taken for part of her name.
import ./address_text { alphanumeric, is_alphanumeric_at, longest_ipv6 }
import ./finder
import ./home_text
import ./name_text { Span }

pub const starters = ascii_set("%\\#\u{1b}")
const backslash = ascii_set("\\")
const octal_digits = ascii_set("01234567")
const color_parameters = ascii_set("0123456789;:")
const other_parameters = ascii_set("0123456789;?")
const escape_byte: u8 = 0x1b

// This is how far to look ahead for the end of a name. Linux allows no longer one, and nor does
// mail.
const longest_username = 256

// Windows writes one of these and a backslash before the email address that someone signs in with.
const account_authorities: List<Text> = ["AzureAD", "MicrosoftAccount"]

// These are the escapes with a fixed spelling, after a backslash and without one.
const after_backslash: List<(Text, u8)> = [
  ("n", '\n'),
  ("r", '\r'),
  ("t", '\t'),
  ("/", '/'),
  ("\"", '"'),
  ("'", '\''),
  ("a", 7),
  ("b", 8),
  ("v", 11),
  ("f", 12),
  ("e", escape_byte),
]

const without_backslash: List<(Text, u8)> = [
  ("\u{1b}", escape_byte),
  ("#011", '\t'),
  ("#012", '\n'),
  ("#015", '\r'),
  ("#033", escape_byte),
]

// How many backslashes may begin an escape. They double each time that a string is put in another.
type Width = Int where 1 <= it <= 4

// A color takes no room, so `grep --color` can put one in the middle of an original.
pub type Meaning = byte(u8) | char(Char) | color
pub data Escape { meaning: Meaning, size: Int }

// No escape is shorter than what it means.
spec fn is_long_enough(escape: Escape?) -> Bool {
  if escape is some(it) {
    it.size >= if it.meaning is :char(_) { 4 } else { 1 }
  } else {
    true
  }
}

// Reads the escape that `text` starts with. A terminal's code counts as one escape.
pub fn first_escape(text: [u8], width: Width = 1) -> Escape? {
  claim is_long_enough(result)
  claim if result is some(Escape { meaning: :byte(128..=255), size }) { size >= 2 }

  escape = try simple_escape(text, width)
  if escape.meaning is :byte(escapes.escape_byte) | :char('\u{1b}')
      and terminal_code(text[escape.size..]) is some(code) {
    return Escape { ..code, size: escape.size + code.size }
  }

  escape
}

// Reads what follows the escape byte.
pub fn terminal_code(text: [u8]) -> Escape? {
  claim if result is some(code) { code.size > 0 }

  // tput and grep write these beside their colors.
  if text.starts_with("(B") or text.starts_with("[K") { return Escape { meaning: :color, size: 2 } }
  if not text.starts_with("[") { return none }

  color_end = text.skip(1, color_parameters)
  if text.get(color_end) == 'm' { return Escape { meaning: :color, size: color_end + 1 } }

  end = text.skip(1, other_parameters)
  if (try text.get(end)).is_letter() {
    Escape { meaning: :byte(escape_byte), size: end + 1 }
  } else {
    none
  }
}

// Returns the color codes that an original is spelled with, one after another.
pub fn colors_in(spelling: [u8]) -> List<u8> {
  var colors = List<u8>(), at = 0
  while spelling[at..].find_in(starters) is some(distance) {
    at += distance
    if first_escape(spelling[at..], 4) is some(escape) and escape.meaning is :color {
      colors.extend(spelling[at..at + escape.size])
      at += escape.size
    } else {
      at += 1
    }
  }

  colors
}

fn simple_escape(text: [u8], width: Width) -> Escape? {
  if text.starts_with("%") { return percent_escape(text) }

  at = text.first_items(2 * width).skip(0, backslash)
  if at == 0 { return fixed_escape(text, 0, without_backslash) }
  if at == 2 * width { return Escape { meaning: :byte('\\'), size: at } }

  match try text.get(at) {
    'x' => Escape { meaning: :byte(u8(try hex(text, at + 1, 2))), size: at + 3 }
    'u' => unicode_escape(text, at)
    '0' => low_octal_escape(text, at)
    '2' | '3' => {
      Escape { meaning: :byte(u8(try (try text.slice(at, at + 3)).parse_digits(8))), size: at + 3 }
    }
    else => fixed_escape(text, at, after_backslash)
  }
}

fn fixed_escape(text: [u8], at: Size, spellings: [(Text, u8)]) -> Escape? {
  (spelling, byte) = try spellings.first_where(((spelling, _)) => text[at..].starts_with(spelling))
  Escape { meaning: :byte(byte), size: at + spelling.size }
}

// `at` is where the 0 is. \101 isn't read, since it begins an address in C:\dump\101.2.3.4.
fn low_octal_escape(text: [u8], at: Size) -> Escape? {
  size = text.first_items(at + 3).skip(at, octal_digits)
  byte = u8(try text[at..size].parse_digits(8))

  // A control character parts fields as a tab does, so it ends even a name that may have spaces.
  Escape { meaning: :byte(if byte < ' ' and byte != escape_byte { '\t' } else { byte }), size }
}

// Whether the text ends with an escape such as \0 or \012, or with some of its digits.
pub fn ends_in_low_octal(text: [u8]) -> Bool {
  text is [.., '\\', '0'] | [.., '\\', '0', '0'..='7'] | [.., '\\', '0', '0'..='7', '0'..='7']
}

// `at` is where the u is. A character past U+FFFF takes two of these escapes.
fn unicode_escape(text: [u8], at: Size) -> Escape? {
  var code = try hex(text, at + 1, 4), size = at + 5
  if code is 0xd800..=0xdbff
      and text[size..].starts_with(text[..at + 1])
      and hex(text, size + at + 1, 4) is some(low)
      and low is 0xdc00..=0xdfff {
    code = 0x10000 + (code - 0xd800) * 0x400 + (low - 0xdc00)
    size *= 2
  }

  Escape { meaning: :char(Char.of(u32(code)) else '\u{fffd}'), size }  // That's half of a pair.
}

fn percent_escape(text: [u8]) -> Escape? {
  // A URL inside another is encoded again, so that %40 becomes %2540.
  var at = 1
  while text[at..].starts_with("25") and hex(text, at + 2, 2) is not none { at += 2 }
  byte = u8(try hex(text, at, 2))

  // Letters and digits aren't encoded, so the %41 of fe80::1%41 names an interface.
  if not alphanumeric.has(byte) { return Escape { meaning: :byte(byte), size: at + 2 } }
  if at > 1 { Escape { meaning: :byte('%'), size: at } } else { none }
}

// Like `first_escape`, but passes over what's more likely the start of an original.
fn likely_escape_at(line: [u8], at: Int, width: Width) -> Escape? {
  claim is_long_enough(result)

  escape = try first_escape(line[at..], width)
  end = at + escape.size
  if line[at] == '\\' {
    code = line[at..end].trim_start_chars(backslash)
    if begins_name(line[..at], code, line[end..]) { return none }

    // Some programs write \0 even before a digit, as in \010.0.0.1.
    after_zero = end - code.size + 1
    if code.starts_with("0") and cuts_address(line[after_zero..], line[end..]) {
      return first_escape(line[at..after_zero], width)
    }
  }

  if line[at] != '%' { return escape }

  // As in LIKE '%81.2.69.142%', where the percent sign may be written as %25 itself.
  for start in max(at + 1, end - 4)..end by 2 {
    if begins_original(line[..at], line[start..]) {
      return if start > at + 1 { Escape { meaning: :byte('%'), size: start - at } } else { none }
    }
  }

  escape
}

// Whether what follows a backslash is the start of a name. `code` is what an escape would take.
fn begins_name(before_backslash: [u8], code: [u8], rest: [u8]) -> Bool {
  match code {
    // These are rare, so they're believed only where no name could go on, unlike in CORP\b.jones.
    ['a' | 'b' | 'e' | 'f' | 'v'] => rest is not [] | [' ' | '\\' | '"' | '\r' | '\n', ..]

    // The bytes of a character come in runs, unlike CORP\204512.
    ['2' | '3', _, _] =>
      not rest.starts_with(`\`) and before_backslash is not [.., '\\', '2' | '3', _, _]
    else => false
  }
}

// Whether the text starts with an IPv4 address, and `rest`, which is a later part of it, has lost
// it.
fn cuts_address(text: [u8], rest: [u8]) -> Bool {
  address_text.ipv4_at(text, 0) is not none
    and address_text.ipv4_at(rest.strip_prefix(".") else rest, 0) is none
}

// Whether the hex digits that start `text` belong to an original, and not to the sign before them.
fn begins_original(before_sign: [u8], text: [u8]) -> Bool {
  if address_text.ipv4_at(text, 0) is not none {
    // In %208.8.8.8, they're more likely a space. But %10 to %19 are hardly ever written.
    return address_text.ipv4_at(text[2..], 0) is none
      or text[0] == '1'
      or before_sign.ends_with("'")
  }

  is_name = before_sign is [.., '\'' | '"' | '=']
    and text is [_, 'a'..='f', ..]
    and text[0].is_letter()
    and text.get(2) != '%'
  is_name or text.get(4) == ':' and address_text.likely_ipv6_at(text, 0) is not none
}

fn hex(text: [u8], at: Int, size: Int) -> Int? { (try text.slice(at, at + size)).parse_digits(16) }

// A line without its escapes. `anchors` has the position after each one, in `text` and in the line.
pub type Decoded { pub readonly text: List<u8>, anchors: List<(Int, Int)> }
  // No escape is shorter than what it means, so the line only ever gains on the text.
  claim every anchor in @anchors { anchor.0 <= anchor.1 and anchor.0 <= @text.size }
  claim every j, later in @anchors {
    every earlier in @anchors[..j] {
      earlier.0 <= later.0 and earlier.1 - earlier.0 <= later.1 - later.0
    }
  }

// Addresses and home folders are looked for in the usual reading, which guesses what each backslash
// means. A listed name has to be found even if the guess is wrong, so it's looked for in the other
// three. They all see through every code of a terminal.
pub type Reading = usual | likely | literal | escaped

// Returns the different texts in which to look for a listed name, with the likeliest first.
pub fn readings(line: [u8], take usual: Decoded) -> List<Decoded> {
  has_backslash = line.has('\\')
  var all: List<Decoded> = [if has_backslash { decode(line, :likely) } else { usual }]
  for reading in [Reading.literal, Reading.escaped] {
    if not has_backslash and (reading == :escaped or not line.has('%')) { continue }
    other = decode(line, reading)
    if all.all(earlier => earlier.text != other.text) { all.push(other) }
  }

  all
}

pub fn decode(line: [u8], reading: Reading = :usual) -> Decoded {
  // A line with no escapes is searched as it is.
  claim if every byte in line { not starters.has(byte) } {
    result.text == line and every at in 0..=line.size { result.line_position(at) == at }
  }

  var decoded = Decoded { text: [], anchors: [] }, at = 0, stretch = Stretch { end: 0, width: none }
  loop {
    invariant decoded.text.size <= at
    invariant every anchor in decoded.anchors { anchor.1 - anchor.0 <= at - decoded.text.size }
    invariant if every byte in line { not starters.has(byte) } {
      at == 0 and decoded.text.is_empty() and decoded.anchors.is_empty()
    }

    plain_size = line[at..].find_in_or_end(starters)
    decoded.text.extend(line[at..at + plain_size])
    at += plain_size
    if at == line.size { return decoded }

    if line[at] == '\\' and at >= stretch.end { stretch = stretch_from(line, at) }
    is_plain = line[at] == '\\'
      and (stretch.width is none or parts_domain_from_user(decoded.text, line[at..]))
    likely = if is_plain { none } else { likely_escape_at(line, at, stretch.width else 1) }
    usual = account_backslash(decoded.text, line[at..]) else likely
    if reading.escape_at(line, at, usual) is some(escape) {
      match escape.meaning {
        :byte(byte) => decoded.text.push(byte)
        :char(char) => decoded.text.extend("{char}")
        :color => if is_only_gap(decoded.text, line[at + escape.size..]) {
          decoded.text.push(escape_byte)
        }
      }

      at += escape.size
      decoded.anchors.push((decoded.text.size, at))
    } else {
      decoded.text.push(line[at])
      at += 1
    }
  }
}

fn Reading.escape_at(self, line: [u8], at: Int, usual: Escape?) -> Escape? {
  claim if is_long_enough(usual) { is_long_enough(result) }

  if self == :usual or line[at] is not '\\' | '%' { return usual }
  if line[at] == '%' {
    return if self == :literal and usual is not none {
      sure_percent_escape(line, at)
    } else {
      usual
    }
  }

  // Backslashes only ever double, so the first of three is itself.
  count = line[at..].first_items(5).skip(0, backslash)
  escape = if count is 1 | 2 | 4 { character_escape(line[at..]) } else { none }
  if escape is not none and is_terminal_code(line[at..]) {
    return if self == :literal and count > 1 { none } else { escape }  // As in CORP\\e[1mtom.
  }

  match self {
    :usual | :likely => usual
    :escaped => escape

    // No name is spelled like the \u00eb of zoë, as one may be like the \u1234 of CORP\u123456.
    :literal => if escape?.meaning is some(:char('À'..='ÿ')) { escape } else { none }
  }
}

fn is_terminal_code(text: [u8]) -> Bool {
  first_escape(text, 4)?.size != simple_escape(text, 4)?.size
}

// The %da of %dave% spells no text, and the %20 of LIKE '%2024001%' may be a wildcard too.
fn sure_percent_escape(line: [u8], at: Int) -> Escape? {
  escape = try character_escape(line[at..])
  is_text = escape.meaning is not :byte(0..=8 | 11 | 12 | 14..=26 | 28..=31 | 127..=255)
  if is_text and not line[..at].ends_with("'") { escape } else { none }
}

// Like `first_escape`, but reads all the escaped bytes of a character together.
fn character_escape(text: [u8]) -> Escape? {
  claim is_long_enough(result)

  var bytes = List<u8>(), size = 0
  while bytes.size < 4 and first_escape(text[size..], 4) is some(next) {
    invariant size >= 2 * bytes.size and every byte in bytes { byte >= 128 }

    :byte(byte) = next.meaning else break
    if byte < 128 { break }
    bytes.push(byte)
    size += next.size
    if bytes.decode_char(0) is some((char, _)) { return Escape { meaning: :char(char), size } }
  }

  first_escape(text, 4)
}

// Whether the text starts with the escape of an ASCII letter or digit, as in \x61.
pub fn escapes_alphanumeric(text: [u8]) -> Bool {
  match first_escape(text, 4)?.meaning {
    some(:byte(byte)) => alphanumeric.has(byte)
    some(:char(char)) => char is 'a'..='z' | 'A'..='Z' | '0'..='9'
    else => false
  }
}

// Whether an address on one side of a color would be lost if the two sides ran together.
fn is_only_gap(decoded_before: [u8], rest: [u8]) -> Bool {
  (before, after) = (decoded_before.last_items(longest_ipv6), rest.first_items(longest_ipv6))
  if not is_alphanumeric_at(before, before.size - 1) or not is_alphanumeric_at(after, 0) {
    return false
  }

  beside = finder.find_all(before).filter(find => find.end == before.size)
    + finder.find_all(after).filter(find => find.start == 0)
  if beside.all(find => find.what is :name(_)) { return false }

  beside.size == 2
    or not finder.find_all(concat([before, after]))
      .any(find => find.what is :address(_) and find.start <= before.size <= find.end)
}

// Reads the backslash of AzureAD\tom@acme.com, which JSON may have doubled. It begins no escape.
fn account_backslash(decoded_before: [u8], text: [u8]) -> Escape? {
  claim if result is some(escape) { escape.meaning is :byte(_) and escape.size >= 1 }

  if not text.starts_with(`\`) { return none }
  if not account_authorities.any(name => decoded_before.ends_with_no_case_ascii(name)) {
    return none
  }

  // nginx spells that backslash \x5C, and Go spells an address's bracket \u003c.
  if first_escape(text, 4)?.meaning is some(:byte('\\' | '<') | :char('\\' | '<')) { return none }

  // In AzureAD\\\u00e9mile, the third belongs to the name.
  size = if text.starts_with(`\\\\`) { 4 } else if text.starts_with(`\\`) { 2 } else { 1 }
  if byte_after_name(text[size..]) == '@' { Escape { meaning: :byte('\\'), size } } else { none }
}

// The \t of /home/CORP\tom isn't a tab, even among escapes. But /home/bob.li or home/README may be
// all of a path, so /home/acme.com\tom/ and home/CORP\tom/ need their last slash.
fn parts_domain_from_user(decoded_before: [u8], text: [u8]) -> Bool {
  rest = text[text.first_items(4).skip(0, backslash)..]
  if rest is not ['n' | 'r' | 't' | '0', ..] { return false }

  size = max(rest.first_items(3).skip(0, octal_digits), 1)
  next = rest.get(size) else return false
  if next is not 'a'..='z' | '0'..='9' | '.' | '_' | '-' | escapes.escape_byte { return false }

  (parent, folder) = home_text.cut_last_folder(decoded_before) else return false
  if begins_listed_home(rest[size..]) { return false }
  if parent.ends_with("/home/") and home_text.is_domain(folder) { return true }

  (home_text.is_domain(folder) or home_text.holds_home(folder, rest))
    and byte_after_name(rest) == '/'
    and not home_text.is_address_at(rest[size..], 0)
}

fn begins_listed_home(text: [u8]) -> Bool {
  home_text.listed_home_at(text, text.skip(0, address_text.letters)) is not none
}

// Returns what follows the username that `text` starts with. Either may be written with escapes.
fn byte_after_name(text: [u8]) -> u8? {
  var at = 0
  for _ in 0..=longest_username {
    plain = Escape { meaning: :byte(try text.get(at)), size: 1 }
    next = first_escape(text[at..], 4) else plain
    byte = match next.meaning {
      :byte(byte) => u8.of(byte)
      :char(char) => u8.of(Int(char))
      :color => none
    }

    if byte is some(end) and end < 128 and not name_text.username_characters.has(end) { return end }
    at += next.size
  }

  none
}

// Up to the next double quote, all backslashes are read alike. With no width, they aren't escapes.
data Stretch { end: Int, width: Width? }

// `start` is the stretch's first backslash.
fn stretch_from(line: [u8], start: Int) -> Stretch {
  end = start + (line[start..].find('"') else line.size - start - 1) + 1

  // An escaped quote may have opened a string inside another.
  before_quote = line[..line[..start].find_last('"') else 0]
  var width: Width = if before_quote.ends_with(`\\\`) {
    4
  } else if before_quote.ends_with(`\`) {
    2
  } else {
    1
  }

  while not every_backslash_escapes(line[..end], start, width) {
    if width == 1 { return Stretch { end, width: none } }
    width /= 2
  }

  Stretch { end, width }
}

// In C:\Users\tom, the \U isn't an escape, which shows that the \t isn't one either.
fn every_backslash_escapes(line: [u8], start: Int, width: Width) -> Bool {
  var at = start
  while line[at..].find('\\') is some(distance) {
    escape = likely_escape_at(line, at + distance, width) else return false
    at += distance + escape.size
  }

  true
}

// Converts a position in `text` to one in the line.
pub fn Decoded.line_position(self, position: Int) -> Int {
  passed = @anchors.partition_point(anchor => anchor.0 <= position)
  (in_text, in_line) = @anchors[..passed].last() else return position
  in_line + position - in_text
}

pub fn Decoded.line_span(self, span: Span) -> Span {
  Span { start: @line_position(span.start), end: @line_position(span.end) }
}

// What's in order in the text is in order in the line.
pub proof fn keeps_order(decoded: Decoded, a: Int, b: Int) {
  require a <= b
  claim decoded.line_position(a) <= decoded.line_position(b)
}
