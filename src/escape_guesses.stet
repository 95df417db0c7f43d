// Guesses whether text that's spelled as an escape is one. The \t of INFO\ttom is a tab, but the
// one in CORP\tom isn't. `Guesser.escape_at` has the guesses in order, and the rest follow it.
import ./address_text { is_alphanumeric_at, longest_ipv6 }
import ./escapes {
  Escape, Width, backslash, first_escape, is_long_enough, max_shared_digits, max_width,
  octal_digits,
}
import ./finder
import ./home_text
import ./name_text

// This is how far to look ahead for the end of a name. Linux allows no longer one, and nor does
// mail.
const longest_username = 256

// Windows writes one of these and a backslash before the email address that someone signs in with.
const account_authorities: List<Text> = ["AzureAD", "MicrosoftAccount"]

// Up to the next double quote, all backslashes are read alike. With no width, they aren't escapes.
data Stretch { end: Int, width: Width? }

// It has to be asked about each possible escape of one line, from left to right.
pub type Guesser { stretch: Stretch = Stretch { end: 0, width: none } }

pub fn Guesser.new() -> Guesser { Guesser {} }

// Returns the escape that's likely to start at `at`. `decoded_before` is the line up to there.
pub fn Guesser.escape_at(edit self, line: [u8], at: Int, decoded_before: [u8]) -> Escape? {
  claim is_long_enough(result)

  if line[at] == '%' { return likely_percent_escape(line, at) }
  if line[at] != '\\' { return first_escape(line[at..]) }

  if at >= @stretch.end { @stretch = stretch_from(line, at) }

  // The first of these guesses that applies decides what a backslash means.
  if account_backslash(decoded_before, line[at..]) is some(escape) { return escape }
  width = @stretch.width else return none
  if parts_domain_from_user(decoded_before, line[at..]) { return none }
  likely_backslash_escape(line, at, width)
}

// Like `first_escape`, but passes over what's more likely the start of an original.
fn likely_percent_escape(line: [u8], at: Int) -> Escape? {
  claim is_long_enough(result)

  escape = try first_escape(line[at..])
  end = at + escape.size

  // As in LIKE '%81.2.69.142%', where the percent sign may be written as %25 itself.
  for start in max(at + 1, end - max_shared_digits)..end by 2 {
    if begins_original(line[..at], line[start..]) {
      return if start > at + 1 { Escape { meaning: :byte('%'), size: start - at } } else { none }
    }
  }

  escape
}

// Whether the hex digits that start `text` belong to an original, and not to the sign before them.
fn begins_original(before_sign: [u8], text: [u8]) -> Bool {
  if address_text.ipv4_at(text, 0) is not none {
    // In %208.8.8.8, they're more likely a space. But %10 to %19 are hardly ever written.
    return address_text.ipv4_at(text[2..], 0) is none
      or text[0] == '1'
      or before_sign.ends_with("'")
  }

  is_name = before_sign is [.., '\'' | '"' | '=']
    and text is [_, 'a'..='f', ..]
    and text[0].is_letter()
    and text.get(2) != '%'
  is_name or text.get(4) == ':' and address_text.likely_ipv6_at(text, 0) is not none
}

// `start` is the stretch's first backslash.
fn stretch_from(line: [u8], start: Int) -> Stretch {
  end = start + (line[start..].find('"') else line.size - start - 1) + 1

  // An escaped quote may have opened a string inside another.
  before_quote = line[..line[..start].find_last('"') else 0]
  var width: Width = if before_quote.ends_with(`\\\`) {
    max_width
  } else if before_quote.ends_with(`\`) {
    2
  } else {
    1
  }

  while not every_backslash_escapes(line[..end], start, width) {
    if width == 1 { return Stretch { end, width: none } }
    width /= 2
  }

  Stretch { end, width }
}

// In C:\Users\tom, the \U isn't an escape, which shows that the \t isn't one either.
fn every_backslash_escapes(line: [u8], start: Int, width: Width) -> Bool {
  var at = start
  while line[at..].find('\\') is some(distance) {
    escape = likely_backslash_escape(line, at + distance, width) else return false
    at += distance + escape.size
  }

  true
}

// Reads the backslash of AzureAD\tom@acme.com, which JSON may have doubled. It begins no escape.
fn account_backslash(decoded_before: [u8], text: [u8]) -> Escape? {
  claim if result is some(escape) { escape.meaning is :byte(_) and escape.size >= 1 }

  if not text.starts_with(`\`) { return none }
  if not account_authorities.any(name => decoded_before.ends_with_no_case_ascii(name)) {
    return none
  }

  // nginx spells that backslash \x5C, and Go spells an address's bracket \u003c.
  if first_escape(text, max_width)?.meaning is some(:byte('\\' | '<') | :char('\\' | '<')) {
    return none
  }

  // In AzureAD\\\u00e9mile, the third belongs to the name.
  size = if text.starts_with(`\\\\`) { 4 } else if text.starts_with(`\\`) { 2 } else { 1 }
  if byte_after_name(text[size..]) == '@' { Escape { meaning: :byte('\\'), size } } else { none }
}

// The \t of /home/CORP\tom isn't a tab, even among escapes. But /home/bob.li or home/README may be
// all of a path, so /home/acme.com\tom/ and home/CORP\tom/ need their last slash.
fn parts_domain_from_user(decoded_before: [u8], text: [u8]) -> Bool {
  rest = text[text.first_items(max_width).skip(0, backslash)..]
  if rest is not ['n' | 'r' | 't' | '0', ..] { return false }

  size = max(rest.first_items(3).skip(0, octal_digits), 1)
  next = rest.get(size) else return false
  if next is not 'a'..='z' | '0'..='9' | '.' | '_' | '-' | escapes.escape_byte { return false }

  (parent, folder) = home_text.cut_last_folder(decoded_before) else return false
  if begins_relative_home(rest[size..]) { return false }
  if parent.ends_with("/home/") and home_text.is_in_capitals(folder) { return true }

  (home_text.is_in_capitals(folder) or home_text.holds_home(folder, rest))
    and byte_after_name(rest) == '/'
    and not home_text.is_address_at(rest[size..], 0)
}

fn begins_relative_home(text: [u8]) -> Bool {
  home_text.relative_home_at(text, text.skip(0, address_text.letters)) is not none
}

// Returns what follows the username that `text` starts with. Either may be written with escapes.
fn byte_after_name(text: [u8]) -> u8? {
  var at = 0
  for _ in 0..=longest_username {
    plain = Escape { meaning: :byte(try text.get(at)), size: 1 }
    next = first_escape(text[at..], max_width) else plain
    byte = match next.meaning {
      :byte(byte) => u8.of(byte)
      :char(char) => u8.of(Int(char))
      :color => none
    }

    if byte is some(end) and end < 128 and not name_text.username_characters.has(end) { return end }
    at += next.size
  }

  none
}

// Like `first_escape`, but passes over what's more likely the start of a name or an address.
fn likely_backslash_escape(line: [u8], at: Int, width: Width) -> Escape? {
  claim is_long_enough(result)

  escape = try first_escape(line[at..], width)
  end = at + escape.size
  code = line[at..end].trim_start_chars(backslash)
  if begins_name(line[..at], code, line[end..]) { return none }

  // Some programs write \0 even before a digit, as in \010.0.0.1.
  after_zero = end - code.size + 1
  if code.starts_with("0") and cuts_address(line[after_zero..], line[end..]) {
    return first_escape(line[at..after_zero], width)
  }

  escape
}

// Whether what follows a backslash is the start of a name. `code` is what an escape would take.
fn begins_name(before_backslash: [u8], code: [u8], rest: [u8]) -> Bool {
  match code {
    // These are rare, so they're believed only where no name could go on, unlike in CORP\b.jones.
    ['a' | 'b' | 'e' | 'f' | 'v'] => rest is not [] | [' ' | '\\' | '"' | '\r' | '\n', ..]

    // The bytes of a character come in runs, unlike CORP\204512.
    ['2' | '3', _, _] =>
      not rest.starts_with(`\`) and before_backslash is not [.., '\\', '2' | '3', _, _]
    else => false
  }
}

// Whether the text starts with an IPv4 address, and `rest`, which is a later part of it, has lost
// it.
fn cuts_address(text: [u8], rest: [u8]) -> Bool {
  address_text.ipv4_at(text, 0) is not none
    and address_text.ipv4_at(rest.strip_prefix(".") else rest, 0) is none
}

// A color usually takes no room. This says whether an address on one side of it would be lost if
// the two sides ran together.
pub fn color_is_only_gap(decoded_before: [u8], rest: [u8]) -> Bool {
  (before, after) = (decoded_before.last_items(longest_ipv6), rest.first_items(longest_ipv6))
  if not is_alphanumeric_at(before, before.size - 1) or not is_alphanumeric_at(after, 0) {
    return false
  }

  beside = finder.find_all(before).filter(find => find.end == before.size)
    + finder.find_all(after).filter(find => find.start == 0)
  if beside.all(find => find.what is :name(_)) { return false }

  beside.size == 2
    or not finder.find_all(concat([before, after]))
      .any(find => find.what is :address(_) and find.start <= before.size <= find.end)
}
