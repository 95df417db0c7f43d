// Reads usernames and domains in the middle of a line.
import unicode
import ./address_text { alphanumeric, is_alphanumeric_at }

pub data Span { start: Int, end: Int }

// Whether the spans are in order between `start` and `end`, and don't overlap.
pub spec fn are_within(spans: [Span], start: Int, end: Int) -> Bool {
  start <= end
    and (every span in spans { start <= span.start <= span.end <= end })
    and (every j in 0..spans.size {
      every i in 0..j { spans[i].end <= spans[j].start }
    })
}

// The ending of a domain is left as it is, if it's one of these or a country's two letters.
const generic_endings: List<Text> = [
  "app", "biz", "com", "dev", "edu", "example", "gov", "info", "int", "internal", "invalid", "lan",
  "local", "localdomain", "localhost", "mil", "net", "org", "test",
]

// These are part of the ending where they come before a country, as in acme.co.uk.
const country_sectors: List<Text> = [
  "ac", "co", "com", "edu", "go", "gov", "ne", "net", "or", "org",
]

// An email's username may have any of these. Mail allows more, but logs put those between fields.
const signs = ascii_set("!#$%&*")

// All the ASCII that a username may have, in one place or another.
pub const username_characters = ascii_set_where(
  c => alphanumeric.has(c) or signs.has(c) or c is '_' | '-' | '+' | '=' | '.' | '\'' | '~'
)

pub const tag_separators = ascii_set("+=")
pub const email_separators = ascii_set("+=!#$%&*")

// Returns the size of the letter or digit here, in any script. A byte that isn't UTF-8 counts as a
// letter, since it's probably one in an older encoding.
pub fn letter_size(line: [u8], at: Int) -> Int? {
  byte = try line.get(at)
  if byte < 128 {
    return if alphanumeric.has(byte) { 1 } else { none }
  }

  (char, size) = line.decode_char(at) else return 1
  if unicode.category(char).label[0] is 'L' | 'M' | 'N' { size } else { none }
}

// Chinese and Japanese have no spaces, so an address begins and ends where the script changes.
fn is_wide_at(line: [u8], at: Int) -> Bool {
  line.get(at) is some(128..=255)
    and line.decode_char(at) is some((char, _))
    and unicode.char_width(char) == 2
}

// Returns the end of the username that starts here, which is `start` if there's none. An email's
// may have signs, and stops where Chinese or Japanese gives way to a Latin letter. `in_brackets`
// says that the address fills a pair of angle brackets, so that no = comes from a field's name.
pub fn username_end(line: [u8], start: Int, in_email: Bool, in_brackets: Bool = false) -> Int {
  claim start <= result <= max(start, line.size)

  var at = start, has_tag = false
  while at < line.size {
    if letter_size(line, at) is some(size) {
      leaves_prose = in_email
        and size > 1
        and is_wide_at(line, at)
        and line.get(at + size) is some(next)
        and next.is_letter()
      at += size
      if leaves_prose { break }
    } else if in_email and at == start + 1 and is_string_prefix(line[start..]) {
      break
    } else if in_email and at > start and signs.has(line[at]) {
      has_tag = false
      at += 1
    } else if line[at] == '_' or at > start and joins_username(line, at, has_tag or in_brackets) {
      if line[at] == '+' { has_tag = true }
      at += 1
    } else {
      break
    }
  }

  at
}

// As in Python's b'alice' or SQL's N'alice', but not N'Diaye.
fn is_string_prefix(text: [u8]) -> Bool {
  text is ['b' | 'u' | 'r' | 'f' | 'E', '\'', ..] | ['N', '\'', 'a'..='z' | '0'..='9', ..]
}

fn joins_username(line: [u8], at: Int, allows_equals: Bool) -> Bool {
  match line[at] {
    '-' | '+' => true
    '=' => allows_equals  // As in bounce+alice=acme.com@lists.org, but not to=alice@acme.com.
    '~' => line.get(at + 1) is some('1'..='9')  // As in the ALICEJ~1 of Windows.
    '.' => not line[at..].starts_with("...")
    '\'' => {
      is_possessive = line.get(at + 1) == 's' and not is_alphanumeric_at(line, at + 2)
      letter_size(line, at + 1) is not none and not is_possessive
    }
    else => false
  }
}

// Returns the end of a username in quotes, such as the "John Smith" of "John Smith"@acme.com.
pub fn quoted_username_end(line: [u8], start: Int, in_brackets: Bool) -> Int? {
  claim if result is some(end) { start + 2 <= end <= line.size }

  if line[start] != '"' { return none }

  var at = start + 1
  loop {
    end = username_end(line, at, in_email: false, in_brackets: in_brackets)
    if end == at { return none }
    if line.get(end) == '"' { return end + 1 }

    space = if line.get(end) == ',' { end + 1 } else { end }
    if line.get(space) != ' ' { return none }
    at = space + 1
  }
}

// Returns where the @ is, if only a username comes between it and the < just before `start`.
pub fn bracketed_username_end(line: [u8], start: Int) -> Int? {
  if start == line.size { return none }

  var at = quoted_username_end(line, start, in_brackets: true) else start
  while line.get(at) is some(byte) and byte != '@' {
    // The hash of an SRS address may have a slash.
    at += if username_characters.has(byte) or byte == '/' { 1 } else { try letter_size(line, at) }
  }

  if at < line.size { at } else { none }
}

// Splits alice+news into its parts, so that alice is recognizable whatever tag she adds.
pub fn username_parts(line: [u8], name: Span, separators: AsciiSet) -> List<Span> {
  claim if name.start <= name.end { are_within(result, name.start, name.end) }

  var parts = List<Span>(), start = name.start
  while start < name.end {
    invariant if name.start <= name.end {
      name.start <= start and are_within(parts, name.start, min(start, name.end))
    }

    rest = line[start..name.end]
    part = rest[..rest.find_in_or_end(separators)]
    size = part.trim_end_chars(".").size  // A last dot is more likely to end a sentence.
    if size > 0 { parts.push(Span { start, end: start + size }) }
    start += part.size + 1
  }

  parts
}

// `labels` leaves out the public ending.
pub data Domain { labels: List<Span>, has_public_ending: Bool, end: Int }

// Reads a domain that mail could be sent to, so not the 4.17.21 of lodash@4.17.21.
pub fn domain_at(line: [u8], start: Int) -> Domain? {
  claim if result is some(domain) {
    are_within(domain.labels, start, domain.end) and domain.end <= line.size
  }

  // What follows a domain may run into it, as in acme.com登录 or db.acme-10.0.0.1. But in
  // mail.abc中文.com, the later dot shows that the domain goes on.
  short = read_domain(line, start, stops_early: true)
  if short?.has_public_ending == true { return short }

  long = try read_domain(line, start, stops_early: false)
  if short is some(domain) and not line[domain.end..long.end].has('.') { domain } else { long }
}

fn read_domain(line: [u8], start: Int, stops_early: Bool) -> Domain? {
  claim if result is some(domain) {
    are_within(domain.labels, start, domain.end) and domain.end <= line.size
  }

  var labels = List<Span>(), at = start
  while letter_size(line, at) is not none {
    invariant are_within(labels, start, at)

    end = label_end(line, at, stops_early)
    labels.push(Span { start: at, end })
    if line.get(end) != '.' { break }
    at = end + 1
  }

  labels.truncate(
    1 + try labels.find_last_where(
      label => label.end - label.start >= 2 and not line[label.start].is_digit()
    )
  )
  last = labels[labels.size - 1]
  ending = line[last.start..last.end]
  if labels.size == 1 and not ending.equals_no_case_ascii("localhost") { return none }

  labels.truncate(labels.size - ending_count(line, labels))
  Domain { labels, has_public_ending: is_public_ending(ending), end: last.end }
}

// Returns how many of a domain's last labels are its public ending.
pub fn ending_count(line: [u8], labels: [Span]) -> Int {
  last = labels[labels.size - 1]
  ending = line[last.start..last.end]
  if is_country(ending)
      and labels is [_, .., sector, _]
      and is_among(line[sector.start..sector.end], country_sectors) {
    return 2
  }

  if is_public_ending(ending) { 1 } else { 0 }
}

pub fn is_public_ending(label: [u8]) -> Bool {
  is_country(label) or is_among(label, generic_endings)
}

fn is_country(label: [u8]) -> Bool { label.size == 2 and label.all(byte => byte.is_letter()) }

fn label_end(line: [u8], start: Int, stops_early: Bool) -> Int {
  claim start <= result <= max(start, line.size)

  var at = start, end = start
  while at < line.size {
    if letter_size(line, at) is some(size) {
      if stops_early and at > start and line[at - 1].is_letter() and is_wide_at(line, at) { break }
      at += size
      end = at
    } else if line[at] is '-' | '_'
        and (not stops_early or address_text.ipv4_at(line, at + 1) is none) {
      at += 1
    } else {
      break
    }
  }

  end
}

fn is_among(word: [u8], choices: [Text]) -> Bool {
  choices.any(choice => word.equals_no_case_ascii(choice))
}
