// Finds where `hide` has run a name's stand-in together with what came before it.
//
// Nothing but a change of script parts the two emails of bob@acme.com张三@acme.com, and the
// underscore of ::1_bob@acme.com is taken for part of the name. A stand-in keeps neither, so the
// vendor sees harborbay.comida.holt@harborbay.com, with no gap for `restore` to start a word at.
// Nothing at all parts the two listed names of 张三李四, which become ida.holtcora.stanton.
import ./address_text { alphanumeric }
import ./inventions { Kind }
import ./mapping { Mapping }
import ./name_text { Span }
import ./names { Names }

// Each of these may be written as an escape. The username of an email can be run together with the
// last group of an address or the last label of a domain.
const after_username = ascii_set("@+=!#$%&*\\\u{1b}")
const before_last_part = ascii_set(".:@%\\")

// Cuts the text just before each such stand-in.
pub fn split(mapping: Mapping, text: [u8]) -> List<[u8]> {
  from text
  claim result.flat_map(piece => piece) == text

  // It cuts nowhere else, which could hide a stand-in from `restore`.
  claim every piece in result[1..] { starts_with_name(mapping, piece) }

  found = (email_usernames(mapping, text) + listed_names(mapping, text)).sorted_by(it => it.start)
  var pieces = List<[u8]>(), latest = Span { start: 0, end: 0 }
  for name in found {
    invariant every i in 1..pieces.size { starts_with_name(mapping, pieces[i]) }
    invariant pieces.is_empty() or is_stand_in(mapping, text, latest)

    if name.start < latest.end { continue }  // Both searches may have found it.
    proof if not pieces.is_empty() { begins_piece(mapping, text, latest, name.start) }
    pieces.push(text[latest.start..name.start])
    latest = name
  }

  proof if not pieces.is_empty() { begins_piece(mapping, text, latest, text.size) }
  pieces.push(text[latest.start..])
  pieces
}

proof fn begins_piece(mapping: Mapping, text: [u8], name: Span, end: Int) {
  require is_stand_in(mapping, text, name), name.end <= end <= text.size
  claim starts_with_name(mapping, text[name.start..end])
}

spec fn starts_with_name(mapping: Mapping, text: [u8]) -> Bool {
  any end in 0..=text.size { knows(mapping, text[..end]) }
}

spec fn is_stand_in(mapping: Mapping, text: [u8], name: Span) -> Bool {
  0 <= name.start <= name.end <= text.size and knows(mapping, text[name.start..name.end])
}

spec fn knows(mapping: Mapping, word: [u8]) -> Bool {
  mapping.users.knows(word) or mapping.labels.knows(word)
}

fn email_usernames(mapping: Mapping, text: [u8]) -> List<Span> {
  claim every name in result { is_stand_in(mapping, text, name) }

  var found = List<Span>(), at = 0
  while text[at..].find_in(after_username) is some(distance) {
    previous_sign = max(at - 1, 0)
    at += distance
    before = text[previous_sign..at].trim_end_chars(".")
    if last_seam(mapping.users, before) is some(offset) {
      found.push(Span { start: previous_sign + offset, end: previous_sign + before.size })
    }

    at += 1
  }

  found
}

// Returns where the stand-in that ends the text begins, if that's in the middle of a word.
fn last_seam(users: Names, text: [u8]) -> Int? {
  claim if result is some(start) { 0 < start < text.size and users.knows(text[start..]) }

  dot = word_start(text) - 1
  if text.get(dot) != '.' { return none }

  word = word_start(text[..dot])
  if not before_last_part.has(try text.get(word - 1)) { return none }

  for start in max(word, dot - inventions.longest_first_name)..dot {
    if users.original_of(text[start..]) is not none {
      return if start > word { start } else { none }
    }
  }

  none
}

fn listed_names(mapping: Mapping, text: [u8]) -> List<Span> {
  claim every name in result { is_stand_in(mapping, text, name) }

  var found = List<Span>(), at = 0
  if not mapping.users.has_gapless() and not mapping.labels.has_gapless() { return found }

  while text[at..].find_in(alphanumeric) is some(distance) {
    word = at + distance
    at = text.skip(word, alphanumeric)

    // A run of stand-ins ends with a last name, or with a label and whatever it has run into.
    if at - word <= inventions.shortest_label and text.get(word - 1) != '.' { continue }

    var end = at
    while gapless_start(mapping, text[..end]) is some(start) {
      found.push(Span { start, end })
      end = start
    }
  }

  found
}

// Returns where the stand-in that ends the text begins, if its name needs no gap, and it comes
// right after another stand-in. An IPv6 address can end with ::, though its stand-in doesn't.
fn gapless_start(mapping: Mapping, text: [u8]) -> Int? {
  claim if result is some(start) { 0 <= start < text.size and knows(mapping, text[start..]) }

  if not mapping.users.may_end_gapless(text) and not mapping.labels.may_end_gapless(text) {
    return none
  }

  (start, original) = try last_stand_in(mapping, text)
  before = text[..start]
  if not names.needs_no_gap(original) or not address_text.is_alphanumeric_at(text, start - 1) {
    return none
  }

  is_after_group = before.last_items(5).cut_last(':').1?.parse_digits(16) is not none
  if is_after_group or last_stand_in(mapping, before) is not none { start } else { none }
}

// Returns where the longest stand-in that ends the text begins, and its original.
fn last_stand_in(mapping: Mapping, text: [u8]) -> (Int, List<u8>)? {
  claim if result is some((start, _)) { 0 <= start < text.size and knows(mapping, text[start..]) }

  longest = max(mapping.users.longest_stand_in, mapping.labels.longest_stand_in)
  for start in max(text.size - longest, 0)..text.size {
    word = text[start..]
    if not word[0].is_letter() { continue }
    kind = if word.has('.') { Kind.user } else { Kind.label }
    if mapping.names(kind).original_of(word) is some(original) { return (start, original) }
  }

  none
}

fn word_start(text: [u8]) -> Int {
  (text.find_last_where(byte => not alphanumeric.has(byte)) else -1) + 1
}
