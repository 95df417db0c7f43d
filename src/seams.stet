// Finds where `hide` has run a username's stand-in together with what came before it.
//
// Nothing but a change of script parts the two emails of bob@acme.com张三@acme.com, and the
// underscore of ::1_bob@acme.com is taken for part of the name. A stand-in keeps neither, so the
// vendor sees harborbay.comida.holt@harborbay.com, with no gap for `restore` to start a word at.
import ./address_text { alphanumeric }
import ./inventions
import ./names { Names }

// Each of these may be written as an escape. Only the username of an email can be run together,
// and only with the last group of an address or the last label of a domain.
const after_username = ascii_set("@+=!#$%&*\\\u{1b}")
const before_last_part = ascii_set(".:@%\\")

// Cuts the text just before each such stand-in.
pub fn split(users: Names, text: [u8]) -> List<[u8]> {
  from text
  claim result.flat_map(piece => piece) == text

  // It cuts nowhere else, which could hide a stand-in from `restore`.
  claim every piece in result[1..] { starts_with_username(users, piece) }

  var pieces = List<[u8]>(), start = 0, at = 0
  while text[at..].find_in(after_username) is some(distance) {
    invariant 0 <= start <= at <= text.size
    invariant every i in 1..pieces.size { starts_with_username(users, pieces[i]) }
    invariant pieces.is_empty() or starts_with_username(users, text[start..at])

    previous_sign = max(at - 1, 0)
    at += distance
    if last_seam(users, text[previous_sign..at].trim_end_chars(".")) is some(offset) {
      pieces.push(text[start..previous_sign + offset])
      start = previous_sign + offset
    }

    at += 1
  }

  pieces.push(text[start..])
  pieces
}

spec fn starts_with_username(users: Names, text: [u8]) -> Bool {
  any end in 0..=text.size { users.knows(text[..end]) }
}

// Returns where the stand-in that ends the text begins, if that's in the middle of a word.
fn last_seam(users: Names, text: [u8]) -> Int? {
  claim if result is some(start) { 0 < start < text.size and users.knows(text[start..]) }

  dot = word_start(text) - 1
  if text.get(dot) != '.' { return none }

  word = word_start(text[..dot])
  if not before_last_part.has(try text.get(word - 1)) { return none }

  for start in max(word, dot - inventions.longest_first_name)..dot {
    if users.original_of(text[start..]) is not none {
      return if start > word { start } else { none }
    }
  }

  none
}

fn word_start(text: [u8]) -> Int {
  (text.find_last_where(byte => not alphanumeric.has(byte)) else -1) + 1
}
