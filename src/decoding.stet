// Takes the escapes out of a line, and maps positions in the result back to the line. Without this,
// alice%40acme.com would be missed, and the n of \nalice@acme.com would be taken for part of her
// name.
import ./escape_guesses { Guesser }
import ./escapes { starters }
import ./name_text { Span }
import ./readings { Reading }

// A line without its escapes. `anchors` has the position after each one, in `text` and in the line.
pub type Decoded { pub readonly text: List<u8>, anchors: List<(Int, Int)> }
  // No escape is shorter than what it means, so the line only ever gains on the text.
  claim every anchor in @anchors { anchor.0 <= anchor.1 and anchor.0 <= @text.size }
  claim every j, later in @anchors {
    every earlier in @anchors[..j] {
      earlier.0 <= later.0 and earlier.1 - earlier.0 <= later.1 - later.0
    }
  }

pub fn decode(line: [u8], reading: Reading = :usual) -> Decoded {
  // A line with no escapes is searched as it is.
  claim if every byte in line { not starters.has(byte) } {
    result.text == line and every at in 0..=line.size { result.line_position(at) == at }
  }

  var decoded = Decoded { text: [], anchors: [] }, at = 0, guesser = Guesser.new()
  loop {
    invariant decoded.text.size <= at
    invariant every anchor in decoded.anchors { anchor.1 - anchor.0 <= at - decoded.text.size }
    invariant if every byte in line { not starters.has(byte) } {
      at == 0 and decoded.text.is_empty() and decoded.anchors.is_empty()
    }

    plain_size = line[at..].find_in_or_end(starters)
    decoded.text.extend(line[at..at + plain_size])
    at += plain_size
    if at == line.size { return decoded }

    guess = guesser.escape_at(line, at, decoded.text)
    if reading.escape_at(line, at, guess) is some(escape) {
      match escape.meaning {
        :byte(byte) => decoded.text.push(byte)
        :char(char) => decoded.text.extend("{char}")
        :color => if escape_guesses.color_is_only_gap(decoded.text, line[at + escape.size..]) {
          decoded.text.push(escapes.escape_byte)
        }
      }

      at += escape.size
      decoded.anchors.push((decoded.text.size, at))
    } else {
      decoded.text.push(line[at])
      at += 1
    }
  }
}

// Returns the different texts in which to look for the list's entries, with the likeliest first.
pub fn for_list(line: [u8], take usual: Decoded) -> List<Decoded> {
  has_backslash = line.has('\\')
  var all: List<Decoded> = [if has_backslash { decode(line, :with_all_codes) } else { usual }]
  for reading in [Reading.literal, Reading.escaped] {
    if not has_backslash and (reading == :escaped or not line.has('%')) { continue }
    other = decode(line, reading)
    if all.all(earlier => earlier.text != other.text) { all.push(other) }
  }

  all
}

// Converts a position in `text` to one in the line.
pub fn Decoded.line_position(self, position: Int) -> Int {
  passed = @anchors.partition_point(anchor => anchor.0 <= position)
  (in_text, in_line) = @anchors[..passed].last() else return position
  in_line + position - in_text
}

pub fn Decoded.line_span(self, span: Span) -> Span {
  Span { start: @line_position(span.start), end: @line_position(span.end) }
}

// What's in order in the text is in order in the line.
pub proof fn keeps_order(decoded: Decoded, a: Int, b: Int) {
  require a <= b
  claim decoded.line_position(a) <= decoded.line_position(b)
}
