// Rewrites a log with stand-ins.
import ./address_text
import ./escapes { Decoded }
import ./finder { Find }
import ./mapping { Mapping }

// `text` has to end where a line does.
pub fn hide(edit mapping: Mapping, text: [u8]) -> List<u8> {
  claim mapping.keeps(old mapping)
  claim hidden_text(mapping, text) == result

  // Whatever the mapping goes on to hold, it accounts for this output in the same way.
  claim every later: Mapping {
    if later.keeps(mapping) { hidden_text(later, text) == result }
  }

  var out = List<u8>()
  lines = text.split_inclusive('\n')
  for at, line in lines {
    invariant mapping.keeps(old mapping)
    invariant every later: Mapping {
      if later.keeps(mapping) { hidden_lines(later, lines[..at]) == out }
    }

    hide_line(edit mapping, line, edit out)
  }

  out
}

fn hide_line(edit mapping: Mapping, line: [u8], edit out: List<u8>) {
  claim mapping.keeps(old mapping)
  claim every later: Mapping {
    if later.keeps(mapping) {
      hidden_line(later, line) is some(hidden) and out == old out + hidden
    }
  }

  decoded = escapes.decode(line)
  finds = finder.find_all(decoded.text)
  var copied = 0
  for at, find in finds {
    invariant mapping.keeps(old mapping)
    invariant copied == end_of(decoded, finds[..at])
    invariant every later: Mapping {
      if later.keeps(mapping) {
        hidden_through(later, line, decoded, finds[..at]) is some(hidden)
          and out == old out + hidden
      }
    }

    (start, end) = (decoded.line_position(find.start), decoded.line_position(find.end))
    proof escapes.keeps_order(decoded, find.start, find.end)
    out.extend(line[copied..start])
    match find.what {
      :name(kind) => {
        out.extend(mapping.name_stand_in(kind, decoded.text[find.start..find.end]))
        out.extend(escapes.colors_in(line[start..end]))
      }
      :address(original) => {
        address = mapping.address_stand_in(original)
        if address == original {
          out.extend(line[start..end])  // It keeps its spelling too.
        } else {
          out.extend(address_text.write(address, line[end..]))
          out.extend(escapes.colors_in(line[start..end]))
        }
      }
    }

    copied = end
  }

  out.extend(line[copied..])
}

// The text with the mapping's stand-in in the place of each find, and every other byte as it was.
// It's none if the mapping lacks one of them.
pub spec fn hidden_text(mapping: Mapping, text: [u8]) -> [u8]? {
  hidden_lines(mapping, text.split_inclusive('\n'))
}

spec fn hidden_lines(mapping: Mapping, lines: [[u8]]) -> [u8]? {
  last = lines.last() else return []
  (try hidden_lines(mapping, lines[..lines.size - 1])) + (try hidden_line(mapping, last))
}

spec fn hidden_line(mapping: Mapping, line: [u8]) -> [u8]? {
  (decoded, finds) = try search(line)
  (try hidden_through(mapping, line, decoded, finds))
    + (try line.slice(end_of(decoded, finds), line.size))
}

// These two are optional only so that a proof needn't show that they return.
fn colors_in(spelling: [u8]) -> List<u8>? { escapes.colors_in(spelling) }

fn search(line: [u8]) -> (Decoded, List<Find>)? {
  decoded = escapes.decode(line)
  finds = finder.find_all(decoded.text)
  (decoded, finds)
}

// The start of the hidden line, up to the end of the last of these finds.
spec fn hidden_through(mapping: Mapping, line: [u8], decoded: Decoded, finds: [Find]) -> [u8]? {
  last = finds.last() else return []
  earlier = finds[..finds.size - 1]
  (try hidden_through(mapping, line, decoded, earlier))
    + (try line.slice(end_of(decoded, earlier), decoded.line_position(last.start)))
    + (try written_for(mapping, line, decoded, last))
}

spec fn written_for(mapping: Mapping, line: [u8], decoded: Decoded, find: Find) -> [u8]? {
  (start, end) = (decoded.line_position(find.start), decoded.line_position(find.end))
  spelling = try line.slice(start, end)
  match find.what {
    :name(kind) => {
      original = try decoded.text.slice(find.start, find.end)
      (try mapping.names(kind).stand_ins.get(original)) + (try colors_in(spelling))
    }
    :address(original) => {
      stand_in = try mapping.addresses.get(original)
      if stand_in == original { return spelling }
      address_text.write(stand_in, try line.slice(end, line.size)).bytes + (try colors_in(spelling))
    }
  }
}

spec fn end_of(decoded: Decoded, finds: [Find]) -> Int {
  if finds.last() is some(last) { decoded.line_position(last.end) } else { 0 }
}
