// Rewrites a log with stand-ins.
import ./address_text
import ./escapes
import ./mapping { Mapping }
import ./name_list { NameList }
import ./places { Place }

// `text` has to end where a line does.
pub fn hide(edit mapping: Mapping, text: [u8], list: NameList = NameList.new()) -> List<u8> {
  claim mapping.keeps(old mapping)
  claim hidden_text(mapping, list, text) == result

  // Whatever the mapping goes on to hold, it accounts for this output in the same way.
  claim every later: Mapping {
    if later.keeps(mapping) { hidden_text(later, list, text) == result }
  }

  var out = List<u8>()
  lines = text.split_inclusive('\n')
  for at, line in lines {
    invariant mapping.keeps(old mapping)
    invariant every later: Mapping {
      if later.keeps(mapping) { hidden_lines(later, list, lines[..at]) == out }
    }

    hide_line(edit mapping, list, line, edit out)
  }

  out
}

fn hide_line(edit mapping: Mapping, list: NameList, line: [u8], edit out: List<u8>) {
  claim mapping.keeps(old mapping)
  claim every later: Mapping {
    if later.keeps(mapping) {
      hidden_line(later, list, line) is some(hidden) and out == old out + hidden
    }
  }

  found = places.find_all(list, line)
  var copied = 0
  for at, place in found {
    invariant mapping.keeps(old mapping)
    invariant copied == end_of(found[..at])
    invariant every later: Mapping {
      if later.keeps(mapping) {
        hidden_through(later, line, found[..at]) is some(hidden) and out == old out + hidden
      }
    }

    spelling = line[place.start..place.end]
    out.extend(line[copied..place.start])
    match place.original {
      :name(kind, name) => {
        out.extend(mapping.name_stand_in(kind, name))
        out.extend(escapes.colors_in(spelling))
      }
      :address(original) => {
        address = mapping.address_stand_in(original)
        if address == original {
          out.extend(spelling)  // It keeps its spelling too.
        } else {
          out.extend(address_text.write(address, line[place.end..]))
          out.extend(escapes.colors_in(spelling))
        }
      }
    }

    copied = place.end
  }

  out.extend(line[copied..])
}

// The text with the mapping's stand-in in the place of each find, and every other byte as it was.
// It's none if the mapping lacks one of them.
pub spec fn hidden_text(mapping: Mapping, list: NameList, text: [u8]) -> [u8]? {
  hidden_lines(mapping, list, text.split_inclusive('\n'))
}

spec fn hidden_lines(mapping: Mapping, list: NameList, lines: [[u8]]) -> [u8]? {
  last = lines.last() else return []
  (try hidden_lines(mapping, list, lines[..lines.size - 1]))
    + (try hidden_line(mapping, list, last))
}

spec fn hidden_line(mapping: Mapping, list: NameList, line: [u8]) -> [u8]? {
  found = try search(list, line)
  (try hidden_through(mapping, line, found)) + (try line.slice(end_of(found), line.size))
}

// These two are optional only so that a proof needn't show that they return.
fn colors_in(spelling: [u8]) -> List<u8>? { escapes.colors_in(spelling) }

fn search(list: NameList, line: [u8]) -> List<Place>? { places.find_all(list, line) }

// The start of the hidden line, up to the end of the last of these places.
spec fn hidden_through(mapping: Mapping, line: [u8], found: [Place]) -> [u8]? {
  last = found.last() else return []
  earlier = found[..found.size - 1]
  (try hidden_through(mapping, line, earlier))
    + (try line.slice(end_of(earlier), last.start))
    + (try written_for(mapping, line, last))
}

spec fn written_for(mapping: Mapping, line: [u8], place: Place) -> [u8]? {
  spelling = try line.slice(place.start, place.end)
  match place.original {
    :name(kind, name) => (try mapping.names(kind).stand_ins.get(name)) + (try colors_in(spelling))
    :address(original) => {
      stand_in = try mapping.addresses.get(original)
      if stand_in == original { return spelling }
      address_text.write(stand_in, try line.slice(place.end, line.size)).bytes
        + (try colors_in(spelling))
    }
  }
}

spec fn end_of(found: [Place]) -> Int {
  if found.last() is some(last) { last.end } else { 0 }
}
