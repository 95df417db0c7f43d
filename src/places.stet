// Says what has to be replaced in a line, and where the line spells it.
import addr { Addr }
import ./decoding { Decoded }
import ./finder { Find }
import ./inventions { Kind }
import ./kept { Kept, is_covered, matches }
import ./lone_names
import ./name_list { NameList }
import ./name_text { Span }

// A name has no escapes, though the line may spell it with some.
pub type Original = address(Addr) | name(Kind, List<u8>)

// `part_of` is what a `keep` entry has to cover.
pub data Place { start: Int, end: Int, original: Original, part_of: Span }
  where part_of.start <= start and end <= part_of.end

pub fn find_all(list: NameList, line: [u8]) -> List<Place> {
  // A place is left out just when one match covers all of what it's part of.
  claim every place: Place {
    result.has(place)
      == (found_in(list, line).has(place) and not is_covered(place.part_of, matches(list, line)))
  }

  // Nothing escapes hiding but text that's inside one match.
  claim every place in found_in(list, line) {
    result.has(place)
      or is_covered(Span { start: place.start, end: place.end }, matches(list, line))
  }

  claim if list.keep_entries.is_empty() { result == found_in(list, line) }

  var places = found_in(list, line)
  if places.is_empty() { return places }

  kept = Kept.new(list, line)
  places.retain(place => not kept.covers(place.part_of))
  places
}

// Returns all that would be replaced if nothing were kept.
fn found_in(list: NameList, line: [u8]) -> List<Place> {
  decoded = decoding.decode(line)
  survey = finder.survey(decoded.text)
  var places = survey.finds.map(find => place_of(decoded, find))
  if list.names.is_empty() { return places }

  lone = lone_names.find_all(list, line, decoded, survey.wholes)
  for name in lone.names {
    reading = lone.readings[name.reading]
    places.extend(name.parts(reading.text).map(find => place_of(reading, find)))
  }

  places.sort_by(place => place.start)
  places
}

fn place_of(decoded: Decoded, find: Find) -> Place {
  claim if find.start <= find.end { result.start <= result.end }

  Place {
    start: decoded.line_position(find.start),
    end: decoded.line_position(find.end),
    original: match find.what {
      :address(address) => :address(address)
      :name(kind) => :name(kind, decoded.text[find.start..find.end])
    },
    part_of: decoded.line_span(find.part_of),
  }
}
