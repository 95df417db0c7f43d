// Searches a line for what has to be replaced, and says where the line spells it. `hide` needs all
// of that, and `suggest` needs each half by itself.
import addr { Addr }
import ./decoding { Decoded }
import ./finder { Find, Survey }
import ./inventions { Kind }
import ./kept { Kept, is_covered, matches }
import ./lone_names { LoneName, LoneNames }
import ./name_list { NameList }
import ./name_text { Span }

// A name has no escapes, though the line may spell it with some.
pub type Original = address(Addr) | name(Kind, List<u8>)

// `part_of` is the find's, and all three positions are in the line.
pub data Place { start: Int, end: Int, original: Original, part_of: Span }
  where part_of.start <= start and end <= part_of.end

pub fn find_all(list: NameList, line: [u8]) -> List<Place> {
  // A place is left out just when one match covers all of what it's part of.
  claim every place: Place {
    result.has(place)
      == (found_in(list, line).has(place) and not is_covered(place.part_of, matches(list, line)))
  }

  // Nothing escapes hiding but text that's inside one match.
  claim every place in found_in(list, line) {
    result.has(place)
      or is_covered(Span { start: place.start, end: place.end }, matches(list, line))
  }

  claim if list.keep_entries.is_empty() { result == found_in(list, line) }

  without_kept(list, line, found_in(list, line), place => place.part_of)
}

// Returns just the email addresses, IP addresses and home folders, with the text that has them.
pub fn find_unlisted(list: NameList, line: [u8]) -> (Decoded, List<Find>) {
  Search { usual, survey, .. } = take Search.new(line)
  finds = without_kept(list, line, take survey.finds, find => usual.line_span(find.part_of))
  (usual, finds)
}

// Returns just the listed names, each one whole.
pub fn find_listed(list: NameList, line: [u8]) -> List<LoneName> {
  without_kept(list, line, Search.new(line).listed(list).names, name => name.in_line)
}

// Returns all that would be replaced if nothing were kept.
fn found_in(list: NameList, line: [u8]) -> List<Place> {
  search = Search.new(line)
  var places = search.survey.finds.map(find => place_of(search.usual, find))
  if list.names.is_empty() { return places }

  lone = search.listed(list)
  for name in lone.names {
    reading = lone.readings[name.reading]
    places.extend(name.parts(reading.text).map(find => place_of(reading, find)))
  }

  places.sort_by(place => place.start)
  places
}

// A line in its usual reading, with what's found there without a list.
type Search { line: [u8], usual: Decoded, survey: Survey }

fn Search.new(line: [u8]) -> Search {
  usual = decoding.decode(line)
  survey = finder.survey(usual.text)
  Search { line, usual, survey }
}

fn Search.listed(take self, list: NameList) -> LoneNames {
  taken = @survey.taken.map(span => @usual.line_span(span))
  lone_names.find_all(list, @line, take @usual, taken)
}

// Leaves out each thing whose span in the line is covered by one match of a `keep` entry.
fn without_kept<T: Equal + Copy>(
  list: NameList,
  line: [u8],
  take found: List<T>,
  span_of: fn(T) -> Span,
) -> List<T> {
  if found.is_empty() or list.keep_entries.is_empty() { return found }

  kept = Kept.new(list, line)
  found.retain(it => not kept.covers(span_of(it)))
  found
}

fn place_of(decoded: Decoded, find: Find) -> Place {
  claim if find.start <= find.end { result.start <= result.end }

  Place {
    start: decoded.line_position(find.start),
    end: decoded.line_position(find.end),
    original: match find.what {
      :address(address) => :address(address)
      :name(kind) => :name(kind, decoded.text[find.start..find.end])
    },
    part_of: decoded.line_span(find.part_of),
  }
}
