// Says what has to be replaced in a line, and where the line spells it.
import addr { Addr }
import ./escapes { Decoded }
import ./finder { Find }
import ./inventions { Kind }

// A name has no escapes, though the line may spell it with some.
pub type Original = address(Addr) | name(Kind, List<u8>)
pub data Place { start: Int, end: Int, original: Original }

pub fn find_all(line: [u8]) -> List<Place> {
  decoded = escapes.decode(line)
  finder.find_all(decoded.text).map(find => place_of(decoded, find))
}

fn place_of(decoded: Decoded, find: Find) -> Place {
  claim if find.start <= find.end { result.start <= result.end }

  proof if find.start <= find.end { escapes.keeps_order(decoded, find.start, find.end) }
  Place {
    start: decoded.line_position(find.start),
    end: decoded.line_position(find.end),
    original: match find.what {
      :address(address) => :address(address)
      :name(kind) => :name(kind, decoded.text[find.start..find.end])
    },
  }
}
