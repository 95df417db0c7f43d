// Rewrites a log with stand-ins.
import ./address_text
import ./escapes
import ./finder
import ./mapping { Mapping }

// Nothing would be found in these, so they'd reach the vendor with every original still inside.
const unreadable_formats: List<(List<u8>, Text)> = [
  ([0xff, 0xfe], "UTF-16"),
  ([0xfe, 0xff], "UTF-16"),
  ([0x1f, 0x8b], "gzip"),
  (['P', 'K', 3, 4], "zip"),
  ([0x28, 0xb5, 0x2f, 0xfd], "zstd"),
  ([0xfd, '7', 'z', 'X', 'Z', 0], "xz"),
  (['B', 'Z', 'h', '9', '1', 'A', 'Y'], "bzip2"),
]

// Returns the name of the format, if a log that starts like this can't be searched.
pub fn unreadable_format(start: [u8]) -> Text? {
  unreadable_formats.first_where(((magic, _)) => start.starts_with(magic))?.1
}

// `text` has to end where a line does.
pub fn hide(edit mapping: Mapping, text: [u8]) -> List<u8> {
  var out = List<u8>()
  for line in text.split_inclusive('\n') { hide_line(edit mapping, line, edit out) }
  out
}

fn hide_line(edit mapping: Mapping, line: [u8], edit out: List<u8>) {
  decoded = escapes.decode(line)
  var copied = 0
  for find in finder.find_all(decoded.text) {
    (start, end) = (decoded.line_position(find.start), decoded.line_position(find.end))
    stand_in = match find.what {
      :name(kind) => mapping.name_stand_in(kind, decoded.text[find.start..find.end])
      :address(original) => {
        address = mapping.address_stand_in(original)
        if address == original { continue }  // It keeps its spelling too.
        address_text.write(address, line[end..]).into_bytes()
      }
    }

    out.extend(line[copied..start])
    out.extend(stand_in)
    copied = end
  }

  out.extend(line[copied..])
}
