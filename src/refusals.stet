// Recognizes input in which nothing would be found, so that it would reach the vendor with every
// original still inside. It may begin at any line, as after `cat app.log*`.
import ./map_format

pub type Format = encoded(name: Text) | mapping_file
pub data Refusal { lines_before: Int, format: Format }

const marks: List<(List<u8>, Text)> = [
  ([0xff, 0xfe], "UTF-16"),
  ([0xfe, 0xff], "UTF-16"),
  ([0x1f, 0x8b], "gzip"),
  (['P', 'K', 3, 4], "zip"),
  ([0x28, 0xb5, 0x2f, 0xfd], "zstd"),
  ([0xfd, '7', 'z', 'X', 'Z', 0], "xz"),
  ([4, 0x22, 0x4d, 0x18], "lz4"),
  (['7', 'z', 0xbc, 0xaf], "7z"),
] + List.filled_by(9, level => (concat(["BZh{level + 1}1AY"]), "bzip2"))

// Fewer could be fields with a NUL after each, and would hardly hold an original.
const min_utf16_characters = 6

// Returns the first line that mustn't be passed on, if there is one.
pub fn first_in(text: [u8]) -> Refusal? {
  for lines_before, line in text.split_inclusive('\n') {
    if format_of(line) is some(format) { return Refusal { lines_before, format } }
  }

  none
}

fn format_of(line: [u8]) -> Format? {
  if map_format.is_header(line) { return :mapping_file }
  if marks.first_where(((mark, _)) => line.starts_with(mark)) is some((_, name)) {
    return :encoded(name)
  }

  if has_utf16(line) { :encoded("UTF-16") } else { none }
}

// `tail` drops the mark, but in either byte order, ASCII still alternates with NULs.
fn has_utf16(line: [u8]) -> Bool {
  if not line.has(0) { return false }

  var run = 0
  for between_nuls in line.split(0) {
    run = if between_nuls is [' '..='~'] { run + 1 } else { 0 }
    if run == min_utf16_characters { return true }
  }

  false
}
