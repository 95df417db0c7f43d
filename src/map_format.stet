// The text of a mapping file, which only ever grows:
//
//     standin-map-1 KEY CHECKSUM
//     user alice cora.stanton CHECKSUM
//     label acme harborbay CHECKSUM
//     address 81.2.69.142 73.48.47.80 CHECKSUM
//     saved CHECKSUM-OF-ALL-ABOVE CHECKSUM
//
// "saved" is written once the lines above it are safely on the disk. So a bad line with no "saved"
// after it was torn by a crash, before its stand-ins were printed, and can be dropped. Any other
// bad line is damage, and dropping it could give its stand-in to somebody else. So could a line
// that has gone whole, which only the checksum of all the lines shows.
import addr
import codec
import crc
import ./addresses { SecretKey }
import ./inventions { Kind }
import ./mapping { Mapping }

const signature = "standin-map-1"
const mark_size = "saved 00000000 00000000\n".size

// Earlier releases wrote this. It shows that the lines above it were saved, but not which lines.
const bare_mark = "saved\n"

pub type Unreadable =
  | not_a_mapping_file
  | damaged(line_number: Int)
  | changed_above(line_number: Int)  // Each line is sound, but one is missing, extra or moved.

// A mapping, and how much of its file has been read or written.
pub type Contents {
  pub mapping: Mapping,
  pub readonly size: Size = 0,           // This leaves out a torn end.
  pub readonly checksum: u32 = 0,        // Of the first `size` bytes.
  pub readonly ends_saved: Bool = true,  // A bare mark doesn't count.
  line_count: Int = 0,
  in_file: Counts = Counts {},
}

// A mapping keeps its pairs in order, so the ones past these counts are new.
data Counts { users: Size = 0, labels: Size = 0, addresses: Size = 0 }

fn counts(mapping: Mapping) -> Counts {
  Counts {
    users: mapping.users.stand_ins.size,
    labels: mapping.labels.stand_ins.size,
    addresses: mapping.addresses.size,
  }
}

pub fn new_file(key: SecretKey) -> Text { sealed("{signature} {codec.hex(key)}") }

pub fn is_header(line: [u8]) -> Bool {
  line.starts_with(signature) and line.get(signature.size) == ' '
}

pub fn Contents.read(file: [u8]) -> Contents {
  if not is_header(file) { fail Unreadable.not_a_mapping_file }

  header = file.first_items(file.find_or_end('\n') + 1)
  key = read_key(header) else fail Unreadable.damaged(1)
  var contents = Contents { mapping: Mapping.new(key) }
  contents.advance(header)
  contents.ends_saved = true  // A new file is saved whole.
  contents.read_on(file[header.size..])
  contents
}

fn read_key(header: [u8]) -> SecretKey? {
  [_, hex] = try fields(header) else return none
  addresses.key_from(try codec.from_hex(hex))
}

// Reads `rest`, which is all that the file holds after `size`.
pub fn Contents.read_on(edit self, rest: [u8]) {
  claim @mapping.keeps(old @mapping)

  var at = 0
  while at < rest.size {
    invariant @mapping.keeps(old @mapping)

    line = rest[at..].first_items(rest[at..].find_or_end('\n') + 1)
    if is_mark(line) {
      if line != @saved_mark().bytes { fail Unreadable.changed_above(@line_count + 1) }
    } else if line != bare_mark.bytes {
      pair = fields(line) else {
        if has_mark(rest[at..]) { fail Unreadable.damaged(@line_count + 1) }
        break
      }

      if not load_pair(edit @mapping, pair) { fail Unreadable.damaged(@line_count + 1) }
    }

    @advance(line)
    at += line.size
  }
}

fn is_mark(line: [u8]) -> Bool { line.starts_with("saved ") and fields(line) is some([_, _]) }

fn ends_with_mark(lines: [u8]) -> Bool { is_mark(lines.last_items(mark_size)) }

// Damage may have taken the newline before a mark, so it needn't start its line.
fn has_mark(lines: [u8]) -> Bool {
  lines.split_inclusive('\n').any(line => ends_with_mark(line) or line.ends_with(bare_mark))
}

fn load_pair(edit mapping: Mapping, pair: [[u8]]) -> Bool {
  claim mapping.keeps(old mapping)

  [word, original, stand_in] = pair else return false
  if word == "address".bytes {
    return addr.parse(original) is some(from)
      and addr.parse(stand_in) is some(to)
      and mapping.load_address(from, to)
  }

  kind = Kind.from_name(word.utf8_lossy()) else return false
  original.percent_decode() is some(name) and mapping.load_name(kind, name, stand_in)
}

// Returns a line for each pair that isn't in the file yet.
pub fn Contents.new_lines(self) -> Text {
  var lines = ""
  for (kind, known) in [(Kind.user, @in_file.users), (Kind.label, @in_file.labels)] {
    pairs = @mapping.names(kind).stand_ins
    for i in known..pairs.size {
      lines.add(
        sealed("{kind.name} {pairs.key_at(i).percent_encode()} {pairs.value_at(i).utf8_lossy()}")
      )
    }
  }

  for i in @in_file.addresses..@mapping.addresses.size {
    lines.add(sealed("address {@mapping.addresses.key_at(i)} {@mapping.addresses.value_at(i)}"))
  }

  lines
}

// Returns the line that vouches for the file so far.
pub fn Contents.saved_mark(self) -> Text { sealed("saved {Int(@checksum).hex(8)}") }

// Notes that the file goes on with these lines, which bring it up to date with the mapping.
pub fn Contents.advance(edit self, lines: [u8]) {
  @size += lines.size
  @checksum = crc.crc32(@checksum, lines)
  @ends_saved = ends_with_mark(lines)
  @line_count += lines.count(byte => byte == '\n')
  @in_file = counts(@mapping)
}

fn sealed(text: Str) -> Text { "{text} {seal(text)}" }

fn seal(text: [u8]) -> Text { "{Int(crc.crc32(0, text)).hex(8)}\n" }

// Returns none unless the line is whole and its checksum is right.
fn fields(line: [u8]) -> List<[u8]>? {
  (text, some(end)) = line.cut_last(' ') else return none
  if end == seal(text).bytes { text.split(' ').list() } else { none }
}
