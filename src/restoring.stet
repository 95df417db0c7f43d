// Translates a vendor's reply back. People write "Cora.Stanton's login" where the log had an email
// address, so this looks for every stand-in that was given out, wherever it stands.
import addr { Addr }
import sorted { SortedMap }
import ./address_text { alphanumeric }
import ./addresses { Wide, wide }
import ./escapes
import ./mapping { Mapping }
import ./seams

// An index of one mapping's addresses, by their stand-ins.
pub type Restorer { originals: SortedMap<Wide, Wide> = SortedMap.new(), indexed_count: Size = 0 }

data Replacement { original: List<u8>, size: Int }

pub fn Restorer.new() -> Restorer { Restorer {} }

// `mapping` has to be the same one in each call, though it may have grown.
pub fn Restorer.restore(edit self, mapping: Mapping, text: [u8]) -> List<u8> {
  for i in @indexed_count..mapping.addresses.size {
    _ = @originals.put(wide(mapping.addresses.value_at(i)), wide(mapping.addresses.key_at(i)))
  }

  @indexed_count = mapping.addresses.size

  var out = List<u8>()
  for piece in seams.split(mapping.users, text) { @restore_piece(mapping, piece, edit out) }
  out
}

fn Restorer.restore_piece(self, mapping: Mapping, text: [u8], edit out: List<u8>) {
  var at = 0, copied = 0, escape_end = 0
  while at < text.size {
    rest = text[at..]
    found = if at == copied or at == escape_end or not alphanumeric.has(text[at - 1]) {
      name_first_in(mapping, rest) else @ipv6_first_in(rest) else @ipv4_first_in(rest)
    } else if not text[at - 1].is_digit() {
      @ipv4_first_in(rest)
    } else {
      none
    }

    if found is some(replacement) {
      out.extend(text[copied..at])
      out.extend(replacement.original)
      at += replacement.size
      copied = at
    } else {
      // An escape isn't skipped, since the \n of C:\Users\nora.holt only looks like one.
      if escapes.starters.has(text[at]) and escapes.first_escape(rest) is some(escape) {
        escape_end = at + escape.size
      }

      at += 1
    }
  }

  out.extend(text[copied..])
}

fn name_first_in(mapping: Mapping, text: [u8]) -> Replacement? {
  if not text[0].is_letter() { return none }

  word_size = text.skip(0, alphanumeric)
  if text.get(word_size) == '.' {
    size = text.skip(word_size + 1, alphanumeric)
    if mapping.users.original_of(text[..size]) is some(original) {
      return Replacement { original, size }
    }
  }

  Replacement { original: try mapping.labels.original_of(text[..word_size]), size: word_size }
}

fn Restorer.ipv4_first_in(self, text: [u8]) -> Replacement? {
  @replace_address(text, try address_text.ipv4_at(text, 0))
}

fn Restorer.ipv6_first_in(self, text: [u8]) -> Replacement? {
  @replace_address(text, try address_text.ipv6_at(text, 0))
}

fn Restorer.replace_address(self, text: [u8], found: address_text.Found) -> Replacement? {
  rest = text[found.end..]
  original = @original_of(found.address) else try @original_subnet(found.address, rest)
  if original == found.address { return none }  // It keeps its spelling too.
  Replacement { original: address_text.write(original, rest).bytes, size: found.end }
}

fn Restorer.original_of(self, stand_in: Addr) -> Addr? {
  in_form_of(stand_in, try @originals.get(wide(stand_in)))
}

// A vendor who sees neighbors may answer with their subnet, as in 73.48.47.0/24. Any stand-in
// inside it will do to translate it, since their originals share that many bits too.
fn Restorer.original_subnet(self, first: Addr, rest: [u8]) -> Addr? {
  digits = try rest.strip_prefix("/")
  length = try digits[..digits.skip(0, alphanumeric)].parse_digits(10)
  subnet = try addr.Net.new(first, length)
  if subnet.first != first { return none }

  var inside = @originals.iter().at_least(wide(first)).at_most(wide(subnet.last()))
  member = try inside.next()
  addr.Net.new(in_form_of(first, member.value), length)?.first
}

fn in_form_of(model: Addr, address: Wide) -> Addr {
  ipv6 = Addr.v6(address.0, address.1)
  if model is :v4(_) { ipv6.unmapped() } else { ipv6 }
}
