// Translates a vendor's reply back. People write "Cora.Stanton's login" where the log had an email
// address, so this looks for every stand-in that was given out, wherever it stands.
import addr { Addr }
import sorted { SortedMap }
import ./address_text { alphanumeric, is_alphanumeric_at }
import ./addresses
import ./mapping { Mapping }
import ./names { Names }

// An address in its IPv6 form, so that a reply can use either form of an IPv4 one.
type Wide = (u64, u64)

// An index of one mapping's addresses, by their stand-ins.
pub type Restorer { originals: SortedMap<Wide, Wide> = SortedMap.new(), indexed_count: Size = 0 }

data Replacement { original: List<u8>, end: Int }

pub fn Restorer.new() -> Restorer { Restorer {} }

// `mapping` has to be the same one in each call, though it may have grown.
pub fn Restorer.restore(edit self, mapping: Mapping, text: [u8]) -> List<u8> {
  for i in @indexed_count..mapping.addresses.size {
    _ = @originals.put(wide(mapping.addresses.value_at(i)), wide(mapping.addresses.key_at(i)))
  }

  @indexed_count = mapping.addresses.size

  var out = List<u8>(), at = 0, copied = 0
  while at < text.size {
    starts_word = at == copied or not is_alphanumeric_at(text, at - 1)
    found = if starts_word { @word_at(mapping, text, at) } else { @ipv4_at(text, at) }
    if found is some(replacement) {
      out.extend(text[copied..at])
      out.extend(replacement.original)
      (at, copied) = (replacement.end, replacement.end)
    } else {
      at += 1
    }
  }

  out.extend(text[copied..])
  out
}

fn Restorer.word_at(self, mapping: Mapping, text: [u8], start: Int) -> Replacement? {
  name_at(mapping, text, start) else @ipv6_at(text, start) else @ipv4_at(text, start)
}

fn name_at(mapping: Mapping, text: [u8], start: Int) -> Replacement? {
  if not text[start].is_letter() { return none }

  word_end = text.skip(start, alphanumeric)
  if text.get(word_end) == '.' {
    end = text.skip(word_end + 1, alphanumeric)
    if look_up(mapping.users, text[start..end]) is some(original) {
      return Replacement { original, end }
    }
  }

  Replacement { original: try look_up(mapping.labels, text[start..word_end]), end: word_end }
}

// The vendor may have changed the capitals.
fn look_up(names: Names, stand_in: [u8]) -> List<u8>? {
  names.originals.get(stand_in) else names.originals.get(stand_in.lower_ascii())
}

fn Restorer.ipv4_at(self, text: [u8], start: Int) -> Replacement? {
  @replace_address(text, try address_text.ipv4_at(text, start))
}

fn Restorer.ipv6_at(self, text: [u8], start: Int) -> Replacement? {
  @replace_address(text, try address_text.ipv6_at(text, start))
}

fn Restorer.replace_address(self, text: [u8], found: address_text.Found) -> Replacement? {
  (high, low) = try @originals.get(wide(found.address))
  original = if found.address is :v4(_) { Addr.v6(high, low).unmapped() } else { :v6(high, low) }
  if original == found.address { return none }  // It keeps its spelling too.
  Replacement { original: address_text.write(original, text[found.end..]).bytes, end: found.end }
}

fn wide(address: Addr) -> Wide {
  match address {
    :v4(bits) => (0, addresses.mapped(bits))
    :v6(high, low) => (high, low)
  }
}
