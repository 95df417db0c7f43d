// Translates a vendor's reply back. People write "Cora.Stanton's login" where the log had an email
// address, so this looks for every stand-in that was given out, wherever it stands.
part restoring_rules, restoring_starts

import addr { Addr }
import sorted { SortedMap }
import ./address_text { Found, alphanumeric }
import ./addresses { Wide, wide }
import ./escapes
import ./mapping { Mapping }
import ./seams

// An index of one mapping's addresses, by their stand-ins.
pub type Restorer { originals: SortedMap<Wide, Wide> = SortedMap.new(), indexed_count: Size = 0 }

data Replacement { original: List<u8>, size: Int }

// Whether it has indexed this mapping, or one that has since grown into it.
pub spec fn Restorer.is_for(self, mapping: Mapping) -> Bool {
  @originals.is_valid()
    and @indexed_count <= mapping.addresses.size
    and (every i in 0..@indexed_count {
      @originals.get(wide(mapping.addresses.value_at(i))) == wide(mapping.addresses.key_at(i))
    })
    and every stand_in: Wide {
      if @originals.get(stand_in) is some(original) { is_pair(mapping, original, stand_in) }
    }
}

spec fn Restorer.covers(self, mapping: Mapping) -> Bool {
  @is_for(mapping) and @indexed_count == mapping.addresses.size
}

pub fn Restorer.new() -> Restorer {
  claim every mapping: Mapping { result.is_for(mapping) }

  Restorer {}
}

pub proof fn stays_for(restorer: Restorer, earlier: Mapping, later: Mapping) {
  require restorer.is_for(earlier), later.keeps(earlier)
  claim restorer.is_for(later)
}

pub fn Restorer.restore(edit self, mapping: Mapping, text: [u8]) -> List<u8> {
  proved require @is_for(mapping)
  claim @is_for(mapping)
  claim is_translation(mapping, text, result)

  @index(mapping)
  restored = seams.split(mapping, text).map(piece => @restore_piece(mapping, piece))
  restored.flat_map(piece => piece)
}

fn Restorer.index(edit self, mapping: Mapping) {
  claim if old @is_for(mapping) { @covers(mapping) }

  while @indexed_count < mapping.addresses.size {
    invariant if old @is_for(mapping) { @is_for(mapping) }

    original = mapping.addresses.key_at(@indexed_count)
    stand_in = mapping.addresses.value_at(@indexed_count)
    prove every other, given in mapping.addresses {
      if wide(given) == wide(stand_in) { wide(other) == wide(original) }
    } by {
      addresses.keeps_machines(mapping.key, other, original)
    }

    _ = @originals.put(wide(stand_in), wide(original))
    @indexed_count += 1
  }
}

fn Restorer.restore_piece(self, mapping: Mapping, text: [u8]) -> List<u8> {
  proved require @covers(mapping)
  claim is_restored(mapping, text, result)

  var out = List<u8>(), at = 0, copied = 0, landmarks = Landmarks {}
  spec var edits = List<Edit>()
  while at < text.size {
    invariant 0 <= copied <= at and copied == end_of(edits) and edited_through(text, edits) == out
    invariant edits.size <= min(at, text.size)
    invariant are_right(mapping, text, edits)
    invariant miss_nothing(mapping, text, edits, at)

    found = match @start_at(text, at, landmarks) {
      :any_stand_in => @stand_in_first_in(mapping, text[at..])
      :only_ipv4 => @ipv4_first_in(mapping, text[at..])
      :nothing => none
    }

    if found is some(replacement) {
      spec edits = edits + [Edit { at, replacement }]
      out.extend(text[copied..at])
      out.extend(replacement.original)
      landmarks.pass_stand_in(text, at, at + replacement.size)
      at += replacement.size
      copied = at
    } else {
      landmarks.pass_byte(text, at)
      at += 1
    }
  }

  out.extend(text[copied..])
  prove edited(text, edits) == out
  out
}

fn Restorer.stand_in_first_in(self, mapping: Mapping, text: [u8]) -> Replacement? {
  proved require @covers(mapping)
  claim if result is some(replacement) {
    is_right(mapping, text, replacement)
  } else {
    not starts_with_stand_in(mapping, text)
  }

  name_first_in(mapping, text) else @ipv6_first_in(mapping, text) else @ipv4_first_in(mapping, text)
}

fn name_first_in(mapping: Mapping, text: [u8]) -> Replacement? {
  claim (result is not none) == starts_with_name(mapping, text)
  claim if result is some(replacement) { is_right_name(mapping, text, replacement) }

  if not text[0].is_letter() { return none }

  word_size = text.skip(0, alphanumeric)
  if text.get(word_size) == '.' {
    size = text.skip(word_size + 1, alphanumeric)
    if mapping.users.original_of(text[..size]) is some(original) {
      return Replacement { original, size }
    }
  }

  Replacement { original: try mapping.labels.original_of(text[..word_size]), size: word_size }
}

fn Restorer.ipv4_first_in(self, mapping: Mapping, text: [u8]) -> Replacement? {
  proved require @covers(mapping)
  claim if result is some(replacement) {
    is_right(mapping, text, replacement)
  } else {
    not was_given(mapping, address_text.ipv4_at(text, 0))
  }

  @replace_address(text, try address_text.ipv4_at(text, 0))
}

fn Restorer.ipv6_first_in(self, mapping: Mapping, text: [u8]) -> Replacement? {
  proved require @covers(mapping)
  claim if result is some(replacement) {
    is_right(mapping, text, replacement)
  } else {
    not was_given(mapping, address_text.ipv6_at(text, 0))
  }

  @replace_address(text, try address_text.ipv6_at(text, 0))
}

fn Restorer.replace_address(self, text: [u8], found: Found) -> Replacement? {
  claim every mapping: Mapping {
    if @covers(mapping) {
      if result is some(replacement) {
        is_right_address(mapping, text, found, replacement)
      } else {
        not was_given(mapping, found)
      }
    }
  }

  rest = text[found.end..]
  original = @original_of(found.address) else try @original_subnet(found.address, rest)
  if original == found.address { return none }  // It keeps its spelling too.
  Replacement { original: address_text.write(original, rest).bytes, size: found.end }
}

fn Restorer.original_of(self, stand_in: Addr) -> Addr? {
  claim every mapping: Mapping {
    if @covers(mapping) {
      (if result is some(original) { is_pair(mapping, wide(original), wide(stand_in)) })
        and every from, to in mapping.addresses {
          if wide(to) == wide(stand_in) {
            result is some(original) and wide(original) == wide(from)
          }
        }
    }
  }

  in_form_of(stand_in, try @originals.get(wide(stand_in)))
}

// A vendor who sees neighbors may answer with their subnet, as in 73.48.47.0/24. Any stand-in
// inside it will do to translate it, since their originals share that many bits too.
fn Restorer.original_subnet(self, first: Addr, rest: [u8]) -> Addr? {
  digits = try rest.strip_prefix("/")
  length = try digits[..digits.skip(0, alphanumeric)].parse_digits(10)
  subnet = try addr.Net.new(first, length)
  if subnet.first != first { return none }

  var inside = @originals.iter().at_least(wide(first)).at_most(wide(subnet.last()))
  member = try inside.next()
  addr.Net.new(in_form_of(first, member.value), length)?.first
}

fn in_form_of(model: Addr, address: Wide) -> Addr {
  ipv6 = Addr.v6(address.0, address.1)
  if model is :v4(_) { ipv6.unmapped() } else { ipv6 }
}
