// What it means for a reply to be translated. Only claims use this, and none of it reads the index.
part of restoring

data Edit { at: Int, replacement: Replacement }

// Whether each piece between the text's seams is restored. Nearly every text is a single piece.
pub spec fn is_translation(mapping: Mapping, text: [u8], translation: [u8]) -> Bool {
  pieces = seams.split(mapping, text)
  any restored: List<List<u8>> {
    restored.flat_map(piece => piece) == translation
      and restored.size == pieces.size
      and every i, piece in pieces { is_restored(mapping, piece, restored[i]) }
  }
}

// Whether `restored` is the text with originals in the place of its stand-ins, and every other byte
// as it was.
spec fn is_restored(mapping: Mapping, text: [u8], restored: [u8]) -> Bool {
  any edits: List<Edit> {
    edited(text, edits) == restored
      and are_right(mapping, text, edits)
      and miss_nothing(mapping, text, edits, text.size)
  }
}

// It's none if the edits overlap or are out of order.
spec fn edited(text: [u8], edits: [Edit]) -> [u8]? {
  (try edited_through(text, edits)) + (try text.slice(end_of(edits), text.size))
}

spec fn edited_through(text: [u8], edits: [Edit]) -> [u8]? {
  last = edits.last() else return []
  earlier = edits[..edits.size - 1]
  (try edited_through(text, earlier))
    + (try text.slice(end_of(earlier), last.at))
    + last.replacement.original
}

spec fn end_of(edits: [Edit]) -> Int {
  if edits.last() is some(last) { last.at + last.replacement.size } else { 0 }
}

spec fn are_right(mapping: Mapping, text: [u8], edits: [Edit]) -> Bool {
  every change in edits {
    0 <= change.at < text.size and is_right(mapping, text[change.at..], change.replacement)
  }
}

// Whether each stand-in that starts a word before `end` is within an edit, or gives way to another.
spec fn miss_nothing(mapping: Mapping, text: [u8], edits: [Edit], end: Int) -> Bool {
  every at in 0..min(end, text.size) {
    if starts_word(text, at) and starts_with_stand_in(mapping, text[at..]) {
      leads_to_stand_in(mapping, text, at)
        or any change in edits { change.at <= at < change.at + change.replacement.size }
    }
  }
}

// Whether it's the 16 of 2027-01-16.73.48.47.80, and the address after that was given out.
spec fn leads_to_stand_in(mapping: Mapping, text: [u8], at: Int) -> Bool {
  next = address_text.ipv4_after_word_or_date(text, at) else return false
  any _, to in mapping.addresses { wide(to) == wide(next.address) }
}

// The 0 of \0 belongs to that escape, so a word starts after it.
spec fn starts_word(text: [u8], at: Int) -> Bool {
  before = text.slice(0, at) else return false
  if text.get(at) == '0' and before is [.., '\\'] | [.., '\\', '0'] { return false }
  not address_text.is_alphanumeric_at(text, at - 1) or before is [.., '\\', '0']
}

spec fn is_right(mapping: Mapping, text: [u8], replacement: Replacement) -> Bool {
  opaque
  replacement.size > 0
    and (is_right_name(mapping, text, replacement)
      or is_right_address(mapping, text, address_text.ipv4_at(text, 0), replacement)
      or is_right_address(mapping, text, address_text.ipv6_at(text, 0), replacement))
}

spec fn starts_with_stand_in(mapping: Mapping, text: [u8]) -> Bool {
  opaque
  starts_with_name(mapping, text)
    or was_given(mapping, address_text.ipv4_at(text, 0))
    or was_given(mapping, address_text.ipv6_at(text, 0))
}

// What replaces a subnet, which was never given out and has a slash after it, is left open.
spec fn is_right_address(
  mapping: Mapping,
  text: [u8],
  address: Found?,
  replacement: Replacement,
) -> Bool {
  found = address else return false
  rest = text.slice(found.end, text.size) else return false
  replacement.size == found.end
    and if any _, to in mapping.addresses { wide(to) == wide(found.address) } {
      any original: Addr {
        is_pair(mapping, wide(original), wide(found.address))
          and replacement.original == address_text.write(original, rest).bytes
      }
    } else {
      rest.starts_with("/")
    }
}

// Whether the address was given out in the place of another.
spec fn was_given(mapping: Mapping, address: Found?) -> Bool {
  found = address else return false
  any from, to in mapping.addresses { wide(to) == wide(found.address) and wide(from) != wide(to) }
}

// Whether a word is replaced by a name that the mapping holds for it.
spec fn is_right_name(mapping: Mapping, text: [u8], replacement: Replacement) -> Bool {
  word = text.slice(0, replacement.size) else return false
  not address_text.is_alphanumeric_at(text, replacement.size)
    and (mapping.users.translates(word, replacement.original)
      or mapping.labels.translates(word, replacement.original))
}

// Whether the text starts with a word, or two with a dot between, that was given out.
spec fn starts_with_name(mapping: Mapping, text: [u8]) -> Bool {
  end = text.skip(0, alphanumeric)
  text.get(0) is some(first)
    and first.is_letter()
    and (mapping.labels.knows(text[..end])
      or text.get(end) == '.' and mapping.users.knows(text[..text.skip(end + 1, alphanumeric)]))
}

// Whether the mapping holds this pair of machines, in either form of an IPv4 address.
spec fn is_pair(mapping: Mapping, original: Wide, stand_in: Wide) -> Bool {
  any from, to in mapping.addresses { wide(from) == original and wide(to) == stand_in }
}
