// Pairs each original name with a stand-in of its own. Names are bytes, as a log needn't be UTF-8.
import random
import siphash
import unicode
import ./address_text
import ./addresses { SecretKey }
import ./inventions { Kind }

pub type Names {
  pub readonly stand_ins: Map<List<u8>, List<u8>> = Map(),
  pub readonly originals: Map<List<u8>, List<u8>> = Map(),
  pub readonly longest_stand_in: Size = 0,
  gapless_tails: Set<u64> = Set(),  // How the stand-ins of names that need no gap end.
}
  // The two maps undo each other, and no name stands in for itself.
  claim every original, stand_in in @stand_ins { @originals.get(stand_in) == original }
  claim every stand_in, original in @originals { @stand_ins.get(original) == stand_in }
  claim every original, stand_in in @stand_ins { stand_in != original }

pub fn Names.new() -> Names { Names {} }

// Whether every pair of `earlier` is still here.
pub spec fn Names.keeps(self, earlier: Names) -> Bool {
  every original, stand_in in earlier.stand_ins { @stand_ins.get(original) == stand_in }
}

// Adds the pair, unless either name is already in one. Returns whether it did.
pub fn Names.add(edit self, original: [u8], stand_in: [u8]) -> Bool {
  claim @keeps(old self)
  claim if result { @stand_ins.get(original) == stand_in } else { identical(self, old self) }

  if original == stand_in or @stand_ins.has(original) or @originals.has(stand_in) { return false }
  @stand_ins[original] = stand_in
  @originals[stand_in] = original
  @longest_stand_in = max(@longest_stand_in, stand_in.size)
  if needs_no_gap(original) { @gapless_tails.add(tail(stand_in)) }
  true
}

// Whether the name can come right after another original, as 李四 does in 张三李四.
pub fn needs_no_gap(original: [u8]) -> Bool { not address_text.is_alphanumeric_at(original, 0) }

pub fn Names.has_gapless(self) -> Bool { not @gapless_tails.is_empty() }

// A quick way to rule out that the text ends with the stand-in of such a name.
pub fn Names.may_end_gapless(self, text: [u8]) -> Bool { @gapless_tails.has(tail(text)) }

// The last few bytes in lower case, as one number.
fn tail(text: [u8]) -> u64 {
  var bits: u64 = 0
  for byte in text.last_items(7) { bits = (bits <<% 8) | byte.lower_ascii() }
  bits
}

// Returns the original's stand-in, and invents one if it has none yet.
//
// Alice and alice may be one person or two accounts. So their stand-ins differ, but only in their
// capitals, which keeps the likeness and lets each be translated back exactly.
pub fn Names.stand_in(edit self, key: SecretKey, kind: Kind, original: [u8]) -> List<u8> {
  claim @keeps(old self)
  claim @stand_ins.get(original) == result

  if @stand_ins.get(original) is some(known) { return known }

  lower = lower_case(original)
  plain =
    @find_or_add(key, lower, (edit rng, attempt) => inventions.invent(kind, edit rng, attempt))
  @find_or_add(
    key,
    original,
    (edit rng, attempt) => inventions.recapitalize(plain, original, edit rng, attempt),
  )
}

fn Names.find_or_add(
  edit self,
  key: SecretKey,
  original: [u8],
  propose: fn(edit random.Rng, Size) -> List<u8>,
) -> List<u8> {
  claim @keeps(old self)
  claim @stand_ins.get(original) == result

  if @stand_ins.get(original) is some(known) { return known }

  var rng = random.new(Int.wrap(siphash.siphash(key, original))), attempt: Size = 0
  loop {
    proposal = propose(edit rng, attempt)
    if @add(original, proposal) { return proposal }
    attempt += 1
  }
}

// Returns the original that was given this stand-in. A vendor may have changed its capitals.
pub fn Names.original_of(self, stand_in: [u8]) -> List<u8>? {
  claim (result is not none) == @knows(stand_in)
  claim if result is some(original) { @translates(stand_in, original) }

  @originals.get(stand_in) else @originals.get(stand_in.lower_ascii())
}

pub spec fn Names.knows(self, word: [u8]) -> Bool {
  @originals.has(word) or @originals.has(word.lower_ascii())
}

// Whether the original was given this very word, or else nobody was and it was given the word in
// lower case.
pub spec fn Names.translates(self, word: [u8], original: [u8]) -> Bool {
  @stand_ins.get(original) == if @originals.has(word) { word } else { word.lower_ascii() }
}

pub fn lower_case(name: [u8]) -> List<u8> {
  text = name.utf8() else return name.lower_ascii()
  unicode.nfc(unicode.lower(text)).into_bytes()
}

// Whatever was invented, two originals never share a stand-in.
pub proof fn never_shared(names: Names, a: List<u8>, b: List<u8>) {
  claim if a != b and names.stand_ins.has(a) { names.stand_ins.get(a) != names.stand_ins.get(b) }
}
