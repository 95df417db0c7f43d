// All the stand-ins that have been given out under one key.
import addr { Addr }
import ./addresses { SecretKey }
import ./inventions { Kind }
import ./names { Names }

pub type Mapping {
  pub readonly key: SecretKey,
  pub readonly users: Names = Names.new(),
  pub readonly labels: Names = Names.new(),

  // The key alone decides these. They're kept so that a reply's other addresses can be left alone.
  pub readonly addresses: Map<Addr, Addr> = Map(),
}
  claim every original, stand_in in @addresses { stand_in == addresses.stand_in(@key, original) }

  // The key never changes, and no pair is changed or forgotten.
  claim every method { @keeps(old self) }

pub spec fn Mapping.keeps(self, earlier: Mapping) -> Bool {
  @key == earlier.key
    and @users.keeps(earlier.users)
    and @labels.keeps(earlier.labels)
    and (every original, stand_in in earlier.addresses { @addresses.get(original) == stand_in })
    and earlier.addresses.entry_list().is_prefix_of(@addresses.entry_list())
}

pub fn Mapping.new(key: SecretKey) -> Mapping { Mapping { key } }

pub fn Mapping.names(self, kind: Kind) -> read Names {
  match kind {
    :user => @users
    :label => @labels
  }
}

pub fn Mapping.name_stand_in(edit self, kind: Kind, original: [u8]) -> List<u8> {
  claim @names(kind).stand_ins.get(original) == result

  match kind {
    :user => @users.stand_in(@key, kind, original)
    :label => @labels.stand_in(@key, kind, original)
  }
}

pub fn Mapping.address_stand_in(edit self, original: Addr) -> Addr {
  claim result == addresses.stand_in(@key, original)
  claim @addresses.get(original) == result

  if @addresses.get(original) is some(known) { return known }
  stand_in = addresses.stand_in(@key, original)
  @addresses[original] = stand_in
  stand_in
}

// These two add a pair that an earlier run made. They return false if it's a repeat, or if it
// contradicts the key or another pair.
pub fn Mapping.load_name(edit self, kind: Kind, original: [u8], stand_in: [u8]) -> Bool {
  match kind {
    :user => @users.add(original, stand_in)
    :label => @labels.add(original, stand_in)
  }
}

pub fn Mapping.load_address(edit self, original: Addr, stand_in: Addr) -> Bool {
  if @addresses.has(original) or stand_in != addresses.stand_in(@key, original) { return false }
  @addresses[original] = stand_in
  true
}
