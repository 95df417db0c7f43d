// Gives each IP address a stand-in that keeps its subnets recognizable.
//
// This is the construction of Crypto-PAn. Whether a bit is flipped depends only on the key and the
// bits before it, so two addresses get the same flips up to and including the first bit in which
// they differ.
//
// Mapping files depend on the exact results, so a change here needs a new version of their format.
import addr { Addr }
import siphash

pub const key_size = 16
pub type SecretKey = [u8; key_size]

pub fn key_from(bytes: [u8]) -> SecretKey? {
  if bytes.size != key_size { return none }
  var key = [u8(0); key_size]
  key.copy_from(bytes)
  key
}

// An address is shuffled as two 64-bit words, and the second one's flips depend on the first.
type Half = first | second(after: u64)
type BitCount = Int where 0 <= it <= 64

// The first `length` bits of an IPv6 address. The bits after them are zero.
data Prefix { high: u64, low: u64, length: Int }

// The addresses in these networks say nothing about anybody, so they stand in for themselves.
const unchanged_networks =
  networks("0.0.0.0/8 127.0.0.0/8 224.0.0.0/24 240.0.0.0/4 ::/112 ff02::/112")

// A stand-in is in one of these networks exactly when its original is. So a private address still
// looks private, and a public one never turns into a multicast address.
const closed_networks = networks(
  "10.0.0.0/8 169.254.0.0/16 172.16.0.0/12 192.168.0.0/16 224.0.0.0/4 "
    + "2000::/3 fd00::/8 fe80::/64 ff00::/8"
)

fn networks(text: Str) -> List<Prefix> {
  nets = addr.parse_nets(text) catch e { panic("{e.entry} isn't a network") }
  nets.map(net => match net.first {
    :v4(bits) => Prefix { high: 0, low: mapped(bits), length: 96 + net.prefix_length }
    :v6(high, low) => Prefix { high, low, length: net.prefix_length }
  })
}

// An IPv4 address is shuffled as ::ffff:a.b.c.d, so that both forms name the same machine.
pub fn mapped(bits: u32) -> u64 { 0xffff_0000_0000 | u64(bits) }

// An address in its IPv6 form, which is the same for both forms of an IPv4 one.
pub type Wide = (u64, u64)

pub fn wide(address: Addr) -> Wide {
  match address {
    :v4(bits) => (0, mapped(bits))
    :v6(high, low) => (high, low)
  }
}

pub fn stand_in(key: SecretKey, address: Addr) -> Addr {
  claim (result is :v4(_)) == (address is :v4(_))

  match address {
    :v4(bits) => :v4(u32.wrap(shuffle_word(key, :second(0), mapped(bits))))
    :v6(high, low) => :v6(shuffle_word(key, :first, high), shuffle_word(key, :second(high), low))
  }
}

fn shuffle_word(key: SecretKey, half: Half, word: u64) -> u64 {
  claim every i in 0..64 {
    bit(result, i) == (bit(word, i) != flips_next_bit(key, half, leading(word, i), i))
  }

  var shuffled = word
  for depth in 0..64 {
    invariant every i in 0..64 {
      bit(shuffled, i)
        == (bit(word, i) != (i < depth and flips_next_bit(key, half, leading(word, i), i)))
    }

    if flips_next_bit(key, half, leading(word, depth), depth) { shuffled = flip(shuffled, depth) }
  }

  shuffled
}

fn flips_next_bit(key: SecretKey, half: Half, start: u64, depth: BitCount) -> Bool {
  prefix = match half {
    :first => Prefix { high: start, low: 0, length: depth }
    :second(high) => Prefix { high, low: start, length: 64 + depth }
  }

  if unchanged_networks.any(net => prefix.overlaps(net)) { return false }
  if closed_networks.any(net => prefix.length < net.length and prefix.overlaps(net)) {
    return false
  }

  var message = [u8(prefix.length); 17]
  message.store_be64(0, prefix.high)
  message.store_be64(8, prefix.low)
  (siphash.siphash(key, message) & 1) == 1
}

fn Prefix.overlaps(self, other: Prefix) -> Bool {
  shared = if @high == other.high {
    64 + (@low ^ other.low).leading_zeros()
  } else {
    (@high ^ other.high).leading_zeros()
  }

  shared >= min(@length, other.length)
}

// Clears all but the first `count` bits.
fn leading(word: u64, count: BitCount) -> u64 {
  if count == 64 { word } else { word & ~(u64.max_value() >> count) }
}

// Bits are numbered from the most significant.
spec fn bit(word: u64, index: Int) -> Bool { 0 <= index < 64 and ((word >> (63 - index)) & 1) == 1 }

fn flip(word: u64, index: Int) -> u64 {
  require 0 <= index < 64
  claim every i in 0..64 { bit(result, i) == (bit(word, i) != (i == index)) }

  word ^ (u64(1) << (63 - index))
}

// Two addresses share exactly as many leading bits afterward as before.
pub proof fn keeps_shared_bits(key: SecretKey, a: Addr, b: Addr, count: Int) {
  require 0 <= count <= if a is :v4(_) { 32 } else { 128 }
  claim addr.shares_prefix(stand_in(key, a), count, stand_in(key, b))
    == addr.shares_prefix(a, count, b)

  if a is :v4(x) and b is :v4(y) {
    word_keeps_shared_bits(key, :second(0), mapped(x), mapped(y), 32)
    word_keeps_shared_bits(key, :second(0), mapped(x), mapped(y), 32 + count)
    ipv4_prefix(mapped(x), mapped(y), count)
    ipv4_prefix(
      shuffle_word(key, :second(0), mapped(x)),
      shuffle_word(key, :second(0), mapped(y)),
      count,
    )
    prove u32.wrap(mapped(x)) == x and u32.wrap(mapped(y)) == y by bits
    prove leading(mapped(x), 32) == leading(mapped(y), 32) by bits
  }

  if a is :v6(a_high, a_low) and b is :v6(b_high, b_low) {
    word_keeps_shared_bits(key, :first, a_high, b_high, min(count, 64))
    word_keeps_shared_bits(key, :second(a_high), a_low, b_low, max(count - 64, 0))
    ipv6_prefix(a_high, a_low, b_high, b_low, count)
    ipv6_prefix(
      shuffle_word(key, :first, a_high),
      shuffle_word(key, :second(a_high), a_low),
      shuffle_word(key, :first, b_high),
      shuffle_word(key, :second(b_high), b_low),
      count,
    )
  }
}

// Two machines are never mistaken for one.
pub proof fn never_shared(key: SecretKey, a: Addr, b: Addr) {
  claim if a != b { stand_in(key, a) != stand_in(key, b) }

  keeps_shared_bits(key, a, b, if a is :v4(_) { 32 } else { 128 })
}

// That holds between an IPv4 address and an IPv6 one too, and both forms of one machine get the two
// forms of one stand-in.
pub proof fn keeps_machines(key: SecretKey, a: Addr, b: Addr) {
  claim (wide(stand_in(key, a)) == wide(stand_in(key, b))) == (wide(a) == wide(b))

  either_form(key, a)
  either_form(key, b)
  never_shared(key, :v6(wide(a).0, wide(a).1), :v6(wide(b).0, wide(b).1))
}

proof fn either_form(key: SecretKey, address: Addr) {
  claim wide(stand_in(key, :v6(wide(address).0, wide(address).1))) == wide(stand_in(key, address))

  if address is :v4(bits) {
    keeps_ipv4_marker(key, :first, 0, 64)
    keeps_ipv4_marker(key, :second(0), mapped(bits), 32)
  }
}

// The first 96 bits of ::ffff:a.b.c.d are never flipped, since 0.0.0.0/8 starts with them.
proof fn keeps_ipv4_marker(key: SecretKey, half: Half, word: u64, count: BitCount) {
  require half == :first and word == 0
    or half == :second(0) and (word >> 32) == 0xffff and count <= 32
  claim leading(shuffle_word(key, half, word), count) == leading(word, count)

  if count > 0 {
    keeps_ipv4_marker(key, half, word, count - 1)

    // The bits so far could still lead to ::ffff:0.0.0.0/104, so the next one isn't flipped.
    prove unchanged_networks[0] == Prefix { high: 0, low: 0xffff_0000_0000, length: 104 }
    if half == :first {
      prove leading(word, count - 1) == 0 by bits
      prove Prefix { high: 0, low: 0, length: count - 1 }.overlaps(unchanged_networks[0])
    } else {
      prove (leading(word, count - 1) ^ 0xffff_0000_0000).leading_zeros() >= count - 1 by bits
      prove Prefix { high: 0, low: leading(word, count - 1), length: 63 + count }.overlaps(
        unchanged_networks[0]
      )
    }

    prove not flips_next_bit(key, half, leading(word, count - 1), count - 1)
    one_more_bit(shuffle_word(key, half, word), word, count - 1)
  }
}

proof fn word_keeps_shared_bits(key: SecretKey, half: Half, a: u64, b: u64, count: BitCount) {
  claim (leading(shuffle_word(key, half, a), count) == leading(shuffle_word(key, half, b), count))
    == (leading(a, count) == leading(b, count))

  if count > 0 {
    word_keeps_shared_bits(key, half, a, b, count - 1)
    one_more_bit(a, b, count - 1)
    one_more_bit(shuffle_word(key, half, a), shuffle_word(key, half, b), count - 1)
  }
}

proof fn one_more_bit(a: u64, b: u64, count: Int) {
  require 0 <= count < 64
  claim (leading(a, count + 1) == leading(b, count + 1))
    == (leading(a, count) == leading(b, count) and bit(a, count) == bit(b, count))
}

proof fn ipv4_prefix(a: u64, b: u64, count: Int) {
  require 0 <= count <= 32
  claim if leading(a, 32) == leading(b, 32) {
    addr.shares_prefix(:v4(u32.wrap(a)), count, :v4(u32.wrap(b)))
      == (leading(a, 32 + count) == leading(b, 32 + count))
  }
}

proof fn ipv6_prefix(a_high: u64, a_low: u64, b_high: u64, b_low: u64, count: Int) {
  require 0 <= count <= 128
  claim addr.shares_prefix(:v6(a_high, a_low), count, :v6(b_high, b_low))
    == if count <= 64 {
      leading(a_high, count) == leading(b_high, count)
    } else {
      a_high == b_high and leading(a_low, count - 64) == leading(b_low, count - 64)
    }
}
