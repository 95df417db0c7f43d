const test_key: SecretKey = [7; 16]

fn parsed(text: Str) -> Addr { addr.parse(text) else panic("{text} isn't an address") }

// Counts on the addresses as strings of ones and zeros.
fn shared_bits(a: Addr, b: Addr) -> Int {
  a_bits = a.bytes().map(byte => Int(byte).to_radix(2, 8)).join("")
  b_bits = b.bytes().map(byte => Int(byte).to_radix(2, 8)).join("")
  a_bits.bytes.common_prefix(b_bits).size
}

test "neighbors share as many bits as before" (key: SecretKey, address: Addr, at: u8, noise: u8) {
  var bytes = address.bytes()
  bytes[Int(at) % bytes.size] ^= noise
  neighbor = addr.from_bytes(bytes) else panic("the size is unchanged")
  expect shared_bits(stand_in(key, address), stand_in(key, neighbor))
    == shared_bits(address, neighbor)
}

test "an IPv4 address and its IPv6 form stay the same machine" (key: SecretKey, bits: u32) {
  expect stand_in(key, parsed("::ffff:{Addr.v4(bits)}")).unmapped() == stand_in(key, :v4(bits))
}

test "addresses that identify nobody stay as they are" (key: SecretKey) {
  for text in ["127.0.0.1", "0.0.0.0", "255.255.255.0", "224.0.0.251", "::1", "::", "ff02::fb"] {
    expect stand_in(key, parsed(text)) == parsed(text)
  }
}

test "a private address stays private, and a public one stays outside" (key: SecretKey) {
  for text in ["10.1.2.3", "172.20.0.9", "192.168.1.1", "169.254.3.4", "fd12::1", "fe80::1"] {
    expect stand_in(key, parsed(text)).scope() == parsed(text).scope()
  }

  for text in ["8.8.8.8", "11.0.0.1", "172.32.0.1", "192.169.0.1", "203.5.6.7"] {
    expect stand_in(key, parsed(text)).scope() is :public | :special
  }

  expect is_global_ipv6(stand_in(key, parsed("2a00:1450::1")))
}

// This is 2000::/3. `scope` would judge one in 2002::/16 by the IPv4 address that it seems to hold.
fn is_global_ipv6(address: Addr) -> Bool { address is :v6(high, _) and (high >> 61) == 1 }

test "a global IPv6 address may get a stand-in that looks like a 6to4 one" {
  key: SecretKey = [0, 1, 4, 4, 1, 0, 4, 0, 1, 4, 5, 1, 1, 1, 0, 1]
  address = stand_in(key, parsed("2a00:1450::1"))
  expect "{address}".starts_with("2002:e141:") and is_global_ipv6(address)
}

// Code that changed nothing would keep the shared bits too.
test "the key decides every bit that isn't pinned" {
  (text, pinned) = each(("81.2.69.142", 3), ("10.1.2.3", 8), ("2a00:1450:4009:81f::200e", 3))
  original = parsed(text).bytes()
  var flips = List.filled(original.size * 8, 0)
  for seed in 0..200 {
    for at, byte in stand_in([u8(seed); 16], parsed(text)).bytes() {
      for i in 0..8 {
        flips[at * 8 + i] += Int(((byte ^ original[at]) >> (7 - i)) & 1)
      }
    }
  }

  expect flips[..pinned].all(count => count == 0)
  expect flips[pinned..].all(count => 70 <= count <= 130)
}

test "the stand-ins in existing mapping files stay valid" {
  expect "{stand_in(test_key, parsed("81.2.69.142"))}" == "73.48.47.80"
  expect "{stand_in(test_key, parsed("2001:db8::1"))}" == "3f13:5709:48d0:bc61:b830:fb56:d38a:13cc"
}
