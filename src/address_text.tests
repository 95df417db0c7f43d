// Hides drawn IPv4 addresses among other text, and restores them.
import ./addresses { SecretKey }
import ./hiding
import ./mapping { Mapping }
import ./restoring { Restorer }

test "an IPv4 address is replaced, unless it says nothing about anybody" (bits: u32) {
  original = "{Addr.v4(bits)}"
  is_kept = (bits >> 24) is 0 | 127 | 240..=255 or original.starts_with("224.0.0.")

  // One key may leave an address as it is by chance.
  expect is_kept == [u8(1), 2, 3, 4].all(seed => {
    var mapping = Mapping.new([seed; 16])
    hiding.hide(edit mapping, original) == original.bytes
  })
}

test "no punctuation right before an address lets it through" (key: SecretKey, bits: u32) {
  original = "{Addr.v4(bits)}"
  var mapping = Mapping.new(key), restorer = Restorer.new()
  for sign in `!"#$%&'()*+,-./:;<=>?@[\]^_{|}~`.chars {
    line = "{sign}{original}"
    hidden = hiding.hide(edit mapping, line)
    expect restorer.restore(mapping, hidden).utf8_lossy() == line

    // %208.8.8.8 is also a space and 8.8.8.8, so either address will do.
    readings = [0, 2].filter_map(skipped => addr.parse(original[skipped..]).map(address => {
      "{sign}{original[..skipped]}{addresses.stand_in(key, address)}"
    }))

    expect readings.has(hidden.utf8_lossy())
  }
}

// Expects the address to get its stand-in between the two texts, and to come back. That holds even
// if the four numbers that overlap it in the output are somebody's stand-in too.
fn expect_address_between(key: SecretKey, before: Str, bits: u32, after: Str) {
  line = "{before}{Addr.v4(bits)}{after}"
  stand_in = "{addresses.stand_in(key, :v4(bits))}"
  var mapping = Mapping.new(key), restorer = Restorer.new()
  hidden = hiding.hide(edit mapping, line).utf8_lossy()
  expect hidden == "{before}{stand_in}{after}"

  numbers = hidden.split_in(ascii_set_where(c => not c.is_digit())).filter(it => not it.is_empty())
  for first in 0..numbers.size - 3 {
    overlapping = numbers[first..first + 4].map(number => "{number.to_int() else 0}").join(".")
    if addr.parse(overlapping) is some(:v4(other)) {
      _ = mapping.address_stand_in(:v4(original_of(key, other)))
    }
  }

  expect restorer.restore(mapping, hidden).utf8_lossy() == line
}

// Each bit of a stand-in depends only on the original's bits up to there.
fn original_of(key: SecretKey, stand_in: u32) -> u32 {
  var original: u32 = 0
  for bit in reverse 0..32 {
    :v4(given) = addresses.stand_in(key, :v4(original)) else panic("IPv4 stays IPv4")
    original |= (given ^ stand_in) & (u32(1) << bit)
  }

  original
}

test "an address after a word's last digits or a date is hidden as it is by itself" (
  key: SecretKey,
  bits: u32,
  number: u8,
  day: u8,
) {
  date = "2027-{(1 + Int(number) % 12).zero_pad(2)}-{(1 + Int(day) % 31).zero_pad(2)}"
  before = each("eth{number}", "a.WEB{Int(number).zero_pad(2)}", "узел{number}", date, "x_{date}")
  expect_address_between(key, "{before}.", bits, each("", ".pcap", ".443"))
}

test "an address keeps its port, unless its first number ends a word or a date" (
  key: SecretKey,
  bits: u32,
  port: u8,
) {
  // `restore` passes over an address that stands in for itself, and may find a stand-in inside it.
  if addresses.stand_in(key, :v4(bits)) == :v4(bits) { return }

  before = each("", "to ", "host-", "host_", "host.", "来自", `\t`, "%2F", "\u{1b}[m", "2027-13-")
  expect_address_between(key, before, bits, ".{port}")
}
