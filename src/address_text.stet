// Reads and writes IP addresses in the middle of a line.
import addr { Addr }
import ./tokens

const digits = ascii_set("0123456789")
const hex_digits = ascii_set("0123456789abcdefABCDEF")
const ipv6_characters = ascii_set("0123456789abcdefABCDEF:.")
pub const letters = ascii_set_where(c => c is 'a'..='z' | 'A'..='Z')
pub const alphanumeric = ascii_set_where(c => c is 'a'..='z' | 'A'..='Z' | '0'..='9')

pub const longest_ipv6: Int = "ffff:ffff:ffff:ffff:ffff:ffff:255.255.255.255".size

pub data Found { address: Addr, end: Int }

pub fn is_alphanumeric_at(line: [u8], at: Int) -> Bool {
  line.get(at) is some(byte) and alphanumeric.has(byte)
}

// Reads four numbers from 0 to 255. Whatever follows them, such as a port, is left alone.
pub fn ipv4_at(line: [u8], start: Int) -> Found? {
  if start > 0 and line[start - 1].is_digit() { return none }

  var bits: u32 = 0, at = start
  for index in 0..4 {
    if index > 0 {
      if line.get(at) != '.' { return none }
      at += 1
    }

    end = line.skip(at, digits)
    if end - at > 3 { return none }
    bits = (bits << 8) | try u8.of(try line[at..end].parse_digits(10))
    at = end
  }

  Found { address: :v4(bits), end: at }
}

// Reads the longest IPv6 address that starts here and doesn't end in the middle of a word.
pub fn ipv6_at(line: [u8], start: Int) -> Found? {
  if line.get(line.skip(start, hex_digits)) != ':' { return none }

  window = line[start..].first_items(longest_ipv6)
  run = window[..window.skip(0, ipv6_characters)]

  // Most runs are times, and this rules them out quickly.
  if not run.contains("::") and run.count(byte => byte == ':') < 6 { return none }

  for size in reverse 2..=run.size {
    end = start + size
    if is_alphanumeric_at(line, end) { continue }
    address = addr.parse(run[..size]) else continue

    // A last group that begins an IPv4 address belongs to that.
    last_group = start + (try run[..size].find_last(':')) + 1
    if ipv4_at(line, last_group) is some(ipv4) and ipv4.end > end { continue }
    return Found { address, end }
  }

  none
}

// Like `ipv4_at`, but passes over a version such as v1.2.3.4, and the 0 of eth0.81.2.69.142.
pub fn likely_ipv4_at(line: [u8], start: Int) -> Found? {
  found = try ipv4_at(line, start)
  is_version = line.get(start - 1) is some('v' | 'V') and not is_alphanumeric_at(line, start - 2)
  if is_version or ipv4_after_word_or_date(line, start) is not none { none } else { found }
}

// If the digits at `start` end a word or a date, this reads the address that follows their dot.
pub fn ipv4_after_word_or_date(line: [u8], start: Int) -> Found? {
  dot = line.skip(start, digits)
  if dot == start or line.get(dot) != '.' { return none }

  found = try ipv4_at(line, dot + 1)
  if tokens.ends_in_word(line[..start]) or ends_with_date(line[..dot]) { found } else { none }
}

// As in dump.2027-01-06.
fn ends_with_date(text: [u8]) -> Bool {
  [year, month, day] = text.last_items("2027-01-06".size).split('-').list() else return false
  (year.size, month.size, day.size) == (4, 2, 2)
    and year.parse_digits(10) is not none
    and month.parse_digits(10) is some(1..=12)
    and day.parse_digits(10) is some(1..=31)
}

// Like `ipv6_at`, but passes over what only happens to have the form of an address.
pub fn likely_ipv6_at(line: [u8], start: Int) -> Found? {
  found = try ipv6_at(line, start)
  text = line[start..found.end]
  is_code = not text.any(byte => byte.is_digit())  // As in Face::add.
  is_fingerprint = text.split(':').all(group => group.size == 2)
  if is_code or is_fingerprint or is_numbers_before_ipv6(line, start) { none } else { found }
}

// In 12:2001:db8::1, the 12 is a line number or the end of a time.
fn is_numbers_before_ipv6(line: [u8], start: Int) -> Bool {
  var at = start
  loop {
    end = line.skip(at, hex_digits)
    if not (1 <= end - at <= 3) or line.get(end) != ':' { break }
    at = end + 1
    if at - start > longest_ipv6 { return false }
  }

  at > start
    and ["2", "fd", "fe80"].any(usual => line[at..].starts_with_no_case_ascii(usual))
    and ipv6_at(line, at) is not none
}

// Writes the address so that it reads back the same when `rest` follows it.
pub fn write(address: Addr, rest: [u8]) -> Text {
  text = "{address}"
  :v6(high, low) = address else return text

  // Java prints a port after all eight groups. After a shortened address, it would be one more.
  is_before_group = rest.starts_with(":") and 1 < rest.skip(1, hex_digits) <= 5
  if text.has('.') or not (is_before_group or text.starts_with("0:")) { return text }

  // An address that starts with :: needs no gap before it, so a 0 there could run into a stand-in.
  bytes = concat([high.be_bytes(), low.be_bytes()])
  groups = List.filled_by(8, group => Int(bytes.load_be16(group * 2)).hex(1))
  if groups[0] == "0" { "::" + groups[1..].join(":") } else { groups.join(":") }
}
