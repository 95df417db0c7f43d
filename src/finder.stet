// Finds what has to be hidden in a line of a log.
import addr { Addr }
import ./address_text { is_alphanumeric_at }

pub type Private = address(Addr)
pub data Find { start: Int, end: Int, what: Private }

const dotted_digits = ascii_set("0123456789.")

// The finds are in order, and don't overlap.
pub fn find_all(line: [u8]) -> List<Find> {
  var finds = List<Find>(), at = 0
  while at < line.size {
    starts_word = not is_alphanumeric_at(line, at - 1)
    if starts_word and address_text.likely_ipv6_at(line, at) is some(found) {
      finds.push(Find { start: at, end: found.end, what: :address(found.address) })
      at = found.end
    } else if starts_word and object_id_end(line, at) is some(end) {
      at = end
    } else if address_text.likely_ipv4_at(line, at) is some(found) {
      finds.push(Find { start: at, end: found.end, what: :address(found.address) })
      at = found.end
    } else {
      at += 1
    }
  }

  finds
}

// An object identifier of SNMP or X.509, such as 1.3.6.1.4.1, isn't a string of addresses.
fn object_id_end(line: [u8], start: Int) -> Int? {
  if not ["1.3.6.1.", "1.2.840.", "2.16.840."].any(root => line[start..].starts_with(root)) {
    return none
  }

  end = line.skip(start, dotted_digits)
  if line[start..end].count(byte => byte == '.') >= 5 { end } else { none }
}
