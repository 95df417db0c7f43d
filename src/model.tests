// Checks the spec's rules on generated logs. It knows where each original was put, so it shares no
// code with the program but `hide` and `restore`.
import addr { Addr }
import ./addresses { SecretKey }
import ./hiding
import ./mapping { Mapping }
import ./restoring { Restorer }

table User | text: Str {
  alice    | "alice"
  capital  | "Alice"
  dotted   | "alice.b"
  nancy    | "nancy"
  accented | "zoë"
  hex      | "face"
  invented | "cora.stanton"
}

table Company | text: Str {
  acme        | "acme"
  capital     | "ACME"
  like_user   | "alice"
  like_ending | "com"
  number      | "163"
}

table Frame | before: Str | after: Str {
  bare      | ""          | ""
  sentence  | "to "       | "."
  quoted    | "'"         | "'"
  json      | `{"m":"\n`  | `\t"}`
  url       | "?q=%20"    | "%2C&x=1"
  colored   | "\u{1b}[1m" | "\u{1b}[0m"
  bracketed | "id=["      | "]:8080\r"
}

type Item = email(User, Company) | home(User) | mac_home(User) | ipv4(u32) | ipv6(u64, u64)

fn Item.text(self) -> Text {
  match self {
    :email(user, company) => "{user.text}@{company.text}.com"
    :home(user) => "/home/{user.text}/x"
    :mac_home(user) => "/Users/{user.text}/x"
    :ipv4(bits) => "{Addr.v4(bits)}"
    :ipv6(high, low) => "{Addr.v6(0x2000_0000_0000_0000 | (high >> 3), low)}"
  }
}

fn between(text: Str, before: Str, after: Str) -> Text {
  expect text.starts_with(before) and text.ends_with(after)
  text[before.size..text.size - after.size]
}

fn expect_one_to_one(pairs: [(Text, Text)]) {
  for (a, a_stand_in) in pairs {
    expect a_stand_in != a
    for (b, b_stand_in) in pairs { expect (a == b) == (a_stand_in == b_stand_in) }
  }
}

fn bits(text: Str) -> Text {
  address = addr.parse(text) else panic("{text} isn't an address")
  address.bytes().map(byte => Int(byte).to_radix(2, 8)).join("")
}

fn shared_bits(a: Str, b: Str) -> Int { bits(a).bytes.common_prefix(bits(b)).size }

test "the spec's rules hold, and the log comes back" (key: SecretKey, lines: List<(Frame, Item)>) {
  log = lines.map(((frame, item)) => "{frame.before}{item.text()}{frame.after}").join("\n")
  var mapping = Mapping.new(key), restorer = Restorer.new()
  hidden = hiding.hide(edit mapping, log).utf8_lossy()
  expect restorer.restore(mapping, hidden).utf8_lossy() == log

  hidden_lines = hidden.split('\n').list()
  var users = List<(Text, Text)>(), companies = List<(Text, Text)>(), ips = List<(Text, Text)>()
  for at, (frame, item) in lines {
    text = between(hidden_lines[at], frame.before, frame.after)
    match item {
      :email(user, company) => {
        (name, some(domain)) = text.cut('@') else panic("{text} has no @")
        users.push((user.text, name))
        companies.push((company.text, between(domain, "", ".com")))
      }
      :home(user) => users.push((user.text, between(text, "/home/", "/x")))
      :mac_home(user) => users.push((user.text, between(text, "/Users/", "/x")))
      :ipv4(_) | :ipv6(_, _) => ips.push((item.text(), text))
    }
  }

  expect_one_to_one(users)
  expect_one_to_one(companies)
  for (a, a_stand_in) in ips {
    expect a_stand_in.has(':') == a.has(':')
    if a.has(':') { expect a_stand_in != a }
    for (b, b_stand_in) in ips {
      if a.has(':') == b.has(':') {
        expect shared_bits(a_stand_in, b_stand_in) == shared_bits(a, b)
      }
    }
  }
}

const awkward_pieces: List<Text> = [
  "a",
  "Bob",
  "7",
  "25",
  "com",
  "é",
  "张",
  ".",
  ":",
  "::",
  "@",
  "+",
  "-",
  "_",
  "'",
  "\"",
  " ",
  "[",
  "/",
  `\`,
  `\n`,
  "%",
  "%40",
  "%20",
  "#012",
  "\u{1b}[",
  "~",
  "/home/",
  `C:\Users\`,
  "10.0.0.1",
  "2001:db8::1",
  "acme.com",
]

test "no neighboring text lets an original through" (left: List<u8>, right: List<u8>) {
  noise = [left, right].map(picks => {
    picks.map(pick => awkward_pieces[Int(pick) % awkward_pieces.size]).join("")
  })

  original = each("zqx@zqx.com", "/home/zqx/x", `C:\Users\zqx\x`, "81.2.69.142", "2a00:1450::200e")
  var mapping = Mapping.new([7; 16]), restorer = Restorer.new()
  hidden = hiding.hide(edit mapping, "{noise[0]} {original} {noise[1]}")
  expect not ["zqx", "81.2.69.142", "2a00:1450"].any(part => hidden.contains(part))
  expect restorer.restore(mapping, hidden).contains(original)
}
