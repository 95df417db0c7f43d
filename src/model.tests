// Checks the spec's rules on generated logs. It knows where each original was put, so it shares no
// code with the program but `hide` and `restore`.
import addr { Addr }
import unicode
import server/scenarios { CommandResult, run_command }
import ./addresses { SecretKey }
import ./helpers { spelled }
import ./hiding
import ./main
import ./mapping { Mapping }
import ./restoring { Restorer }

table User | text: Str {
  alice    | "alice"
  capital  | "Alice"
  dotted   | "alice.b"
  nancy    | "nancy"
  accented | "zoë"
  foreign  | "émile"
  service  | "_svc"
  hex      | "face"
  invented | "cora.stanton"
}

table Company | text: Str {
  acme        | "acme"
  capital     | "ACME"
  like_user   | "alice"
  like_ending | "com"
  number      | "163"
}

table Ending | text: Str {
  generic    | ".com"
  country    | ".de"
  sector     | ".co.uk"
}

table Frame | before: Str | after: Str {
  bare      | ""          | ""
  sentence  | "to "       | "."
  quoted    | "'"         | "'"
  json      | `{"m":"\n`  | `\t"}`
  url       | "?q=%20"    | "%2C&x=1"
  wildcard  | "LIKE '%"   | "%'"
  colored   | "\u{1b}[1m" | "\u{1b}[0m"
  bracketed | "id=["      | "]:8080\r"
}

table Gap | text: Str {
  space   | " "
  comma   | ","
  tab     | "\t"
  pipe    | "|"
  prose   | "，"
}

type Item =
  | email(user: User, tag: User?, subdomain: Company?, company: Company, ending: Ending)
  | bounce(User, User, Company)
  | azure(User, Company)
  | login(User, u8)
  | home(User)
  | company_home(Company, Ending, User)
  | initial_home(User, is_capital: Bool)
  | relative_home(User, is_mac: Bool)
  | mac_home(User)
  | tilde_home(User)
  | windows_home(User)
  | windows_profile(User, User)
  | ipv4(u32)
  | ipv4_neighbor(u8)
  | ipv6(u64, u64)
  | ipv6_neighbor(u8)

type Line = List<(Gap, Frame, Item)> where it.size <= 6
type Lines = List<Line> where it.size <= 8
type Runs = List<Lines> where it.size <= 3

// A log is a list of parts, and only a `plain` one may be printed as it is.
type Role = plain | user | label | ipv4 | ipv6
data Part { role: Role, text: Text }

fn plain(text: Str) -> Part { Part { role: :plain, text } }
fn username(user: User) -> Part { Part { role: :user, text: user.text } }
fn folder(name: Str) -> Part { Part { role: :user, text: name } }
fn label(company: Company) -> Part { Part { role: :label, text: company.text } }
fn ipv4(bits: u32) -> Part { Part { role: :ipv4, text: "{Addr.v4(bits)}" } }
fn ipv6(high: u64, low: u64) -> Part { Part { role: :ipv6, text: "{Addr.v6(high, low)}" } }

fn home_in(group: Str, user: User) -> List<Part> {
  [plain("/home/"), folder(group), plain("/"), username(user), plain("/x")]
}

fn Item.parts(self, backslash: Str) -> List<Part> {
  (drive, file) = (plain("C:{backslash}Users{backslash}"), plain("{backslash}temp"))
  match self {
    :email(user, tag, subdomain, company, ending) => {
      var parts: List<Part> = [username(user)]
      if tag is some(name) { parts.extend([plain("+"), username(name)]) }
      parts.push(plain("@"))
      if subdomain is some(name) { parts.extend([label(name), plain(".")]) }

      // In acme.com.de, the com is part of the ending.
      is_sector = company == :like_ending and ending == :country and subdomain is not none
      parts.extend([
        if is_sector { plain(company.text) } else { label(company) },
        plain(ending.text),
      ])
      parts
    }
    :bounce(a, b, company) => {
      [plain("<"), username(a), plain("="), username(b), plain("@"), label(company), plain(".org>")]
    }
    :azure(user, company) => [
      plain("AzureAD{backslash}"),
      username(user),
      plain("@"),
      label(company),
      plain(".com"),
    ]
    :login(user, host) => [username(user), plain("@"), ipv4(0x5102_4500 | u32(host))]
    :home(user) => [plain("/home/"), username(user), plain("/x")]
    :company_home(company, ending, user) => home_in(company.text + ending.text, user)
    :initial_home(:service, _) => [plain("/home/"), folder("_"), plain("/_svc/x")]
    :initial_home(user, is_capital) => {
      initial = "{user.text.char_list()[0]}"
      home_in(if is_capital { unicode.upper(initial) } else { unicode.lower(initial) }, user)
    }
    :relative_home(user, is_mac) => [
      plain(if is_mac { "Users/" } else { "home/" }),
      username(user),
      plain("/x"),
    ]
    :mac_home(user) => [plain("/Users/"), username(user), plain("/x")]
    :tilde_home(user) => [plain("~"), username(user), plain("/x")]
    :windows_home(user) => [drive, username(user), file]
    :windows_profile(a, b) => [drive, Part { role: :user, text: "{a.text} {b.text}" }, file]
    :ipv4(bits) => [ipv4(bits)]
    :ipv4_neighbor(host) => [ipv4(0x5102_4500 | u32(host))]
    :ipv6(high, low) => [ipv6(0x2000_0000_0000_0000 | (high >> 3), low)]
    :ipv6_neighbor(host) => [ipv6(0x2a00_1450_0000_0000 | u64(host >> 6), u64(host))]
  }
}

fn parts_of(lines: Lines) -> List<Part> {
  var parts = List<Part>()
  for number, line in lines {
    if number > 0 { parts.push(plain("\n")) }

    // Whatever wrote a line's \n would have doubled its other backslashes.
    backslash = if line.any(((_, frame, _)) => frame == :json) { `\\` } else { `\` }
    for at, (gap, frame, item) in line {
      if at > 0 { parts.push(plain(gap.text)) }
      parts.extend([plain(frame.before)] + item.parts(backslash) + [plain(frame.after)])
    }
  }

  parts
}

fn text_of(parts: [Part]) -> Text { parts.map(part => part.text).join("") }

const word = ascii_set_where(c => c is 'a'..='z' | 'A'..='Z' | '0'..='9')
const digits = ascii_set("0123456789")
const hex_groups = ascii_set("0123456789abcdef:")

// Returns the size of the stand-in that the text starts with.
fn stand_in_size(role: Role, text: Str) -> Int {
  (characters, group_count) = match role {
    :user => (word, 2)
    :label => (word, 1)
    :ipv4 => (digits, 4)
    :ipv6 => (hex_groups, 1)
    :plain => panic("a plain part has no stand-in")
  }

  var size = text.bytes.skip(0, characters)
  for _ in 1..group_count {
    expect text.get(size) == '.'
    size = text.bytes.skip(size + 1, characters)
  }

  expect size > 0
  size
}

data Pair { original: Part, stand_in: Text }

// Expects each plain part in its place, and returns what's in the place of the others.
fn pairs_in(hidden: Str, parts: [Part]) -> List<Pair> {
  var pairs = List<Pair>(), at = 0
  for part in parts {
    if part.role == :plain {
      expect hidden[at..].starts_with(part.text)
      at += part.text.size
    } else {
      size = stand_in_size(part.role, hidden[at..])
      pairs.push(Pair { original: part, stand_in: hidden[at..at + size] })
      at += size
    }
  }

  expect at == hidden.size
  pairs
}

fn bits(text: Str) -> Text {
  address = addr.parse(text) else panic("{text} isn't an address")
  address.bytes().map(byte => Int(byte).to_radix(2, 8)).join("")
}

fn shared_bits(a: Str, b: Str) -> Int { bits(a).bytes.common_prefix(bits(b)).size }

fn expect_rules(pairs: [Pair]) {
  for a in pairs {
    // An IPv4 address may be one of those that stand in for themselves.
    if a.original.role != :ipv4 { expect a.stand_in != a.original.text }
    for b in pairs {
      expect (a.original == b.original) == (a.stand_in == b.stand_in)
      if a.original.role is :ipv4 | :ipv6 and b.original.role == a.original.role {
        expect shared_bits(a.stand_in, b.stand_in) == shared_bits(a.original.text, b.original.text)
      }
    }
  }
}

test "the spec's rules hold, and the log comes back" (key: SecretKey, lines: Lines) {
  parts = parts_of(lines)
  var mapping = Mapping.new(key), restorer = Restorer.new()
  hidden = hiding.hide(edit mapping, text_of(parts)).utf8_lossy()
  expect restorer.restore(mapping, hidden).utf8_lossy() == text_of(parts)
  expect_rules(pairs_in(hidden, parts))
}

test "the spec's rules hold across runs that share a mapping file" (runs: Runs) with scenarios {
  scenarios.run(main.main, autostart: false, () => {
    var pairs = List<Pair>(), printed = List<(Text, Text)>()
    for lines in runs {
      parts = parts_of(lines)
      run = run_command("hide -m map", input: text_of(parts))
      expect run.exit_code == 0
      pairs.extend(pairs_in(run.stdout, parts))
      printed.push((text_of(parts), run.stdout))
    }

    expect_rules(pairs)
    for (log, hidden) in printed {
      expect run_command("restore -m map", input: hidden) == CommandResult { stdout: log }
    }
  })
}

test "an IPv4 address is replaced, unless it says nothing about anybody" (bits: u32) {
  original = ipv4(bits).text
  is_kept = (bits >> 24) is 0 | 127 | 240..=255 or original.starts_with("224.0.0.")

  // One key may leave an address as it is by chance.
  expect is_kept == [u8(1), 2, 3, 4].all(seed => {
    var mapping = Mapping.new([seed; 16])
    hiding.hide(edit mapping, original) == original.bytes
  })
}

const awkward_pieces: List<Text> = [
  "a",
  "Bob",
  "7",
  "25",
  "com",
  "é",
  "张",
  ".",
  ":",
  "::",
  "@",
  "+",
  "-",
  "_",
  "'",
  "\"",
  " ",
  "[",
  "/",
  `\`,
  `\n`,
  "%",
  "%40",
  "%20",
  "#012",
  "\u{1b}[",
  "~",
  "/home/",
  `C:\Users\`,
  "10.0.0.1",
  "2001:db8::1",
  "acme.com",
]

test "no neighboring text lets an original through" (left: List<u8>, right: List<u8>) {
  noise = [left, right].map(picks => spelled(picks, awkward_pieces))
  original = each(
    "zqx@zqx.com",
    "/home/zqx/x",
    "home/zqx/x",
    `C:\Users\zqx\x`,
    "81.2.69.142",
    "2a00:1450::200e",
  )
  var mapping = Mapping.new([7; 16]), restorer = Restorer.new()
  hidden = hiding.hide(edit mapping, "{noise[0]} {original} {noise[1]}")
  expect not ["zqx", "81.2.69.142", "2a00:1450"].any(part => hidden.contains(part))
  expect restorer.restore(mapping, hidden).contains(original)
}

test "no punctuation right before an address lets it through" (key: SecretKey, bits: u32) {
  original = ipv4(bits).text
  var mapping = Mapping.new(key), restorer = Restorer.new()
  for sign in `!"#$%&'()*+,-./:;<=>?@[\]^_{|}~`.chars {
    line = "{sign}{original}"
    hidden = hiding.hide(edit mapping, line)
    expect restorer.restore(mapping, hidden).utf8_lossy() == line

    // %208.8.8.8 is also a space and 8.8.8.8, so either address will do.
    readings = [0, 2].filter_map(skipped => addr.parse(original[skipped..]).map(address => {
      "{sign}{original[..skipped]}{addresses.stand_in(key, address)}"
    }))

    expect readings.has(hidden.utf8_lossy())
  }
}

// Expects the address to get its stand-in between the two texts, and to come back. That holds even
// if the four numbers that overlap it in the output are somebody's stand-in too.
fn expect_address_between(key: SecretKey, before: Str, bits: u32, after: Str) {
  line = "{before}{ipv4(bits).text}{after}"
  stand_in = "{addresses.stand_in(key, :v4(bits))}"
  var mapping = Mapping.new(key), restorer = Restorer.new()
  hidden = hiding.hide(edit mapping, line).utf8_lossy()
  expect hidden == "{before}{stand_in}{after}"

  numbers = hidden.split_in(ascii_set_where(c => not c.is_digit())).filter(it => not it.is_empty())
  for first in 0..numbers.size - 3 {
    overlapping = numbers[first..first + 4].map(number => "{number.to_int() else 0}").join(".")
    if addr.parse(overlapping) is some(:v4(other)) {
      _ = mapping.address_stand_in(:v4(original_of(key, other)))
    }
  }

  expect restorer.restore(mapping, hidden).utf8_lossy() == line
}

// Each bit of a stand-in depends only on the original's bits up to there.
fn original_of(key: SecretKey, stand_in: u32) -> u32 {
  var original: u32 = 0
  for bit in reverse 0..32 {
    :v4(given) = addresses.stand_in(key, :v4(original)) else panic("IPv4 stays IPv4")
    original |= (given ^ stand_in) & (u32(1) << bit)
  }

  original
}

test "an address after a word's last digits or a date is hidden as it is by itself" (
  key: SecretKey,
  bits: u32,
  number: u8,
  day: u8,
) {
  date = "2027-{(1 + Int(number) % 12).zero_pad(2)}-{(1 + Int(day) % 31).zero_pad(2)}"
  before = each("eth{number}", "a.WEB{Int(number).zero_pad(2)}", "узел{number}", date, "x_{date}")
  expect_address_between(key, "{before}.", bits, each("", ".pcap", ".443"))
}

test "an address keeps its port, unless its first number ends a word or a date" (
  key: SecretKey,
  bits: u32,
  port: u8,
) {
  // `restore` passes over an address that stands in for itself, and may find a stand-in inside it.
  if addresses.stand_in(key, :v4(bits)) == :v4(bits) { return }

  before = each("", "to ", "host-", "host_", "host.", "来自", `\t`, "%2F", "\u{1b}[m", "2027-13-")
  expect_address_between(key, before, bits, ".{port}")
}

// The signs that mail allows and that logs don't use between an address's brackets, and some
// scripts.
const username_pieces: List<Text> = [
  "zq", "é", "7", "zq.zq", "-", "_", "+", "!", "#", "$", "%", "&", "*", "=",
]

const label_pieces: List<Text> = ["zq", "é", "7", "-zq", "中文", "-10.0.0.1", ".zqy"]

test "nothing of an email address is left but its signs and its ending" (
  username_picks: List<u8>,
  label_picks: List<u8>,
) {
  (name, domain) = (spelled(username_picks, username_pieces), spelled(label_picks, label_pieces))
  email = "zq{name}@zqx{domain}.{each("com", "de", "shop")}"
  var mapping = Mapping.new([7; 16]), restorer = Restorer.new()
  hidden = hiding.hide(edit mapping, "to <{email}>")
  expect not ["zq", "é", "中", "10.0.0.1", "shop"].any(piece => hidden.contains(piece))
  expect restorer.restore(mapping, hidden).utf8_lossy() == "to <{email}>"
}

const bounce_pieces: List<Text> = [
  "=", "=zq", "zq", "SRS0", "é", "张", "7", "acme.com", "127.0.0.1", "-", "_", "+", "'", "&", "/",
]

test "= parts a username as + does, if the address fills its brackets" (picks: List<u8>) {
  name = each(spelled(picks, bounce_pieces), "127.0.0.1_zq=zq", `"zq zq=acme.com"`)
  host = each("lists.org", "localhost", "10.0.0.1", "[IPv6:2001:db8::1]")
  (open, close) = each(("<", ">"), (`\u003c`, `\u003e`), ("%3C", "%3E"), ("&lt;", "&gt;"))
  line = "{open}{name}@{host}{close}"
  var mapping = Mapping.new([7; 16]), restorer = Restorer.new()
  hidden = hiding.hide(edit mapping, line)
  expect restorer.restore(mapping, hidden).utf8_lossy() == line
  expect hidden.replace("=", "+") == hiding.hide(edit mapping, line.replace("=", "+"))
}

table Parent | path: Str {
  linux      | "/home/"
  dotted     | "/home/./"
  encrypted  | "/home/.ecryptfs/"
  mac        | "/Users/"
  windows    | `C:\Users\`
  forward    | "C:/Users/"
  short      | `C:\DOCUME~1\`
  share      | `\\files\Home\`
}

test "what follows a path is hidden as it is by itself" (
  key: SecretKey,
  parent: Parent,
  user: User,
  address: u32,
) {
  (open, close) = each(("", " from"), ("'", "'"), ("(", ")"))
  rest = each(" {ipv4(address).text}/24", " ./run", ` ..\run`)
  var mapping = Mapping.new(key)
  hidden = hiding.hide(edit mapping, "{open}{parent.path}{user.text}{close}{rest}")
  name = hiding.hide(edit mapping, "{user.text}@localhost").cut('@').0
  expect hidden == concat([open, parent.path, name, close, hiding.hide(edit mapping, rest)])
}

const path_pieces: List<Text> = [
  "u", "C", "nas", "bin", "7", "é", "-", "_", ".", ":", "/", "/", "=", "*", " ",
]

test "a home folder is hidden as it is by itself, whatever comes before its path" (
  picks: List<u8>,
  user: User,
) {
  before = spelled(picks.first_items(6), path_pieces) + each("", ":", "/u")
  initial = "{user.text.char_list()[0]}".replace("_", "CORP")
  group = each("", "CORP/", `CORP\`, "acme.com/", "{initial}/")
  path = each("/home/", "/home2/") + group + user.text + each("", "/x", ":/bin/sh")
  var mapping = Mapping.new([7; 16])
  expect hiding.hide(edit mapping, before + path)
    == concat([hiding.hide(edit mapping, before), hiding.hide(edit mapping, path)])
}

test "what follows a path on another host is left as it is" (user: User) {
  // A name with a capital may be the first word of a profile's.
  name = unicode.lower(user.text)
  host = each("nas:", "NAS:", "db-a:", "web01:", "file:", "/usr/bin:")
  path = each("/home/", "/home/CORP/") + name
  rest = each(" backup/today", " Documents/x", ` to backup\x`)
  var mapping = Mapping.new([7; 16])
  expect hiding.hide(edit mapping, host + path + rest)
    == concat([host, hiding.hide(edit mapping, path), rest])
}

test "no word of a profile's name is left where the path may be on Windows" {
  before = each("C:", "file:///c:", "/c", "/mnt/c", "nas:", "dirC:")
  parent = each("/Users/", "/users/", "/Home/", "/home/")
  name = each("Zq Zq", "Zq van Zq", "Zq & Zq", "zq(zq)", "zq zq")

  // This can't be told from nas:/home/alice backup/today.
  if before is "nas:" | "dirC:" and parent == "/home/" and name == "zq zq" { return }

  var mapping = Mapping.new([7; 16])
  expect hiding.hide(edit mapping, "{before}{parent}{name}/x")
    == concat([before, parent, mapping.name_stand_in(:user, name), "/x"])
}

test "a folder holds home folders just if an email would keep its ending" (picks: List<u8>) {
  ending = each(spelled(picks.first_items(3), ["d", "E", "7", "é", "com", "Local"]), "jones", "org")
  var mapping = Mapping.new([7; 16])
  is_kept = not ending.is_empty()
    and hiding.hide(edit mapping, "zq@zq.acme.{ending}").ends_with(".{ending}")
    and ending.size > 1
    and not ending[0].is_digit()
  hidden = hiding.hide(edit mapping, "/home/acme.{ending}/zq/x")
  expect hidden.ends_with("/zq/x") != is_kept
}

test "a path is hidden alike without its first slash, unless it goes on from a word" (
  before: Char,
  user: User,
) {
  parent = each("home/", "Users/", "home/users/", "home/.ecryptfs/", "home/acme.de/", `home/CORP\`)
  suffix = each("", "+news", "@corp", "@acme.com")
  path = "{parent}{user.text}{suffix}/x"

  // The \n of CORP\nancy@acme.com is read as an escape, unless /home/ comes before it.
  if path.contains(`\nancy@`) { return }

  var mapping = Mapping.new([7; 16])
  with_slash = hiding.hide(edit mapping, "/{path}")
  expect hiding.hide(edit mapping, path) == with_slash[1..]

  // An escape or a ~ would make something else of what follows it.
  if before is '\\' | '~' { return }
  is_in_word = before is '-' | '_' or unicode.category(before).label[0] is 'L' | 'M' | 'N'
  relative = "{before}home/{user.text}/x"
  expect (hiding.hide(edit mapping, relative) == relative.bytes) == is_in_word
}

test "an address in a listing or a company's folder keeps its stand-in" (bits: u32, low: u64) {
  parent = each("home/", "Users/CORP/", "home/acme.com/", "/home/acme.com/", "/home/f/")
  address = each(ipv4(bits), ipv6(0xfd00_1450_4009_081f, low)).text
  var mapping = Mapping.new([7; 16])
  expect hiding.hide(edit mapping, "{parent}{address}/x")
    == concat([hiding.hide(edit mapping, parent), hiding.hide(edit mapping, "{address}/x")])
}

// Between them, these spell every escape that a backslash can begin.
const account_pieces: List<Text> = [
  "n", "r", "t", "a", "b", "e", "f", "v", "x", "u", "xab", "u1234", "033", "204", "7", ".b", "+",
  "é",
]

test "an Azure account is hidden as its address is by itself" (first: u8, picks: List<u8>) {
  name = spelled(concat([[first], picks.first_items(3)]), account_pieces)
  authority = each("AzureAD", "azuread", "MicrosoftAccount", "MICROSOFTACCOUNT")
  before = each(
    authority + `\`,
    `{"user":"` + authority + `\\`,
    `{"m":"say \"hi\" to ` + authority + `\\`,
    `{"log":"{\"user\":\"` + authority + `\\\\`,
    `"` + authority + `\x5C`,
    authority + "%5C",
  )
  email = name + each("@", "%40") + "acme.com"
  var mapping = Mapping.new([7; 16]), restorer = Restorer.new()
  hidden = hiding.hide(edit mapping, before + email)
  expect restorer.restore(mapping, hidden).utf8_lossy() == before + email
  expect hidden == concat([before, hiding.hide(edit mapping, email)])
}
