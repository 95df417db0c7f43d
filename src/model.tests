// Checks the spec's rules on generated logs. It knows where each original was put, so it shares no
// code with the program but `hide` and `restore`.
import addr { Addr }
import unicode
import server/scenarios { CommandResult, run_command }
import ./addresses { SecretKey }
import ./helpers { User }
import ./hiding
import ./main
import ./mapping { Mapping }
import ./restoring { Restorer }

table Company | text: Str {
  acme        | "acme"
  capital     | "ACME"
  like_user   | "alice"
  like_ending | "com"
  number      | "163"
}

table Ending | text: Str {
  generic    | ".com"
  country    | ".de"
  sector     | ".co.uk"
}

table Frame | before: Str | after: Str {
  bare      | ""          | ""
  sentence  | "to "       | "."
  quoted    | "'"         | "'"
  json      | `{"m":"\n`  | `\t"}`
  url       | "?q=%20"    | "%2C&x=1"
  wildcard  | "LIKE '%"   | "%'"
  colored   | "\u{1b}[1m" | "\u{1b}[0m"
  bracketed | "id=["      | "]:8080\r"
}

table Gap | text: Str {
  space   | " "
  comma   | ","
  tab     | "\t"
  pipe    | "|"
  prose   | "，"
}

type Item =
  | email(user: User, tag: User?, subdomain: Company?, company: Company, ending: Ending)
  | bounce(User, User, Company)
  | azure(User, Company)
  | login(User, u8)
  | home(User)
  | company_home(Company, Ending, User)
  | initial_home(User, is_capital: Bool)
  | relative_home(User, is_mac: Bool)
  | mac_home(User)
  | tilde_home(User)
  | windows_home(User)
  | windows_profile(User, User)
  | ipv4(u32)
  | ipv4_neighbor(u8)
  | ipv6(u64, u64)
  | ipv6_neighbor(u8)

type Line = List<(Gap, Frame, Item)> where it.size <= 6
type Lines = List<Line> where it.size <= 8
type Runs = List<Lines> where it.size <= 3

// A log is a list of parts, and only a `plain` one may be printed as it is.
type Role = plain | user | label | ipv4 | ipv6
data Part { role: Role, text: Text }

fn plain(text: Str) -> Part { Part { role: :plain, text } }
fn username(user: User) -> Part { Part { role: :user, text: user.text } }
fn folder(name: Str) -> Part { Part { role: :user, text: name } }
fn label(company: Company) -> Part { Part { role: :label, text: company.text } }
fn ipv4(bits: u32) -> Part { Part { role: :ipv4, text: "{Addr.v4(bits)}" } }
fn ipv6(high: u64, low: u64) -> Part { Part { role: :ipv6, text: "{Addr.v6(high, low)}" } }

fn home_in(group: Str, user: User) -> List<Part> {
  [plain("/home/"), folder(group), plain("/"), username(user), plain("/x")]
}

fn Item.parts(self, backslash: Str) -> List<Part> {
  (drive, file) = (plain("C:{backslash}Users{backslash}"), plain("{backslash}temp"))
  match self {
    :email(user, tag, subdomain, company, ending) => {
      var parts: List<Part> = [username(user)]
      if tag is some(name) { parts.extend([plain("+"), username(name)]) }
      parts.push(plain("@"))
      if subdomain is some(name) { parts.extend([label(name), plain(".")]) }

      // In acme.com.de, the com is part of the ending.
      is_sector = company == :like_ending and ending == :country and subdomain is not none
      parts.extend([
        if is_sector { plain(company.text) } else { label(company) },
        plain(ending.text),
      ])
      parts
    }
    :bounce(a, b, company) => {
      [plain("<"), username(a), plain("="), username(b), plain("@"), label(company), plain(".org>")]
    }
    :azure(user, company) => [
      plain("AzureAD{backslash}"),
      username(user),
      plain("@"),
      label(company),
      plain(".com"),
    ]
    :login(user, host) => [username(user), plain("@"), ipv4(0x5102_4500 | u32(host))]
    :home(user) => [plain("/home/"), username(user), plain("/x")]
    :company_home(company, ending, user) => home_in(company.text + ending.text, user)
    :initial_home(:service, _) => [plain("/home/"), folder("_"), plain("/_svc/x")]
    :initial_home(user, is_capital) => {
      initial = "{user.text.char_list()[0]}"
      home_in(if is_capital { unicode.upper(initial) } else { unicode.lower(initial) }, user)
    }
    :relative_home(user, is_mac) => [
      plain(if is_mac { "Users/" } else { "home/" }),
      username(user),
      plain("/x"),
    ]
    :mac_home(user) => [plain("/Users/"), username(user), plain("/x")]
    :tilde_home(user) => [plain("~"), username(user), plain("/x")]
    :windows_home(user) => [drive, username(user), file]
    :windows_profile(a, b) => [drive, Part { role: :user, text: "{a.text} {b.text}" }, file]
    :ipv4(bits) => [ipv4(bits)]
    :ipv4_neighbor(host) => [ipv4(0x5102_4500 | u32(host))]
    :ipv6(high, low) => [ipv6(0x2000_0000_0000_0000 | (high >> 3), low)]
    :ipv6_neighbor(host) => [ipv6(0x2a00_1450_0000_0000 | u64(host >> 6), u64(host))]
  }
}

fn parts_of(lines: Lines) -> List<Part> {
  var parts = List<Part>()
  for number, line in lines {
    if number > 0 { parts.push(plain("\n")) }

    // Whatever wrote a line's \n would have doubled its other backslashes.
    backslash = if line.any(((_, frame, _)) => frame == :json) { `\\` } else { `\` }
    for at, (gap, frame, item) in line {
      if at > 0 { parts.push(plain(gap.text)) }
      parts.extend([plain(frame.before)] + item.parts(backslash) + [plain(frame.after)])
    }
  }

  parts
}

fn text_of(parts: [Part]) -> Text { parts.map(part => part.text).join("") }

const word = ascii_set_where(c => c is 'a'..='z' | 'A'..='Z' | '0'..='9')
const digits = ascii_set("0123456789")
const hex_groups = ascii_set("0123456789abcdef:")

// Returns the size of the stand-in that the text starts with.
fn stand_in_size(role: Role, text: Str) -> Int {
  (characters, group_count) = match role {
    :user => (word, 2)
    :label => (word, 1)
    :ipv4 => (digits, 4)
    :ipv6 => (hex_groups, 1)
    :plain => panic("a plain part has no stand-in")
  }

  var size = text.bytes.skip(0, characters)
  for _ in 1..group_count {
    expect text.get(size) == '.'
    size = text.bytes.skip(size + 1, characters)
  }

  expect size > 0
  size
}

data Pair { original: Part, stand_in: Text }

// Expects each plain part in its place, and returns what's in the place of the others.
fn pairs_in(hidden: Str, parts: [Part]) -> List<Pair> {
  var pairs = List<Pair>(), at = 0
  for part in parts {
    if part.role == :plain {
      expect hidden[at..].starts_with(part.text)
      at += part.text.size
    } else {
      size = stand_in_size(part.role, hidden[at..])
      pairs.push(Pair { original: part, stand_in: hidden[at..at + size] })
      at += size
    }
  }

  expect at == hidden.size
  pairs
}

fn bits(text: Str) -> Text {
  address = addr.parse(text) else panic("{text} isn't an address")
  address.bytes().map(byte => Int(byte).to_radix(2, 8)).join("")
}

fn shared_bits(a: Str, b: Str) -> Int { bits(a).bytes.common_prefix(bits(b)).size }

fn expect_rules(pairs: [Pair]) {
  for a in pairs {
    // An IPv4 address may be one of those that stand in for themselves.
    if a.original.role != :ipv4 { expect a.stand_in != a.original.text }
    for b in pairs {
      expect (a.original == b.original) == (a.stand_in == b.stand_in)
      if a.original.role is :ipv4 | :ipv6 and b.original.role == a.original.role {
        expect shared_bits(a.stand_in, b.stand_in) == shared_bits(a.original.text, b.original.text)
      }
    }
  }
}

test "the spec's rules hold, and the log comes back" (key: SecretKey, lines: Lines) {
  parts = parts_of(lines)
  var mapping = Mapping.new(key), restorer = Restorer.new()
  hidden = hiding.hide(edit mapping, text_of(parts)).utf8_lossy()
  expect restorer.restore(mapping, hidden).utf8_lossy() == text_of(parts)
  expect_rules(pairs_in(hidden, parts))
}

test "the spec's rules hold across runs that share a mapping file" (runs: Runs) with scenarios {
  scenarios.run(main.main, autostart: false, () => {
    var pairs = List<Pair>(), printed = List<(Text, Text)>()
    for lines in runs {
      parts = parts_of(lines)
      run = run_command("hide -m map", input: text_of(parts))
      expect run.exit_code == 0
      pairs.extend(pairs_in(run.stdout, parts))
      printed.push((text_of(parts), run.stdout))
    }

    expect_rules(pairs)
    for (log, hidden) in printed {
      expect run_command("restore -m map", input: hidden) == CommandResult { stdout: log }
    }
  })
}
