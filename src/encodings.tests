// Checks that a line is hidden alike, however the program that logged it has escaped it. The
// encoders here follow those programs, and share nothing with src/escapes.stet.
import addr { Addr }
import ./addresses { SecretKey }
import ./helpers { spelled }
import ./hiding
import ./list_format
import ./mapping { Mapping }
import ./places
import ./restoring { Restorer }

fn hidden(text: Str) -> Text {
  var mapping = Mapping.new([7; 16])
  hiding.hide(edit mapping, text).utf8_lossy()
}

table Original  | text: Str {
  email         | "tom@acme.com"
  accented      | "josé@bücher.de"
  rare_script   | "𠮷田@acme.com"
  bounce        | "<dev-tom=acme.com@lists.org>"
  azure         | `AzureAD\tom@acme.com`
  wide_azure    | `AzureAD\émile@acme.com`
  home          | "/home/nancy/x"
  relative_home | "home/nancy/x"
  wide_home     | "/home/张三/x"
  domain_home   | `/home/CORP\rob/x`
  company_home  | `/home/acme.com\tom/x`
  initial_home  | "/home/É/élise/x"
  windows_home  | `C:\Users\tom\temp`
  ipv4          | "81.2.69.142"
  ipv6          | "2001:db8::1"
}

table Gap   | text: Str {
  space     | " "
  tab       | "\t"
  newline   | "\r\n"
  bracket   | "<"
  quote     | "\""
  backspace | "\u{8} "
  nul       | "\0"
  control   | "\u{1f}"
  emoji     | "😀"
  color     | " \u{1b}[1m"
}

type Encoding = json | octal | all_octal | hex
type Layers = List<Encoding> where 1 <= it.size <= 2
type Items = List<(Gap, Original)> where it.size <= 5

fn Encoding.encode(self, text: Str) -> Text {
  var out = ""
  for char in text.chars {
    out.add(match char {
      '"' | '\\' => `\` + "{char}"
      '\0'..=' ' if self == :all_octal => @numbered(char)
      '\t' => `\t`
      '\r' => `\r`
      '\n' => `\n`
      '\u{8}' => `\b`
      '/' if self == :json => `\/`
      '<' if self == :json => @numbered(char)
      ' '..='~' => "{char}"
      else => @numbered(char)
    })
  }

  "\"{out}\""
}

fn Encoding.numbered(self, char: Char) -> Text {
  code = Int(char)
  match self {
    :json if code > 0xffff => {
      `\u` + (0xd7c0 + (code >> 10)).hex(4) + `\u` + (0xdc00 + (code & 0x3ff)).hex(4)
    }
    :json => `\u` + code.hex(4)
    :octal | :all_octal => "{char}".bytes.map(byte => `\` + Int(byte).to_radix(8, 3)).join("")
    :hex => "{char}".bytes.map(byte => `\x` + Int(byte).hex(2)).join("")
  }
}

test "a line is hidden alike however it's escaped" (items: Items, layers: Layers) {
  line = items.map(((gap, original)) => gap.text + original.text).join("")
  var logged = copy line, expected = hidden(line)
  for layer in layers {
    logged = layer.encode(logged)
    expected = layer.encode(expected)
  }

  prefix = each("", `C:\Windows\app.exe `)
  var mapping = Mapping.new([7; 16]), restorer = Restorer.new()
  expect hiding.hide(edit mapping, prefix + logged).utf8_lossy() == prefix + expected

  // It all comes back, though without the escapes inside a name.
  restored = restorer.restore(mapping, expected).utf8_lossy()
  for stand_in in mapping.users.originals.keys() + mapping.labels.originals.keys() {
    expect not restored.bytes.contains(stand_in)
  }
}

// Each stands for a gap. Both the shorter ones would take along an octal digit after them.
const octal_gaps: List<Text> = [`\0`, `\01`, `\000`, `\001`, `\011`, `\012`, `\037`]

const tabbed_pieces: List<Text> = [
  `\t`,
  `\t`,
  `\t`,
  `\\t`,
  `\n`,
  `\\`,
  `\d`,
  "\"",
  " ",
  "/",
  "x",
  "alice",
  "tom@acme.com",
  "/home/",
  "/home/CORP",
  "/home/acme.com",
  "home/",
  "C:/Users/",
  "AzureAD",
  `\303\251`,
  " 81.2.69.142 ",
]

test "an octal escape that begins with 0 counts wherever a tab's does" (picks: List<u8>) {
  octal = octal_gaps[each(0..octal_gaps.size)]
  line = spelled(picks, tabbed_pieces)

  // Where it's read as a letter, the t of home/\t\tom is a folder of initials, which a 0 never is.
  may_be_plain = [`\d`, `\\`, `\thome/`].any(piece => line.contains(piece))
  if may_be_plain and line.replace(`\`, "").contains("/t") { return }

  expect skeleton(line.replace(`\t`, octal), octal) == skeleton(line, `\t`)
}

// Returns the line with a mark for each thing that's replaced, and another for each such escape.
fn skeleton(line: Str, escape: Str) -> Text {
  var text = "", at = 0
  for place in places.find_all(list_format.read("user alice"), line) {
    text.add("{line[at..place.start]}«»")
    at = place.end
  }

  (text + line[at..]).replace(escape, "→")
}

test "any address after an octal escape gets its stand-in, and comes back" (
  key: SecretKey,
  bits: u32,
  low: u64,
) {
  // An IPv6 address needs a decimal digit.
  address = each(Addr.v4(bits), Addr.v6(u64(bits | 0x2000_0000) << 32, (low <<% 4) | 1))
  octal = each(octal_gaps[each(0..octal_gaps.size)], `\040`)
  if octal.size < 4 and "{address}"[0] is '0'..='7' { return }

  line = "\"from{octal}{address}{octal}\""
  var mapping = Mapping.new(key), restorer = Restorer.new()
  printed = hiding.hide(edit mapping, line).utf8_lossy()
  expect printed == "\"from{octal}{addresses.stand_in(key, address)}{octal}\""
  expect restorer.restore(mapping, printed).utf8_lossy() == line
}

table Color | code: Str {
  grep      | "\u{1b}[01;31m\u{1b}[K"
  reset     | "\u{1b}[m"
  tput      | "\u{1b}(B\u{1b}[m"
  indexed   | "\u{1b}[38:5:1m"
}

test "a line is hidden alike wherever its color changes" (original: Original, color: Color) {
  line = "from {original.text} ok"
  for at in 0..=line.size {
    before = line.bytes[..at].utf8() else continue
    (start, rest) = hidden(before + color.code + line[at..]).cut_text(color.code)
    expect rest is some(end) and start + end == hidden(line)
  }
}

test "a color can be the only gap beside an address" (color: Color) {
  original = each("181.2.69.142", "2001:db8::abcd")
  (before, after) =
    (each("", "200", "v", "from", "10.0.0.1", "bob@acme.com"), each("", "200", "ok", "al@acme.com"))
  parts: List<Text> = [before, original, after]
  expect hidden(parts.join(color.code)) == parts.map(part => hidden(part)).join(color.code)
}
