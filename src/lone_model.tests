// Checks the rules for listed names and kept text on generated logs. The slow model tries every
// entry at every character, and gets each stand-in from an email address.
import unicode
import ./addresses { SecretKey }
import ./drafts { Draft }
import ./helpers { picked, spelled }
import ./hiding
import ./list_format
import ./mapping { Mapping }
import ./name_list { NameList }
import ./places
import ./restoring { Restorer }

// A ^ is a terminal's escape byte.
fn words(text: Str) -> List<Text> { text.split('|').map(word => word.replace("^", "\u{1b}")) }

const plain_pieces =
  words("bob|BOB|Bob Jones|jones|acme|Acme.com|.acme.com|.co.uk|mx|É|7|张|三|.|.| | |-|_|\n")

const plain_entries: List<Text> = [
  "user bob", "user bob jones", "user jones bob", "user jones.mx", "user acme.com", "user é",
  "user 张", "user 张三", "user _bob", "user mx", "domain mx", "domain acme", "domain 三",
  "domain acme.com", "domain mx.acme.com", "domain acme.co.uk", "domain co.uk", "domain bob.jones",
]

fn is_chinese(chars: [Char], at: Int) -> Bool { chars.get(at) is some('张' | '三') }

fn is_letter(chars: [Char], at: Int) -> Bool {
  chars.get(at) is some('a'..='z' | 'A'..='Z' | '0'..='9' | 'É' | 'é')
}

fn joined(chars: [Char]) -> Text { chars.map(char => "{char}").join("") }

fn is_alone_at(chars: [Char], at: Int, name: Str) -> Bool {
  end = at + name.char_count()
  end <= chars.size
    and unicode.lower(joined(chars[at..end])) == name
    and not is_letter(chars, at - 1)
    and not is_letter(chars, end)
}

// Whether it's nothing but parts of a domain, each with a dot after it.
fn is_in_front(chars: [Char]) -> Bool {
  chars is not ['.' | '-' | '_', ..]
    and chars.last() == '.'
    and joined(chars[..chars.size - 1]).split('.').all(part => {
      letters = part.trim_chars(ascii_set("-_")).char_list()
      not letters.is_empty()
        and not letters.any(char => char is ' ' | '\n')
        and List
          .filled_by(letters.size, at => is_chinese(letters, at) and is_letter(letters, at + 1))
          .all(is_prose => not is_prose)
    })
}

// The pieces can spell an IP address, such as 7.77.7.7.
fn address_end(chars: [Char], start: Int) -> Int? {
  end = try four_numbers_end(chars, start)
  dot = start + try chars[start..].find('.')
  if is_letter(chars, start - 1) and four_numbers_end(chars, dot + 1) is not none {
    none
  } else {
    end
  }
}

fn four_numbers_end(chars: [Char], start: Int) -> Int? {
  if chars.get(start - 1) == '7' { return none }

  for end in start..=chars.size {
    numbers = joined(chars[start..end])
    if chars.get(end) != '7'
        and numbers.count(".") == 3
        and numbers.split('.').all(number => number is "7" | "77") {
      return end
    }
  }

  none
}

data Winner { end: Int, rank: Int }

fn winner_at(entries: [Text], chars: [Char], start: Int) -> Winner? {
  if address_end(chars, start) is some(end) { return Winner { end, rank: -1 } }
  if is_letter(chars, start - 1) { return none }

  var all = List<Winner>(), limit = start
  while limit < chars.size and address_end(chars, limit) is none { limit += 1 }
  for entry in entries {
    (word, some(name)) = entry.cut(' ') else panic("an entry has a name")
    rank = if word == "user" { 1 } else if name.has('.') { 0 } else { 2 }
    for at in start..limit {
      if is_alone_at(chars, at, name)
          and (at == start or rank == 0 and is_in_front(chars[start..at])) {
        all.push(Winner { end: at + name.char_count(), rank })
      }
    }
  }

  all.min_by(winner => (-winner.end, winner.rank))
}

fn hidden(edit mapping: Mapping, text: Str) -> Text { hiding.hide(edit mapping, text).utf8_lossy() }

fn as_username(edit mapping: Mapping, name: Str) -> Text {
  hidden(edit mapping, "\"{name}\"@localhost").trim_prefix("\"").trim_suffix("\"@localhost")
}

fn as_label(edit mapping: Mapping, part: Str) -> Text {
  name = part.trim_chars(ascii_set("-_"))
  part.replace(name, hidden(edit mapping, "@{name}.org").trim_prefix("@").trim_suffix(".org"))
}

fn as_domain(edit mapping: Mapping, domain: Str) -> Text {
  kept = [".com.uk", ".co.uk", ".uk", ".com"].first_where(ending => {
    domain.lower_ascii().ends_with(ending)
  })

  size = domain.size - (kept?.size else 0)
  domain[..size].split('.').map(part => as_label(edit mapping, part)).join(".") + domain[size..]
}

fn is_kept(keeps: [Text], chars: [Char], start: Int, end: Int) -> Bool {
  for text in keeps {
    for at in 0..=start {
      if at + text.char_count() >= end and is_alone_at(chars, at, text) { return true }
    }
  }

  false
}

fn list_of(entries: [Text], keeps: [Text]) -> NameList {
  list_format.read((keeps.map(text => "keep {text}") + entries).join("\n"))
}

fn modeled(edit mapping: Mapping, entries: [Text], log: Str, keeps: [Text] = []) -> Text {
  chars = log.char_list()
  var out = "", at = 0
  while at < chars.size {
    winner = winner_at(entries, chars, at)
    end = winner?.end else at + 1
    text = joined(chars[at..end])
    out.add(match winner?.rank {
      none => text
      some(_) if is_kept(keeps, chars, at, end) => text
      some(-1) => hidden(edit mapping, text)
      some(0) => as_domain(edit mapping, text)
      some(1) => as_username(edit mapping, text)
      else => as_label(edit mapping, text)
    })

    at = end
  }

  out
}

test "listed names are hidden as the model says, and come back" (
  key: SecretKey,
  entry_picks: List<u8>,
  picks: List<u8>,
) {
  (entries, log) =
    (picked(entry_picks, plain_entries), spelled(picks.first_items(30), plain_pieces))
  var mapping = Mapping.new(key), restorer = Restorer.new()
  actual = hiding.hide(edit mapping, log, list_format.read(entries.join("\n")))
  expect restorer.restore(mapping, actual).utf8_lossy() == log
  expect actual.utf8_lossy() == modeled(edit mapping, entries, log)
}

test "the model puts an IP address first" {
  (entries, log) = (plain_entries, each("7.7.7.7", "bob7.77.7.7.7 mx.777.7.7.7.7.mx.acme.com"))
  var mapping = Mapping.new([7; 16])
  actual = hiding.hide(edit mapping, log, list_of(entries, []))
  expect actual.utf8_lossy() == modeled(edit mapping, entries, log)
}

// Cuts texts out of the log itself, so that many of them match.
fn cut_from(log: Str, cuts: [[u8; 2]]) -> List<Text> {
  chars = log.char_list()
  cuts
    .map(cut => joined(chars[Int(cut[0]) % (chars.size + 1)..].first_items(Int(cut[1]) % 32)))
    .map(text => unicode.lower(text.cut('\n').0.trim()))
    .filter(text => not text.is_empty())
}

test "listed names are kept as the model says" (
  key: SecretKey,
  entry_picks: List<u8>,
  picks: List<u8>,
  cuts: List<[u8; 2]>,
) {
  (entries, log) =
    (picked(entry_picks, plain_entries), spelled(picks.first_items(20), plain_pieces))
  keeps = cut_from(log, cuts)
  var mapping = Mapping.new(key), restorer = Restorer.new()
  actual = hiding.hide(edit mapping, log, list_of(entries, keeps))
  expect restorer.restore(mapping, actual).utf8_lossy() == log
  expect actual.utf8_lossy() == modeled(edit mapping, entries, log, keeps)
}

// Each has «» around what a match has to cover.
const wholes = words(
  `«al@x.com»|«Al+b@mx.x.co.uk»|«al@10.0.0.1»|«"al b"@x.com»|*«@x.com»|«10.0.0.1»|v/«10.0.0.12»:80|`
    + `«2001:db8::1»|/home/«al»/x|/home/«al-b»|~«al+b»/|C:\Users\«Al B»\x`
)

test "an address or a home folder is kept just when one match covers all of it" (
  key: SecretKey,
  picks: List<u8>,
  cuts: List<[u8; 2]>,
) {
  fields = picked(picks.first_items(6), wholes)
  plain = fields.map(field => field.replace("«", "").replace("»", ""))
  log = plain.join(", ")
  keeps = cut_from(log, cuts)
  var mapping = Mapping.new(key), expected = List<Text>(), at = 0
  actual = hiding.hide(edit mapping, log, list_of([], keeps)).utf8_lossy()
  for index, field in plain {
    start = at + fields[index].cut_text("«").0.size
    end = at + fields[index].replace("«", "").cut_text("»").0.size
    is_covered = is_kept(keeps, log.char_list(), start, end)
    expected.push(if is_covered { field } else { hidden(edit mapping, field) })
    at += field.size + ", ".size
  }

  expect actual == expected.join(", ")
}

const awkward_pieces = words(
  `tom|Dave|n|t|e|1|20|25|é|张|_|.|::|@|+|-|'|"| | |/|\|\\|\n|\x31|\u5f20|\e[1m|^[0m|%|%20|`
    + `%E5%BC%A0|#|#012|/home/|C:\Users\|10.0.0.1|2001:db8::|acme.com|.acme.com`
)

const awkward_entries = words(
  `user tom|user dave|user n|user e|user 1|user 20|user x31|user u5f20|user 张|user é|user _|`
    + `user -|user tom dave|user tom+n|user n\tom|domain t|domain 张|domain com|domain home|`
    + `domain acme.com|domain tom.n`
)

test "a list changes nothing that's found without it, and every stand-in comes back" (
  key: SecretKey,
  entry_picks: List<u8>,
  picks: List<u8>,
) {
  list = list_format.read(picked(entry_picks, awkward_entries).join("\n"))
  log = spelled(picks, awkward_pieces)
  found = places.find_all(list, log)
  expect places.find_all(list_format.read(""), log).all(place => found.has(place))

  var mapping = Mapping.new(key), restorer = Restorer.new()
  printed = hiding.hide(edit mapping, log, list)
  restored = restorer.restore(mapping, printed)
  for stand_in in mapping.users.originals.keys() + mapping.labels.originals.keys() {
    expect not restored.contains(stand_in)
  }
}

test "keep entries only take places away, and every other stand-in comes back" (
  key: SecretKey,
  entry_picks: List<u8>,
  picks: List<u8>,
  cuts: List<[u8; 2]>,
) {
  (entries, log) = (picked(entry_picks, awkward_entries), spelled(picks, awkward_pieces))
  keeps = cut_from(log, cuts).map(text => text.replace("#", "%23").replace("\u{1b}", "%1b"))
  list = list_of(entries, keeps)
  found = places.find_all(list_of(entries, []), log)
  expect places.find_all(list, log).all(place => found.has(place))

  var mapping = Mapping.new(key), restorer = Restorer.new()
  printed = hiding.hide(edit mapping, log, list)
  restored = restorer.restore(mapping, printed)
  for stand_in in mapping.users.originals.keys() + mapping.labels.originals.keys() {
    expect not restored.contains(stand_in)
  }
}

const gaps = words(` |,|=|张|%|%20|\|\\|\t|\\t|\u5f20|\x22|\0|\040|#011| ^[1m| \e[1m`)

test "no neighboring text lets a listed name through" (
  left: List<u8>,
  right: List<u8>,
  gaps_at: [u8; 2],
) {
  (entry, name) = each(
    ("user tzqx", "tzqx"),
    ("user nzqx", "Nzqx"),
    ("user bzqx", "bzqx"),
    ("user dazqx", "dazqx"),
    ("user u1234zqx", "u1234zqx"),
    ("user tzqx zqx", "tzqx%20Zqx"),
    ("user rézqx", `r\u00e9zqx`),
    ("domain zqx.org", "zqx.zqx.org"),
  )
  planted = spelled(gaps_at[..1], gaps) + name + spelled(gaps_at[1..], gaps)
  log = "{spelled(left, awkward_pieces)};{planted};{spelled(right, awkward_pieces)}"
  var mapping = Mapping.new([7; 16])
  expect not hiding.hide(edit mapping, log, list_format.read(entry)).lower_ascii().contains("zqx")
}

test "no neighboring text lets through what's only partly covered" (
  left: List<u8>,
  right: List<u8>,
  gaps_at: [u8; 2],
) {
  (list, original) = each(
    ("keep tzqx\nkeep zqx.org\nkeep @zqx.org\nkeep tzqx@zqx\nkeep zqx@zqx.org", "tzqx@zqx.org"),
    ("keep home/zqx\nkeep -zqx", "/home/zqx-zqx/"),
    ("user nzqx zqx\nkeep nzqx\nkeep zqx", "nzqx%20zqx"),
    ("domain zqx.org\nkeep zqx.org\nkeep zqx.zqx", "mx.zqx.zqx.org"),
  )
  planted = "{spelled(gaps_at[..1], gaps)} {original}{spelled(gaps_at[1..], gaps)}"
  log = "{spelled(left, awkward_pieces)};{planted};{spelled(right, awkward_pieces)}"
  var mapping = Mapping.new([7; 16])
  expect not hiding.hide(edit mapping, log, list_format.read(list)).contains("zqx")
}

const known_pieces = words("zq|ZQ|zq zq|é|E\u{301}|İ|ß|张|7|-|_|.|#|%23|&|'| ")

test "a list that suggest drafts leaves no name that it knew standing alone" (
  name_picks: List<List<u8>>,
) {
  originals = name_picks.map(picks => "zq{spelled(picks.first_items(4), known_pieces)}x")
  (open, close) = each((`C:\Users\`, `\x`), ("\"", "\"@acme.com"), ("bob@", ".com"))
  var mapping = Mapping.new([7; 16])
  sources = originals.map(name => "{open}{name}{close}\n").join("")
  _ = hiding.hide(edit mapping, sources)
  known = (mapping.users.stand_ins.keys() + mapping.labels.stand_ins.keys()).map(
    name => name.utf8_lossy()
  )
  log = known.map(name => "{name}, {unicode.upper(name)}, {name}.co.uk\n").join("")

  var draft = Draft.new(list_format.read(""))
  if each(true, false) { draft.learn_mapping(mapping) } else { draft.learn_log(sources) }
  draft.count(log)
  printed = hiding.hide(edit mapping, log, list_format.read(draft.text())).utf8_lossy()
  for line in printed.lines() {
    expect not known.any(name => line.split(',').any(field => {
      unicode.equals_no_case(field.trim().trim_suffix(".co.uk"), name)
    }))
  }

  expect not printed.lower_ascii().contains("zq")
}
