// Finds the listed names that stand alone in a line.
import ./decoding { Decoded }
import ./escapes
import ./finder { Find }
import ./name_list { Entry, NameList }
import ./name_text { Span }
import ./tokens { Token, is_word }

const joiners = ascii_set("-_")

pub data LoneName {
  entry: Entry,
  in_line: Span,
  reading: Int,     // Which of the line's readings has it.
  in_text: Span,    // Where it is in that one.
  entry_size: Int,  // This leaves out the parts that a domain has taken along.
}

// The name that sorts first wins.
fn LoneName.rank(self) -> (Int, Int, Int, Int) {
  (@in_line.start, -@in_line.end, Int(@entry.class), -@entry_size)
}

// The names are in order, and none overlaps another, or anything that's found without a list.
pub data LoneNames { readings: List<Decoded>, names: List<LoneName> }

// `taken` has the spans of the line that are taken by what's found without a list.
pub fn find_all(list: NameList, line: [u8], take usual: Decoded, taken: [Span]) -> LoneNames {
  readings = decoding.for_list(line, usual)
  var names = List<LoneName>()
  for reading, decoded in readings {
    // Read literally, \nmx.acme.com would take along nmx, which starts first.
    domain_ends =
      Set.of(names.filter(name => name.entry.class == :dotted_domain).map(name => name.in_line.end))
    names.append(candidates(list, decoded, reading, taken, domain_ends))
  }

  chosen = choose(names)
  LoneNames {
    readings,
    names: chosen.filter(name => not loses_backslash(line, name, chosen, taken)),
  }
}

// One backslash can't be the gap after an original, and begin the next one too, or `restore`
// couldn't part their stand-ins. What's taken decides which it is, as in bob\x31.2.3.4, and
// otherwise it's an escape.
fn loses_backslash(line: [u8], name: LoneName, names: [LoneName], taken: [Span]) -> Bool {
  Span { start, end } = name.in_line
  next = taken.partition_point(span => span.start < end)
  if escapes.escapes_alphanumeric(line[start..]) and taken.get(next - 1)?.end == start {
    return true
  }

  escapes.escapes_alphanumeric(line[end..])
    and (taken.get(next)?.start == end
      or names.get(names.partition_point(it => it.in_line.start < end))?.in_line.start == end)
}

// Of names that overlap, chooses the one that ranks first.
fn choose(names: [LoneName]) -> List<LoneName> {
  claim every winner in result { names.has(winner) }
  claim every i in 1..result.size { result[i - 1].in_line.end <= result[i].in_line.start }

  // No name is left whole. It's chosen, or else it begins inside a chosen one that outranks it.
  claim every name in names {
    any winner in result { covers(winner, name) }
  }

  ranked = names.sorted_by(name => name.rank())
  var chosen = List<LoneName>()
  for at, name in ranked {
    invariant every winner in chosen { ranked[..at].has(winner) }
    invariant every done in ranked[..at] {
      any winner in chosen { covers(winner, done) }
    }

    if chosen.last() is some(last) and name.in_line.start < last.in_line.end { continue }
    chosen.push(name)
  }

  chosen
}

spec fn covers(winner: LoneName, name: LoneName) -> Bool {
  (first, other) = (winner.in_line, name.in_line)
  winner == name
    or first.start < other.start < first.end
    or first.start == other.start and other.end < first.end
    or first == other and Int(winner.entry.class) <= Int(name.entry.class)
}

// Returns every listed name that stands alone in this reading, even those that overlap. A domain
// takes nothing along if a likelier reading has one that ends at the same place in the line.
fn candidates(
  list: NameList,
  decoded: Decoded,
  reading: Int,
  taken: [Span],
  domain_ends: Set<Int>,
) -> List<LoneName> {
  all = tokens.split(decoded.text)
  var names = List<LoneName>()
  for run in free_runs(decoded, all, taken) {
    // Going backward, each domain is met before the parts in front of it.
    var domain: LoneName? = none, reaching: LoneName? = none
    for at in reverse run.start..run.end {
      reaching = reach_back(decoded.text, all, at, reaching, domain)
      domain = none
      if is_word(all, at - 1) { continue }

      for found in list.matches(decoded.text, all[at..run.end]) {
        if is_word(all, at + found.size) { continue }
        span = Span { start: all[at].start, end: all[at + found.size - 1].end }
        name = lone_name(decoded, reading, found.entry, span, span.end - span.start)
        if found.entry.class == :dotted_domain and not domain_ends.has(name.in_line.end) {
          domain = farther(domain, name)
        }

        names.push(name)
      }

      // The domain is offered from each of its parts, in case the ones in front go to another name.
      if all[at].sort != :other and reaching is some(name) {
        span = Span { start: all[at].start, end: name.in_text.end }
        names.push(lone_name(decoded, reading, name.entry, span, name.entry_size))
      }
    }
  }

  names
}

fn lone_name(
  decoded: Decoded,
  reading: Int,
  entry: Entry,
  in_text: Span,
  entry_size: Int,
) -> LoneName {
  LoneName { entry, in_line: decoded.line_span(in_text), reading, in_text, entry_size }
}

// Returns the domain that would take along the token at `at`. `reaching` would take along the next
// token, and `domain` begins with it.
fn reach_back(
  text: [u8],
  all: [Token],
  at: Int,
  reaching: LoneName?,
  domain: LoneName?,
) -> LoneName? {
  if reaching is none and domain is none { return none }

  token = all[at]
  match text[token.start..token.end] {
    ['.'] => {
      follows_part = text[..token.start].trim_end_chars(joiners) is [.., last] and last != '.'
      if follows_part { farther(domain, reaching) } else { none }
    }
    ['-' | '_'] => reaching

    // The prose of 连接到mx.acme.com isn't part of the domain.
    else => if token.sort == :word or token.sort == :wide and not is_word(all, at + 1) {
      reaching
    } else {
      none
    }
  }
}

// Returns the one that ends later, or else the first.
fn farther(first: LoneName?, second: LoneName?) -> LoneName? {
  if (second?.in_text.end else 0) > (first?.in_text.end else 0) { second } else { first }
}

// Returns the runs of tokens, by their indexes, that overlap nothing that's taken.
fn free_runs(decoded: Decoded, all: [Token], taken: [Span]) -> List<Span> {
  var runs = List<Span>(), start = 0
  for span in taken {
    end = all.partition_point(token => decoded.line_position(token.end) <= span.start)
    if start < end { runs.push(Span { start, end }) }
    start = all.partition_point(token => decoded.line_position(token.start) < span.end)
  }

  runs.push(Span { start, end: all.size })
  runs
}

// Returns the parts that get a stand-in each, as they would in an email address.
pub fn LoneName.parts(self, text: [u8]) -> List<Find> {
  spans: List<Span> = match @entry.class {
    :user => user_parts(text, @in_text)
    :plain_domain => [@in_text]
    :dotted_domain => private_labels(text, @in_text)
  }

  spans.map(span => {
    Find { start: span.start, end: span.end, what: :name(@entry.kind()), part_of: @in_text }
  })
}

// No email's username has both a space and a sign, so Smith & Jones is read as a Windows profile.
fn user_parts(text: [u8], name: Span) -> List<Span> {
  has_space = text[name.start..name.end].has(' ')
  separators = if has_space { name_text.tag_separators } else { name_text.email_separators }
  parts = name_text.username_parts(text, name, separators)
  if parts.is_empty() { [name] } else { parts }
}

fn private_labels(text: [u8], domain: Span) -> List<Span> {
  var labels = List<Span>(), at = domain.start
  for part in text[domain.start..domain.end].split('.') {
    start = at + part.skip(0, joiners)
    labels.push(Span { start, end: start + part.trim_chars(joiners).size })
    at += part.size + 1
  }

  labels.truncate(labels.size - name_text.ending_count(text, labels))
  labels
}
