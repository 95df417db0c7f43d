// Finds the listed names that stand alone in a line.
import ./escapes { Decoded }
import ./finder { Find }
import ./inventions { Kind }
import ./name_list { Entry, NameList }
import ./name_text { Span }
import ./tokens { Token }

// `start` and `end` are in the line, and `span` is the same in the decoded text.
pub data LoneName { entry: Entry, start: Int, end: Int, span: Span }

// `wholes` come first, so no name overlaps one. They're in the decoded text.
pub fn find_all(list: NameList, decoded: Decoded, wholes: [Span]) -> List<LoneName> {
  var names = candidates(list, decoded, wholes.map(whole => in_line(decoded, whole)))
  names.sort_by(name => (name.start, -name.end, Int(name.entry.class)))
  choose(names)
}

fn in_line(decoded: Decoded, span: Span) -> Span {
  Span { start: decoded.line_position(span.start), end: decoded.line_position(span.end) }
}

// Keeps each name that begins after the last one kept.
fn choose(names: [LoneName]) -> List<LoneName> {
  var chosen = List<LoneName>()
  for name in names {
    if chosen.last() is some(last) and name.start < last.end { continue }
    chosen.push(name)
  }

  chosen
}

// Returns every listed name that stands alone, even those that overlap. `taken` is in the line.
fn candidates(list: NameList, decoded: Decoded, taken: [Span]) -> List<LoneName> {
  all = tokens.split(decoded.text)
  var names = List<LoneName>()
  for run in free_runs(decoded, all, taken) {
    for first in run.start..run.end {
      if is_word(all, first - 1) { continue }
      for found in list.matches(decoded.text, all[first..run.end]) {
        if is_word(all, first + found.size) { continue }
        span = Span { start: all[first].start, end: all[first + found.size - 1].end }
        Span { start, end } = in_line(decoded, span)
        names.push(LoneName { entry: found.entry, start, end, span })
      }
    }
  }

  names
}

fn is_word(all: [Token], at: Int) -> Bool { all.get(at)?.sort == :word }

// Returns the runs of tokens, by their indexes, that overlap nothing that's taken.
fn free_runs(decoded: Decoded, all: [Token], taken: [Span]) -> List<Span> {
  var runs = List<Span>(), start = 0
  for span in taken {
    end = all.partition_point(token => decoded.line_position(token.end) <= span.start)
    if start < end { runs.push(Span { start, end }) }
    start = all.partition_point(token => decoded.line_position(token.start) < span.end)
  }

  runs.push(Span { start, end: all.size })
  runs
}

// Returns the parts that get a stand-in each, as they would in an email address.
pub fn LoneName.parts(self, text: [u8]) -> List<Find> {
  kind = if @entry.class == :user { Kind.user } else { Kind.label }
  spans: List<Span> = match @entry.class {
    :user => user_parts(text, @span)
    :plain_domain => [@span]
    :dotted_domain => private_labels(text, @span)
  }

  spans.map(span => Find { start: span.start, end: span.end, what: :name(kind) })
}

// No email's username has both a space and a sign, so Smith & Jones is read as a Windows profile.
fn user_parts(text: [u8], name: Span) -> List<Span> {
  has_space = text[name.start..name.end].has(' ')
  separators = if has_space { name_text.tag_separators } else { name_text.email_separators }
  parts = name_text.username_parts(text, name, separators)
  if parts.is_empty() { [name] } else { parts }
}

const joiners = ascii_set("-_")

fn private_labels(text: [u8], domain: Span) -> List<Span> {
  var labels = List<Span>(), at = domain.start
  for part in text[domain.start..domain.end].split('.') {
    start = at + part.skip(0, joiners)
    labels.push(Span { start, end: start + part.trim_chars(joiners).size })
    at += part.size + 1
  }

  labels.truncate(labels.size - name_text.ending_count(text, labels))
  labels
}
