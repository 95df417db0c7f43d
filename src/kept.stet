// Finds the text in a line that the list says to keep.
import ./escapes
import ./name_list { NameList }
import ./name_text { Span }
import ./tokens { is_word }

// The matches that aren't inside another, so both their starts and their ends are in order.
pub type Kept { outermost: List<Span> }

pub fn Kept.new(list: NameList, line: [u8]) -> Kept {
  var outermost = List<Span>()
  for span in matches(list, line).sorted_by(span => span.start) {
    if outermost.last() is some(last) and span.end <= last.end { continue }
    outermost.push(span)
  }

  Kept { outermost }
}

// Whether one match covers all of this span of the line.
pub fn Kept.covers(self, span: Span) -> Bool {
  started = @outermost.partition_point(it => it.start <= span.start)
  @outermost[..started].last() is some(last) and span.end <= last.end
}

// Returns everywhere that a `keep` entry stands alone, in any reading, even if those overlap.
fn matches(list: NameList, line: [u8]) -> List<Span> {
  var spans = List<Span>()
  if not list.has_keep_entries { return spans }

  for decoded in escapes.readings(line, escapes.decode(line)) {
    all = tokens.split(decoded.text)
    for at, first in all {
      if is_word(all, at - 1) { continue }
      for size in list.keep_sizes(decoded.text, all[at..]) {
        if is_word(all, at + size) { continue }
        spans.push(decoded.line_span(Span { start: first.start, end: all[at + size - 1].end }))
      }
    }
  }

  spans
}
