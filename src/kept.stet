// Finds the text in a line that the list says to keep.
import ./decoding
import ./name_list { NameList }
import ./name_text { Span }
import ./tokens { is_word }

// The matches in a line, leaving out each that's inside an earlier one.
pub type Kept { outermost: List<Span> }
  claim are_rising(@outermost)

spec fn are_rising(spans: [Span]) -> Bool {
  every j in 0..spans.size {
    every i in 0..j {
      spans[i].start <= spans[j].start and spans[i].end <= spans[j].end
    }
  }
}

// Whether one of the matches covers all of the span.
pub spec fn is_covered(span: Span, spans: [Span]) -> Bool {
  any outer in spans { outer.start <= span.start and span.end <= outer.end }
}

pub spec fn Kept.is_for(self, spans: [Span]) -> Bool {
  (every outer in @outermost { spans.has(outer) })
    and every span in spans { is_covered(span, @outermost) }
}

pub fn Kept.new(list: NameList, line: [u8]) -> Kept {
  claim result.is_for(matches(list, line))

  ranked = matches(list, line).sorted_by(span => span.start)
  var outermost = List<Span>()
  for at, span in ranked {
    invariant every outer in outermost { ranked[..at].has(outer) }
    invariant every done in ranked[..at] { is_covered(done, outermost) }

    if outermost.last() is some(last) and span.end <= last.end { continue }
    outermost.push(span)
  }

  Kept { outermost }
}

// Whether one match covers all of this span of the line.
pub fn Kept.covers(self, span: Span) -> Bool {
  claim every spans: List<Span> {
    if @is_for(spans) { result == is_covered(span, spans) }
  }

  started = @outermost.partition_point(it => it.start <= span.start)
  @outermost[..started].last() is some(last) and span.end <= last.end
}

// Returns everywhere that a `keep` entry stands alone, in any reading, even if those overlap.
pub fn matches(list: NameList, line: [u8]) -> List<Span> {
  claim if list.keep_entries.is_empty() { result.is_empty() }

  var spans = List<Span>()
  if list.keep_entries.is_empty() { return spans }

  for decoded in decoding.for_list(line, decoding.decode(line)) {
    all = tokens.split(decoded.text)
    for at, first in all {
      if is_word(all, at - 1) { continue }
      for size in list.keep_sizes(decoded.text, all[at..]) {
        if is_word(all, at + size) { continue }
        spans.push(decoded.line_span(Span { start: first.start, end: all[at + size - 1].end }))
      }
    }
  }

  spans
}
