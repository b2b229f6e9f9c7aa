// Finds the marks that were taken for apostrophes, but stand where a speech's own quote could.
// Dialect looks just the same, so the guess is kept and the author is asked.

import ./chars
import ./dashes
import ./marks { Mark }
import ./pairing { Span, is_in_order }
import ./queries { Query }

// Returns true if the mark at `at` begins a word where a speech could resume, as in: he said, 'and.
pub fn may_resume_speech(text: [Char], at: Size) -> Bool {
  require at < text.size

  if not chars.is_word(chars.at(text, at + 1)) { return false }
  start = chars.run_start(text, at, chars.is_gap)
  dashes.is_dash_at(text, start - 1) or (start < at and is_stop(chars.at(text, start - 1)))
}

// Returns true if a speech could end at the mark at `at`, which ends a word, as in: Kevin', I said.
pub fn may_end_speech(text: [Char], at: Size) -> Bool {
  require at < text.size

  is_stop(chars.at(text, at + 1))
    or chars.run_end(text, at + 1, chars.is_gap) == text.size
    or dashes.is_dash_at(text, chars.run_end(text, at + 1, chars.is_blank))
}

fn is_stop(c: Char) -> Bool { c is ',' | ';' | ':' | '.' | '?' | '!' }

// The mark at `index` is no quotation's own, but could be the innermost one's.
pub spec fn is_doubtful(index: Int, spans: [Span], marks: [Mark]) -> Bool {
  mark = marks.get(index) else return false
  not is_paired(index, spans)
    and innermost(index, spans) is some(speech)
    and marks.get(speech.opener)?.kind == :single
    and (mark.may_resume_speech or (mark.may_end_speech and speech.end == marks.size))
}

spec fn is_paired(index: Int, spans: [Span]) -> Bool {
  any span in spans {
    span.opener == index or (span.is_closed and span.end == index)
  }
}

// The last quotation to open of those that are around the mark at `index`.
spec fn innermost(index: Int, spans: [Span]) -> Span? {
  span = try spans.last()
  if span.opener < index < span.end { span } else { innermost(index, spans[..spans.size - 1]) }
}

pub spec fn is_about(query: Query, mark: Mark) -> Bool {
  query.concern == :doubtful_apostrophe and query.at == mark.position
}

// Takes a paragraph's quotations, in the order that they open, and its marks.
pub fn doubtful(spans: [Span], marks: [Mark]) -> List<Query> {
  proved require is_in_order(spans), every span in spans { span.fits(marks) }

  claim every index, mark in marks {
    if is_doubtful(index, spans, marks) {
      any query in result { is_about(query, mark) }
    }
  }

  claim every query in result {
    any index, mark in marks { is_doubtful(index, spans, marks) and is_about(query, mark) }
  }

  if not marks.any(mark => mark.may_resume_speech or mark.may_end_speech) { return [] }
  var is_quote = List.filled(marks.size, false)
  for at, span in spans {
    invariant every index in 0..marks.size { is_quote[index] == is_paired(index, spans[..at]) }

    is_quote[span.opener] = true
    if span.is_closed { is_quote[span.end] = true }
  }

  var queries = List<Query>(), enclosing = List<Span>(), next: Size = 0
  for index, mark in marks {
    invariant next <= spans.size
    invariant every at, span in spans { (at < next) == (span.opener < index) }
    invariant every span in enclosing { span.opener < index }
    invariant every later in index..marks.size {
      innermost(later, enclosing) == innermost(later, spans[..next])
    }

    invariant every done, earlier in marks[..index] {
      if is_doubtful(done, spans, marks) {
        any query in queries { is_about(query, earlier) }
      }
    }

    invariant every query in queries {
      any done, earlier in marks { is_doubtful(done, spans, marks) and is_about(query, earlier) }
    }

    while enclosing.last() is some(inner) and inner.end <= index {
      invariant every span in enclosing { span.opener < index }
      invariant every later in index..marks.size {
        innermost(later, enclosing) == innermost(later, spans[..next])
      }

      _ = enclosing.pop()
    }

    proof later_spans_are_outside(index, spans, next)
    if not is_quote[index]
        and enclosing.last() is some(speech)
        and marks[speech.opener].kind == :single
        and (mark.may_resume_speech or (mark.may_end_speech and speech.end == marks.size)) {
      queries.push(Query.new(:doubtful_apostrophe, mark.position))
    }

    if spans.get(next) is some(span) and span.opener == index {
      enclosing.push(span)
      next += 1
    }
  }

  queries
}

proof fn later_spans_are_outside(index: Int, spans: [Span], next: Int) {
  require 0 <= next <= spans.size, every at in next..spans.size { spans[at].opener >= index }

  claim innermost(index, spans) == innermost(index, spans[..next])

  if next < spans.size {
    later_spans_are_outside(index, spans[..spans.size - 1], next)
  }
}
