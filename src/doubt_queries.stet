// Queries the marks whose doubts still stand once a paragraph is paired. Possessives and dialect
// look just like quotes, so the guess is kept and the author is asked.

import ./marks { Mark }
import ./pairing { Span, is_in_order }
import ./queries { Query }

// The quotation is closed by what may be an apostrophe or a prime, and one of its marks is
// straight.
pub spec fn has_doubtful_end(span: Span, marks: [Mark]) -> Bool {
  span.is_closed
    and marks.get(span.end) is some(closer)
    and closer.doubts.is_look_alike
    and (not closer.is_curly or marks.get(span.opener)?.is_curly == false)
}

pub spec fn is_about_end(query: Query, span: Span, marks: [Mark]) -> Bool {
  query.concern == :doubtful_quote and marks.get(span.end)?.position == query.at
}

// The mark at `index` is no quotation's own, but could be the innermost one's.
pub spec fn is_doubtful_apostrophe(index: Int, spans: [Span], marks: [Mark]) -> Bool {
  mark = marks.get(index) else return false
  not is_paired(index, spans)
    and innermost(index, spans) is some(speech)
    and marks.get(speech.opener)?.kind == :single
    and (mark.doubts.may_resume_speech or (mark.doubts.may_end_speech and speech.end == marks.size))
}

spec fn is_paired(index: Int, spans: [Span]) -> Bool {
  any span in spans {
    span.opener == index or (span.is_closed and span.end == index)
  }
}

// The last quotation to open of those that are around the mark at `index`.
spec fn innermost(index: Int, spans: [Span]) -> Span? {
  span = try spans.last()
  if span.opener < index < span.end { span } else { innermost(index, spans[..spans.size - 1]) }
}

pub spec fn is_about_apostrophe(query: Query, mark: Mark) -> Bool {
  query.concern == :doubtful_apostrophe and query.at == mark.position
}

// Queries each closing mark that may be an apostrophe or a prime, unless its pair is curly already.
pub fn doubtful_quotes(spans: [Span], marks: [Mark]) -> List<Query> {
  proved require every span in spans { span.fits(marks) }

  claim every span in spans {
    if has_doubtful_end(span, marks) {
      any query in result { is_about_end(query, span, marks) }
    }
  }

  claim every query in result {
    any span in spans {
      has_doubtful_end(span, marks) and is_about_end(query, span, marks)
    }
  }

  var queries = List<Query>()
  for span in spans {
    if not span.is_closed { continue }
    (opener, closer) = (marks[span.opener], marks[span.end])
    if closer.doubts.is_look_alike and not (opener.is_curly and closer.is_curly) {
      queries.push(Query.new(:doubtful_quote, closer.position))
    }
  }

  queries
}

// Queries each apostrophe that may be a quote of the single speech around it. The quotations are in
// the order that they open.
pub fn doubtful_apostrophes(spans: [Span], marks: [Mark]) -> List<Query> {
  proved require is_in_order(spans), every span in spans { span.fits(marks) }

  claim every index, mark in marks {
    if is_doubtful_apostrophe(index, spans, marks) {
      any query in result { is_about_apostrophe(query, mark) }
    }
  }

  claim every query in result {
    any index, mark in marks {
      is_doubtful_apostrophe(index, spans, marks) and is_about_apostrophe(query, mark)
    }
  }

  if not marks.any(mark => mark.doubts.may_resume_speech or mark.doubts.may_end_speech) {
    return []
  }

  var is_quote = List.filled(marks.size, false)
  for at, span in spans {
    invariant every index in 0..marks.size { is_quote[index] == is_paired(index, spans[..at]) }

    is_quote[span.opener] = true
    if span.is_closed { is_quote[span.end] = true }
  }

  var queries = List<Query>(), enclosing = List<Span>(), next: Size = 0
  for index, mark in marks {
    invariant next <= spans.size
    invariant every at, span in spans { (at < next) == (span.opener < index) }
    invariant every span in enclosing { span.opener < index }
    invariant every later in index..marks.size {
      innermost(later, enclosing) == innermost(later, spans[..next])
    }

    invariant every done, earlier in marks[..index] {
      if is_doubtful_apostrophe(done, spans, marks) {
        any query in queries { is_about_apostrophe(query, earlier) }
      }
    }

    invariant every query in queries {
      any done, earlier in marks {
        is_doubtful_apostrophe(done, spans, marks) and is_about_apostrophe(query, earlier)
      }
    }

    while enclosing.last() is some(inner) and inner.end <= index {
      invariant every span in enclosing { span.opener < index }
      invariant every later in index..marks.size {
        innermost(later, enclosing) == innermost(later, spans[..next])
      }

      _ = enclosing.pop()
    }

    proof later_spans_are_outside(index, spans, next)
    if not is_quote[index]
        and enclosing.last() is some(speech)
        and marks[speech.opener].kind == :single
        and (mark.doubts.may_resume_speech
          or (mark.doubts.may_end_speech and speech.end == marks.size)) {
      queries.push(Query.new(:doubtful_apostrophe, mark.position))
    }

    if spans.get(next) is some(span) and span.opener == index {
      enclosing.push(span)
      next += 1
    }
  }

  queries
}

proof fn later_spans_are_outside(index: Int, spans: [Span], next: Int) {
  require 0 <= next <= spans.size, every at in next..spans.size { spans[at].opener >= index }

  claim innermost(index, spans) == innermost(index, spans[..next])

  if next < spans.size {
    later_spans_are_outside(index, spans[..spans.size - 1], next)
  }
}
