// Follows speech from one paragraph to the next, and queries the marks that have no sure partner.

import ./doubt_queries {
  has_doubtful_end, is_about_apostrophe, is_about_end, is_doubtful_apostrophe,
}
import ./marks { Kind, Mark, last_double }
import ./pairing { Pairing, Span, first_running, is_in_order }
import ./queries { Concern, Query }
import ./spec/query_terms { tells_of }

// A speech that a paragraph left open, and what to ask if it never closes.
type Speech { kind: Kind, query: Query }

// The speeches that the last paragraph left open, outermost first.
pub type Dialogue { running: List<Speech> = [] }
  claim every level in 1..@running.size { @running[level - 1].kind != @running[level].kind }
  claim every speech in @running { speech.query.concern == :unclosed_speech }

// A paragraph's quotations, in the order that they open, and the queries that it brings to light.
pub data Paired {
  spans: List<Span>,
  queries: List<Query>,
  // The first quotation goes on with a speech from the paragraph before.
  resumes_speech: Bool,
}

// What would be asked if the manuscript ended here.
pub spec fn Dialogue.pending(self) -> [Query] { @running.map(speech => speech.query) }

// A speech in double quotes is still open, and last opened on this line.
pub spec fn Dialogue.has_double_on(self, line: Int) -> Bool {
  any speech in @running {
    speech.kind == :double and speech.query.last_opened_line == line
  }
}

// The query is at one of these marks, or where one of the earlier queries is.
pub spec fn is_placed(query: Query, marks: [Mark], earlier: [Query]) -> Bool {
  (any other in earlier { other.at == query.at and other.concern == query.concern })
    or any mark in marks {
      mark.position == query.at and match query.concern {
        :unclosed_speech => mark.can_open()
        :unopened_speech => mark.leaning == :closes
        :doubtful_quote => mark.doubts.is_look_alike
        :doubtful_apostrophe => mark.doubts.may_resume_speech or mark.doubts.may_end_speech
        :unclosed_verbatim | :split_pause | :overruled_code => false
      }
    }
}

// The paragraph begins by reopening this speech, and each one that's around it.
spec fn is_reopened(running: [Speech], level: Int, marks: [Mark]) -> Bool {
  0 <= level < min(running.size, marks.size) and every at in 0..=level {
    marks[at].is_leading and marks[at].can_open() and marks[at].kind == running[at].kind
  }
}

// The query gives the line of the mark that opens a speech, and the place where it first opened.
spec fn is_about_speech(query: Query, opener: Int, marks: [Mark], running: [Speech]) -> Bool {
  mark = marks.get(opener) else return false
  query.concern == :unclosed_speech
    and query.last_opened_line == mark.position.line
    and query.at
      == if is_reopened(running, opener, marks) { running[opener].query.at } else { mark.position }
}

// It's about a speech that wasn't reopened, one that's given up, one that has a doubtful end, a
// doubtful apostrophe, or a mark that can only close.
spec fn has_cause(query: Query, spans: [Span], marks: [Mark], running: [Speech]) -> Bool {
  (any level, speech in running {
    query == speech.query and not is_reopened(running, level, marks)
  })
    or (any span in spans {
      span.is_given_up(marks) and is_about_speech(query, span.opener, marks, running)
    })
    or (any span in spans {
      has_doubtful_end(span, marks) and is_about_end(query, span, marks)
    })
    or (any index, mark in marks {
      is_doubtful_apostrophe(index, spans, marks) and is_about_apostrophe(query, mark)
    })
    or any mark in marks {
      mark.leaning == :closes and query.concern == :unopened_speech and query.at == mark.position
    }
}

spec fn are_left_open(speeches: [Speech], spans: [Span], marks: [Mark], running: [Speech]) -> Bool {
  open = spans.filter(span => span.end >= marks.size)
  speeches.size == open.size and every level, speech in speeches {
    marks.get(open[level].opener)?.kind == speech.kind
      and is_about_speech(speech.query, open[level].opener, marks, running)
  }
}

pub fn Dialogue.new() -> Dialogue { Dialogue {} }

// Takes the next paragraph's marks.
pub fn Dialogue.pair(edit self, marks: [Mark]) -> Paired {
  spec before = old @running

  // A mark that reopens a speech, or can only open one, has a quotation, and no mark has two.
  claim is_in_order(result.spans) and every span in result.spans { span.fits(marks) }
  claim every index, mark in marks {
    if mark.leaning == :opens or is_reopened(before, index, marks) {
      any span in result.spans { span.opener == index }
    }
  }

  // A speech is queried if it isn't reopened, or is given up inside the paragraph, and only then.
  claim every level, speech in before {
    is_reopened(before, level, marks) or result.queries.has(speech.query)
  }

  claim every span in result.spans {
    if span.is_given_up(marks) {
      any query in result.queries { is_about_speech(query, span.opener, marks, before) }
    }
  }

  // A closing mark is queried if it may be an apostrophe or a prime.
  claim every span in result.spans {
    if has_doubtful_end(span, marks) {
      any query in result.queries { is_about_end(query, span, marks) }
    }
  }

  // An apostrophe is queried if it may be a quote.
  claim every index, mark in marks {
    if is_doubtful_apostrophe(index, result.spans, marks) {
      any query in result.queries { is_about_apostrophe(query, mark) }
    }
  }

  claim every query in result.queries { has_cause(query, result.spans, marks, before) }

  // Those that run to the paragraph's end wait for the next one.
  claim are_left_open(@running, result.spans, marks, before)

  // The rules in spec/query_terms.stet need these, which follow from the claims above.
  claim every query in result.queries { is_placed(query, marks, (old self).pending()) }
  claim every query in @pending() { is_placed(query, marks, (old self).pending()) }
  claim if last_double(marks) is some(index) and marks[index].leaning == :opens {
    tells_of(result.queries, marks[index].position.line)
      or @has_double_on(marks[index].position.line)
  }

  claim every line: Int {
    if last_double(marks) is none and (old self).has_double_on(line) {
      tells_of(result.queries, line)
    }
  }

  reopened = @running[..count_reopened(@running, marks)]
  var queries = @running[reopened.size..].map(speech => speech.query)

  pairing = Pairing.of(marks, reopened.size)
  for at, stray in pairing.strays {
    invariant every done in pairing.strays[..at] {
      if done.concern == :unclosed_speech {
        any query in queries { is_about_speech(query, done.index, marks, before) }
      }
    }

    queries.push(query_about(stray.concern, stray.index, marks, reopened))
  }

  prove every query in queries { has_cause(query, pairing.spans, marks, before) }
  queries.append(doubt_queries.doubtful_quotes(pairing.spans, marks))
  queries.append(doubt_queries.doubtful_apostrophes(pairing.spans, marks))

  var left_open = List<Speech>()
  for at, span in pairing.spans {
    invariant are_left_open(left_open, pairing.spans[..at], marks, before)

    invariant if left_open.last() is some(outer) {
      first_running(pairing.spans[at..], marks) != outer.kind
    }

    if span.end < marks.size { continue }
    query = query_about(:unclosed_speech, span.opener, marks, reopened)
    left_open.push(Speech { kind: marks[span.opener].kind, query })
  }

  resumes_speech = not reopened.is_empty()
  @running = left_open
  Paired { spans: pairing.spans, queries, resumes_speech }
}

// Queries the speeches that are open at the end of the manuscript.
pub fn Dialogue.finish(self, edit queries: List<Query>) {
  claim queries == old queries + @pending()

  for speech in @running { queries.push(speech.query) }
}

fn count_reopened(running: [Speech], marks: [Mark]) -> Size {
  claim result <= running.size and result <= marks.size
  claim every level in 0..result { reopens(marks[level], running[level]) }
  claim every level: Int { is_reopened(running, level, marks) == (0 <= level < result) }

  for index, speech in running {
    if not (marks.get(index) is some(mark) and reopens(mark, speech)) { return index }
  }

  running.size
}

fn reopens(mark: Mark, speech: Speech) -> Bool {
  mark.is_leading and mark.kind == speech.kind and mark.leaning is :opens | :either | :may_open(_)
}

// If the mark reopens a speech, the query still points to where that first opened.
fn query_about(concern: Concern, index: Size, marks: [Mark], reopened: [Speech]) -> Query {
  require index < marks.size

  at = marks[index].position
  speech = reopened.get(index) else return Query.new(concern, at)
  Query { ..speech.query, last_opened_line: at.line }
}
