// Follows speech from one paragraph to the next, and queries the marks that have no partner.

import ./marks { Kind, Mark }
import ./pairing { Pairing, Span }
import ./queries { Concern, Query }

// A speech that a paragraph left open, and what to ask if it never closes.
type Speech { kind: Kind, query: Query }

// The speeches that the last paragraph left open, outermost first.
pub type Dialogue { running: List<Speech> = [] }

pub fn Dialogue.new() -> Dialogue { Dialogue {} }

// Returns the next paragraph's quotations, in the order that they open.
pub fn Dialogue.pair(edit self, marks: [Mark], edit queries: List<Query>) -> List<Span> {
  claim every span in result { span.is_within(marks.size) }

  reopened = @running[..count_reopened(@running, marks)]
  for speech in @running[reopened.size..] { queries.push(speech.query) }

  pairing = Pairing.of(marks, reopened.size)
  for stray in pairing.strays {
    queries.push(query_about(stray.concern, stray.index, marks, reopened))
  }

  var left_open = List<Speech>()
  for span in pairing.spans {
    if span.end < marks.size { continue }
    query = query_about(:unclosed_speech, span.opener, marks, reopened)
    left_open.push(Speech { kind: marks[span.opener].kind, query })
  }

  @running = left_open
  pairing.spans
}

// Queries the speeches that are open at the end of the manuscript.
pub fn Dialogue.finish(self, edit queries: List<Query>) {
  for speech in @running { queries.push(speech.query) }
}

fn count_reopened(running: [Speech], marks: [Mark]) -> Size {
  claim result <= running.size

  for index, speech in running {
    if not (marks.get(index) is some(mark) and reopens(mark, speech)) { return index }
  }

  running.size
}

fn reopens(mark: Mark, speech: Speech) -> Bool {
  mark.is_leading and mark.kind == speech.kind and mark.leaning is :opens | :either | :may_open(_)
}

// If the mark reopens a speech, the query still points to where that first opened.
fn query_about(concern: Concern, index: Size, marks: [Mark], reopened: [Speech]) -> Query {
  require index < marks.size

  at = marks[index].position
  speech = reopened.get(index) else return Query.new(concern, at)
  Query { ..speech.query, last_opened_line: at.line }
}
