// Pairs up each paragraph's quote marks, and follows speech from one paragraph to the next.

import ./marks { Kind, Mark }
import ./queries { Query }
import ./words { Odds }

// A quotation, as indexes of marks. If it isn't closed, `end` is where it was given up.
pub data Span { opener: Size, end: Size, is_closed: Bool }

// A quotation that hasn't ended yet.
type Quotation {
  kind: Kind,
  opener: Size,
  // What to ask if it never closes.
  query: Query,
  // It's speech, and not a phrase in the middle of a sentence.
  is_speech: Bool,
  // If its opener may be an apostrophe, the odds that it isn't.
  doubt: Odds?,
  // Where it will end, unless a mark turns up that can only be a closing quote.
  candidate: Candidate? = none,
}

type Candidate { index: Size, odds: Odds }

// Why a quotation can't go on.
type Boundary = another_mark | paragraph_end

// The speeches that the last paragraph left open, outermost first.
pub type Dialogue { running: List<Quotation> = [] }

// The work on one paragraph. The innermost quotation is last in `open`, and its kinds alternate.
type Pairing {
  open: List<Quotation> = [],
  spans: List<Span> = [],
  queries: List<Query> = [],
  // What's still open at the paragraph's end, innermost first.
  left_open: List<Quotation> = [],
}

pub fn Dialogue.new() -> Dialogue { Dialogue {} }

// Returns the next paragraph's quotations, in the order that they open.
pub fn Dialogue.pair(edit self, marks: [Mark], edit queries: List<Query>) -> List<Span> {
  var pairing = Pairing {}
  for index, speech in @running {
    mark = marks.get(index) else break
    if not reopens(mark, speech) { break }
    pairing.reopen(index, mark, speech)
  }

  reopened = pairing.open.size
  for speech in @running[reopened..] { queries.push(speech.query) }

  for index in reopened..marks.size { pairing.add(index, marks[index]) }
  while not pairing.open.is_empty() { pairing.settle_innermost(marks.size, :paragraph_end) }

  @running = pairing.left_open.reversed()
  queries.extend(pairing.queries)
  pairing.spans.sorted_by(span => span.opener)
}

// Queries the speeches that are open at the end of the manuscript.
pub fn Dialogue.finish(self, edit queries: List<Query>) {
  for speech in @running { queries.push(speech.query) }
}

fn reopens(mark: Mark, speech: Quotation) -> Bool {
  mark.is_leading and mark.kind == speech.kind and mark.leaning is :opens | :either | :may_open(_)
}

// If it never closes, the query still points to where the speech first opened.
fn Pairing.reopen(edit self, index: Size, mark: Mark, speech: Quotation) {
  query = Query { ..speech.query, last_opened_line: mark.position.line }
  @open.push(Quotation { kind: mark.kind, opener: index, query, is_speech: true, doubt: none })
}

fn Pairing.add(edit self, index: Size, mark: Mark) {
  match mark.leaning {
    :opens => @begin(index, mark, none)
    :closes => @close(index, mark)
    :either => if @awaits_closer(mark.kind) {
      @close(index, mark)
    } else {
      @begin(index, mark, none)
    }
    :may_open(odds) => if not @is_dropped_letter(odds) { @begin(index, mark, odds) }
    :may_close(odds) => if @reachable(mark.kind) is some(level) {
      @open[level].offer(Candidate { index, odds })
    }
    :neither => {}
  }
}

fn Pairing.is_innermost(self, kind: Kind) -> Bool { @open.last()?.kind == kind }

// Returns the place in `open` of the quotation that a doubtful mark of this kind could close. It
// can reach past one that may be over already, or may not be a quotation at all.
fn Pairing.reachable(self, kind: Kind) -> Size? {
  innermost = try @open.last()
  if innermost.kind == kind { return @open.size - 1 }
  if innermost.candidate is none and innermost.doubt is none { return none }
  Size.of(@open.size - 2)
}

fn Pairing.awaits_closer(self, kind: Kind) -> Bool {
  @reachable(kind) is some(level) and not @open[level].has_likely_end()
}

// Inside single quotes, a mark like the one in 'ome is an apostrophe, unless those quotes seem to
// be over, or are as doubtful as it is.
fn Pairing.is_dropped_letter(self, odds: Odds) -> Bool {
  outer = @open.last() else return false
  if outer.kind != :single or outer.has_likely_end() { return false }
  if odds == :unlikely { return true }
  if outer.is_speech {
    outer.doubt != :unlikely
  } else {
    outer.candidate is none and outer.doubt is none
  }
}

// A quotation can't be directly inside one of its own kind, so that one must be over.
fn Pairing.begin(edit self, index: Size, mark: Mark, doubt: Odds?) {
  if @is_innermost(mark.kind) { @settle_innermost(index, :another_mark) }
  @open.push(Quotation {
    kind: mark.kind,
    opener: index,
    query: Query.new(:unclosed_speech, mark.position),
    is_speech: not mark.is_mid_sentence,
    doubt,
  })
}

fn Pairing.close(edit self, index: Size, mark: Mark) {
  if not @is_innermost(mark.kind) {
    if @open.size < 2 {
      @queries.push(Query.new(:unopened_speech, mark.position))
      return
    }

    @settle_innermost(index, :another_mark)
  }

  quotation = @pop()
  @spans.push(Span { opener: quotation.opener, end: index, is_closed: true })
}

// Ends the innermost quotation, which can't go on past the mark at `index`.
fn Pairing.settle_innermost(edit self, index: Size, boundary: Boundary) {
  quotation = @pop()
  if quotation.closer(boundary) is some(end) {
    @spans.push(Span { opener: quotation.opener, end, is_closed: true })
  } else if not quotation.is_apostrophe(boundary, is_nested: not @open.is_empty()) {
    @spans.push(Span { opener: quotation.opener, end: index, is_closed: false })
    match boundary {
      :another_mark => @queries.push(quotation.query)
      :paragraph_end => @left_open.push(quotation)
    }
  }
}

fn Pairing.pop(edit self) -> Quotation { @open.pop() else panic("a quotation is open") }

fn Quotation.has_likely_end(self) -> Bool { @candidate?.odds == :likely }

// Keeps the first of the likeliest candidates.
fn Quotation.offer(edit self, candidate: Candidate) {
  if @candidate is none or (candidate.odds == :likely and not @has_likely_end()) {
    @candidate = candidate
  }
}

// An unlikely candidate will do if there's no other way to end. But speech may run on into the next
// paragraph, and a year needs no closer.
fn Quotation.closer(self, boundary: Boundary) -> Size? {
  candidate = try @candidate
  needs_none = @doubt == :unlikely or (@is_speech and boundary == :paragraph_end)
  if candidate.odds == :unlikely and needs_none { none } else { candidate.index }
}

// Decides whether an opener that found no closer stood for dropped letters. Speech may resume in
// lower case, as in: he said, 'and then. So that counts as a quote unless it's cut off inside
// another.
fn Quotation.is_apostrophe(self, boundary: Boundary, is_nested: Bool) -> Bool {
  odds = @doubt else return false
  odds == :unlikely or not @is_speech or (is_nested and boundary == :another_mark)
}
