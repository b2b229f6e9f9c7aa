// Pairs up the quote marks of one paragraph.

import ./marks { Kind, Mark }
import ./queries { Concern }
import ./words { Odds }

// A quotation, as indexes of marks. If it isn't closed, `end` is where it was given up.
pub data Span { opener: Size, end: Size, is_closed: Bool }

pub spec fn Span.is_within(self, mark_count: Int) -> Bool {
  @opener < mark_count and @end <= mark_count and (not @is_closed or @end < mark_count)
}

// A quotation that hasn't ended yet.
type Quotation {
  kind: Kind,
  opener: Size,
  // It's speech, and not a phrase in the middle of a sentence.
  is_speech: Bool,
  // If its opener may be an apostrophe, the odds that it isn't.
  doubt: Odds?,
  // Where it will end, unless a mark turns up that can only be a closing quote.
  candidate: Candidate? = none,
}

spec fn Quotation.is_within(self, mark_count: Int) -> Bool {
  @opener < mark_count and (@candidate?.index else 0) < mark_count
}

type Candidate { index: Size, odds: Odds }

// Why a quotation can't go on.
type Boundary = another_mark | paragraph_end

// A mark that has no partner.
pub data Stray { index: Size, concern: Concern }

// The work on one paragraph. The innermost quotation is last in `open`, and its kinds alternate.
pub type Pairing {
  marks: [Mark],
  open: List<Quotation> = [],
  pub readonly spans: List<Span> = [],
  pub readonly strays: List<Stray> = [],
}
  claim every quotation in @open { quotation.is_within(@marks.size) }
  claim every span in @spans { span.is_within(@marks.size) }
  claim every stray in @strays { stray.index < @marks.size }

// Pairs up a paragraph's marks, of which the first few reopen a speech each.
pub fn Pairing.of(marks: [Mark], reopened: Size) -> Pairing {
  claim result.marks == marks

  var pairing = Pairing { marks }
  for index in 0..marks.size {
    if index < reopened { pairing.reopen(index) } else { pairing.add(index) }
  }

  while not pairing.open.is_empty() { pairing.settle_innermost(marks.size, :paragraph_end) }
  pairing.spans.sort_by(span => span.opener)
  pairing.end_interrupted()
  pairing
}

fn Pairing.reopen(edit self, index: Size) {
  require index < @marks.size

  @open.push(Quotation { kind: @marks[index].kind, opener: index, is_speech: true, doubt: none })
}

fn Pairing.add(edit self, index: Size) {
  require index < @marks.size

  mark = @marks[index]
  match mark.leaning {
    :opens => @begin(index, none)
    :closes => @close(index)
    :either => if @awaits_closer(mark.kind) { @close(index) } else { @begin(index, none) }
    :may_open(odds) => if not @is_dropped_letter(odds) { @begin(index, odds) }
    :may_close(odds) => if @reachable(mark.kind) is some(level) {
      @open[level].offer(Candidate { index, odds })
    }
    :neither => {}
  }
}

fn Pairing.is_innermost(self, kind: Kind) -> Bool { @open.last()?.kind == kind }

// Returns the place in `open` of the quotation that a doubtful mark of this kind could close. It
// can reach past one that may be over already, or may not be a quotation at all.
fn Pairing.reachable(self, kind: Kind) -> Size? {
  innermost = try @open.last()
  if innermost.kind == kind { return @open.size - 1 }
  if innermost.candidate is none and innermost.doubt is none { return none }
  Size.of(@open.size - 2)
}

fn Pairing.awaits_closer(self, kind: Kind) -> Bool {
  @reachable(kind) is some(level) and not @open[level].has_likely_end()
}

// Inside single quotes, a mark like the one in 'ome is an apostrophe, unless those quotes seem to
// be over, or are as doubtful as it is.
fn Pairing.is_dropped_letter(self, odds: Odds) -> Bool {
  innermost = @open.last() else return false

  // A phrase such as "Room 101" is probably over, and the mark is in the speech around it.
  is_past_phrase = innermost.kind == :double and innermost.has_likely_end()
  outer = @open.get(@open.size - if is_past_phrase { 2 } else { 1 }) else return false
  if outer.kind != :single or outer.has_likely_end() { return false }
  if odds == :unlikely { return true }
  if outer.is_speech {
    outer.doubt != :unlikely
  } else {
    outer.candidate is none and outer.doubt is none
  }
}

// A quotation can't be directly inside one of its own kind, so that one must be over.
fn Pairing.begin(edit self, index: Size, doubt: Odds?) {
  require index < @marks.size

  mark = @marks[index]
  if @is_innermost(mark.kind) { @settle_innermost(index, :another_mark) }
  @open.push(Quotation {
    kind: mark.kind,
    opener: index,
    is_speech: not mark.is_mid_sentence,
    doubt,
  })
}

fn Pairing.close(edit self, index: Size) {
  require index < @marks.size

  mark = @marks[index]
  if not @is_innermost(mark.kind) {
    if @open.size < 2 {
      @strays.push(Stray { index, concern: :unopened_speech })
      return
    }

    @settle_innermost(index, :another_mark)
  }

  quotation = @pop()
  @spans.push(Span { opener: quotation.opener, end: index, is_closed: true })
}

// Ends the innermost quotation, which can't go on past the mark at `index`.
fn Pairing.settle_innermost(edit self, index: Size, boundary: Boundary) {
  require not @open.is_empty(), index <= @marks.size

  claim @open.size == old @open.size - 1

  quotation = @pop()
  if quotation.closer(boundary) is some(end) {
    @spans.push(Span { opener: quotation.opener, end, is_closed: true })
  } else if not quotation.is_apostrophe(boundary, is_nested: not @open.is_empty()) {
    @spans.push(Span { opener: quotation.opener, end: index, is_closed: false })
    if boundary == :another_mark {
      @strays.push(Stray { index: quotation.opener, concern: :unclosed_speech })
    }
  }
}

// While a mark like the one in 'ome is in doubt, a new speech seems to be nested in it. If it turns
// out not to be, the speech around them both is over, and mustn't run on into the next paragraph.
fn Pairing.end_interrupted(edit self) {
  for at in reverse 0..@spans.size {
    span = @spans[at]
    if span.end < @marks.size { continue }
    @spans[at].end = interruption(span, @spans[at + 1..], @marks) else continue
    @strays.push(Stray { index: span.opener, concern: :unclosed_speech })
  }
}

// Returns the opener of the first quotation that's directly inside `speech`, and is of its kind.
fn interruption(speech: Span, later: [Span], marks: [Mark]) -> Size? {
  proved require every span in [speech] + later { span.is_within(marks.size) }

  claim if result is some(opener) { opener < marks.size }

  var passed = speech.opener
  for inner in later {
    if inner.end <= passed { continue }
    if marks[inner.opener].kind == marks[speech.opener].kind { return inner.opener }
    if inner.end == marks.size { break }
    passed = inner.end
  }

  none
}

fn Pairing.pop(edit self) -> Quotation {
  require not @open.is_empty()

  @open.remove(@open.size - 1)
}

fn Quotation.has_likely_end(self) -> Bool { @candidate?.odds == :likely }

// Keeps the first of the likeliest candidates.
fn Quotation.offer(edit self, candidate: Candidate) {
  if @candidate is none or (candidate.odds == :likely and not @has_likely_end()) {
    @candidate = candidate
  }
}

// An unlikely candidate will do if there's no other way to end. But speech may run on into the next
// paragraph, and a year needs no closer.
fn Quotation.closer(self, boundary: Boundary) -> Size? {
  candidate = try @candidate
  needs_none = @doubt == :unlikely or (@is_speech and boundary == :paragraph_end)
  if candidate.odds == :unlikely and needs_none { none } else { candidate.index }
}

// Decides whether an opener that found no closer stood for dropped letters. Speech may resume in
// lower case, as in: he said, 'and then. So that counts as a quote unless it's cut off inside
// another.
fn Quotation.is_apostrophe(self, boundary: Boundary, is_nested: Bool) -> Bool {
  odds = @doubt else return false
  odds == :unlikely or not @is_speech or (is_nested and boundary == :another_mark)
}
