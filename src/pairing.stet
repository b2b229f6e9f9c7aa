// Pairs up the quote marks of one paragraph.

part proofs/pairing

import ./marks { Kind, Mark }
import ./queries { Concern }
import ./words { Odds }

// A quotation, as indexes of marks. If it isn't closed, `end` is where it was given up.
pub data Span { opener: Size, end: Size, is_closed: Bool }

// It ends after it opens, and only a mark of its own kind closes it.
pub spec fn Span.fits(self, marks: [Mark]) -> Bool {
  @opener < @end <= marks.size
    and marks[@opener].can_open()
    and (not @is_closed or can_close(marks, @opener, @end))
}

// It has no closing mark, and can't run on into the next paragraph.
pub spec fn Span.is_given_up(self, marks: [Mark]) -> Bool { not @is_closed and @end < marks.size }

pub spec fn is_in_order(spans: [Span]) -> Bool {
  every later in 0..spans.size {
    every at in 0..later { spans[at].opener < spans[later].opener }
  }
}

spec fn can_close(marks: [Mark], opener: Int, end: Int) -> Bool {
  0 <= opener < end < marks.size
    and marks[end].kind == marks[opener].kind
    and marks[end].leaning is :closes | :either | :may_close(_)
}

// The kind of the first of these quotations that runs to the paragraph's end.
pub spec fn first_running(spans: [Span], marks: [Mark]) -> Kind? {
  span = try spans.first()
  if span.end < marks.size {
    first_running(spans[1..], marks)
  } else {
    marks.get(span.opener)?.kind
  }
}

// Those that run to the paragraph's end are single and double by turns.
pub spec fn running_alternate(spans: [Span], marks: [Mark]) -> Bool {
  span = spans.first() else return true
  running_alternate(spans[1..], marks)
    and (span.end < marks.size or first_running(spans, marks) != first_running(spans[1..], marks))
}

// A quotation that hasn't ended yet.
type Quotation {
  kind: Kind,
  opener: Size,
  // It's speech, and not a phrase in the middle of a sentence.
  is_speech: Bool,
  // If its opener may be an apostrophe, the odds that it isn't.
  opener_odds: Odds?,
  // Where it will end, unless a mark turns up that can only be a closing quote.
  candidate: Candidate? = none,
}

type Candidate { index: Size, odds: Odds }

// Why a quotation can't go on.
type Boundary = another_mark | paragraph_end

// A mark that has no partner.
pub data Stray { index: Size, concern: Concern }

// The work on one paragraph. The innermost quotation is last in `open`, and its kinds alternate.
pub type Pairing {
  marks: [Mark],
  open: List<Quotation> = [],
  pub readonly spans: List<Span> = [],
  pub readonly strays: List<Stray> = [],
}
  claim every quotation in @open { quotation.fits(@marks) }
  claim every level in 1..@open.size { @open[level - 1].kind != @open[level].kind }
  claim every span in @spans { span.fits(@marks) }
  claim every span in @spans {
    if span.is_given_up(@marks) {
      @strays.has(Stray { index: span.opener, concern: :unclosed_speech })
    }
  }
  // The only other strays are marks that can only close.
  claim every stray in @strays { stray.is_justified(@marks, @spans) }

pub spec fn Stray.is_justified(self, marks: [Mark], spans: [Span]) -> Bool {
  @index < marks.size and match @concern {
    :unclosed_speech => any span in spans { span.opener == @index and span.is_given_up(marks) }
    :unopened_speech => marks[@index].leaning == :closes
    else => false
  }
}

// Pairs up a paragraph's marks, of which the first few reopen a speech each.
pub fn Pairing.of(marks: [Mark], reopened: Size) -> Pairing {
  proved require reopened <= marks.size, every index in 0..reopened { marks[index].can_open() }
  proved require every index in 1..reopened { marks[index - 1].kind != marks[index].kind }

  claim result.marks == marks

  // A mark that reopens a speech, or can only open one, does so. No mark opens two.
  claim every index, mark in marks {
    if index < reopened or mark.leaning == :opens {
      any span in result.spans { span.opener == index }
    }
  }

  claim is_in_order(result.spans)
  claim running_alternate(result.spans, marks)

  var pairing = Pairing { marks }
  for index in 0..marks.size {
    invariant if 0 < index <= reopened { pairing.open.last()?.kind == marks[index - 1].kind }
    invariant every opener in 0..marks.size { pairing.opened_by(opener) <= Int(opener < index) }
    invariant every opener in 0..index {
      if opener < reopened or marks[opener].leaning == :opens { pairing.is_opener(opener) }
    }

    if index < reopened { pairing.reopen(index) } else { pairing.add(index) }
  }

  while not pairing.open.is_empty() {
    invariant every opener in 0..marks.size { pairing.opened_by(opener) <= 1 }
    invariant every opener in 0..marks.size {
      if opener < reopened or marks[opener].leaning == :opens { pairing.is_opener(opener) }
    }

    pairing.settle_innermost(marks.size, :paragraph_end)
  }

  pairing.spans.sort_by(span => span.opener)
  proof sorted_are_in_order(pairing.spans, marks.size)
  pairing.end_interrupted()
  pairing
}

fn Pairing.reopen(edit self, index: Size) {
  require index < @marks.size
  proved require @is_before(index), @marks[index].can_open()
  proved require @open.last()?.kind != @marks[index].kind

  claim @follows(old self, index) and @is_before(index + 1)
  claim @is_opener(index) and @open.last()?.kind == @marks[index].kind

  @open.push(Quotation {
    kind: @marks[index].kind,
    opener: index,
    is_speech: true,
    opener_odds: none,
  })
}

fn Pairing.add(edit self, index: Size) {
  require index < @marks.size
  proved require @is_before(index)

  claim @follows(old self, index) and @is_before(index + 1)
  claim if @marks[index].leaning == :opens { @is_opener(index) }

  mark = @marks[index]
  match mark.leaning {
    :opens => @begin(index, none)
    :closes => @close(index)
    :either => if @awaits_closer(mark) { @close(index) } else { @begin(index, none) }
    :may_open(odds) => if not @is_dropped_letter(odds) { @begin(index, odds) }
    :may_close(odds) => if @reachable(mark.kind) is some(level) {
      @open[level].offer(Candidate { index, odds })
    }
    :neither => {}
  }
}

fn Pairing.is_innermost(self, kind: Kind) -> Bool { @open.last()?.kind == kind }

// Returns the place in `open` of the quotation that a doubtful mark of this kind could close. It
// can reach past one that may be over already, or may not be a quotation at all.
fn Pairing.reachable(self, kind: Kind) -> Size? {
  innermost = try @open.last()
  if innermost.kind == kind { return @open.size - 1 }
  if innermost.candidate is none and innermost.opener_odds is none { return none }
  Size.of(@open.size - 2)
}

// A mark that touches the next word opens a quotation, unless an earlier one has no other end.
fn Pairing.awaits_closer(self, mark: Mark) -> Bool {
  level = @reachable(mark.kind) else return false
  if mark.is_before_word {
    @open[level].candidate is none
  } else {
    not @open[level].has_likely_end()
  }
}

// Inside single quotes, a mark like the one in 'ome is an apostrophe, unless those quotes seem to
// be over, or are as doubtful as it is.
fn Pairing.is_dropped_letter(self, odds: Odds) -> Bool {
  innermost = @open.last() else return false

  // A phrase such as "Room 101" is probably over, and the mark is in the speech around it.
  is_past_phrase = innermost.kind == :double and innermost.has_likely_end()
  outer = @open.get(@open.size - if is_past_phrase { 2 } else { 1 }) else return false
  if outer.kind != :single or outer.has_likely_end() { return false }
  if odds == :unlikely { return true }
  if outer.is_speech {
    outer.opener_odds != :unlikely
  } else {
    outer.candidate is none and outer.opener_odds is none
  }
}

// A quotation can't be directly inside one of its own kind, so that one must be over.
fn Pairing.begin(edit self, index: Size, opener_odds: Odds?) {
  require index < @marks.size
  proved require @is_before(index), @marks[index].can_open()

  claim @follows(old self, index) and @is_before(index + 1)
  claim if opener_odds is none { @is_opener(index) }

  mark = @marks[index]
  if @is_innermost(mark.kind) { @settle_innermost(index, :another_mark) }
  @open.push(Quotation {
    kind: mark.kind,
    opener: index,
    is_speech: not mark.is_mid_sentence,
    opener_odds,
  })
}

fn Pairing.close(edit self, index: Size) {
  require index < @marks.size
  proved require @is_before(index)
  proved require @marks[index].leaning == :closes
    or (@marks[index].leaning == :either and @awaits_closer(@marks[index]))

  claim @follows(old self, index) and @is_before(index + 1)

  mark = @marks[index]
  if not @is_innermost(mark.kind) {
    if @open.size < 2 {
      @strays.push(Stray { index, concern: :unopened_speech })
      return
    }

    @settle_innermost(index, :another_mark)
  }

  quotation = @open.remove(@open.size - 1)
  @spans.push(Span { opener: quotation.opener, end: index, is_closed: true })
}

// Ends the innermost quotation, which can't go on past the mark at `index`.
fn Pairing.settle_innermost(edit self, index: Size, boundary: Boundary) {
  require not @open.is_empty(), index <= @marks.size
  proved require @is_before(index), (boundary == :paragraph_end) == (index == @marks.size)

  claim @open == (old @open)[..old @open.size - 1] and @follows(old self, none)

  quotation = @open.remove(@open.size - 1)
  if quotation.closer(boundary) is some(end) {
    @spans.push(Span { opener: quotation.opener, end, is_closed: true })
  } else if not quotation.is_apostrophe(boundary, is_nested: not @open.is_empty()) {
    @spans.push(Span { opener: quotation.opener, end: index, is_closed: false })
    if boundary == :another_mark {
      @strays.push(Stray { index: quotation.opener, concern: :unclosed_speech })
    }
  }
}

// While a mark like the one in 'ome is in doubt, a new speech seems to be nested in it. If it turns
// out not to be, the speech around them both is over, and mustn't run on into the next paragraph.
fn Pairing.end_interrupted(edit self) {
  proved require is_in_order(@spans)

  claim @marks == old @marks and @spans.size == old @spans.size
  claim every at, span in @spans { span.opener == (old @spans)[at].opener }
  claim running_alternate(@spans, @marks)

  for at in reverse 0..@spans.size {
    invariant running_alternate(@spans[at..], @marks)

    span = @spans[at]
    if span.end < @marks.size { continue }
    @spans[at].end = interruption(span, @spans[at + 1..], @marks) else continue
    @strays.push(Stray { index: span.opener, concern: :unclosed_speech })
  }
}

// Returns the opener of the first quotation that's directly inside `speech`, and is of its kind.
fn interruption(speech: Span, later: [Span], marks: [Mark]) -> Size? {
  proved require speech.fits(marks)
  proved require every span in later { span.fits(marks) and span.opener > speech.opener }

  claim if result is some(opener) { speech.opener < opener < marks.size }
  claim if result is none { first_running(later, marks) != marks[speech.opener].kind }

  var passed = speech.opener
  for at, inner in later {
    invariant passed < marks.size
      and first_running(later, marks) == first_running(later[at..], marks)

    if inner.end <= passed { continue }
    if marks[inner.opener].kind == marks[speech.opener].kind { return inner.opener }
    if inner.end == marks.size { break }
    passed = inner.end
  }

  none
}

fn Quotation.has_likely_end(self) -> Bool { @candidate?.odds == :likely }

// Keeps the first of the likeliest candidates.
fn Quotation.offer(edit self, candidate: Candidate) {
  if @candidate is none or (candidate.odds == :likely and not @has_likely_end()) {
    @candidate = candidate
  }
}

// An unlikely candidate will do if there's no other way to end. But speech may run on into the next
// paragraph, and a year needs no closer.
fn Quotation.closer(self, boundary: Boundary) -> Size? {
  candidate = try @candidate
  needs_none = @opener_odds == :unlikely or (@is_speech and boundary == :paragraph_end)
  if candidate.odds == :unlikely and needs_none { none } else { candidate.index }
}

// Decides whether an opener that found no closer stood for dropped letters. Speech may resume in
// lower case, as in: he said, 'and then. So that counts as a quote unless it's cut off inside
// another.
fn Quotation.is_apostrophe(self, boundary: Boundary, is_nested: Bool) -> Bool {
  odds = @opener_odds else return false
  odds == :unlikely or not @is_speech or (is_nested and boundary == :another_mark)
}
