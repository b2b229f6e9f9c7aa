// Pairs up a paragraph's quote marks.

import ./marks { Kind, Mark }

// A quotation, as indexes of marks. If it isn't closed, `end` is where it was given up.
pub data Span { opener: Size, end: Size, is_closed: Bool }

// A quotation that hasn't ended yet.
type Quotation { kind: Kind, opener: Size }

// The work on one paragraph. The innermost quotation is last in `open`, and its kinds alternate.
type Pairing { open: List<Quotation> = [], spans: List<Span> = [] }

// Returns the paragraph's quotations, in the order that they open.
pub fn pair(marks: [Mark]) -> List<Span> {
  var pairing = Pairing {}
  for index, mark in marks { pairing.add(index, mark) }
  while not pairing.open.is_empty() { pairing.settle_innermost(marks.size) }
  pairing.spans.sorted_by(span => span.opener)
}

fn Pairing.add(edit self, index: Size, mark: Mark) {
  match mark.leaning {
    :opens => @begin(index, mark)
    :closes => @close(index, mark)
    :either => if @is_innermost(mark.kind) { @close(index, mark) } else { @begin(index, mark) }
    :neither => {}
  }
}

fn Pairing.is_innermost(self, kind: Kind) -> Bool { @open.last()?.kind == kind }

// A quotation can't be directly inside one of its own kind, so that one must be over.
fn Pairing.begin(edit self, index: Size, mark: Mark) {
  if @is_innermost(mark.kind) { @settle_innermost(index) }
  @open.push(Quotation { kind: mark.kind, opener: index })
}

fn Pairing.close(edit self, index: Size, mark: Mark) {
  if not @is_innermost(mark.kind) {
    if @open.size < 2 { return }
    @settle_innermost(index)
  }

  quotation = @pop()
  @spans.push(Span { opener: quotation.opener, end: index, is_closed: true })
}

// Ends the innermost quotation, which can't go on past the mark at `index`.
fn Pairing.settle_innermost(edit self, index: Size) {
  quotation = @pop()
  @spans.push(Span { opener: quotation.opener, end: index, is_closed: false })
}

fn Pairing.pop(edit self) -> Quotation { @open.pop() else panic("a quotation is open") }
