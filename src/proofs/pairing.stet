// The terms and the lemma that the proofs in pairing.stet use.

part of pairing

spec fn Quotation.fits(self, marks: [Mark]) -> Bool {
  @opener < marks.size
    and marks[@opener].kind == @kind
    and marks[@opener].can_open()
    and if @candidate is some(candidate) {
      can_close(marks, @opener, candidate.index)
    } else {
      true
    }
}

spec fn count_opened(spans: [Span], index: Int) -> Int { spans.count(span => span.opener == index) }

// How many quotations the mark at `index` opens, whether or not they've ended.
spec fn Pairing.opened_by(self, index: Int) -> Int {
  @open.count(quotation => quotation.opener == index) + count_opened(@spans, index)
}

// The mark at `index` opens a quotation, and can't turn out to be an apostrophe.
spec fn Pairing.is_opener(self, index: Int) -> Bool {
  (any quotation in @open { quotation.opener == index and quotation.opener_odds is none })
    or any span in @spans { span.opener == index }
}

spec fn Pairing.is_before(self, index: Int) -> Bool {
  every quotation in @open { quotation.opener < index }
}

// No quotation has been lost, and only the mark at `index` can have opened another.
spec fn Pairing.follows(self, earlier: Pairing, index: Int?) -> Bool {
  @marks == earlier.marks and every opener in 0..@marks.size {
    @opened_by(opener) <= earlier.opened_by(opener) + Int(index == opener)
      and (@is_opener(opener) or not earlier.is_opener(opener))
  }
}

proof fn sorted_are_in_order(spans: [Span], mark_count: Int) {
  require every later in 0..spans.size {
    every at in 0..later { spans[at].opener <= spans[later].opener }
  }

  require every span in spans { span.opener < mark_count }
  require every index in 0..mark_count { count_opened(spans, index) <= 1 }

  claim is_in_order(spans)

  if spans.last() is some(last) {
    earlier = spans[..spans.size - 1]
    sorted_are_in_order(earlier, mark_count)
    prove count_opened(spans, last.opener) <= 1
  }
}
